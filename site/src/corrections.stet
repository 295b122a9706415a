// Each wrong answer beside the word that was set, once the exam is over.
import ./game
import ./ink { InkedWord }
import ./signs { Sign }
import ./sounds { letters }

pub view Corrections() {
  corrections = game.visit.corrections()

  if not corrections.is_empty() {
    <section class="paper corrections" aria-label="Wrong answers">
      <h2>"Your wrong answers"</h2>
      <ol>
        for it in corrections key it.question {
          given = match it.answer {
            :reading(reading) => "You read “{letters(reading)}”"
            :writing(_) => "You wrote"
          }
          <li>
            <Line caption="Word {it.question + 1} was “{letters(it.word)}”" signs={it.word_signs}/>
            <Line caption={given} signs={it.answer_signs}/>
          </li>
        }
      </ol>
    </section>
  }
}

view Line(caption: Str, signs: [Sign]) {
  <div class="line"><p>{caption}</p><InkedWord signs={signs}/></div>
}
