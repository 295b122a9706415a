// The desk before the exam, where words are dictated.
import widgets/dialog
import ./game
import ./sounds { every_sound }
import ./word_form { WordForm }
import ./wording { either }

action sit_exam() {
  skip if running

  // Back can lead to another colony while the question is open.
  asked_at = game.colony
  is_sure = game.visit.words_left() == 0
    or await dialog.confirm(
      "Sit the exam now?",
      detail: warning(),
      accept: "Begin",
      decline: "Not yet",
    )
  if is_sure and game.colony == asked_at { game.play(:sit_exam) }
}

fn warning() -> Text {
  unheard = every_sound.filter(it => not game.visit.has_heard(it)).map(it => "“{it.letter()}”")
  rule = "Leftover words can be spent between questions."
  if unheard.is_empty() {
    rule
  } else {
    "{rule} You haven’t tried {either(unheard)}, and any sound may come up."
  }
}

pub view Dictation() {
  left = game.visit.words_left()

  <header>
    <h2>
      if left > 0 { "Dictate a made-up word" } else { "The ants have had enough" }
    </h2>
    <span class="badge patience">"{left.with_noun("word", "words")} left"</span>
    <button class.primary={left == 0} on.click={sit_exam()}>"Sit the exam"</button>
  </header>
  if left > 0 {
    <p class="advice">
      if game.visit.dictated.size == 1 {
        "The ants have spelled their colony’s name. Try " <i>"papipo"</i>
        ", and watch what the vowels do."
      } else {
        "Choose words that test a guess. A dot marks each sound that you’ve yet to try."
      }
    </p>
    <WordForm label="Your word" verb="Dictate" on.word={game.say_aloud(value)}/>
  } else {
    <p class="advice">
      "Study your notebook for as long as you like. You may take it into the exam."
    </p>
  }
}
