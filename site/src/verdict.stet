// The desk just after an answer has been marked.
import ./exam { paper_size }
import ./game
import ./ink { InkedWord }
import ./reading { Heading }
import ./sounds { letters }
import ./wording { either }

pub view Verdict(question: Int) {
  script = game.visit.script
  word = game.visit.paper[question]
  is_right = game.visit.marks()[question]

  <Heading question={question}>
    if is_right {
      <span class="success">"Right. The queen nods."</span>
    } else {
      <span class="danger">"Not quite."</span>
    }
  </Heading>
  <div id="verdict">
    match game.visit.answers[question] {
      :reading(reading) => {
        readings = script.readings(word).map(it => "“{letters(it)}”")
        <p>
          "These signs say {either(readings)}."
          if readings.size > 1 { " Each is accepted, since a last vowel may have vanished." }
        </p>
        // Its signs would be a free word of dictation, so they wait for the result.
        if not is_right { <p>"You read “{letters(reading)}”."</p> }
      }
      :writing(signs) => {
        <p>"The ants are showing you how they write “{letters(word)}”."</p>
        <div class="row example"><p>"You wrote"</p><InkedWord signs={signs}/></div>
      }
    }
  </div>
  <footer>
    <button class="primary" autofocus aria-describedby="verdict" on.click={game.play(:go_on)}>
      if question + 1 < paper_size { "Next word" } else { "See your result" }
    </button>
  </footer>
}
