// The desk just after an answer has been marked.
import ./exam { paper_size }
import ./game
import ./heading { Heading }
import ./ink { InkedWord }
import ./sounds { letters }
import ./word_form { WordForm }
import ./wording { either }

table remark(is_right: Bool, is_on_sand: Bool) -> Str {
  true  | true  => "Right. The queen nods."
  false | true  => "Not quite."
  true  | false => "Your exam answer was right."
  false | false => "Your exam answer was wrong."
}

pub view Verdict(question: Int) {
  script = game.visit.script
  word = game.visit.paper[question]
  is_right = game.visit.marks()[question]
  left = game.visit.words_left()
  takes_dictation = game.visit.stage().takes_dictation()

  // With another word on the sand, the verdict has to say what it's about.
  subject = if game.shows_marked_word { "These signs say" } else { "The exam word was" }

  <Heading question={question}>
    <span class={if is_right { "success" } else { "danger" }}>
      {remark(is_right, game.shows_marked_word)}
    </span>
  </Heading>
  <div id="verdict">
    match game.visit.answers[question] {
      :reading(reading) => {
        readings = script.readings(word).map(it => "“{letters(it)}”")
        <p>
          "{subject} {either(readings)}."
          if readings.size > 1 { " Each is accepted, since a last vowel may have vanished." }
        </p>
        // Its signs would be a free word of dictation, so they aren't shown here.
        if not is_right { <p>"You read “{letters(reading)}”."</p> }
      }
      :writing(signs) => {
        <p>"The ants are showing you how they write “{letters(word)}”."</p>
        <div class="row example"><p>"You wrote"</p><InkedWord signs={signs}/></div>
      }
    }
  </div>
  <footer>
    <button class="primary" autofocus aria-describedby="verdict" on.click={game.play(:go_on)}>
      if question + 1 < paper_size { "Next word" } else { "See your result" }
    </button>
    if takes_dictation {
      <span class="badge patience">"{left.with_noun("word", "words")} left to dictate"</span>
    }
  </footer>
  if takes_dictation and left > 0 {
    <WordForm label="Your word" verb="Dictate" is_main={false} on.word={game.say_aloud(value)}/>
  }
}
