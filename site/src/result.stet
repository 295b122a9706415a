// The desk after the exam, when the ants will spell anything.
import ./exam { paper_size }
import ./game
import ./word_form { WordForm }

table standing(score: Int) -> Str {
  4    => "The queen names you Royal Scribe."
  3    => "You pass, and may call yourself an ant of letters."
  2    => "A promising larva. It takes three to pass."
  else => "The queen thanks you for coming. It takes three to pass."
}

pub view ExamResult() {
  score = game.visit.score()

  <header>
    <h2 class="score">"{score} of {paper_size}. {standing(score)}"</h2>
  </header>
  <p class="advice">"School is out, and the ants will spell as many words as you like."</p>
  <WordForm label="Your word" verb="Dictate" on.word={game.request(value)}/>
}
