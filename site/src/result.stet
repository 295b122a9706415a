// The desk after the exam, when the ants will spell anything.
import ./colony { Species }
import ./exam { paper_size }
import ./game
import ./report { tally }
import ./word_form { WordForm }

table standing(score: Int) -> Str {
  4    => "The queen names you Royal Scribe."
  3    => "You pass, and may call yourself an ant of letters."
  2    => "A promising larva. It takes three to pass."
  else => "The queen thanks you for coming. It takes three to pass."
}

// A pass leads on to a harder species, while there is one.
fn next_species(species: Species, is_passed: Bool) -> Species {
  if is_passed { Species.all.get(Int(species) + 1) else species } else { species }
}

pub view ExamResult() {
  score = game.visit.score()
  next = next_species(game.colony.species, game.visit.is_passed())

  <header>
    <h2 class="score">"{score} of {paper_size}. {standing(score)}"</h2>
    <button class="primary" on.click={game.explore(next)}>"Next colony: {next.title}"</button>
  </header>
  if game.assessment is some(it) { <p>"The cells of your theory: {tally(it)}."</p> }
  <p class="advice">"School is out, and the ants will spell as many words as you like."</p>
  <WordForm label="Your word" verb="Dictate" on.word={game.request(value)}/>
}
