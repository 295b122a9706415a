// The desk before the exam, where words are dictated.
import ./game
import ./sounds { Word }
import ./word_form { WordForm }

// A word that's already in the notebook is only shown again.
fn say_aloud(word: Word) {
  game.play(:dictate(word))
  game.request(word)
}

pub view Dictation() {
  left = game.visit.words_left()

  <header>
    <h2>
      if left > 0 { "Dictate a made-up word" } else { "The ants have had enough" }
    </h2>
    <span class="badge patience">"{left.with_noun("word", "words")} left"</span>
  </header>
  if left > 0 {
    <p class="advice">
      if game.visit.notebook.size == 1 {
        "The ants have spelled their colony’s name. Try " <i>"papipo"</i>
        ", and watch what the vowels do."
      } else {
        "Choose words that test a guess. A dot marks each sound that you’ve yet to hear."
      }
    </p>
    <WordForm label="Your word" verb="Dictate" on.word={say_aloud(value)}/>
  } else {
    <p class="advice">
      "Study your notebook for as long as you like. You may take it into the exam."
    </p>
  }
}
