// The player's copy of every word that the ants have spelled.
import ./game
import ./ink { Inked }
import ./sounds { Word, dotted }

pub view Notebook() {
  <section class="paper notebook" aria-label="Notebook">
    <h2>"Notebook"</h2>
    <ol class="dictated">
      for at, word in game.visit.notebook key at { <Entry word={word}/> }
      for blank in 0..game.visit.words_left() { <li class="blank" aria-hidden="true"></li> }
    </ol>
  </section>
}

view Entry(word: Word) {
  <li class.current={word == game.word_on_sand}>
    <button class="plain word" on.click={game.request(word)}>{dotted(word)}</button>
    <div class="signs">
      for slot, sign in game.visit.script.spell(word) key slot { <Inked sign={sign}/> }
    </div>
  </li>
}
