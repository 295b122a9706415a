// The player's copy of every word that the ants have spelled.
import ./colony { reputation }
import ./game
import ./sounds { Word, dotted }
import ./tracing { TraceableGuess, TraceableWord }
import ./trials { Trial }

pub view Notebook() {
  stage = game.visit.stage()

  <section class="paper notebook" id="notebook" aria-label="Notebook" tabindex="-1">
    <h2>"Notebook"</h2>
    <p class="advice">"Each sign is a syllable. {reputation(game.colony.species)}"</p>
    <ol class="dictated">
      for at, word in game.visit.dictated key at { <Entry word={word}/> }
      if stage == :dictating {
        for blank in 0..game.visit.words_left() { <li class="blank" aria-hidden="true"></li> }
      }
    </ol>
    if stage != :dictating {
      <ol class="examined" aria-label="Exam words">
        for question, is_right in game.visit.marks() key question {
          <Entry word={game.visit.paper[question]} mark={is_right}/>
        }
        if stage is :reading(question) { <Unread word={game.visit.paper[question]}/> }
      </ol>
    }
  </section>
}

view Entry(word: Word, mark: Bool? = none) {
  trial = if game.theory.is_blank() { none } else { game.trials.first_where(it => it.word == word) }

  <li class.current={word == game.word_on_sand}>
    <div>
      match mark {
        some(true) => <span class="mark success" role="img" aria-label="Right">"✓"</span>
        some(false) => <span class="mark danger" role="img" aria-label="Wrong">"✗"</span>
        none => {}
      }
      <button
        class="plain word"
        disabled={not game.visit.will_show(word)}
        on.click={game.request(word)}
      >
        {dotted(word)}
      </button>
      if trial is some(it) { <p class="fit {it.fit.name}">{it.fit.name}</p> }
    </div>
    <TraceableWord signs={game.visit.script.spell(word)}/>
    if trial is some(it) and it.fit == :clashes { <Clashes trial={it}/> }
  </li>
}

// The player's sign beneath each one that it clashes with.
view Clashes(trial: Trial) {
  <small class="yours" aria-hidden="true">"You’d write"</small>
  <div class="clashing">
    for at, mine in trial.clashing key at {
      <div>
        if mine is some(sign) {
          <TraceableGuess sign={sign} name="Your sign {at + 1} from the left"/>
        }
      </div>
    }
  </div>
}

view Unread(word: Word) {
  <li class="current">
    <span class="word">"?"</span>
    <TraceableWord signs={game.visit.script.spell(word)}/>
  </li>
}
