// The dialog in which a player finds a new colony, or goes back to an old one.
import widgets/dialog
import ./colony { Species, reputation }
import ./exam { paper_size }
import ./game
import ./ink { InkedWord }
import ./journal { Record }
import ./sounds { letters }
import ./visit { Visit }

const visits_listed = 8

pub view Colonies(on.close) {
  <dialog.Dialog aria-label="Colonies" class="colonies" on.close={on.close()}>
    <h2>"Find a new colony"</h2>
    <div class="choices">
      for species in Species.all {
        <button
          class="plain species"
          on.click={
            game.explore(species)
            on.close()
          }
        >
          <b>{species.title}</b>
          <small>"Level {Int(species) + 1} · {species.patience} words"</small>
          <span>{reputation(species)}</span>
        </button>
      }
    </div>
    if not game.records.is_empty() {
      <h3>"Or go back to one"</h3>
      for record in game.records[..min(game.records.size, visits_listed)] key record.colony.code() {
        <PastVisit record={record} on.go={on.close()}/>
      }
    }
    <p class="advice">"To give a friend the same script, send them this page’s address."</p>
    <footer><button on.click={on.close()}>"Stay here"</button></footer>
  </dialog.Dialog>
}

view PastVisit(record: Record, on.go) {
  live past = Visit.replay(record.colony, record.moves)

  <button
    class="plain past"
    on.click={
      game.go_to(record.colony)
      on.go()
    }
  >
    <InkedWord signs={@past.script.spell(record.colony.name())}/>
    <span>
      "{record.colony.species.title} of " <i class="name">{letters(record.colony.name())}</i>
    </span>
    <span class="badge">{progress(@past)}</span>
  </button>
}

fn progress(past: Visit) -> Text {
  match past.stage() {
    :dictating => "{past.words_left().with_noun("word", "words")} left"
    :finished => "{past.score()} of {paper_size}"
    else => "In the exam"
  }
}
