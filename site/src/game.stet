// The state of the game: which colony is being visited, and what has been done there.
import router
import storage
import widgets/toasts
import ./assessment { assess }
import ./colony { Colony, Species, colonies_per_species }
import ./drafting { Spot }
import ./journal { Journal }
import ./mistyped
import ./signs { Sign }
import ./sounds { Word }
import ./theory { Change }
import ./trials { try_theory }
import ./visit { Move, Visit }

live saved = storage.slot("journal", Journal {})

pub live records = @saved.value.records

// An address that names no colony leads to the one that was played last, or else to a new one.
var home = @records.first()?.colony else random_colony(:garden)

live code = router.query("colony") else ""

pub live colony = Colony.from_code(@code) else @home

// The moves are a value of their own so that a change to the draft doesn't replay them.
live moves = @saved.value.moves_at(@colony)
pub live visit = Visit.replay(@colony, @moves)

// This runs however the player came to a colony, which may have been by Back or Forward.
task arrive {
  restart on @colony

  notice = mistyped.notice(@code, @colony)
  if @code != @colony.code() { router.replace("?colony={@colony.code()}") }

  // Only a toast with a button goes when its task stops, as this one does at the next colony.
  if notice is some(text) {
    _ = await toasts.show_with_button(text, "OK", kind: :warning, duration: 0s)
  }
}

fn random_colony(species: Species) -> Colony {
  Colony { species, number: 1 + Random.below(colonies_per_species) }
}

pub fn explore(species: Species) { go_to(random_colony(species)) }
pub fn go_to(other: Colony) { router.push("?colony={other.code()}") }

// The word that the player last asked to see. The visit decides whether it's shown.
var requested: Word? = none

// A request lasts for one stage at one colony, whichever tab moves on from it. So each verdict
// begins with its own word on the sand.
task forget_request {
  restart on @colony, @visit.stage()

  @requested = none
}

pub live is_in_exam = @visit.stage() is not :dictating | :finished

pub live word_on_sand = @visit.word_on_sand(@requested)

pub live shows_marked_word =
  @visit.stage() is :marked(question) and @word_on_sand == @visit.paper[question]

// The slot runs a change again if another tab saves meanwhile, so a change may read no var. It's
// given the colony that the player was at when they made it.
fn save(change: fn(edit Journal, Colony)) {
  here = @colony
  @saved.change(journal => change(edit journal, here))
}

pub fn play(move: Move) {
  // A tab that was frozen has missed other tabs' moves, and may be answering an earlier question.
  seen = @visit.stage()
  @saved.read_again()
  if @visit.stage() != seen or not @visit.allows(move) { return }
  save((journal, here) => journal.note(here, move))
}

pub fn request(word: Word) { @requested = word }

// The word is asked for even if the move is refused, since one that the notebook lists is shown
// again for nothing. If `play` catches up with a later stage, the request is still forgotten,
// because `forget_request` only runs once the handler has ended.
pub fn say_aloud(word: Word) {
  play(:dictate(word))
  request(word)
}

pub live theory = @saved.value.theory_at(@colony)
pub live trials = try_theory(@theory, @visit)
pub live assessment = assess(@theory, @visit)

// The result says nothing of a theory whose chart is blank.
pub live shows_theory = @visit.stage() != :finished or @assessment is not none

pub fn revise(change: Change) { save((journal, here) => journal.revise(here, change)) }

// The answer to the last question, while it's being assembled.
pub live draft = @saved.value.draft_at(@colony)

pub fn redraft(slot: Int, sign: Sign) { save((journal, here) => journal.redraft(here, slot, sign)) }

pub fn lay(spot: Spot) { set_stroke(spot, true) }
pub fn toggle(spot: Spot) { set_stroke(spot, not @draft[spot.slot].has(spot.stroke)) }

fn set_stroke(spot: Spot, is_drawn: Bool) {
  // A tab that was frozen mustn't rub out the strokes that it has missed.
  @saved.read_again()
  var sign = copy @draft[spot.slot]
  sign.set(spot.stroke, is_drawn)
  redraft(spot.slot, sign)
}
