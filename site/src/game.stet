// The state of the game: which colony is being visited, and what has been done there.
import router
import storage
import ./colony { Colony, Species, colonies_per_species }
import ./drafting { Spot }
import ./journal { Journal }
import ./signs { Sign }
import ./sounds { Word }
import ./visit { Move, Visit }

live saved = storage.slot("journal", Journal {})

pub live records = @saved.value.records

// An address that names no colony leads to the one that was played last, or else to a new one.
var home = @records.first()?.colony else random_colony(:garden)

live addressed = Colony.from_code(router.query("colony") else "")

pub live colony = @addressed else @home
pub live visit = Visit.replay(@colony, @saved.value.moves_at(@colony))

// This runs however the player came to a colony, which may have been by Back or Forward.
task arrive {
  restart on @addressed

  if @addressed is none { router.replace("?colony={@colony.code()}") }
  @requested = none
  @draft = drafting.blank()
}

fn random_colony(species: Species) -> Colony {
  Colony { species, number: 1 + Random.below(colonies_per_species) }
}

pub fn explore(species: Species) { go_to(random_colony(species)) }
pub fn go_to(other: Colony) { router.push("?colony={other.code()}") }

// A word that the player has asked to see, in place of the latest.
var requested: Word? = none

pub live is_in_exam = @visit.stage() is not :dictating | :finished

pub live word_on_sand = @visit.word_on_sand(@requested)

pub fn play(move: Move) {
  // A tab that was frozen has missed other tabs' moves, and may be answering an earlier question.
  seen = @visit.stage()
  @saved.read_again()
  if @visit.stage() != seen or not @visit.allows(move) { return }
  @requested = none
  here = @colony
  @saved.change(journal => journal.note(here, move))
}

pub fn request(word: Word) { @requested = word }

// The answer to the last question, while it's being assembled.
pub var draft = drafting.blank()

pub fn redraft(slot: Int, sign: Sign) { @draft[slot] = sign }
pub fn lay(spot: Spot) { @draft[spot.slot].set(spot.stroke, true) }

pub fn toggle(spot: Spot) {
  is_drawn = @draft[spot.slot].has(spot.stroke)
  @draft[spot.slot].set(spot.stroke, not is_drawn)
}
