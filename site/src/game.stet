// The state of the game: which colony is being visited, and what has been done there.
import router
import ./colony { Colony }
import ./drafting { Spot }
import ./exam { words_to_read }
import ./signs { Sign }
import ./sounds { Word }
import ./visit { Move, Visit }

const first_colony = Colony { species: :garden, number: 1 }

pub live colony = Colony.from_code(router.query("colony") else "") else first_colony

var moves: List<Move> = []

pub live visit = Visit.replay(@colony, @moves)

// A word that the player has asked to see, in place of the latest.
var requested: Word? = none

pub live is_in_exam = @visit.stage() is not :dictating | :finished

pub live word_on_sand = match @visit.stage() {
  :dictating => @requested else @visit.notebook[@visit.notebook.size - 1]
  :reading(question) | :marked(question) => @visit.paper[question]
  :writing => @visit.paper[words_to_read]
  :finished => @requested else @visit.notebook[0]
}

pub fn play(move: Move) {
  if not @visit.allows(move) { return }
  @requested = none
  @moves.push(move)
}

pub fn request(word: Word) { @requested = word }

// The answer to the last question, while it's being assembled.
pub var draft = drafting.blank()

pub fn redraft(slot: Int, sign: Sign) { @draft[slot] = sign }
pub fn lay(spot: Spot) { @draft[spot.slot].set(spot.stroke, true) }

pub fn toggle(spot: Spot) {
  is_drawn = @draft[spot.slot].has(spot.stroke)
  @draft[spot.slot].set(spot.stroke, not is_drawn)
}
