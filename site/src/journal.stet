// What the browser remembers of each colony: the moves that were made there, any half-written
// answer, and the player's theory.
import json { Json }
import ./colony { Colony }
import ./drafting { Draft }
import ./signs { Sign }
import ./theory { Change, Theory }
import ./visit { Move, Visit }

// Older visits are forgotten, so that the browser's storage never fills.
const visits_kept = 100

// A draft is kept until the next move, which hands it in.
pub data Record {
  colony: Colony,
  moves: List<Move>,
  draft: Draft? = none,
  theory: Theory = Theory {},
}

// The colony that was played last comes first.
pub data Journal { records: List<Record> = [] }
pub Journal is Json

// A colony has no record until something has been played there.
fn Journal.record_at(self, colony: Colony) -> edit Record? {
  @records[try @records.find_where(record => record.colony == colony)]
}

pub fn Journal.moves_at(self, colony: Colony) -> List<Move> { @record_at(colony)?.moves else [] }

pub fn Journal.draft_at(self, colony: Colony) -> Draft {
  @record_at(colony)?.draft else drafting.blank()
}

pub fn Journal.theory_at(self, colony: Colony) -> Theory {
  @record_at(colony)?.theory else Theory {}
}

// Makes this the colony that was played last, and gives its record to be changed.
fn Journal.put_first(edit self, colony: Colony) -> edit Record {
  latest = copy (@record_at(colony) else Record { colony, moves: [] })
  @records.retain(record => record.colony != colony)
  @records.insert(0, latest)
  @records.truncate(visits_kept)
  @records[0]
}

pub fn Journal.note(edit self, colony: Colony, move: Move) {
  // The move comes after those that were made here before.
  claim @moves_at(colony) == (old self).moves_at(colony) + [move]
  claim @theory_at(colony) == (old self).theory_at(colony)

  // No other colony's moves change, and none are forgotten until the journal is full.
  claim every other: Colony {
    other == colony
      or @moves_at(other) == (old self).moves_at(other)
      or (old @records.size >= 100 and @moves_at(other).is_empty())
  }

  // Even then, the 99 latest visits to other colonies are kept as they were.
  spec others = old @records.filter(record => record.colony != colony)
  claim every at, record in others { at >= 99 or @records.get(at + 1) == record }

  edit record = @put_first(colony)
  record.moves.push(move)
  record.draft = none
}

// Changes one entry of the theory, which counts as playing at its colony.
pub fn Journal.revise(edit self, colony: Colony, change: Change) {
  spec is_over = Visit.replay(colony, (old self).moves_at(colony)).stage() == :finished

  // With the result a theory is fixed, and until then no change is refused.
  claim if is_over { identical(self, old self) }
  claim if not is_over {
    @theory_at(colony) == revised((old self).theory_at(colony), change)
      and @records.first()?.colony == colony
  }

  // The words left, the paper, the answers and the marks all follow from the moves.
  claim @moves_at(colony) == (old self).moves_at(colony)
  claim @draft_at(colony) == (old self).draft_at(colony)

  // The 99 latest visits to other colonies are kept as they were.
  spec others = old @records.filter(record => record.colony != colony)
  claim every at, record in others { is_over or at >= 99 or @records.get(at + 1) == record }

  if Visit.replay(colony, @moves_at(colony)).stage() == :finished { return }
  edit record = @put_first(colony)
  record.theory.revise(change)
}

spec fn revised(theory: Theory, change: Change) -> Theory {
  var changed = theory
  changed.revise(change)
  changed
}

// Replaces one sign of the draft, which doesn't count as playing. A visit that has been forgotten
// has no question to answer.
pub fn Journal.redraft(edit self, colony: Colony, slot: Int, sign: Sign) {
  // Drafting can't change a visit, a theory, or the draft at another colony.
  claim every other: Colony { @theory_at(other) == (old self).theory_at(other) }
  claim every other: Colony { @moves_at(other) == (old self).moves_at(other) }
  claim every other: Colony {
    other == colony or @draft_at(other) == (old self).draft_at(other)
  }

  edit record = @record_at(colony) else return
  var draft = record.draft else drafting.blank()
  draft[slot] = sign
  record.draft = draft
}
