// What the browser remembers: the moves that were made at each colony, and any half-written answer.
import json { Json }
import ./colony { Colony }
import ./drafting { Draft }
import ./signs { Sign }
import ./visit { Move }

// Older visits are forgotten, so that the browser's storage never fills.
const visits_kept = 100

// A draft is kept until the next move, which hands it in.
pub data Record { colony: Colony, moves: List<Move>, draft: Draft? = none }

// The colony that was played last comes first.
pub data Journal { records: List<Record> = [] }
pub Journal is Json

pub fn Journal.moves_at(self, colony: Colony) -> List<Move> {
  @records.first_where(record => record.colony == colony)?.moves else []
}

pub fn Journal.draft_at(self, colony: Colony) -> Draft {
  @records.first_where(record => record.colony == colony)?.draft else drafting.blank()
}

pub fn Journal.note(edit self, colony: Colony, move: Move) {
  // The move comes after those that were made here before.
  claim @moves_at(colony) == (old self).moves_at(colony) + [move]

  // No other colony's moves change, and none are forgotten until the journal is full.
  claim every other: Colony {
    other == colony
      or @moves_at(other) == (old self).moves_at(other)
      or (old @records.size >= 100 and @moves_at(other).is_empty())
  }

  // Even then, the 99 latest visits to other colonies are kept as they were.
  spec others = old @records.filter(record => record.colony != colony)
  claim every at, record in others { at >= 99 or @records.get(at + 1) == record }

  moves = @moves_at(colony) + [move]
  @records.retain(record => record.colony != colony)
  @records.insert(0, Record { colony, moves, draft: none })
  @records.truncate(visits_kept)
}

// Replaces one sign of the draft. A visit that has been forgotten has no question to answer.
pub fn Journal.redraft(edit self, colony: Colony, slot: Int, sign: Sign) {
  // Drafting can't change a visit, or the draft at another colony.
  claim every other: Colony { @moves_at(other) == (old self).moves_at(other) }
  claim every other: Colony {
    other == colony or @draft_at(other) == (old self).draft_at(other)
  }

  at = @records.find_where(record => record.colony == colony) else return
  var draft = @draft_at(colony)
  draft[slot] = sign
  @records[at].draft = draft
}
