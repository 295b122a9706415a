// What the browser remembers: the moves that were made at each colony.
import json { Json }
import ./colony { Colony }
import ./visit { Move }

// Older visits are forgotten, so that the browser's storage never fills.
const visits_kept = 100

pub data Record { colony: Colony, moves: List<Move> }

// The colony that was played last comes first.
pub data Journal { records: List<Record> = [] }
pub Journal is Json

pub fn Journal.moves_at(self, colony: Colony) -> List<Move> {
  @records.first_where(record => record.colony == colony)?.moves else []
}

pub fn Journal.note(edit self, colony: Colony, move: Move) {
  // The move comes after those that were made here before.
  claim @moves_at(colony) == (old self).moves_at(colony) + [move]

  // No other colony's moves change, and none are forgotten until the journal is full.
  claim every other: Colony {
    other == colony
      or @moves_at(other) == (old self).moves_at(other)
      or (old @records.size >= 100 and @moves_at(other).is_empty())
  }

  moves = @moves_at(colony) + [move]
  @records.retain(record => record.colony != colony)
  @records.insert(0, Record { colony, moves })
  @records.truncate(visits_kept)
}
