// The moves of a visit, for the tests that make them without the page.
import ./sounds { Word, parse }
import ./visit { Move, Stage }

pub fn dictating(words: [Str]) -> List<Move> { words.map(word => Move.dictate(parse(word))) }

// The moves that sit the exam as far as this stage. They give the same reading three times, and
// write no signs.
pub fn exam_until(stage: Stage, reading: Word = []) -> List<Move> {
  read = Move.answer(:reading(reading))
  write = Move.answer(:writing([]))
  whole_exam = [Move.sit_exam, read, :go_on, read, :go_on, read, :go_on, write, :go_on]
  count = match stage {
    :dictating => 0
    :reading(question) => 2 * question + 1
    :marked(question) => 2 * question + 2
    :writing => 7
    :finished => 9
  }

  whole_exam[..count]
}
