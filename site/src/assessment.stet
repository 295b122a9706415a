// Marks a theory against the true script, once the exam is over.
import ./grid { cells }
import ./signs { Sign }
import ./sounds { Syllable, Vowel }
import ./theory { Theory }
import ./visit { Visit }

pub data WrongCell { syllable: Syllable, guess: Sign, truth: Sign }

pub data Assessment {
  right: Int,
  wrong: List<WrongCell>,
  blank: Int,
  is_direction_right: Bool,
  is_vanishing_right: Bool,
}

// A cell is marked by its sign alone, whichever entries made it.
pub fn assess(theory: Theory, visit: Visit) -> Assessment? {
  spec script = visit.script

  // Nothing is said before the exam is over, nor ever of a blank chart.
  claim (result is not none)
    == (visit.stage() == :finished and any cell in cells { theory.sign(cell) is not none })

  claim if result is some(it) {
    it.right == cells.count(cell => theory.sign(cell) == script.sign(cell))
      and it.blank == cells.count(cell => theory.sign(cell) is none)
      and it.right + it.wrong.size + it.blank == 34
  }

  // Nobody whose chart is the ants' is told that a cell is wrong or blank.
  claim if result is some(it) and cells.all(cell => theory.sign(cell) == script.sign(cell)) {
    it.right == 34
  }

  // Each wrong cell is listed once, with its two signs, which really differ.
  claim if result is some(it) {
    it.wrong.map(wrong => wrong.syllable)
      == cells.filter(cell => theory.sign(cell) is some(guess) and guess != script.sign(cell))
  }

  claim if result is some(it) {
    every wrong in it.wrong {
      theory.sign(wrong.syllable) == wrong.guess
        and script.sign(wrong.syllable) == wrong.truth
        and wrong.guess != wrong.truth
    }
  }

  claim if result is some(it) {
    it.is_direction_right == (theory.direction == script.direction)
      and it.is_vanishing_right
        == every vowel: Vowel { theory.vanishing.has(vowel) == script.vanishing.has(vowel) }
  }

  if visit.stage() != :finished or theory.is_blank() { return none }
  var right = 0, blank = 0, wrong = List<WrongCell>()
  for at, syllable in cells {
    invariant wrong.map(it => it.syllable)
      == cells[..at].filter(cell => theory.sign(cell) is some(guess) and guess != script.sign(cell))

    truth = visit.script.sign(syllable)
    match theory.sign(syllable) {
      none => blank += 1
      some(guess) if guess == truth => right += 1
      some(guess) => wrong.push(WrongCell { syllable, guess, truth })
    }
  }

  Assessment {
    right,
    wrong,
    blank,
    is_direction_right: theory.direction == visit.script.direction,
    is_vanishing_right: Vowel.all.all(
      it => theory.vanishing.has(it) == visit.script.vanishing.has(it)
    ),
  }
}
