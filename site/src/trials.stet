// Tests a theory against the words that the player knows.
import ./grid { cells }
import ./script { Script, without_vanished }
import ./signs { Sign }
import ./sounds { Vowel, Word, syllables }
import ./theory { Theory }
import ./visit { Visit }

pub type Fit = fits | clashes | open

// `clashing` has a place for each sign, from left to right. It holds the theory's sign where that
// differs from the ants'.
pub data Trial { word: Word, fit: Fit, clashing: List<Sign?> }

fn try_word(theory: Theory, word: Word, signs: [Sign]) -> Trial {
  spec guessed = theory.spell(word)
  require signs.size == theory.spell(word).size
  claim result.word == word and result.clashing.size == signs.size
  claim (result.fit == :clashes)
    == any at, sign in signs { guessed[at] is not none and guessed[at] != sign }
  claim (result.fit == :fits) == every at, sign in signs { guessed[at] == sign }
  claim every at, sign in signs {
    result.clashing[at] == if guessed[at] == sign { none } else { guessed[at] }
  }

  mine = theory.spell(word)
  clashing = List.filled_by(signs.size, at => if mine[at] == signs[at] { none } else { mine[at] })
  fit: Fit = if clashing.any(sign => sign is not none) {
    :clashes
  } else if mine.any(sign => sign is none) {
    :open
  } else {
    :fits
  }

  Trial { word, fit, clashing }
}

// In the notebook's order.
pub fn try_theory(theory: Theory, visit: Visit) -> List<Trial> {
  spec words = visit.dictated + visit.paper[..visit.answers.size]
  claim result.size == words.size
  claim every at, word in words {
    result[at] == try_word(theory, word, visit.script.spell(word))
  }

  visit.notebook().map(word => try_word(theory, word, visit.script.spell(word)))
}

// Two visits may differ in their scripts and in the words to come. If their notebooks look the
// same, no theory can tell them apart.
pub proof fn trials_tell_nothing_new(theory: Theory, a: Visit, b: Visit) {
  require a.notebook() == b.notebook()
  require every word in a.notebook() { a.script.spell(word) == b.script.spell(word) }
  claim try_theory(theory, a) == try_theory(theory, b)
}

spec fn is_true(theory: Theory, script: Script) -> Bool {
  theory.direction == script.direction
    and (every cell in cells { theory.sign(cell) == script.sign(cell) })
    and every vowel: Vowel { theory.vanishing.has(vowel) == script.vanishing.has(vowel) }
}

// Nobody who has the script right is told that a word clashes, or is open.
pub proof fn a_true_theory_fits(theory: Theory, script: Script, word: Word) {
  require is_true(theory, script)
  claim try_word(theory, word, script.spell(word)).fit == :fits

  prove without_vanished(word, theory.vanishing) == script.written(word)
  prove every syllable in syllables(script.written(word)) {
    theory.sign(syllable) == script.sign(syllable)
  }
}
