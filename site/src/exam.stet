// How the examiner chooses her words, and how she marks the answers.
import random { Rng }
import ./script { Script, no_accidents }
import ./signs { Sign }
import ./sounds { Consonant, Sound, Vowel, Word, syllables }

// Three words are read, and then a fourth is written.
pub const words_to_read = 3
pub const paper_size = 4
pub const pass_mark = 3
pub const signs_to_write = 2

const syllable_counts = [2, 3, 3, signs_to_write]

pub type Answer = reading(Word) | writing(List<Sign>)

// The examiner goes by the signs, and never by the word that she happened to have in mind.
pub fn is_right(script: Script, word: [Sound], answer: Answer) -> Bool {
  shown = script.spell(word)
  match answer {
    :reading(reading) => script.allows(shown, reading)
    :writing(signs) => signs == shown
  }
}

pub proof fn marking_is_fair(script: Script, word: Word, reading: Word, signs: List<Sign>) {
  // A reading passes just when dictating it would have given the signs that were shown.
  claim is_right(script, word, :reading(reading)) == (script.spell(reading) == script.spell(word))

  // So nobody loses a mark over a sound that wasn't written, or gets one with a written sound
  // wrong.
  claim is_right(script, word, :reading(reading))
    == (script.written(reading) == script.written(word))
  claim is_right(script, word, :writing(signs)) == (signs == script.spell(word))

  no_accidents(script, word, reading)
}

// A word is new only if its signs are, since "pita" is no test if "pit" was spelled the same way.
pub fn is_new(script: Script, word: [Sound], seen: [Word]) -> Bool {
  seen.all(other => script.spell(other) != script.spell(word))
}

pub fn set_paper(edit rng: Rng, script: Script, dictated: [Word]) -> List<Word> {
  claim result.size == paper_size
  claim every word in result { is_new(script, word, dictated) }
  claim every at in 0..result.size { is_new(script, result[at], result[..at]) }
  claim every at, word in result { syllables(word).size == syllable_counts[at] }

  var paper = List<Word>()
  while paper.size < paper_size {
    paper.push(set_word(edit rng, script, dictated, paper, paper.size))
  }

  paper
}

// A word for this question that's unlike any that's dictated or on the paper.
pub fn set_word(
  edit rng: Rng,
  script: Script,
  dictated: [Word],
  paper: [Word],
  question: Int,
) -> Word {
  claim is_new(script, result, dictated) and is_new(script, result, paper)
  claim syllables(result).size == syllable_counts[question]

  loop {
    word = propose(edit rng, script, dictated, paper, question)
    if is_new(script, word, dictated) and is_new(script, word, paper) { return word }
  }
}

// Of a few random words, this takes the one with the most syllables that haven't been seen, so that
// the exam calls for the rules and not for copying.
fn propose(edit rng: Rng, script: Script, dictated: [Word], paper: [Word], question: Int) -> Word {
  claim syllables(result).size == syllable_counts[question]

  // The last word to be read shows off a vanishing vowel, if the script has one.
  ending = if question == words_to_read - 1 { rng.choice(script.vanishing) } else { none }
  known = dictated.flat_map(word => syllables(word)) + paper.flat_map(word => syllables(word))
  var candidates = List<Word>()
  for _ in 0..12 {
    candidates.push(random_word(edit rng, syllable_counts[question], ending))
  }

  candidates.max_by(word => syllables(word).count(it => not known.has(it)))
    else panic("there are twelve candidates")
}

fn random_word(edit rng: Rng, length: Int, ending: Vowel?) -> Word {
  claim if 0 <= length <= Consonant.all.size { syllables(result).size == length }

  var vowels = rng.sample(Vowel.all.filter(vowel => some(vowel) != ending), length)
  if ending is some(vowel) { vowels[length - 1] = vowel }
  var word = List<Sound>()
  for at, consonant in rng.sample(Consonant.all, length) {
    word.extend([Sound.consonant(consonant), Sound.vowel(vowels[at])])
  }

  word
}
