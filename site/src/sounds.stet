// The sounds that ants can hear, and how a word falls into syllables.

pub type Consonant = p | t | k | m | n | s
pub type Vowel = a | i | o | u
pub type Sound = consonant(Consonant) | vowel(Vowel)

pub const every_sound =
  Consonant.all.map(it => Sound.consonant(it)) + Vowel.all.map(it => Sound.vowel(it))

// Any list of sounds is a word, however hard it is to say.
pub type Word = List<Sound>

// What one sign stands for: a consonant and the vowel after it, or either one alone.
pub data Syllable { consonant: Consonant?, vowel: Vowel? }

// The stops are p, t and k. The other three can be hummed or hissed.
pub fn Consonant.is_stop(self) -> Bool { self is :p | :t | :k }

pub fn Sound.letter(self) -> Str {
  match self {
    :consonant(consonant) => consonant.name
    :vowel(vowel) => vowel.name
  }
}

pub fn Sound.from_letter(letter: Str) -> Sound? {
  if Consonant.from_name(letter) is some(consonant) { return :consonant(consonant) }
  :vowel(try Vowel.from_name(letter))
}

pub fn Syllable.sounds(self) -> Word {
  match (@consonant, @vowel) {
    (some(consonant), some(vowel)) => [:consonant(consonant), :vowel(vowel)]
    (some(consonant), none) => [:consonant(consonant)]
    (none, some(vowel)) => [:vowel(vowel)]
    (none, none) => []
  }
}

// A vowel joins the consonant just before it, and every other sound stands alone.
pub fn syllables(word: [Sound]) -> List<Syllable> {
  // No sound is lost, added or moved.
  claim result.flat_map(syllable => syllable.sounds()) == word

  // Every syllable has a sound, and a vowel is never parted from the consonant before it.
  claim every syllable in result { syllable.consonant is not none or syllable.vowel is not none }
  claim every at in 1..result.size {
    result[at - 1].vowel is not none or result[at].consonant is not none
  }

  claim terminates

  last = last_syllable(word) else return []
  syllables(word[..word.size - last.sounds().size]) + [last]
}

fn last_syllable(word: [Sound]) -> Syllable? {
  match word {
    [.., :consonant(consonant), :vowel(vowel)] => Syllable { consonant, vowel }
    [.., :consonant(consonant)] => Syllable { consonant, vowel: none }
    [.., :vowel(vowel)] => Syllable { consonant: none, vowel }
    [] => none
  }
}

// The word in our own letters, as in "kamit".
pub fn letters(word: [Sound]) -> Text { word.map(sound => sound.letter()).join("") }

// The same with its syllables apart, as in "ka·mi·t".
pub fn dotted(word: [Sound]) -> Text {
  syllables(word).map(syllable => letters(syllable.sounds())).join("·")
}

// The sand has room for this many signs.
pub const max_syllables = 4

pub type Misheard = silence | unknown_letter(Text) | too_long

// Reads what someone typed. Capitals are fine, and so are spaces, hyphens and dots between sounds.
pub fn parse(text: Str) -> Word fails Misheard {
  claim if succeeds { 1 <= syllables(result).size <= max_syllables }

  var word = List<Sound>()
  for char in text.chars {
    if char is ' ' | '-' | '.' | '·' { continue }
    letter = "{char}"
    word.push(Sound.from_letter(letter.lower_ascii()) else fail Misheard.unknown_letter(letter))
  }

  if word.is_empty() { fail Misheard.silence }

  // The first test keeps a huge paste away from the recursion in `syllables`.
  if word.size > 2 * max_syllables or syllables(word).size > max_syllables {
    fail Misheard.too_long
  }

  word
}
