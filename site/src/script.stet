// A colony's way of writing, and the readings that it allows.
import ./grid { place_of, places }
import ./signs { Sign }
import ./sounds { Sound, Syllable, Vowel, Word, letters, syllables }

pub type Direction = left_to_right | right_to_left

pub fn Direction.label(self) -> Text { @name.replace("_", " ") }

// Takes things in the order that they're spoken, and gives them from left to right.
pub fn Direction.laid_out<T: Copy>(self, spoken: [T]) -> List<T> {
  match self {
    :left_to_right => spoken
    :right_to_left => spoken.reversed()
  }
}

pub type Script {
  // In the order of `grid.places`.
  chart: List<Sign>,
  pub readonly vanishing: List<Vowel>,
  pub readonly direction: Direction,
}
  // Every syllable has a sign, and no two have the same one.
  claim @chart.size == places.size
  claim every later in 0..@chart.size {
    every earlier in 0..later { @chart[earlier] != @chart[later] }
  }
  // A sign with no strokes would leave no trace, and two words could then look alike.
  claim every sign in @chart { not sign.is_blank() }

// This is the only way to make a script. It gives none if two syllables would share a sign, or if
// one would have no strokes.
pub fn Script.checked(
  sign_for: fn(Syllable) -> Sign,
  take vanishing: List<Vowel>,
  direction: Direction,
) -> Script? {
  claim if result is some(script) {
    script.vanishing == vanishing and script.direction == direction
  }

  claim if result is some(script) {
    every syllable: Syllable { script.sign(syllable) == sign_for(syllable) }
  }

  var chart = List<Sign>()
  for place in places {
    sign = sign_for(place)
    if sign.is_blank() or chart.has(sign) { return none }
    chart.push(sign)
  }

  Script { chart, vanishing, direction }
}

pub fn Script.sign(self, syllable: Syllable) -> Sign { @chart[place_of(syllable)] }

// The sounds of a word that get written. A vanishing vowel is lost if it ends the word and follows
// a consonant.
pub fn Script.written(self, word: [Sound]) -> Word {
  claim result == word or any vowel in @vanishing { word == result + [Sound.vowel(vowel)] }
  claim result == word or result.last() is some(:consonant(_))
  claim if word is [.., :consonant(_), :vowel(vowel)] and @vanishing.has(vowel) {
    result == word[..word.size - 1]
  }

  without_vanished(word, @vanishing)
}

pub fn without_vanished(word: [Sound], vanishing: [Vowel]) -> Word {
  match word {
    [.., :consonant(_), :vowel(vowel)] if vanishing.has(vowel) => word[..word.size - 1]
    else => word
  }
}

// A word's signs as they lie on the sand, from left to right.
pub fn Script.spell(self, word: [Sound]) -> List<Sign> {
  // Each syllable that's written has its sign, and they run in the script's direction.
  spec spoken = syllables(@written(word))
  claim result.size == spoken.size
  claim every at, syllable in spoken {
    result[if @direction == :left_to_right { at } else { spoken.size - 1 - at }] == @sign(syllable)
  }

  claim every sign in result { not sign.is_blank() }
  claim terminates

  @direction.laid_out(syllables(@written(word)).map(syllable => @sign(syllable)))
}

// What each of those signs says. A vowel that vanished is in parentheses, as in "k(a)".
pub fn Script.glosses(self, word: [Sound]) -> List<Text> {
  written = @written(word)
  var spoken = syllables(written).map(syllable => letters(syllable.sounds()))
  if written.size < word.size {
    spoken[spoken.size - 1].add("({letters(word[written.size..])})")
  }

  @direction.laid_out(spoken)
}

// Whether the script allows these signs to be read as this word.
pub fn Script.allows(self, shown: [Sign], reading: [Sound]) -> Bool { @spell(reading) == shown }

// Every word that's spelled as this one is, including itself.
pub fn Script.readings(self, word: [Sound]) -> List<Word> {
  stem = @written(word)
  if stem is not [.., :consonant(_)] { return [stem] }
  [stem] + @vanishing.map(vowel => stem + [Sound.vowel(vowel)])
}

// Two words look alike only if all that differs is a last vowel that the script lets vanish.
pub proof fn no_accidents(script: Script, a: [Sound], b: [Sound]) {
  claim (script.spell(a) == script.spell(b)) == (script.written(a) == script.written(b))
  claim if script.spell(a) == script.spell(b) and script.vanishing.is_empty() { a == b }
}

// A vanishing vowel leaves its consonant behind, so no reading is longer than the word that's
// shown.
pub proof fn one_sign_to_a_syllable(script: Script, word: [Sound]) {
  claim script.spell(word).size == syllables(word).size
}

pub proof fn syllables_never_share_a_sign(script: Script, a: Syllable, b: Syllable) {
  claim (script.sign(a) == script.sign(b)) == (a == b)
}

pub proof fn readings_are_complete(script: Script, word: [Sound], reading: Word) {
  claim script.readings(word).has(reading) == script.allows(script.spell(word), reading)

  no_accidents(script, word, reading)
}
