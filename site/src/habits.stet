// The rules that a colony writes by, which are what the player has to work out.
import ./script { Direction, Script }
import ./signs { Sign }
import ./sounds { Consonant, Syllable, Vowel }
import ./vowels { Effect, VowelRule }

pub data Habits {
  // These are in the order of `Consonant.all` and `Vowel.all`.
  bodies: List<Sign>,
  vowels: List<VowelRule<Effect>>,
  // A vowel with no consonant is written on this silent shape.
  silent_shape: Sign,
  vanishing: List<Vowel>,
  direction: Direction,
}

pub fn Habits.sign(self, syllable: Syllable) -> Sign {
  shape = if syllable.consonant is some(it) { @bodies[Int(it)] } else { @silent_shape }
  vowel = syllable.vowel else return shape
  @vowels[Int(vowel)].after(syllable.consonant).apply(shape)
}

pub fn Habits.script(self) -> Script? {
  Script.checked(syllable => @sign(syllable), @vanishing, @direction)
}
