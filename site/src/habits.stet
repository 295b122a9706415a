// The rules that a colony writes by, which are what the player has to work out.
import ./grid { row_of }
import ./script { Direction, Script }
import ./signs { Sign }
import ./sounds { Syllable, Vowel }
import ./vowels { Effect, VowelRule }

pub data Habits {
  // These are in the order of `grid.rows` and of `Vowel.all`.
  shapes: List<Sign>,
  vowels: List<VowelRule<Effect>>,
  vanishing: List<Vowel>,
  direction: Direction,
}

pub fn Habits.sign(self, syllable: Syllable) -> Sign {
  shape = @shapes[row_of(syllable.consonant)]
  vowel = syllable.vowel else return shape
  @vowels[Int(vowel)].after(syllable.consonant).apply(shape)
}

pub fn Habits.script(self) -> Script? {
  Script.checked(syllable => @sign(syllable), @vanishing, @direction)
}
