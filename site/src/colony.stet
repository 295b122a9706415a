// A colony is a species and a number, and everything else about it is generated from those two.
import random { Rng }
import unicode
import ./bodies
import ./habits { Habits }
import ./script { Script }
import ./sounds { Consonant, Sound, Vowel, Word }
import ./vowels { Effect, Mark, Turn, VowelRule }

// These run from the easiest to the hardest. Patience is how many words a colony will spell.
pub table Species | title: Str    | patience: Int {
  garden          | "Garden ants" | 6
  wood            | "Wood ants"   | 6
  leafcutter      | "Leafcutters" | 5
  weaver          | "Weaver ants" | 5
}

// The hint that a player is given, which has to be true of `Colony.habits`.
pub table reputation(species: Species) -> Str {
  :garden     => "One vowel turns the consonant’s shape, and the others add marks."
  :wood       => "Two vowels turn the shape, and one or two vanish at the end of a word."
  :leafcutter => "Vowels turn, mark and vanish. One may flip the shape, and words may run from right to left."
  :weaver     => "Words may run either way and lose a vowel, and two vowels treat p, t and k specially."
}

pub const colonies_per_species = 99_999

pub type Number = Int where 1 <= it <= colonies_per_species
pub data Colony { species: Species, number: Number }

// How a colony is named in an address, as in "wood-42".
pub fn Colony.code(self) -> Text { "{@species.name}-{@number}" }

// Capitals don't matter, and nor does what a sentence leaves on the end, such as a full stop.
pub fn Colony.from_code(code: Str) -> Colony? {
  (kept, _) = unicode.split_suffix_where(code, char => not is_letter_or_digit(char))
  (name, some(digits)) = kept.cut('-') else return none
  species = try Species.from_name(name.lower_ascii())
  Colony { species, number: try Number.of(try digits.to_int()) }
}

fn is_letter_or_digit(char: Char) -> Bool { unicode.is_letter(char) or unicode.is_digit(char) }

pub type Purpose = habits | naming | exam | scenery

// Each purpose has its own random numbers, so that a change to one leaves the others as they were.
pub fn Colony.rng(self, purpose: Purpose) -> Rng {
  random.stream(@number * 16 + Int(@species), Int(purpose))
}

// Three syllables, with no sound used twice, so that a name is a useful first example.
pub fn Colony.name(self) -> Word {
  var rng = @rng(:naming)
  (consonants, vowels) = (rng.sample(Consonant.all, 3), rng.sample(Vowel.all, 3))
  [0, 1, 2].flat_map(at => [Sound.consonant(consonants[at]), Sound.vowel(vowels[at])])
}

pub fn Colony.script(self) -> Script {
  @habits().script() else panic("bodies stand apart however they lie, and no effect is used twice")
}

pub fn Colony.habits(self) -> Habits {
  var rng = @rng(:habits)
  shapes = bodies.invent(edit rng, Consonant.all.size + 1)
  vowels = invent_vowels(edit rng, @species)
  vanishing_count = if @species == :garden { 0 } else { rng.between(1, 2) }
  vanishing = rng.sample(Vowel.all, vanishing_count).sorted_by(vowel => Int(vowel))
  is_reversed = @species is :leafcutter | :weaver and rng.chance(0.6)
  Habits {
    // The silent shape is invented first, and has the last row.
    shapes: shapes[1..] + [shapes[0]],
    vowels,
    vanishing,
    direction: if is_reversed { :right_to_left } else { :left_to_right },
  }
}

fn invent_vowels(edit rng: Rng, species: Species) -> List<VowelRule<Effect>> {
  can_flip = species is :leafcutter | :weaver
  turns = shuffled(edit rng, Turn.all.filter(turn => can_flip or turn != :flipped))
  marks = shuffled(edit rng, Mark.all)
  rules: List<VowelRule<Effect>> = match species {
    :garden => [
      :whole(Effect { turn: turns[0] }),
      :whole(Effect { mark: marks[0] }),
      :whole(Effect { mark: marks[1] }),
      :whole(Effect { mark: marks[2] }),
    ]
    :wood => [
      :whole(Effect { turn: turns[0] }),
      :whole(Effect { turn: turns[1] }),
      :whole(Effect { mark: marks[0] }),
      :whole(Effect { mark: marks[1] }),
    ]
    :leafcutter => [
      :whole(Effect { turn: turns[0] }),
      :whole(Effect { turn: turns[1] }),
      :whole(Effect { mark: marks[0] }),
      :whole(Effect { turn: turns[2], mark: marks[1] }),
    ]
    :weaver => [
      :whole(Effect { turn: turns[0] }),
      :whole(Effect { turn: turns[1], mark: marks[0] }),
      :split(Effect { turn: turns[2] }, Effect { mark: marks[1] }),
      :split(Effect { mark: marks[2] }, Effect { turn: turns[3] }),
    ]
  }

  shuffled(edit rng, rules)
}

fn shuffled<T>(edit rng: Rng, take items: List<T>) -> List<T> {
  rng.shuffle(edit items)
  items
}
