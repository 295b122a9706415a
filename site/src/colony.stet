// A colony is a species and a number, and everything else about it is generated from those two.
import random { Rng }
import unicode
import ./bodies
import ./habits { Effect, Habits, Mark, Pose, VowelHabit }
import ./script { Script }
import ./sounds { Consonant, Sound, Vowel, Word }

// These run from the easiest to the hardest. Patience is how many words a colony will spell.
pub table Species | title: Str    | patience: Int {
  garden          | "Garden ants" | 6
  wood            | "Wood ants"   | 6
  leafcutter      | "Leafcutters" | 5
  weaver          | "Weaver ants" | 5
}

pub const colonies_per_species = 99_999

pub type Number = Int where 1 <= it <= colonies_per_species
pub data Colony { species: Species, number: Number }

// How a colony is named in an address, as in "wood-42".
pub fn Colony.code(self) -> Text { "{@species.name}-{@number}" }

// Capitals don't matter, and nor does what a sentence leaves on the end, such as a full stop.
pub fn Colony.from_code(code: Str) -> Colony? {
  (kept, _) = unicode.split_suffix_where(code, char => not is_letter_or_digit(char))
  (name, some(digits)) = kept.cut('-') else return none
  species = try Species.from_name(name.lower_ascii())
  Colony { species, number: try Number.of(try digits.to_int()) }
}

fn is_letter_or_digit(char: Char) -> Bool { unicode.is_letter(char) or unicode.is_digit(char) }

pub type Purpose = habits | naming | exam | scenery

// Each purpose has its own random numbers, so that a change to one leaves the others as they were.
pub fn Colony.rng(self, purpose: Purpose) -> Rng {
  random.stream(@number * 16 + Int(@species), Int(purpose))
}

// Three syllables, with no sound used twice, so that a name is a useful first example.
pub fn Colony.name(self) -> Word {
  var rng = @rng(:naming)
  (consonants, vowels) = (rng.sample(Consonant.all, 3), rng.sample(Vowel.all, 3))
  [0, 1, 2].flat_map(at => [Sound.consonant(consonants[at]), Sound.vowel(vowels[at])])
}

pub fn Colony.script(self) -> Script {
  @habits().script() else panic("bodies stand apart in every pose, and no effect is used twice")
}

pub fn Colony.habits(self) -> Habits {
  var rng = @rng(:habits)
  shapes = bodies.invent(edit rng, Consonant.all.size + 1)
  vowels = invent_vowels(edit rng, @species)
  vanishing_count = if @species == :garden { 0 } else { rng.between(1, 2) }
  vanishing = rng.sample(Vowel.all, vanishing_count).sorted_by(vowel => Int(vowel))
  is_reversed = @species is :leafcutter | :weaver and rng.chance(0.6)
  Habits {
    bodies: shapes[1..],
    vowels,
    carrier: shapes[0],
    vanishing,
    direction: if is_reversed { :right_to_left } else { :left_to_right },
  }
}

fn invent_vowels(edit rng: Rng, species: Species) -> List<VowelHabit> {
  can_flip = species is :leafcutter | :weaver
  poses = shuffled(edit rng, Pose.all.filter(pose => can_flip or pose != :flipped))
  marks = shuffled(edit rng, Mark.all)
  habits: List<VowelHabit> = match species {
    :garden => alike([:pose(poses[0]), :mark(marks[0]), :mark(marks[1]), :mark(marks[2])])
    :wood => alike([:pose(poses[0]), :pose(poses[1]), :mark(marks[0]), :mark(marks[1])])
    :leafcutter =>
      alike([:pose(poses[0]), :pose(poses[1]), :mark(marks[0]), :both(poses[2], marks[1])])
    :weaver => alike([:pose(poses[0]), :both(poses[1], marks[0])]) + [
      VowelHabit { after_stops: :pose(poses[2]), otherwise: :mark(marks[1]) },
      VowelHabit { after_stops: :mark(marks[2]), otherwise: :pose(poses[3]) },
    ]
  }

  shuffled(edit rng, habits)
}

fn alike(effects: [Effect]) -> List<VowelHabit> {
  effects.map(effect => VowelHabit { after_stops: effect, otherwise: effect })
}

fn shuffled<T>(edit rng: Rng, take items: List<T>) -> List<T> {
  rng.shuffle(edit items)
  items
}
