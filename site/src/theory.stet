// What the player believes about a script. Nothing here knows how the ants really write.
import ./grid { cells, row_of }
import ./script { Direction, without_vanished }
import ./signs { Sign }
import ./sounds { Consonant, Sound, Syllable, Vowel, syllables }
import ./vowels { Effect, Mark, Turn, VowelRule }

// An effect is none while it's unknown.
pub type VowelGuess = VowelRule<Effect?>

// Which consonants an effect is for. The silent shape is among the others.
pub type Part = both | stops | others

// These are in the order of `grid.rows` and of `Vowel.all`.
pub type Shapes = List<Sign?> where it.size == 7
pub type VowelGuesses = List<VowelGuess> where it.size == 4

pub data Theory {
  shapes: Shapes = List.filled(7, none),
  vowels: VowelGuesses = List.filled(4, VowelGuess.whole(none)),
  vanishing: List<Vowel> = [],
  direction: Direction = :left_to_right,
}

pub fn Theory.shape(self, consonant: Consonant?) -> Sign? { @shapes[row_of(consonant)] }
pub fn Theory.vowel(self, vowel: Vowel) -> VowelGuess { @vowels[Int(vowel)] }

pub fn Theory.sign(self, syllable: Syllable) -> Sign? {
  // A cell is blank just when its shape or its effect is unknown.
  spec is_after_stop = syllable.consonant is some(:p | :t | :k)
  claim (result is none)
    == (@shape(syllable.consonant) is none
      or (syllable.vowel is some(vowel) and match @vowel(vowel) {
        :whole(effect) => effect is none
        :split(after_stops, otherwise) =>
          (if is_after_stop { after_stops } else { otherwise }) is none
      }))

  shape = try @shape(syllable.consonant)
  vowel = syllable.vowel else return shape
  effect = try @vowel(vowel).after(syllable.consonant)
  effect.apply(shape)
}

pub fn Theory.is_blank(self) -> Bool { cells.all(cell => @sign(cell) is none) }

// A word's signs from left to right, with none for each that the theory can't make.
pub fn Theory.spell(self, word: [Sound]) -> List<Sign?> {
  spec spoken = syllables(without_vanished(word, @vanishing))
  claim result.size == spoken.size
  claim every at, syllable in spoken {
    result[if @direction == :left_to_right { at } else { spoken.size - 1 - at }] == @sign(syllable)
  }

  claim terminates

  @direction.laid_out(syllables(without_vanished(word, @vanishing)).map(it => @sign(it)))
}

// Each of these names one entry, so that it can be made on top of another tab's changes.
pub type Change =
  | shape(consonant: Consonant?, tracing: Sign?)
  | effect(Vowel, Part, Revision)
  | split(Vowel, is_split: Bool)
  | vanish(Vowel, vanishes: Bool)
  | direction(Direction)

pub type Revision = turn(Turn?) | mark(Mark?) | forget

fn Revision.apply(self, guess: Effect?) -> Effect? {
  match self {
    :turn(turn) => Effect { turn, mark: guess?.mark }
    :mark(mark) => Effect { turn: guess?.turn, mark }
    :forget => none
  }
}

fn revised(rule: VowelGuess, part: Part, revision: Revision) -> VowelGuess {
  if part == :both and rule is :whole(guess) { return :whole(revision.apply(guess)) }
  (after_stops, otherwise) = rule.halves()
  :split(
    if part == :others { after_stops } else { revision.apply(after_stops) },
    if part == :stops { otherwise } else { revision.apply(otherwise) },
  )
}

fn parted(rule: VowelGuess, is_split: Bool) -> VowelGuess {
  (after_stops, otherwise) = rule.halves()
  if is_split { return :split(after_stops, otherwise) }
  :whole(if after_stops is none { otherwise } else { after_stops })
}

// No change is refused, and each leaves the other entries as they were.
pub fn Theory.revise(edit self, change: Change) {
  claim every row: Consonant? {
    @shape(row) == match change {
      :shape(consonant, tracing) if consonant == row => tracing.map(sign => sign.body())
      else => (old self).shape(row)
    }
  }

  claim every other: Vowel {
    spec before = (old self).vowel(other)
    spec after = @vowel(other)
    match change {
      :effect(vowel, part, revision) if vowel == other => is_revised(
        before.halves().0,
        after.halves().0,
        part != :others,
        revision,
      ) and is_revised(before.halves().1, after.halves().1, part != :stops, revision)
      :split(vowel, is_split) if vowel == other => (after is :split(_, _)) == is_split
      else => after == before
    }
  }

  claim every other: Vowel {
    @vanishing.has(other) == match change {
      :vanish(vowel, vanishes) if vowel == other => vanishes
      else => old @vanishing.has(other)
    }
  }

  claim @direction == if change is :direction(direction) { direction } else { old @direction }

  match change {
    :shape(consonant, tracing) => @shapes[row_of(consonant)] = tracing.map(sign => sign.body())
    :effect(vowel, part, revision) => @vowels[Int(vowel)] = revised(@vowel(vowel), part, revision)
    :split(vowel, is_split) => @vowels[Int(vowel)] = parted(@vowel(vowel), is_split)
    :vanish(vowel, vanishes) =>
      @vanishing = Vowel.all.filter(it => if it == vowel { vanishes } else { @vanishing.has(it) })
    :direction(direction) => @direction = direction
  }
}

// Choosing a turn keeps the mark, and choosing a mark keeps the turn.
spec fn is_revised(before: Effect?, after: Effect?, is_meant: Bool, revision: Revision) -> Bool {
  if not is_meant { return after == before }
  match revision {
    :turn(turn) => after is some(guess) and guess.turn == turn and guess.mark == before?.mark
    :mark(mark) => after is some(guess) and guess.mark == mark and guess.turn == before?.turn
    :forget => after is none
  }
}
