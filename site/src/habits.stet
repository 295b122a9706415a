// The rules that a colony writes by, which are what the player has to work out.
import ./script { Direction, Script }
import ./signs { Sign }
import ./sounds { Consonant, Syllable, Vowel }
import ./strokes { Stroke }

pub table Pose     | phrase: Str {
  clockwise        | "turns the shape a quarter clockwise"
  half_turn        | "turns the shape halfway round"
  counterclockwise | "turns the shape a quarter counterclockwise"
  flipped          | "flips the shape from left to right"
}

pub table Mark | strokes: List<Stroke>                    | phrase: Str {
  ring         | [:ring_beneath]                          | "hangs a ring beneath"
  bowl         | [:left_hook, :right_hook]                | "hangs a bowl beneath"
  hook         | [:right_hook]                            | "hangs a hook beneath"
  cradle       | [:left_hook, :ring_beneath, :right_hook] | "hangs a ring in a bowl beneath"
  halo         | [:ring_above]                            | "sets a ring above"
  peak         | [:left_accent, :right_accent]            | "sets a peak above"
  accent       | [:left_accent]                           | "sets an accent above"
}

// What a vowel does to its consonant.
pub type Effect = pose(Pose) | mark(Mark) | both(Pose, Mark)

pub fn Pose.apply(self, sign: Sign) -> Sign {
  match self {
    :clockwise => sign.turned()
    :half_turn => sign.turned(quarters: 2)
    :counterclockwise => sign.turned(quarters: 3)
    :flipped => sign.flipped()
  }
}

pub fn Mark.apply(self, sign: Sign) -> Sign { Sign(sign.strokes() + @strokes) }

pub fn Effect.apply(self, body: Sign) -> Sign {
  match self {
    :pose(pose) => pose.apply(body)
    :mark(mark) => mark.apply(body)
    :both(pose, mark) => mark.apply(pose.apply(body))
  }
}

// Most colonies treat all consonants alike, and then the two effects are the same.
pub data VowelHabit { after_stops: Effect, otherwise: Effect }

pub data Habits {
  // These are in the order of `Consonant.all` and `Vowel.all`.
  bodies: List<Sign>,
  vowels: List<VowelHabit>,
  // A vowel with no consonant is written on this silent shape.
  carrier: Sign,
  vanishing: List<Vowel>,
  direction: Direction,
}

pub fn Habits.sign(self, syllable: Syllable) -> Sign {
  body = if syllable.consonant is some(consonant) { @bodies[Int(consonant)] } else { @carrier }
  habit = @vowels[Int(syllable.vowel else return body)]
  is_stop = syllable.consonant?.is_stop() else false
  if is_stop { habit.after_stops.apply(body) } else { habit.otherwise.apply(body) }
}

pub fn Habits.script(self) -> Script? {
  Script.checked(syllable => @sign(syllable), @vanishing, @direction)
}
