// What a vowel can do to a shape. A colony's habits and a player's theory are both made of these.
import ./signs { Sign }
import ./sounds { Consonant }
import ./strokes { Stroke }

pub table Turn     | phrase: Str {
  clockwise        | "turns the shape a quarter clockwise"
  half_turn        | "turns the shape halfway round"
  counterclockwise | "turns the shape a quarter counterclockwise"
  flipped          | "flips the shape from left to right"
}

pub table Mark | strokes: List<Stroke>                    | phrase: Str {
  ring         | [:ring_beneath]                          | "hangs a ring beneath"
  bowl         | [:left_hook, :right_hook]                | "hangs a bowl beneath"
  hook         | [:right_hook]                            | "hangs a hook beneath"
  cradle       | [:left_hook, :ring_beneath, :right_hook] | "hangs a ring in a bowl beneath"
  halo         | [:ring_above]                            | "sets a ring above"
  peak         | [:left_accent, :right_accent]            | "sets a peak above"
  accent       | [:left_accent]                           | "sets an accent above"
}

// A turn, and then a mark.
pub data Effect { turn: Turn? = none, mark: Mark? = none }

pub fn Effect.apply(self, shape: Sign) -> Sign {
  turned = match @turn {
    none => shape
    some(:clockwise) => shape.turned()
    some(:half_turn) => shape.turned(quarters: 2)
    some(:counterclockwise) => shape.turned(quarters: 3)
    some(:flipped) => shape.flipped()
  }

  if @mark is some(mark) { Sign(turned.strokes() + mark.strokes) } else { turned }
}

// A vowel has one effect on every shape, or one after p, t and k and another on the rest. E is
// `Effect` in a colony, and `Effect?` in a theory, where an effect may be unknown.
pub type VowelRule<E> = whole(E) | split(after_stops: E, otherwise: E)

// The effect after p, t and k, and the effect on the rest.
pub fn VowelRule.halves<E: Copy>(self) -> (E, E) {
  match self {
    :whole(effect) => (effect, effect)
    :split(after_stops, otherwise) => (after_stops, otherwise)
  }
}

// The silent shape, which has no consonant, is among the rest.
pub fn VowelRule.after<E: Copy>(self, consonant: Consonant?) -> E {
  (after_stops, otherwise) = @halves()
  if consonant is some(it) and it.is_stop() { after_stops } else { otherwise }
}
