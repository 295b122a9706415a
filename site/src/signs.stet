import json { Json }
import ./strokes { Stroke }

// A sign is a set of strokes and nothing else, with a bit for each. It doesn't know its sound or
// how it was made, so two signs are equal exactly when they look the same.
pub type Sign { bits: u32 }
  claim @bits < 1 << 26

pub Sign is Json

// Every stroke that a body can have.
pub const wheel = Sign(Stroke.all).body()

pub fn Sign.blank() -> Sign { Sign { bits: 0 } }

pub fn Sign.new(strokes: [Stroke]) -> Sign {
  claim every stroke: Stroke { result.has(stroke) == strokes.has(stroke) }

  var sign = Sign.blank()
  for stroke in strokes { sign.set(stroke, true) }

  sign
}

fn bit(stroke: Stroke) -> u32 { u32(1) << Int(stroke) }

pub fn Sign.has(self, stroke: Stroke) -> Bool { (@bits & bit(stroke)) != 0 }

pub fn Sign.is_blank(self) -> Bool {
  claim result == every stroke in Stroke.all { not @has(stroke) }

  @bits == 0
}

// All drawing starts from this list.
pub fn Sign.strokes(self) -> List<Stroke> {
  claim every stroke: Stroke { result.has(stroke) == @has(stroke) }

  Stroke.all.filter(stroke => @has(stroke))
}

pub fn Sign.set(edit self, stroke: Stroke, is_drawn: Bool) {
  claim every other: Stroke {
    @has(other) == if other == stroke { is_drawn } else { (old self).has(other) }
  }

  @bits = if is_drawn { @bits | bit(stroke) } else { @bits & ~bit(stroke) }
}

pub proof fn equal_signs_are_those_with_the_same_strokes(a: Sign, b: Sign) {
  claim (a == b) == every stroke in Stroke.all { a.has(stroke) == b.has(stroke) }
}

// The sign without its marks.
pub fn Sign.body(self) -> Sign { Sign(@strokes().filter(stroke => not stroke.is_mark())) }

// The sign with its body turned clockwise.
pub fn Sign.turned(self, quarters: Int = 1) -> Sign {
  var sign = self
  for _ in 0..quarters { sign = Sign(sign.strokes().map(stroke => stroke.turned())) }

  sign
}

// The sign with its body flipped from left to right.
pub fn Sign.flipped(self) -> Sign { Sign(@strokes().map(stroke => stroke.flipped())) }

// The sign in words, for someone who can't see it.
pub fn Sign.description(self) -> Text {
  if @is_blank() { "no strokes" } else { @strokes().map(stroke => stroke.label()).join(", ") }
}

pub fn Sign.path(self) -> Text { @strokes().map(stroke => stroke.path()).join("") }
