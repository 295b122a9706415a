// The strokes that every sign is made from. Twenty of them form a wheel in a square, from which a
// sign takes its body. The other six are marks that sit above the body or hang beneath it.
import ./vector { Vector }

// An arc's angles are in degrees, and it runs clockwise.
pub type Course =
  | line(from_x: F64, from_y: F64, to_x: F64, to_y: F64)
  | arc(center_y: F64, radius: F64, from: F64, to: F64)

pub table Stroke    | course: Course {
  top_spoke         | :line(0.0, 0.0, 0.0, -1.0)
  right_spoke       | :line(0.0, 0.0, 1.0, 0.0)
  bottom_spoke      | :line(0.0, 0.0, 0.0, 1.0)
  left_spoke        | :line(0.0, 0.0, -1.0, 0.0)
  upper_left_slant  | :line(0.0, 0.0, -1.0, -1.0)
  upper_right_slant | :line(0.0, 0.0, 1.0, -1.0)
  lower_right_slant | :line(0.0, 0.0, 1.0, 1.0)
  lower_left_slant  | :line(0.0, 0.0, -1.0, 1.0)
  upper_left_curve  | :arc(0.0, 1.0, 180.0, 270.0)
  upper_right_curve | :arc(0.0, 1.0, 270.0, 360.0)
  lower_right_curve | :arc(0.0, 1.0, 0.0, 90.0)
  lower_left_curve  | :arc(0.0, 1.0, 90.0, 180.0)
  left_roof         | :line(-1.0, -1.0, 0.0, -1.0)
  right_roof        | :line(0.0, -1.0, 1.0, -1.0)
  upper_right_wall  | :line(1.0, -1.0, 1.0, 0.0)
  lower_right_wall  | :line(1.0, 0.0, 1.0, 1.0)
  right_floor       | :line(1.0, 1.0, 0.0, 1.0)
  left_floor        | :line(0.0, 1.0, -1.0, 1.0)
  lower_left_wall   | :line(-1.0, 1.0, -1.0, 0.0)
  upper_left_wall   | :line(-1.0, 0.0, -1.0, -1.0)
  left_accent       | :line(-0.9, -1.4, 0.0, -2.2)
  ring_above        | :arc(-1.6, 0.27, 0.0, 360.0)
  right_accent      | :line(0.0, -2.2, 0.9, -1.4)
  left_hook         | :arc(1.4, 0.8, 90.0, 180.0)
  ring_beneath      | :arc(1.62, 0.27, 0.0, 360.0)
  right_hook        | :arc(1.4, 0.8, 0.0, 90.0)
}

pub fn Stroke.label(self) -> Text { @name.replace("_", " ") }

pub fn Stroke.is_mark(self) -> Bool { Int(self) >= Int(Stroke.left_accent) }

// The point that lies this fraction of the way along the stroke.
pub fn Stroke.point_at(self, fraction: F64) -> Vector {
  match @course {
    :line(from_x, from_y, to_x, to_y) =>
      Vector(from_x, from_y) * (1.0 - fraction) + Vector(to_x, to_y) * fraction
    :arc(center_y, radius, from, to) =>
      Vector(0.0, center_y) + Vector.toward((from + (to - from) * fraction).to_radians()) * radius
  }
}

// A quarter turn clockwise takes each stroke to the next in its row, and the last to the first.
const turning: List<List<Stroke>> = [
  [:top_spoke, :right_spoke, :bottom_spoke, :left_spoke],
  [:upper_left_slant, :upper_right_slant, :lower_right_slant, :lower_left_slant],
  [:upper_left_curve, :upper_right_curve, :lower_right_curve, :lower_left_curve],
  [:left_roof, :upper_right_wall, :right_floor, :lower_left_wall],
  [:right_roof, :lower_right_wall, :left_floor, :upper_left_wall],
]

// A flip from left to right swaps each of these pairs.
const flipping: List<List<Stroke>> = [
  [:left_spoke, :right_spoke],
  [:upper_left_slant, :upper_right_slant],
  [:lower_left_slant, :lower_right_slant],
  [:upper_left_curve, :upper_right_curve],
  [:lower_left_curve, :lower_right_curve],
  [:left_roof, :right_roof],
  [:upper_left_wall, :upper_right_wall],
  [:lower_left_wall, :lower_right_wall],
  [:left_floor, :right_floor],
]

// Only a sign's body turns or flips. Its marks stay where they are.
pub fn Stroke.turned(self) -> Stroke { @next_in(turning) }
pub fn Stroke.flipped(self) -> Stroke { @next_in(flipping) }

fn Stroke.next_in(self, cycles: [List<Stroke>]) -> Stroke {
  for cycle in cycles {
    if cycle.find(self) is some(at) { return cycle[(at + 1) % cycle.size] }
  }

  self
}

// The stroke as SVG path data, which a canvas can draw too.
pub fn Stroke.path(self) -> Text {
  [start, middle, end] = [@point_at(0.0).pair(), @point_at(0.5).pair(), @point_at(1.0).pair()]
  match @course {
    :line(_, _, _, _) => "M{start}L{end}"
    // An arc goes in two halves, since SVG can't draw a whole ring as one.
    :arc(_, radius, _, _) =>
      "M{start}A{radius} {radius} 0 0 1 {middle}A{radius} {radius} 0 0 1 {end}"
  }
}
