// The word that a player assembles from strokes, and how a finger or a mouse picks them.
import ./exam { signs_to_write }
import ./layout
import ./signs { Sign }
import ./strokes { Stroke }
import ./vector { Vector }

// One stroke of one of the signs.
pub data Spot { slot: Int, stroke: Stroke }

pub type Draft = List<Sign> where it.size == signs_to_write

pub fn blank() -> Draft { List.filled(signs_to_write, Sign.blank()) }

// How far from a stroke the pointer may be.
const reach = 0.45

// A drag is followed in short steps. One that's over in a step or so was a shaky tap, and a few
// steps along a stroke are enough to draw it.
const step_length = 0.15
const steps_in_a_tap = 1
const steps_to_draw = 4

// The stroke that's nearest to a point. If the pointer is moving, a stroke that runs its way is
// preferred to one that it's only crossing.
pub fn spot_near(point: Vector, heading: F64? = none) -> Spot? {
  slot = if point.x < 0.0 { 0 } else { 1 }
  local = point - layout.sign_center(slot, signs_to_write)
  stroke = try Stroke.all.min_by(stroke => misfit(stroke, local, heading))
  if misfit(stroke, local, heading) < reach { Spot { slot, stroke } } else { none }
}

fn misfit(stroke: Stroke, point: Vector, heading: F64?) -> F64 {
  var least = F64.infinity()
  for piece in 0..16 {
    (from, to) = (stroke.point_at(F64(piece) / 16.0), stroke.point_at(F64(piece + 1) / 16.0))
    askew = heading.map(angle => (angle - (to - from).angle()).sin().abs()) else 0.0
    least = min(least, point.distance_to((from + to) / 2.0) + askew * 0.5)
  }

  least
}

// All that the pointer has done since it was pressed.
pub type Gesture { start: Vector, reached: Vector, steps: List<Spot?> }

pub fn Gesture.new(start: Vector) -> Gesture { Gesture { start, reached: start, steps: [] } }

// Follows the pointer to a point, and returns the strokes that it has just finished tracing.
pub fn Gesture.move_to(edit self, point: Vector) -> List<Spot> {
  var traced = List<Spot>()
  while @reached.distance_to(point) >= step_length {
    heading = (point - @reached).angle()
    step = Vector.toward(heading) * step_length
    nearest = spot_near(@reached + step / 2.0, heading: heading)
    @reached += step
    @steps.push(nearest)
    if nearest is some(spot) and @steps.count(it => it == nearest) == steps_to_draw {
      traced.push(spot)
    }
  }

  traced
}

// The stroke that was tapped, unless this was a drag.
pub fn Gesture.tapped(self) -> Spot? {
  if @steps.size <= steps_in_a_tap { spot_near(@start) } else { none }
}
