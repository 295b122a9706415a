// Invents the shapes that a colony uses for its consonants.
import random { Rng }
import ./signs { Sign }
import ./strokes { Stroke }
import ./vector { Vector }

// How fond a colony is of each kind of stroke, which gives its signs a family likeness.
table Hand | curves: F64 | slants: F64 | straights: F64 {
  rounded  | 6.0         | 0.05        | 0.7
  square   | 0.15        | 0.05        | 1.0
  thorny   | 0.05        | 3.0         | 1.0
  mixed    | 2.5         | 1.0         | 1.0
}

// Shapes that differ by a stroke or two are too easily confused once they're turned.
const least_difference = 3

// Shapes that can be told apart however they're turned or flipped, and that show which way is up.
pub fn invent(edit rng: Rng, count: Int) -> List<Sign> {
  hand = Hand.all[rng.below(Hand.all.size)]
  var bodies = List<Sign>()
  while bodies.size < count {
    body = doodle(edit rng, hand)
    if fills_its_square(body) and stands_apart(body, bodies) { bodies.push(body) }
  }

  bodies
}

// Wanders over the wheel with a pen, which now and then goes back to start a branch.
fn doodle(edit rng: Rng, hand: Hand) -> Sign {
  var drawn = List<Stroke>()
  var visited: List<Vector> = [Vector(F64(rng.between(-1, 1)), F64(rng.between(-1, 1)))]
  for _ in 0..rng.between(4, 5) {
    pen = visited[if rng.chance(0.2) { rng.below(visited.size) } else { visited.size - 1 }]
    choices =
      Stroke.all.filter(stroke => far_end(stroke, pen) is not none and is_clear(stroke, drawn))
    chosen = choices[rng.weighted(choices.map(stroke => hand.fondness_for(stroke))) else continue]
    drawn.push(chosen)
    visited.push(far_end(chosen, pen) else panic("every choice starts at the pen"))
  }

  Sign(drawn)
}

fn Hand.fondness_for(self, stroke: Stroke) -> F64 {
  match stroke.course {
    :arc(_, _, _, _) => @curves
    :line(from_x, from_y, to_x, to_y) if from_x != to_x and from_y != to_y => @slants
    else => @straights
  }
}

// Where a stroke leads, if one of its ends is at the pen.
fn far_end(stroke: Stroke, pen: Vector) -> Vector? {
  (start, end) = (stroke.point_at(0.0), stroke.point_at(1.0))
  if start.distance_to(pen) < 0.01 { return end }
  if end.distance_to(pen) < 0.01 { start } else { none }
}

// Two files of ants that run close together look like a smudge.
fn is_clear(stroke: Stroke, drawn: [Stroke]) -> Bool {
  drawn.all(other => other.point_at(0.5).distance_to(stroke.point_at(0.5)) > 0.45)
}

fn fills_its_square(body: Sign) -> Bool {
  ends = body.strokes().flat_map(stroke => [stroke.point_at(0.0), stroke.point_at(1.0)])
  is_wide = ends.any(end => end.x < -0.9) and ends.any(end => end.x > 0.9)
  is_wide and ends.any(end => end.y < -0.9) and ends.any(end => end.y > 0.9)
}

fn stands_apart(body: Sign, others: [Sign]) -> Bool {
  poses = every_pose(body)
  poses[1..].all(pose => difference(pose, body) >= least_difference)
    and poses.all(pose => others.all(other => difference(pose, other) >= least_difference))
}

// The eight ways that a shape can lie, beginning with the way that it does.
fn every_pose(body: Sign) -> List<Sign> {
  turns = List.filled_by(4, quarters => body.turned(quarters: quarters))
  turns + turns.map(turn => turn.flipped())
}

fn difference(a: Sign, b: Sign) -> Int { Stroke.all.count(it => a.has(it) != b.has(it)) }
