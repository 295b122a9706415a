import ./strokes { Stroke }

fn formed(words: [List<Sign>], frames_a_second: Int = 20) -> Swarm {
  var swarm = Swarm(random.new(1))
  for signs in words {
    swarm.muster(signs)
    run(edit swarm, 8, frames_a_second: frames_a_second)
  }

  swarm
}

fn run(edit swarm: Swarm, seconds: Int, frames_a_second: Int = 20, pointer: Vector? = none) {
  for _ in 0..seconds * frames_a_second { swarm.advance(1.0 / F64(frames_a_second), pointer) }
}

// Reads a sign as a person would, from how the ants are standing and not from their posts. They
// stand about 0.2 apart, so every point of a stroke is near one that faces along it.
fn sign_seen(swarm: Swarm, x: F64) -> Sign {
  Sign(Stroke.all.filter(stroke => [0.2, 0.35, 0.5, 0.65, 0.8].all(fraction => {
    point = Vector(x, 0.0) + stroke.point_at(fraction)
    course = (stroke.point_at(fraction + 0.001) - stroke.point_at(fraction)).angle()
    swarm.ants.any(
      ant => ant.position.distance_to(point) < 0.12 and (ant.heading - course).cos() > 0.9
    )
  })))
}

const every_stroke = Sign(Stroke.all)
const bar = Sign([:left_spoke, :right_spoke])

test "the ants form the new signs, and leave nothing of the old" (
  a: List<Stroke>,
  b: List<Stroke>,
) {
  swarm = formed([[bar, bar, bar, bar], [Sign(a), Sign(b)]])
  expect sign_seen(swarm, -1.4) == Sign(a) and sign_seen(swarm, 1.4) == Sign(b)
}

test "there are ants enough for every stroke at once, at any frame rate" {
  swarm = formed([[every_stroke, every_stroke]], frames_a_second: each(10, 144))
  expect sign_seen(swarm, -1.4) == every_stroke and sign_seen(swarm, 1.4) == every_stroke
}

test "idle ants keep off the writing" {
  count = each(1..=4)
  for ant in formed([List.filled(count, Sign.blank())]).ants {
    expect ant.position.x.abs() > F64(count) * 1.4 - 0.3 or ant.position.y.abs() > 2.3
  }
}

test "adding a stroke doesn't move the ants that are in place" {
  var swarm = formed([[bar]])
  swarm.muster([Sign([:left_spoke, :right_spoke, :ring_above])])
  swarm.advance(0.05, none)
  expect sign_seen(swarm, 0.0) == bar
}

test "ants scatter from the pointer, and come back" {
  var swarm = formed([[bar]])
  run(edit swarm, 1, pointer: Vector(0.0, 0.0))
  expect sign_seen(swarm, 0.0).is_blank()
  run(edit swarm, 2)
  expect sign_seen(swarm, 0.0) == bar
}

test "settling forms a sign at once" {
  var swarm = Swarm(random.new(1))
  swarm.muster([bar])
  swarm.settle()
  expect sign_seen(swarm, 0.0) == bar
}
