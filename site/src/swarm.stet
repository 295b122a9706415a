// How the ants move. Those with a post run to it, and the rest march in a ring around the word.
import math { pi, tau }
import random { Rng }
import ./layout { Post }
import ./signs { Sign }
import ./vector { Vector }

const colony_size = 240

// Speeds are in units a second.
const running_speed = 4.2
const marching_speed = 0.7

// How near the pointer can come before an ant bolts.
const nerve = 0.6

pub data Ant {
  position: Vector,
  heading: F64,
  // How far it has walked, which sets where its legs are.
  mileage: F64 = 0.0,
  post: Post? = none,
  // Each ant is a little faster or slower than the next.
  pace: F64,
  // Its place in the ring, as an angle and a distance outside the ring's inner edge.
  ring_angle: F64,
  lane: F64,
}

pub type Swarm { pub readonly ants: List<Ant>, sign_count: Int, rng: Rng }

pub fn Swarm.new(take rng: Rng) -> Swarm {
  var swarm = Swarm { ants: [], sign_count: 3, rng }
  for _ in 0..colony_size { swarm.hatch() }

  swarm
}

fn Swarm.hatch(edit self) {
  ring_angle = @rng.float() * tau
  lane = @rng.float().powi(2) * 1.8
  @ants.push(Ant {
    position: ring_point(ring_angle, lane + 0.6, @sign_count),
    heading: ring_angle + pi,
    pace: 0.75 + @rng.float() * 0.5,
    ring_angle,
    lane,
  })
}

// Sends an ant to every post of these signs. One that's already in the right place stays there.
pub fn Swarm.muster(edit self, signs: [Sign]) {
  var vacant = layout.posts(signs)
  @sign_count = signs.size
  while @ants.size < vacant.size { @hatch() }

  for edit ant in @ants {
    post = ant.post else continue
    if vacant.find(post) is some(at) { _ = vacant.swap_remove(at) } else { ant.post = none }
  }

  @rng.shuffle(edit vacant)
  for post in vacant { @ants[@nearest_idle(post.position)].post = post }
}

fn Swarm.nearest_idle(self, point: Vector) -> Int {
  var nearest: Int? = none, least = F64.infinity()
  for at, ant in @ants {
    distance = ant.position.distance_to(point)
    if ant.post is none and distance < least { (nearest, least) = (at, distance) }
  }

  nearest else panic("an ant is hatched for every post")
}

pub fn Swarm.advance(edit self, seconds: F64, pointer: Vector?) {
  for edit ant in @ants {
    ant.ring_angle += seconds * marching_speed * ant.pace / max(ant.position.length(), 3.0)
    if pointer is some(threat) and ant.position.distance_to(threat) < nerve {
      ant.run_to(ant.position + Vector.toward((ant.position - threat).angle()), seconds)
    } else {
      ant.run_to(ant.goal(@sign_count), seconds)
    }
  }
}

// Puts every ant where it's going, for someone who has asked for less motion.
pub fn Swarm.settle(edit self) {
  for edit ant in @ants {
    ant.position = ant.goal(@sign_count)
    ant.heading = ant.post?.heading else (ant.ring_angle + pi / 2.0)
  }
}

fn Ant.goal(self, sign_count: Int) -> Vector {
  @post?.position else ring_point(@ring_angle, @lane, sign_count)
}

// An ant weaves as it runs, and straightens out as it gets near, so that it arrives exactly.
fn Ant.run_to(edit self, goal: Vector, seconds: F64) {
  distance = @position.distance_to(goal)
  if distance < 0.0001 {
    if @post is some(post) { @turn_to(post.heading, seconds) }
    return
  }

  step = min(distance, min(running_speed, 1.0 + distance * 3.0) * @pace * seconds)
  course = (goal - @position).angle() + (@mileage * 2.5 + @pace * 90.0).sin() * min(distance, 0.7)
  @position += Vector.toward(course) * step
  @mileage += step
  @turn_to(course, seconds)
}

fn Ant.turn_to(edit self, heading: F64, seconds: F64) {
  @heading += ((heading - @heading + pi).floor_mod(tau) - pi) * min(seconds * 12.0, 1.0)
}

// The ring is a rounded box with a few bends in it, like the cartouche around a pharaoh's name. It
// keeps well clear of a short word, or its ants could be taken for strokes.
fn ring_point(angle: F64, lane: F64, sign_count: Int) -> Vector {
  ray = Vector.toward(angle)
  half_width = F64(max(sign_count, 3)) * layout.sign_pitch / 2.0 + 0.9
  reach = ((ray.x / half_width).powi(4) + (ray.y / 3.15).powi(4)).pow(-0.25)
  ray * (reach + lane + 0.08 * (angle * 9.0 + lane * 5.0).sin())
}
