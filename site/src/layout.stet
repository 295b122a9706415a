// Where a word's signs lie on the sand, and where ants have to stand to form them.
import ./signs { Sign }
import ./strokes { Stroke }
import ./vector { Vector }

// The distance from the middle of one sign to the middle of the next.
pub const sign_pitch = 2.8

const ant_spacing = 0.2

// A place for one ant, and the way that it faces there.
pub data Post { position: Vector, heading: F64 }

// A word is centered on the origin.
pub fn sign_center(slot: Int, sign_count: Int) -> Vector {
  Vector((F64(slot) - F64(sign_count - 1) / 2.0) * sign_pitch, 0.0)
}

pub fn posts(signs: [Sign]) -> List<Post> {
  var all = List<Post>()
  for slot, sign in signs {
    for stroke in sign.strokes() {
      all.append(posts_along(stroke, sign_center(slot, signs.size)))
    }
  }

  all
}

// The ants stand a little to each side in turn, so that they overlap like the stitches of a braid.
fn posts_along(stroke: Stroke, center: Vector) -> List<Post> {
  count = (length(stroke) / ant_spacing).round().to_int_clamped()
  List.filled_by(count, at => {
    fraction = (F64(at) + 0.5) / F64(count)
    point = stroke.point_at(fraction)
    heading = (stroke.point_at(fraction + 0.001) - point).angle()
    ahead = Vector.toward(heading)
    aside = Vector(-ahead.y, ahead.x) * (if at % 2 == 0 { 0.045 } else { -0.045 })
    Post { position: center + point + aside, heading }
  })
}

fn length(stroke: Stroke) -> F64 {
  match stroke.course {
    :line(from_x, from_y, to_x, to_y) => Vector(from_x, from_y).distance_to(Vector(to_x, to_y))
    :arc(_, radius, from, to) => radius * (to - from).to_radians()
  }
}
