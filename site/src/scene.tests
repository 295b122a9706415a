import ./ink { frame }
import ./sounds { max_syllables }
import ./strokes { Stroke }
import ./exam

type Pixels = Int where 100 <= it <= 4000

// An ant reaches this far from its post, in units.
const ant_reach = 0.2

fn corners(point: Vector, reach: F64) -> [Vector; 2] {
  [point - Vector(reach, reach), point + Vector(reach, reach)]
}

fn is_in_view(scene: Scene, size: Vector) -> Bool {
  camera = Camera { size, zoom: scene.zoom(size) }
  (first, last) = (camera.point_under(Vector {}), camera.point_under(size))
  layout.posts(scene.signs).all(post => corners(post.position, ant_reach)
    .all(corner => { first.x < corner.x < last.x and first.y < corner.y < last.y }))
}

// A stroke that's out of sight would make two different words look alike.
test "every ant of every word is in view, whatever the window's shape" (
  width: Pixels,
  height: Pixels,
) {
  size = Vector(F64(width), F64(height))
  for count in 1..=max_syllables {
    expect is_in_view(Scene { signs: List.filled(count, Sign(Stroke.all)) }, size)
  }

  draft = List.filled(exam.signs_to_write, Sign(Stroke.all))
  expect is_in_view(Scene { signs: draft, is_draft: true }, size)
}

test "neighboring signs keep clear of each other" {
  posts = layout.posts([Sign(Stroke.all), Sign(Stroke.all)])
  expect posts.all(post => post.position.x.abs() > ant_reach)
}

test "the notebook's frame has room for every stroke" {
  [left, top, width, height] = frame.words().list().filter_map(it => it.to_float()) else {
    panic("a frame is four numbers")
  }

  for post in layout.posts([Sign(Stroke.all)]) {
    for corner in corners(post.position, 0.1) {
      expect left < corner.x < left + width and top < corner.y < top + height
    }
  }
}
