// What the sand is to show, and how much of the sand it takes to show it.
import ./layout { sign_pitch }
import ./signs { Sign }
import ./vector { Vector }

pub data Scene {
  signs: List<Sign>,
  // The sound of each sign, to be written under it once it's no secret.
  glosses: List<Text> = [],
  has_queen: Bool = false,
  // After a pass, the ants parade with petals.
  is_festive: Bool = false,
  // A draft is seen from closer, and shows where strokes can go.
  is_draft: Bool = false,
}

// The scene in words, for someone who can't see it.
pub fn Scene.description(self) -> Text {
  shapes = "Ants forming signs: {@signs.map(sign => sign.description()).join("; ")}"
  if @glosses.is_empty() {
    shapes
  } else {
    "{shapes}. From the left, they say {@glosses.join(", ")}"
  }
}

// The pixels to a unit at which the scene just fits a window of this size.
pub fn Scene.zoom(self, size: Vector) -> F64 {
  if @is_draft { return min(size.x / 6.0, size.y / 5.7) }
  min(size.x / (F64(max(@signs.size, 3)) * sign_pitch + 0.9), size.y / 7.4)
}

// A window of `size` pixels, which is centered on the origin.
pub data Camera { size: Vector, zoom: F64 }

pub fn Camera.point_under(self, pixel: Vector) -> Vector { (pixel - @size / 2.0) / @zoom }
