// The page tests' own geometry. It takes no number from the code that lays out the sand, so that a
// slip there can't move both.
import test_tabs { BoundingBox, BrowserTab, css }
import ./vector { Vector }

// What the sand is scaled to fit. Four signs are too wide to be scaled by their height.
pub type Framing = word | four_signs | draft

// How much of the sand is in view, in units. A sign is two units wide.
const word_height = 7.4
const four_signs_width = 12.1
const draft_height = 5.7

// The canvas's middle, and how many pixels there are to a unit.
pub type Ruler { middle: Vector, zoom: F64 }

pub fn Ruler.new(tab: BrowserTab, framing: Framing) -> Ruler {
  box = tab.bounding_box(css("canvas"))
  zoom = match framing {
    :word => box.height / word_height
    :four_signs => box.width / four_signs_width
    :draft => box.height / draft_height
  }

  Ruler { middle: Vector(box.width, box.height) / 2.0, zoom }
}

// The pixel of the canvas at which a point of the sand is drawn.
pub fn Ruler.pixel(self, x: F64, y: F64) -> Vector { @middle + Vector(x, y) * @zoom }

// How far to the right of the sand's middle one of a word's signs has its own.
pub fn sign_middle(slot: Int, count: Int) -> F64 { F64(2 * slot + 1 - count) * 1.4 }

// Whether a box lies between the top and the bottom of a window of this height.
pub fn is_in_window(box: BoundingBox, height: Int, slack: F64 = 0.0) -> Bool {
  box.y >= -slack and box.y + box.height <= F64(height) + slack
}
