// Draws ants. Each shape here faces right, and is about ten units long before it's scaled.
import browser
import math { tau }
import ./colony { Species }
import ./swarm { Ant }
import ./vector { Vector }

const worker_scale = 0.03
const queen_scale = 0.13
const steps_in_gait = 8

const wings = "M1 0C-2 -4 -8 -4 -6.5 -1.6ZM1 0C-2 4 -8 4 -6.5 1.6Z"
const mortarboard = "M1.1 0L2.9 -1.9L4.7 0L2.9 1.9Z"
const tassel = "M2.9 0L2.5 1.5L2.2 2.6M2.5 1.5L2.7 2.6"

table shell_color(species: Species) -> Str {
  :garden     => "#201813"
  :wood       => "#5c1f10"
  :leafcutter => "#6b3410"
  :weaver     => "#993d08"
}

// Making a path is slow, so these are made once and shared by every ant.
pub type Anatomy { body: Path2D, gloss: Path2D, load: Path2D, gait: List<Path2D>, color: Text }

pub fn Anatomy.new(species: Species) -> Anatomy {
  Anatomy {
    body: Path2D(
      oval(-2.9, 0.0, 2.3, 1.65) + oval(0.7, 0.0, 1.8, 0.85) + oval(3.4, 0.0, 1.35, 1.2)
    ),
    gloss: Path2D(oval(-2.9, -0.55, 1.2, 0.42) + oval(3.4, -0.4, 0.6, 0.3)),
    load: Path2D("M4.2 0C5 -5 10 -4.5 11.5 -1C11 3 6 4.5 4.2 0"),
    gait: List.filled_by(steps_in_gait, step => Path2D(limbs(F64(step) / F64(steps_in_gait)))),
    color: shell_color(species),
  }
}

fn oval(x: F64, y: F64, long: F64, wide: F64) -> Text {
  "M{x - long} {y}A{long} {wide} 0 0 1 {x + long} {y}A{long} {wide} 0 0 1 {x - long} {y}"
}

// An ant swings the outer legs of one side together with the middle leg of the other.
fn limbs(phase: F64) -> Text {
  var path = ""
  for side in [-1.0, 1.0] {
    swing = (phase * tau).sin() * side
    path.add("M1.3 0L{2.2 + swing * 0.5} {side * 1.9}L{3.7 + swing} {side * 3.0}")
    path.add("M0.7 0L{0.6 - swing * 0.5} {side * 2.2}L{-0.1 - swing} {side * 3.8}")
    path.add("M0 0L{-1.4 + swing * 0.5} {side * 2.3}L{-3.9 + swing} {side * 3.5}")
    path.add("M4 {side * 0.4}L5 {side * 1.7}L6.9 {side * 1.5 + swing * 0.6}")
  }

  path
}

// `fidget` keeps the legs and feelers of an ant that's standing from being quite still.
pub fn Anatomy.draw_worker(
  self,
  pen: CanvasRenderingContext2D,
  ant: Ant,
  fidget: F64,
  load_color: Str?,
) {
  pen.save()
  pen.translate(ant.position.x, ant.position.y)
  @draw(pen, ant.heading, worker_scale, ant.mileage * 24.0 + fidget * ant.pace)
  if load_color is some(color) {
    pen.fill_style = color
    pen.fill(@load)
  }

  pen.restore()
}

// The queen examines in a mortarboard.
pub fn Anatomy.draw_queen(
  self,
  pen: CanvasRenderingContext2D,
  at: Vector,
  heading: F64,
  stride: F64,
) {
  pen.save()
  pen.translate(at.x, at.y)
  @draw(pen, heading, queen_scale, stride)
  pen.fill_style = "rgb(255 255 255 / 0.45)"
  pen.fill(Path2D(wings))
  pen.fill_style = "#23305e"
  pen.fill(Path2D(mortarboard))
  pen.stroke_style = "#f4c542"
  pen.line_width = 0.3
  pen.stroke(Path2D(tassel))
  pen.restore()
}

// This leaves the pen turned and scaled to the ant.
fn Anatomy.draw(self, pen: CanvasRenderingContext2D, heading: F64, scale: F64, stride: F64) {
  pen.scale(scale, scale)
  pen.save()
  pen.translate(0.6, 0.9)
  pen.rotate(heading)
  pen.fill_style = "rgb(70 40 10 / 0.25)"
  pen.fill(@body)
  pen.restore()

  pen.rotate(heading)
  pen.stroke_style = @color
  pen.line_width = 0.36
  pen.stroke(@gait[stride.to_int_clamped().floor_mod(steps_in_gait)])
  pen.fill_style = @color
  pen.fill(@body)
  pen.fill_style = "rgb(255 235 200 / 0.3)"
  pen.fill(@gloss)
}
