// Paints a colony's clearing: a patch of sand among pebbles and fallen leaves.
import browser
import math { tau }
import random { Rng }
import ./colony { Colony, Species }
import ./vector { Vector }

pub const width = 18.0
pub const height = 13.0

const pixels_per_unit = 110.0

table leaf_hue(species: Species) -> F64 {
  :garden     => 72.0
  :wood       => 16.0
  :leafcutter => 98.0
  :weaver     => 138.0
}

// This takes thousands of shapes, so it's painted once and then copied into each frame. A browser
// that restarts its graphics hands the canvas back empty, and then it's painted again.
pub fn paint(colony: Colony) -> HTMLCanvasElement {
  canvas = document.create_element("canvas")
  canvas.width = (width * pixels_per_unit).to_int_clamped()
  canvas.height = (height * pixels_per_unit).to_int_clamped()
  paint_on(canvas, colony)
  canvas.on_contextrestored(_ => paint_on(canvas, colony))
  canvas
}

fn paint_on(canvas: HTMLCanvasElement, colony: Colony) {
  pen = canvas.get_context("2d") else return
  pen.scale(pixels_per_unit, pixels_per_unit)
  pen.translate(width / 2.0, height / 2.0)

  var rng = colony.rng(:scenery)
  paint_sand(pen, edit rng)
  pen.shadow_color = "rgb(50 30 5 / 0.4)"
  pen.shadow_blur = 9
  pen.shadow_offset_x = 3
  pen.shadow_offset_y = 5
  for _ in 0..90 {
    paint_pebble(pen, edit rng, outside_clearing(edit rng, 0.86))
  }

  for _ in 0..230 {
    paint_leaf(pen, edit rng, outside_clearing(edit rng, 1.09), leaf_hue(colony.species))
  }
}

fn anywhere(edit rng: Rng) -> Vector {
  Vector((rng.float() - 0.5) * width, (rng.float() - 0.5) * height)
}

// A `margin` of 1 is the clearing's edge.
fn outside_clearing(edit rng: Rng, margin: F64) -> Vector {
  loop {
    point = anywhere(edit rng)
    if (point.x.abs() / 6.9).powi(3) + (point.y.abs() / 4.2).powi(3) > margin.powi(3) {
      return point
    }
  }
}

fn paint_sand(pen: CanvasRenderingContext2D, edit rng: Rng) {
  sunlight = pen.create_radial_gradient(-0.8, -0.8, 1, 0, 0, 9)
  sunlight.add_color_stop(0, "#f6e5bd")
  sunlight.add_color_stop(0.55, "#e9cd96")
  sunlight.add_color_stop(1, "#b98d55")
  pen.fill_style = sunlight
  pen.fill_rect(-width / 2.0, -height / 2.0, width, height)
  for color in ["rgb(120 80 30 / 0.17)", "rgb(255 250 235 / 0.4)"] {
    pen.fill_style = color
    for _ in 0..12_000 {
      (grain, size) = (anywhere(edit rng), 0.012 + rng.float() * 0.022)
      pen.fill_rect(grain.x, grain.y, size, size)
    }
  }
}

fn paint_pebble(pen: CanvasRenderingContext2D, edit rng: Rng, at: Vector) {
  size = 0.05 + rng.float().powi(3) * 0.25
  shading = pen.create_radial_gradient(at.x - size * 0.4, at.y - size * 0.4, 0, at.x, at.y, size)
  shading.add_color_stop(0, "hsl(38 25% {rng.between(78, 90)}%)")
  shading.add_color_stop(1, "hsl(30 18% {rng.between(52, 66)}%)")
  pen.fill_style = shading
  pen.begin_path()
  pen.ellipse(at.x, at.y, size, size * 0.75, rng.float() * tau, 0, tau)
  pen.fill()
}

fn paint_leaf(pen: CanvasRenderingContext2D, edit rng: Rng, at: Vector, base_hue: F64) {
  (size, hue, light) =
    (0.65 + rng.float() * 0.55, base_hue + rng.float() * 28.0, rng.between(26, 44))
  pen.save()
  pen.translate(at.x, at.y)
  pen.rotate(rng.float() * tau)
  pen.scale(size, size)
  pen.fill_style = "hsl({hue} 44% {light}%)"
  pen.fill(Path2D("M-1 0C-.7 -.7 .4 -.55 1.1 0C.4 .55 -.7 .7 -1 0"))
  pen.shadow_color = "transparent"
  pen.fill_style = "hsl({hue} 46% {light + 5}%)"
  pen.fill(Path2D("M-1 0C-.7 -.7 .4 -.55 1.1 0"))
  pen.stroke_style = "hsl({hue} 42% {light + 16}%)"
  pen.line_width = 0.02
  veins = [-0.8, -0.5, -0.2, 0.1].map(x => "M{x + 0.3} -.3L{x} 0L{x + 0.3} .3").join("")
  pen.stroke(Path2D("M-1.25 .04L-1 0H1{veins}"))
  pen.restore()
}
