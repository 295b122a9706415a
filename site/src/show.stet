// Acts out a scene on the canvas, one frame at a time.
import browser
import ./colony { Colony }
import ./drafting
import ./ground
import ./insects { Anatomy }
import ./layout
import ./scene { Camera, Scene }
import ./signs { Sign }
import ./strokes { Stroke }
import ./swarm { Swarm }
import ./vector { Vector }

const every_stroke = Sign(Stroke.all).path()
const petal_colors = ["#ee5f8f", "#ffffff", "#8f6fe0", "#ffc21f", "#4fa3e8"]

// All that carries over from one frame to the next.
pub type Show {
  backdrop: HTMLCanvasElement,
  anatomy: Anatomy,
  swarm: Swarm,
  scene: Scene = Scene { signs: [] },
  pub readonly camera: Camera = Camera { size: Vector {}, zoom: 1.0 },
  pointer: Vector? = none,
  // The seconds since the show began, and since the signs last changed.
  clock: F64 = 0.0,
  age: F64 = 0.0,
  // This goes from 0 to 1 as the queen walks in.
  entrance: F64 = 0.0,
}

pub fn Show.new(colony: Colony) -> Show {
  Show {
    backdrop: ground.paint(colony),
    anatomy: Anatomy(colony.species),
    swarm: Swarm(colony.rng(:scenery)),
  }
}

pub fn Show.advance(edit self, scene: Scene, size: Vector, seconds: F64, pointer: Vector?) {
  if scene.signs != @scene.signs {
    @swarm.muster(scene.signs)
    @age = 0.0
  }

  @scene = scene
  @age += seconds
  is_still = Window.matches_media("(prefers-reduced-motion: reduce)")
  if is_still or size != @camera.size { @camera = Camera { size, zoom: scene.zoom(size) } }
  @pointer = pointer.map(pixel => @camera.point_under(pixel))
  queen_goal = if scene.has_queen { 1.0 } else { 0.0 }
  @entrance += (queen_goal - @entrance) * (if is_still { 1.0 } else { seconds * 1.5 })
  if is_still { return @swarm.settle() }

  @clock += seconds
  @camera.zoom += (scene.zoom(size) - @camera.zoom) * seconds * 6.0

  // The ants aren't afraid of a pointer that's showing them where to stand.
  @swarm.advance(seconds, if scene.is_draft { none } else { @pointer })
}

pub fn Show.draw(self, pen: CanvasRenderingContext2D, pixel_ratio: F64) {
  (scale, center) = (@camera.zoom * pixel_ratio, @camera.size * (pixel_ratio / 2.0))

  // The ground would cover the last frame, but the browser may have lost it.
  pen.reset_transform()
  pen.clear_rect(0, 0, pen.canvas.width, pen.canvas.height)
  pen.set_transform(scale, 0, 0, scale, center.x, center.y)
  pen.line_cap = :round
  pen.line_join = :round
  pen.draw_image(@backdrop, -ground.width / 2.0, -ground.height / 2.0, ground.width, ground.height)
  for slot in 0..@scene.signs.size { @draw_trails(pen, slot) }
  if @entrance > 0.01 { @draw_queen(pen) }
  for number, ant in @swarm.ants {
    load = if ant.post is none { @load_color(number) } else { none }
    @anatomy.draw_worker(pen, ant, @clock * 2.5, load)
  }

  for slot in 0..@scene.glosses.size { @draw_gloss(pen, slot) }
}

// Some of the marching ants carry a scrap of leaf.
fn Show.load_color(self, ant_number: Int) -> Str? {
  if @scene.is_festive { return petal_colors[ant_number % petal_colors.size] }
  if ant_number % 6 == 0 { "#6fa832" } else { none }
}

// The ants wear a trail into the sand, which keeps a sign clear when it's small.
fn Show.draw_trails(self, pen: CanvasRenderingContext2D, slot: Int) {
  pen.save()
  pen.translate(layout.sign_center(slot, @scene.signs.size).x, 0)
  if @scene.is_draft { @draw_guides(pen, slot) }
  wear = if @scene.is_draft { 1.0 } else { (@age - 0.7).clamp(0.0, 1.0) }
  pen.stroke_style = "rgb(150 95 35 / {wear * 0.3})"
  pen.line_width = 0.26
  pen.stroke(Path2D(@scene.signs[slot].path()))
  pen.restore()
}

fn Show.draw_guides(self, pen: CanvasRenderingContext2D, slot: Int) {
  pen.stroke_style = "#b08d57"
  pen.line_width = 0.045
  pen.set_line_dash([0.001, 0.1])
  pen.stroke(Path2D(every_stroke))
  pen.set_line_dash(List<F64>())
  if @pointer is some(point) and drafting.spot_near(point) is some(spot) and spot.slot == slot {
    pen.stroke_style = "rgb(255 255 255 / 0.7)"
    pen.line_width = 0.3
    pen.stroke(Path2D(spot.stroke.path()))
  }
}

fn Show.draw_gloss(self, pen: CanvasRenderingContext2D, slot: Int) {
  pen.save()
  pen.translate(layout.sign_center(slot, @scene.signs.size).x, 2.85)

  // Some browsers won't set type that's less than a pixel high, however much it's enlarged.
  pen.scale(0.01, 0.01)
  pen.font = "italic 54px Palatino, Georgia, 'Liberation Serif', serif"
  pen.text_align = :center
  pen.stroke_style = "#ecd29e"
  pen.line_width = 14
  pen.stroke_text(@scene.glosses[slot], 0, 0)
  pen.fill_style = "#1f4a6e"
  pen.fill_text(@scene.glosses[slot], 0, 0)
  pen.restore()
}

// She watches from the top left corner, wherever that is.
fn Show.draw_queen(self, pen: CanvasRenderingContext2D) {
  walked = @entrance * 2.4 - 1.5
  position = @camera.point_under(Vector {}) + Vector(walked, walked)
  @anatomy.draw_queen(pen, position, 0.7 + (@clock * 0.8).sin() * 0.08, walked * 10.0 + @clock)
}
