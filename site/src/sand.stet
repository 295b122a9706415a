// The canvas on which the ants act out a scene.
import browser
import ./colony { Colony }
import ./ground
import ./insects { Anatomy }
import ./layout
import ./scene { Camera, Scene }
import ./swarm { Swarm }
import ./vector { Vector }

// All that carries over from one frame to the next.
type Show {
  backdrop: HTMLCanvasElement,
  anatomy: Anatomy,
  swarm: Swarm,
  scene: Scene = Scene { signs: [] },
  camera: Camera = Camera { size: Vector {}, zoom: 1.0 },
  // The seconds since the show began, and since the signs last changed.
  clock: F64 = 0.0,
  age: F64 = 0.0,
  // This goes from 0 to 1 as the queen walks in.
  entrance: F64 = 0.0,
}

// Give this a key that changes with the colony, since the ground is painted just once.
pub view Sand(colony: Colony, scene: Scene, label: Str) {
  var pointer: Vector? = none

  fn perform(canvas: HTMLCanvasElement) {
    pen = canvas.get_context("2d") else return
    var show = Show(colony)
    var last_frame = await Window.next_frame()
    loop {
      now = await Window.next_frame()
      size = fit_to_screen(canvas)

      // A hidden tab gets no frames, so a long gap counts as a short one.
      show.advance(scene, size, min(now - last_frame, 100.0) / 1000.0, @pointer)
      show.draw(pen, F64(canvas.width) / size.x)
      last_frame = now
    }
  }

  <canvas
    class="sand"
    role="img"
    aria-label={label}
    on.mount={await perform(element)}
    on.pointermove={@pointer = Vector(event.x, event.y)}
    on.pointerleave={@pointer = none}
  ></canvas>
}

// Gives the canvas a pixel for each of the screen's, and returns its size on the page.
fn fit_to_screen(canvas: HTMLCanvasElement) -> Vector {
  size = Vector(F64(max(canvas.client_width, 1)), F64(max(canvas.client_height, 1)))
  pixels = size * window.device_pixel_ratio.clamp(1.0, 3.0)
  (width, height) = (pixels.x.to_int_clamped(), pixels.y.to_int_clamped())
  if canvas.width != width { canvas.width = width }
  if canvas.height != height { canvas.height = height }
  size
}

fn Show.new(colony: Colony) -> Show {
  Show {
    backdrop: ground.paint(colony),
    anatomy: Anatomy(colony.species),
    swarm: Swarm(colony.rng(:scenery)),
  }
}

fn Show.advance(edit self, scene: Scene, size: Vector, seconds: F64, pointer: Vector?) {
  if scene.signs != @scene.signs {
    @swarm.muster(scene.signs)
    @age = 0.0
  }

  @scene = scene
  @age += seconds
  is_still = Window.matches_media("(prefers-reduced-motion: reduce)")
  if is_still or size != @camera.size { @camera = Camera { size, zoom: scene.zoom(size) } }
  queen_goal = if scene.has_queen { 1.0 } else { 0.0 }
  @entrance += (queen_goal - @entrance) * (if is_still { 1.0 } else { seconds * 1.5 })
  if is_still { return @swarm.settle() }

  @clock += seconds
  @camera.zoom += (scene.zoom(size) - @camera.zoom) * seconds * 6.0
  @swarm.advance(seconds, pointer.map(pixel => @camera.point_under(pixel)))
}

fn Show.draw(self, pen: CanvasRenderingContext2D, pixel_ratio: F64) {
  (scale, center) = (@camera.zoom * pixel_ratio, @camera.size * (pixel_ratio / 2.0))
  pen.set_transform(scale, 0, 0, scale, center.x, center.y)
  pen.line_cap = :round
  pen.line_join = :round
  pen.draw_image(@backdrop, -ground.width / 2.0, -ground.height / 2.0, ground.width, ground.height)
  for slot in 0..@scene.signs.size { @draw_trails(pen, slot) }
  for ant in @swarm.ants { @anatomy.draw_worker(pen, ant, @clock * 2.5) }
  for slot in 0..@scene.glosses.size { @draw_gloss(pen, slot) }
  if @entrance > 0.01 { @draw_queen(pen) }
}

// The ants wear a trail into the sand, which keeps a sign clear when it's small.
fn Show.draw_trails(self, pen: CanvasRenderingContext2D, slot: Int) {
  pen.save()
  pen.translate(layout.sign_center(slot, @scene.signs.size).x, 0)
  pen.stroke_style = "rgb(150 95 35 / {(@age - 0.7).clamp(0.0, 1.0) * 0.3})"
  pen.line_width = 0.26
  pen.stroke(Path2D(@scene.signs[slot].path()))
  pen.restore()
}

fn Show.draw_gloss(self, pen: CanvasRenderingContext2D, slot: Int) {
  pen.save()
  pen.translate(layout.sign_center(slot, @scene.signs.size).x, 2.85)

  // Some browsers won't set type that's less than a pixel high, however much it's enlarged.
  pen.scale(0.01, 0.01)
  pen.font = "italic 54px Palatino, Georgia, 'Liberation Serif', serif"
  pen.text_align = :center
  pen.stroke_style = "#ecd29e"
  pen.line_width = 14
  pen.stroke_text(@scene.glosses[slot], 0, 0)
  pen.fill_style = "#1f4a6e"
  pen.fill_text(@scene.glosses[slot], 0, 0)
  pen.restore()
}

// She watches from the top left corner, wherever that is.
fn Show.draw_queen(self, pen: CanvasRenderingContext2D) {
  walked = @entrance * 2.4 - 1.5
  position = @camera.point_under(Vector {}) + Vector(walked, walked)
  @anatomy.draw_queen(pen, position, 0.7 + (@clock * 0.8).sin() * 0.08, walked * 10.0 + @clock)
}
