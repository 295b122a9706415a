// The canvas on which the ants act out a scene, and what a pointer does there.
import browser
import ./colony { Colony }
import ./drafting { Gesture, Spot }
import ./scene { Camera, Scene }
import ./show { Show }
import ./vector { Vector }

// Give this a key that changes with the colony, since the ground is painted just once.
pub view Sand(colony: Colony, scene: Scene, on.trace: Spot, on.tap: Spot) {
  var pointer: Vector? = none
  var gesture: Gesture? = none
  var camera: Camera? = none

  // The pointer that's making the gesture.
  var finger = 0

  fn perform(canvas: HTMLCanvasElement) {
    pen = canvas.get_context("2d") else return
    var show = Show(colony)
    var last_frame = await Window.next_frame()
    loop {
      now = await Window.next_frame()
      size = fit_to_screen(canvas)

      // A hidden tab gets no frames, so a long gap counts as a short one.
      show.advance(scene, size, min(now - last_frame, 100.0) / 1000.0, @pointer)
      show.draw(pen, F64(canvas.width) / size.x)
      @camera = show.camera
      last_frame = now
    }
  }

  fn point_under(event: PointerEvent) -> Vector? { @camera?.point_under(Vector(event.x, event.y)) }

  fn press(event: PointerEvent) {
    if not scene.is_draft or event.button != 0 { return }
    @gesture = Gesture(point_under(event) else return)
    @finger = event.id
  }

  fn drag(event: PointerEvent) {
    @pointer = Vector(event.x, event.y)
    point = point_under(event) else return
    var moved = @gesture else return
    if event.id != @finger { return }
    for spot in moved.move_to(point) { on.trace(spot) }

    @gesture = moved
  }

  fn release(event: PointerEvent) {
    if event.id != @finger { return }
    if @gesture is some(gesture) and gesture.tapped() is some(spot) { on.tap(spot) }
    @gesture = none
  }

  // A second finger ends the gesture wherever it lands, so it's the window that listens. A touch
  // starts just after its press, so this ends a gesture that the new finger began too.
  fn listen_for_second_finger() {
    window.on_touchstart(event => if event.touches.size > 1 { @gesture = none })
  }

  <canvas
    class.drafting={scene.is_draft}
    role="img"
    aria-label={scene.description()}
    on.mount={
      listen_for_second_finger()
      await perform(element)
    }
    on.pointerdown={press(event)}
    on.pointermove={drag(event)}
    on.pointerup={release(event)}
    on.pointercancel={@gesture = none}
    on.pointerleave={@pointer = none}
  ></canvas>
}

// Gives the canvas a pixel for each of the screen's, and returns its size on the page.
fn fit_to_screen(canvas: HTMLCanvasElement) -> Vector {
  size = Vector(F64(max(canvas.client_width, 1)), F64(max(canvas.client_height, 1)))
  pixels = size * window.device_pixel_ratio.clamp(1.0, 3.0)
  (width, height) = (pixels.x.to_int_clamped(), pixels.y.to_int_clamped())
  if canvas.width != width { canvas.width = width }
  if canvas.height != height { canvas.height = height }
  size
}
