// The main canvas, on which the pot spins. Dragging or the arrow keys turn it by hand.
import browser
import extra/gestures
import ./canvas { redraw_when_restored }
import ./device
import ./game
import ./hand
import ./motion
import ./paint { angle_of }
import ./shape { Pose, resting_pose }
import ./surface { surface_of }
import ./wheel_picture { Scene, draw_scene, scene_height, scene_width }

const radians_a_pixel = 0.008

pub view Wheel() {
  var pose = resting_pose(game.pot)
  var pointers = gestures.Pointers.new()
  live word_count = game.pot.coils.size.with_noun("word", "words")

  fn scene_now() -> Scene {
    surface = surface_of(game.recipe, @pose.fired)
    Scene { pot: game.pot, pose: @pose, surface, held: hand.letters }
  }

  fn animate(canvas: HTMLCanvasElement) {
    pen = canvas.get_context("2d") else return
    redraw_when_restored(canvas, restored => draw_scene(restored, scene_now()))
    var last_frame = await Window.next_frame()
    var drawn: Scene? = none
    loop {
      scene = scene_now()
      if fit_to_screen(canvas) or drawn != scene { draw_scene(pen, scene) }
      drawn = scene
      now = await Window.next_frame()

      // A hidden tab gets no frames, so limit the gap.
      seconds = min(now - last_frame, 250.0) / 1000.0
      last_frame = now
      @pose = if device.prefers_stillness() {
        Pose { ..resting_pose(game.pot), spin: @pose.spin }
      } else {
        motion.advanced(@pose, game.pot, seconds)
      }
    }
  }

  // With Alt or Meta, an arrow is the browser's Back or Forward.
  fn turn(key: KeyEvent, positions: F64) {
    if key.alt or key.meta { return }
    key.prevent_default()
    @pose.spin += angle_of(positions)
  }

  <canvas
    id="wheel"
    role="img"
    aria-label="A {game.pot.form.name} of {@word_count} on a potter’s wheel"
    aria-description="The left and right arrows turn it."
    tabindex="0"
    on.keydown.left={turn(event, -1.0)}
    on.keydown.right={turn(event, 1.0)}
    on.mount={await animate(element)}
    on.pointerdown={@pointers.press(event)}
    on.pointermove={
      if @pointers.move(event) is some(drag) { @pose.spin += drag.dx * radians_a_pixel }
    }
    on.pointerup={_ = @pointers.lift(event)}
    on.pointercancel={@pointers.cancel(event)}
  ></canvas>
}

// Painting is most of a frame's cost, so the canvas gets no more pixels than it shows. Returns true
// if its size changed, which wipes it.
fn fit_to_screen(canvas: HTMLCanvasElement) -> Bool {
  fit = min(F64(canvas.client_width) / scene_width, F64(canvas.client_height) / scene_height)
  scale = fit * min(window.device_pixel_ratio, 2.0)
  width = (scene_width * scale).to_int_clamped(1, 4000)
  height = (scene_height * scale).to_int_clamped(1, 4000)
  if canvas.width == width and canvas.height == height { return false }
  canvas.width = width
  canvas.height = height
  true
}
