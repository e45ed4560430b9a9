// The main canvas, on which the pot spins. Dragging turns it by hand.
import browser
import extra/gestures
import ./game
import ./motion
import ./shape { Pose, resting_pose }
import ./surface { surface_of }
import ./wheel_picture { Scene, draw_scene }

const radians_a_pixel = 0.008

pub view Wheel() {
  var pose = resting_pose(game.pot)
  var pointers = gestures.Pointers.new()

  fn animate(canvas: HTMLCanvasElement) {
    pen = canvas.get_context("2d") else return
    var last_frame = await Window.next_frame()
    var drawn: Scene? = none
    loop {
      surface = surface_of(game.recipe, @pose.fired)
      scene = Scene { pot: game.pot, pose: @pose, surface, held: game.held_letters }
      if drawn != scene { draw_scene(pen, scene) }
      drawn = scene
      now = await Window.next_frame()

      // A hidden tab gets no frames, so limit the gap.
      seconds = min(now - last_frame, 250.0) / 1000.0
      last_frame = now
      @pose = if game.prefers_stillness() {
        Pose { ..resting_pose(game.pot), spin: @pose.spin }
      } else {
        motion.advanced(@pose, game.pot, seconds)
      }
    }
  }

  <canvas
    id="wheel"
    width="1200"
    height="1440"
    role="img"
    aria-label="A {game.pot.form.name} of {game.pot.coils.size.with_noun("word", "words")} on a potter’s wheel"
    on.mount={await animate(element)}
    on.pointerdown={@pointers.press(event)}
    on.pointermove={
      if @pointers.move(event) is some(drag) { @pose.spin += drag.dx * radians_a_pixel }
    }
    on.pointerup={_ = @pointers.lift(event)}
    on.pointercancel={@pointers.cancel(event)}
  ></canvas>
}
