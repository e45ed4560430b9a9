// The canvas that shows the wheel from above.
import browser
import ./canvas { redraw_when_restored }
import ./device
import ./dial_picture { draw_dial, tip_of }
import ./game
import ./hand
import ./paint { Point }

// The time in which the arrow covers about two thirds of its way to a new lean.
const swing_ms = 110.0

pub view Dial() {
  live target = tip_of(game.pot.clay.lean, game.pot.form.limit)
  var tip = @target

  fn draw(pen: CanvasRenderingContext2D) {
    draw_dial(pen, game.pot, @tip, hand.letters, hand.forecast)
  }

  // The dial rests once its arrow has arrived, until something changes.
  task redraw {
    restart on game.pot, hand.letters, hand.forecast

    var last_frame = await Window.next_frame()
    pen = document.element("canvas#dial").get_context("2d") else return
    loop {
      has_arrived = device.prefers_stillness() or @tip.distance_to(@target) < 0.002
      if has_arrived { @tip = @target }
      draw(pen)
      if has_arrived { return }

      now = await Window.next_frame()
      @tip = @tip.toward(@target, 1.0 - ((last_frame - now) / swing_ms).exp())
      last_frame = now
    }
  }

  <canvas
    id="dial"
    width="720"
    height="720"
    role="img"
    aria-label="The wheel from above, with an arrow for the lean and a red circle for the limit"
    on.mount={redraw_when_restored(element, pen => draw(pen))}
  ></canvas>
}
