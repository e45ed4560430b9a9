// A still picture of a finished pot.
import browser
import ./canvas { redraw_when_restored }
import ./pot_picture { draw_pot }
import ./recipe { Recipe }
import ./shape { resting_pose }
import ./surface { surface_of }

// Every form is drawn to one scale, in a frame that the tallest fits.
const frame_width = 472.0
const ground_level = 690.0

pub view Portrait(recipe: Recipe, ...canvas) {
  <canvas
    key={recipe}
    width="368"
    height="576"
    aria-hidden="true"
    on.mount={
      if element.get_context("2d") is some(pen) { draw_portrait(pen, recipe) }
      redraw_when_restored(element, pen => draw_portrait(pen, recipe))
    }
    ...
  ></canvas>
}

fn draw_portrait(pen: CanvasRenderingContext2D, recipe: Recipe) {
  pen.reset()
  scale = F64(pen.canvas.width) / frame_width
  pen.scale(scale, scale)
  pen.translate(frame_width / 2.0, ground_level)
  pot = recipe.pot()
  draw_pot(pen, pot, resting_pose(pot), surface_of(recipe, 1.0))
}
