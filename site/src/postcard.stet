// A picture of a finished pot with its words, to download.
import browser
import icons { Icon }
import widgets/toasts
import ./paint { Point, write }
import ./phrases
import ./pot { Pot }
import ./pot_picture { draw_pot }
import ./recipe { Recipe }
import ./shape { full_height, resting_pose }
import ./surface { surface_of }

const card_width = 1200.0
const card_height = 1560.0
const ground_level = 1090.0
const words_a_line = 8

pub view SavePicture(recipe: Recipe, label: Str, ...button) {
  <button on.click={await download(recipe)} ...><Icon name={icons.download}/>{label}</button>
}

fn download(take recipe: Recipe) {
  canvas = document.create_element("canvas")
  canvas.width = card_width
  canvas.height = card_height
  if canvas.get_context("2d") is some(pen) { draw_card(pen, recipe) }
  if await canvas.blob("image/png") is some(picture) {
    Files.download(File([picture], "{recipe.glaze.name}-{recipe.form.name}.png", type: "image/png"))
  } else {
    toasts.show("This browser couldn’t make the picture.", kind: :error)
  }
}

fn draw_card(pen: CanvasRenderingContext2D, recipe: Recipe) {
  pot = recipe.pot()
  draw_backdrop(pen)
  write_caption(pen, pot, phrases.summary(recipe))
  if phrases.delivery(recipe) is some(delivery) {
    write(pen, delivery, Point { x: card_width / 2.0, y: 36.0 }, 20.0, "#f6e7d0")
  }

  zoom = min(900.0 / full_height(pot.form), 2.3)
  pen.translate(card_width / 2.0, ground_level)
  pen.scale(zoom, zoom)
  draw_pot(pen, pot, resting_pose(pot), surface_of(recipe, 1.0))
}

fn draw_backdrop(pen: CanvasRenderingContext2D) {
  glow = pen.create_radial_gradient(540, 620, 60, 600, 700, 900)
  glow.add_color_stop(0, "#684a35")
  glow.add_color_stop(1, "#251b15")
  pen.fill_style = glow
  pen.fill_rect(0, 0, card_width, card_height)
  pen.fill_style = "#1a1310"
  pen.fill_rect(0, ground_level - 90.0, card_width, card_height)
}

fn write_caption(pen: CanvasRenderingContext2D, pot: Pot, summary: Str) {
  x = card_width / 2.0
  write(pen, "Centering a Pot of Words", Point { x, y: 1210.0 }, 44.0, "#f6e7d0")
  write(pen, summary, Point { x, y: 1262.0 }, 24.0, "#d98452")
  var y = 1325.0
  for coils in pot.coils.chunks(words_a_line) {
    write(pen, phrases.inscription(coils), Point { x, y }, 20.0, "#bba48c")
    y += 32.0
  }
}
