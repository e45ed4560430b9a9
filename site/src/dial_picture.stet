// The wheel from above: its twelve positions, the limit, and an arrow for the lean.
import browser
import math { pi }
import ./clay { position_of }
import ./lean { Lean, position_count }
import ./letters { weight }
import ./paint { Point, angle_of, disc, line, on_wheel, ring, write }
import ./pot { Pot }

const dial_width = 360.0
const limit_radius = 82.0
const well_radius = 110.0
const track_radius = 134.0
const number_radius = 168.0

const cream = "#f6e7d0"
const red = "#ff6b57"
const green = "#8fd6a8"

// Where a lean falls, in units of the limit.
pub fn tip_of(lean: Lean, limit: Int) -> Point { on_wheel(lean.angle(), lean.size() / F64(limit)) }

// `held` is the word that the player is trying, and `forecast` is the lean that it would leave.
pub fn draw_dial(pen: CanvasRenderingContext2D, pot: Pot, tip: Point, held: Str, forecast: Lean?) {
  pen.reset()
  scale = F64(pen.canvas.width) / dial_width
  pen.scale(scale, scale)
  pen.translate(dial_width / 2.0, dial_width / 2.0)

  draw_face(pen)
  draw_limit(pen, pot.form.limit)
  draw_letters(pen, pot, held)
  if pot.stage() == :growing { draw_guides(pen, pot) }
  if forecast is some(lean) { draw_forecast(pen, tip, lean, pot.form.limit) }
  draw_arrow(pen, tip, if pot.stage() == :collapsed { red } else { cream })
}

fn draw_face(pen: CanvasRenderingContext2D) {
  disc(pen, Point {}, 157.0, "#33261f")
  ring(pen, Point {}, 157.0, "#54402f", 1.0)
  disc(pen, Point {}, well_radius, "#3a1c17")
  disc(pen, Point {}, limit_radius, "#17110e")
  for position in 0..position_count {
    angle = angle_of(F64(position))
    line(pen, [on_wheel(angle, 10.0), on_wheel(angle, well_radius)], "#f6e7d018", 1.0)
    write(pen, "{position + 1}", on_wheel(angle, number_radius), 13.0, "#bba48c")
  }
}

fn draw_limit(pen: CanvasRenderingContext2D, limit: Int) {
  ring(pen, Point {}, limit_radius, red, 2.0)
  write(pen, "limit {limit}", Point { y: -limit_radius - 12.0 }, 12.0, "#ff9a8a")
}

// Each position shows the letter that the held word would put there, or else its topmost letter.
fn draw_letters(pen: CanvasRenderingContext2D, pot: Pot, held: Str) {
  placed = pot.clay.letters.size
  letters = pot.clay.letters + held.bytes
  for position in letters.size..position_count {
    disc(pen, on_wheel(angle_of(F64(position)), track_radius), 2.5, "#6b5442")
  }

  for index in max(letters.size - position_count, 0)..letters.size {
    at = on_wheel(angle_of(F64(position_of(index))), track_radius)
    heft = F64(weight(letters[index]))
    is_held = index >= placed
    disc(pen, at, 6.0 + 1.8 * heft, if is_held { "#f0a56e" } else { "#5a3d2c" })
    write(
      pen,
      "{Char(letters[index])}",
      at,
      10.0 + 1.4 * heft,
      if is_held { "#2a150a" } else { "#c4a488" },
    )
  }
}

// A pointer marks where the next word starts, and a green arc marks where weight is wanted.
fn draw_guides(pen: CanvasRenderingContext2D, pot: Pot) {
  start = angle_of(F64(pot.clay.next_position()) - 0.5)
  line(pen, [on_wheel(start, well_radius + 5.0), on_wheel(start, 152.0)], "#f0a56e", 2.0)
  barb = [
    on_wheel(start, track_radius - 5.0),
    on_wheel(start + 0.06, track_radius),
    on_wheel(start, track_radius + 5.0),
  ]
  line(pen, barb, "#f0a56e", 2.0)
  pen.fill_style = "#f0a56e"
  pen.fill()

  if pot.clay.lean.toward() is none { return }
  opposite = pot.clay.lean.angle() + pi
  arc = List.filled_by(17, step => on_wheel(opposite + F64(step - 8) * 0.06, 157.0))
  line(pen, arc, green, 4.0)
}

fn draw_forecast(pen: CanvasRenderingContext2D, tip: Point, lean: Lean, limit: Int) {
  color = if lean.passes(limit) { red } else { green }
  target = on_dial(tip_of(lean, limit))
  pen.set_line_dash([2, 6])
  line(pen, [on_dial(tip), target], color, 2.0)
  pen.set_line_dash(List<Int>())
  ring(pen, target, 8.0, color, 1.5)
  disc(pen, target, 4.0, color)
}

fn draw_arrow(pen: CanvasRenderingContext2D, tip: Point, color: Str) {
  disc(pen, Point {}, 4.5, color)
  end = on_dial(tip)
  length = end.length()
  if length < 4.5 { return }

  head = min(length, 17.0)
  pen.rotate(end.y.atan2(end.x))
  line(pen, [Point {}, Point { x: length - head }], color, 4.5)
  paint.trace_path(pen, [
    Point { x: length },
    Point { x: length - head, y: head * 0.48 },
    Point { x: length - head, y: head * -0.48 },
  ])
  pen.fill()
}

// A lean that's far past the limit stops at the edge of the well.
fn on_dial(tip: Point) -> Point {
  tip.scaled(min(limit_radius, (well_radius - 4.0) / max(tip.length(), 1.0)))
}
