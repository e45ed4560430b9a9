// The scene on the main canvas: the wheel, its pot, and a sketch of what's to come.
import browser
import math { tau }
import ./forms { Form }
import ./lean { position_count }
import ./paint { Point, angle_of, disc, line, on_wheel, ring, write }
import ./pot { Pot }
import ./pot_picture { draw_pot }
import ./shape { Pose, Rope, full_height, girth_of, radius_at, tilt }
import ./surface { Surface }

pub const scene_width = 600.0
pub const scene_height = 720.0
const wheel_level = 610.0
const head_radius = 205.0
const head_thickness = 24.0

// `held` is the word that the player is trying.
pub data Scene { pot: Pot, pose: Pose, surface: Surface, held: Text }

pub fn draw_scene(pen: CanvasRenderingContext2D, scene: Scene) {
  Scene { pot, pose, surface, held } = scene
  pen.reset()
  scale = F64(pen.canvas.width) / scene_width
  pen.scale(scale, scale)
  pen.translate(scene_width / 2.0, wheel_level)
  draw_wheel(pen, pose.spin)

  zoom = zoom_for(pot.form)
  pen.scale(zoom, zoom)
  if pot.stage() == :growing { draw_outline(pen, pot) }
  draw_pot(pen, pot, pose, surface)
  draw_held(pen, pot, pose, held)
}

fn zoom_for(form: Form) -> F64 { min(520.0 / full_height(form), 1.15) }

fn draw_wheel(pen: CanvasRenderingContext2D, spin: F64) {
  pen.fill_style = metal(pen, 42.0, "#3d342e", "#120e0c")
  pen.fill_rect(-42, 0, 84, 200)

  pen.save()
  pen.scale(1, tilt)
  pen.fill_style = metal(pen, head_radius, "#84715f", "#2b221c")
  pen.begin_path()
  pen.arc(0, head_thickness / tilt, head_radius, 0, tau / 2.0)
  pen.line_to(-head_radius, 0)
  pen.line_to(head_radius, 0)
  pen.fill()
  draw_head(pen, spin)
  pen.restore()

  for position in 0..position_count { draw_number(pen, position, spin) }
}

fn metal(pen: CanvasRenderingContext2D, radius: F64, light: Str, dark: Str) -> CanvasGradient {
  gradient = pen.create_linear_gradient(-radius, 0, radius, 0)
  gradient.add_color_stop(0, dark)
  gradient.add_color_stop(0.3, light)
  gradient.add_color_stop(1, dark)
  gradient
}

fn draw_head(pen: CanvasRenderingContext2D, spin: F64) {
  disc(pen, Point {}, head_radius, "#a08b76")
  for groove in 1..=5 { ring(pen, Point {}, F64(groove) * 35.0, "#00000022", 3.0) }
  for position in 0..position_count {
    angle = angle_of(F64(position)) + spin
    line(pen, [on_wheel(angle, 180.0), on_wheel(angle, 201.0)], "#4c3b2e", 4.0)
  }

  shadow = pen.create_radial_gradient(12, 0, 60, 34, 0, 165)
  shadow.add_color_stop(0, "#24120acc")
  shadow.add_color_stop(1, "#24120a00")
  pen.fill_style = shadow
  pen.fill_rect(-head_radius, -head_radius, 2.0 * head_radius, 2.0 * head_radius)
}

// The numbers on the wheel's edge are the dial's.
fn draw_number(pen: CanvasRenderingContext2D, position: Int, spin: F64) {
  angle = angle_of(F64(position)) + spin
  if angle.sin() < 0.15 { return }
  at = on_wheel(angle, head_radius)
  pen.save()
  pen.transform(angle.sin(), angle.cos() * tilt, 0, 1, at.x, at.y * tilt + head_thickness / 2.0)
  write(pen, "{position + 1}", Point {}, 15.0, "#ecdcc4")
  pen.restore()
}

// A dotted line shows the form that the pot is growing into.
fn draw_outline(pen: CanvasRenderingContext2D, pot: Pot) {
  top = full_height(pot.form)
  pen.set_line_dash([1, 9])
  for side in [-1.0, 1.0] {
    edge = List.filled_by(41, step => {
      height = top * F64(step) / 40.0
      Point { x: side * (radius_at(pot.form, height) + 18.0), y: -height - 14.0 }
    })

    line(pen, edge, "#f6e7d080", 2.5)
  }

  lip = radius_at(pot.form, top) + 18.0
  pen.begin_path()
  pen.ellipse(0, -top - 14.0, lip, lip * tilt, 0, 0, tau)
  pen.stroke()
  pen.set_line_dash(List<Int>())
}

// A letter of the word that the player is trying.
data Bead { letter: u8, at: Point, radius: F64, is_near: Bool }

fn bead_radius(letter: u8) -> F64 { girth_of(letter) * 0.9 - 2.0 }

// The smallest circle on which twelve of the largest beads don't touch.
const clear_radius = (bead_radius('M') + 0.5) / angle_of(0.5).sin()

// The word floats in a ring, with each letter over its position. A level ring would be seen almost
// edge on, and its letters would pile up at the sides. So its front is where the word would be
// laid, and its back is tipped up. Over a tall pot, it sinks to stay in the picture.
fn beads_of(pot: Pot, pose: Pose, held: Str) -> List<Bead> {
  start = F64(pot.clay.letters.size)
  height = Rope(pot).height_at(start + 6.0)
  wall = radius_at(pot.form, height)
  front = wall * tilt - height - 14.0
  highest = bead_radius('M') + 4.0 - wheel_level / zoom_for(pot.form)
  middle = max(front - clear_radius, highest + clear_radius)

  List.filled_by(held.size, offset => {
    way = on_wheel(pose.angle_at(start + F64(offset) + 0.5), 1.0)
    at = Point { x: way.x * max(wall, clear_radius), y: middle + way.y * clear_radius }
    Bead { letter: held[offset], at, radius: bead_radius(held[offset]), is_near: way.y >= 0.0 }
  })
}

fn draw_held(pen: CanvasRenderingContext2D, pot: Pot, pose: Pose, held: Str) {
  if held.is_empty() { return }
  for bead in beads_of(pot, pose, held) {
    disc(pen, bead.at, bead.radius, if bead.is_near { "#f7c9a0" } else { "#d3a67e" })
    write(pen, "{Char(bead.letter)}", bead.at, bead.radius * 1.2, "#3a1c0c")
  }
}
