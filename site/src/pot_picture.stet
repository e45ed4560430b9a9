// A pot as a coil of clay with its words on it, lit from the upper left.
import browser
import math { pi }
import ./paint { Point, line, trace_path, write }
import ./pot { Pot }
import ./shape { Pose, Rope, trim }
import ./surface { Color, Surface }

// Half a turn of the coil, on the near side or the far side.
data Sweep { from: F64, to: F64, is_near: Bool }

// The coil is made to look round by ever narrower, lighter and higher bands.
data Band { width: F64, rise: F64, light: F64 }

const bands: List<Band> = [
  Band { width: 1.0, rise: 0.0, light: -0.5 },
  Band { width: 0.9, rise: 0.07, light: -0.3 },
  Band { width: 0.78, rise: 0.13, light: -0.15 },
  Band { width: 0.63, rise: 0.2, light: -0.04 },
  Band { width: 0.42, rise: 0.28, light: 0.04 },
]

const glint = Band { width: 0.09, rise: 0.58, light: 1.0 }

pub fn draw_pot(pen: CanvasRenderingContext2D, pot: Pot, pose: Pose, surface: Surface) {
  rope = Rope(pot)
  for sweep in sweeps(pose) {
    draw_sweep(pen, rope, pose, sweep, surface)
    if not sweep.is_near { continue }
    draw_lettering(pen, pot, rope, pose, sweep, surface)
    for seam in surface.seams {
      if sweep.from <= F64(seam) <= sweep.to { draw_seam(pen, F64(seam), rope, pose) }
    }
  }
}

// They're in the order to paint them: from the foot up, with each near side painted after both of
// the far sides that it joins.
fn sweeps(pose: Pose) -> List<Sweep> {
  // This is a place, below the foot, at which the coil comes round to the near side.
  var place = -trim - (pose.angle_at(-trim) / pi * 6.0).floor_mod(12.0) - 12.0
  var found = List<Sweep>()
  while place < pose.laid {
    for (from, is_near) in [(place + 6.0, false), (place, true)] {
      sweep = Sweep { from: max(from, -trim), to: min(from + 6.0, pose.laid), is_near }
      if sweep.from < sweep.to { found.push(sweep) }
    }

    place += 12.0
  }

  found
}

fn draw_sweep(
  pen: CanvasRenderingContext2D,
  rope: Rope,
  pose: Pose,
  sweep: Sweep,
  surface: Surface,
) {
  steps = ((sweep.to - sweep.from) * 5.0).ceil().to_int_clamped(1, 30)
  places =
    List.filled_by(steps + 1, step => paint.blend(sweep.from, sweep.to, F64(step) / F64(steps)))
  points = places.map(place => rope.point_at(place, pose))
  girths = places.map(place => rope.girth_at(place))

  // The light follows the whole half turn, even if only some of it has been laid.
  start = sweep.from - (pose.angle_at(sweep.from + 0.001) / pi * 6.0).floor_mod(6.0)
  (one_end, other_end) = (rope.point_at(start, pose).x, rope.point_at(start + 6.0, pose).x)
  (left, right) = (min(one_end, other_end) - 22.0, max(one_end, other_end) + 22.0)

  color = surface.foot.toward(surface.body, rope.share_of_height(start))
  for band in bands {
    pen.fill_style = shading(pen, left, right, color.lit(band.light), sweep.is_near)
    fill_band(pen, points, girths, band)
  }

  if sweep.is_near and surface.gloss > 0.0 {
    pen.fill_style = shine(pen, left, right, surface.gloss)
    fill_band(pen, points, girths, glint)
  }
}

fn shine(pen: CanvasRenderingContext2D, left: F64, right: F64, gloss: F64) -> CanvasGradient {
  gradient = pen.create_linear_gradient(left, 0, right, 0)
  for (at, strength) in [(0.1, 0.0), (0.27, 0.75), (0.5, 0.05), (0.8, 0.14), (0.9, 0.0)] {
    gradient.add_color_stop(at, "rgb(255 255 255 / {(strength * gloss).to_fixed(2)})")
  }

  gradient
}

fn shading(
  pen: CanvasRenderingContext2D,
  left: F64,
  right: F64,
  color: Color,
  is_near: Bool,
) -> CanvasGradient {
  gradient = pen.create_linear_gradient(left, 0, right, 0)
  lights = if is_near { [-0.22, 0.1, 0.02, -0.2, -0.5] } else { [-0.24, -0.48, -0.42, -0.3, -0.48] }
  for index, light in lights {
    gradient.add_color_stop(F64(index) / 4.0, color.lit(light).css())
  }

  gradient
}

// Fills a ribbon of varying width along the points, with round ends.
fn fill_band(pen: CanvasRenderingContext2D, points: [Point], girths: [F64], band: Band) {
  last = points.size - 1
  var one_edge = List<Point>(), other_edge = List<Point>()
  for index, point in points {
    (before, after) = (points[max(index - 1, 0)], points[min(index + 1, last)])
    radius = girths[index] * band.width
    center = Point { x: point.x, y: point.y - girths[index] * band.rise }
    across = Point { x: before.y - after.y, y: after.x - before.x }.scaled(
      radius / max(before.distance_to(after), 0.0001)
    )
    one_edge.push(center.plus(across))
    other_edge.push(center.plus(across.scaled(-1.0)))
    if index == 0 or index == last {
      pen.begin_path()
      pen.arc(center.x, center.y, radius, 0, 2.0 * pi)
      pen.fill()
    }
  }

  trace_path(pen, one_edge + other_edge.reversed())
  pen.fill()
}

fn draw_lettering(
  pen: CanvasRenderingContext2D,
  pot: Pot,
  rope: Rope,
  pose: Pose,
  sweep: Sweep,
  surface: Surface,
) {
  var index = 0
  for coil in pot.coils {
    for offset, letter in coil.word.bytes {
      place = F64(index + offset) + 0.5
      if sweep.from <= place < sweep.to { stamp(pen, "{Char(letter)}", place, rope, pose, surface) }
    }

    index += coil.word.size
    if sweep.from <= F64(index) < sweep.to { stamp(pen, "·", F64(index), rope, pose, surface) }
  }
}

// Presses a mark into the coil, slanted and narrowed as the wall turns away.
fn stamp(
  pen: CanvasRenderingContext2D,
  mark: Str,
  place: F64,
  rope: Rope,
  pose: Pose,
  surface: Surface,
) {
  at = rope.point_at(place, pose)
  (before, after) = (rope.point_at(place - 0.5, pose), rope.point_at(place + 0.5, pose))
  facing = pose.angle_at(place).sin()
  stretch = min(after.x - before.x, 36.0 * facing) / 30.0
  slope = (after.y - before.y) / max(after.x - before.x, 8.0)
  size = rope.girth_at(place) * 0.75 + 10.0

  pen.save()
  pen.global_alpha = (facing * 3.0 - 0.3).clamp(0.0, 1.0)
  pen.transform(stretch, stretch * slope, 0, 1, at.x, at.y + 1.5)
  write(pen, mark, Point { x: 0.7, y: 1.3 }, size, surface.body.lit(-0.55).css())
  write(
    pen,
    mark,
    Point {},
    size,
    surface.lettering.lit(min(pose.angle_at(place).cos() * 0.3, 0.0)).css(),
  )
  pen.restore()
}

// A mend is a crack across the coil, filled with gold.
fn draw_seam(pen: CanvasRenderingContext2D, place: F64, rope: Rope, pose: Pose) {
  crack = [(0.06, -0.95), (-0.08, -0.45), (0.07, -0.05), (-0.06, 0.45), (0.04, 0.95)]
  points = crack.map(((along, down)) => rope.point_at(place + along, pose)
    .plus(Point { y: down * rope.girth_at(place) }))
  line(pen, points, "#7a4d08", 6.0)
  line(pen, points, "#ffd45e", 3.5)
}
