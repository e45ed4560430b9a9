// Where the coil runs. A place along it is counted in letters, so letter i spans from i to i + 1.
// The picture's origin is the center of the wheel's head.
import ./forms { Form }
import ./letters { weight }
import ./paint { Point, angle_of, blend, on_wheel }
import ./pot { Pot }

// How far the coil rises in one turn.
pub const pitch = 38.0

// We look down on the wheel a little, so its circles are this much as tall as they're wide.
pub const tilt = 0.24

// Plain clay makes a level foot and a level lip. It's only drawn, and weighs nothing.
pub const trim = 21.0
const trim_rise = 9.0

// How a pot stands at one moment.
pub data Pose {
  spin: F64 = 0.0,   // In radians.
  laid: F64 = 0.0,   // How much of the coil is drawn.
  slump: F64 = 0.0,  // This runs from 0 to 1 as a pot collapses.
  fired: F64 = 0.0,  // This does too, as a finished pot goes through the kiln.
}

pub fn resting_pose(pot: Pot) -> Pose {
  placed = F64(pot.clay.letters.size)
  match pot.stage() {
    :growing => Pose { laid: placed }
    :finished => Pose { laid: placed + trim, fired: 1.0 }
    :collapsed => Pose { laid: placed, slump: 1.0 }
  }
}

// The radius at even steps from the foot to the lip.
fn profile(form: Form) -> List<F64> {
  match form {
    :bowl => [74.0, 112.0, 136.0, 149.0, 154.0]
    :jar => [84.0, 124.0, 143.0, 140.0, 114.0, 86.0, 92.0]
    :vase => [64.0, 86.0, 112.0, 122.0, 112.0, 84.0, 62.0, 62.0, 82.0]
    :bottle => [84.0, 122.0, 146.0, 150.0, 132.0, 96.0, 66.0, 56.0, 54.0, 56.0, 72.0]
  }
}

pub fn full_height(form: Form) -> F64 { (F64(form.turns) + 1.5) * pitch }

const profiles = Form.all.map(profile)

pub fn radius_at(form: Form, height: F64) -> F64 {
  radii = profiles[Int(form)]
  along_curve(radii, height / full_height(form) * F64(radii.size - 1))
}

// A smooth curve through the values, by Catmull and Rom's formula, which stays level past its ends.
fn along_curve(values: [F64], at: F64) -> F64 {
  last = values.size - 1
  within = at.clamp(0.0, F64(last))
  index = within.floor().to_int_clamped(0, last)
  t = within - F64(index)
  (a, b) = (values[max(index - 1, 0)], values[index])
  (c, d) = (values[min(index + 1, last)], values[min(index + 2, last)])
  b + 0.5 * t * (c - a + t * (2.0 * a - 5.0 * b + 4.0 * c - d + t * (3.0 * (b - c) + d - a)))
}

// Half the coil's thickness at a letter.
pub fn girth_of(letter: u8) -> F64 { 14.5 + 1.6 * F64(weight(letter)) }

const trim_girth = 19.0

// A pot as a rope of clay. The lists have an entry for each letter, between two for the trim.
pub type Rope {
  form: Form,
  length: F64,
  top: F64,
  girths: List<F64>,
  drift_x: List<F64>,
  drift_y: List<F64>,
}

// Each word sits off center by the lean that the pot had then, so the wobbles stay in its outline.
pub fn Rope.new(pot: Pot) -> Rope {
  var drifts: List<Point> = [Point {}], drift = Point {}
  for coil in pot.coils {
    target = on_wheel(coil.lean.angle(), coil.lean.size() / F64(pot.form.limit) * 24.0)
    for _ in coil.word.bytes {
      drift = drift.toward(target, 0.11)
      drifts.push(drift)
    }
  }

  drifts.push(drift)
  Rope {
    form: pot.form,
    length: F64(pot.clay.letters.size),
    top: F64(max(pot.clay.letters.size, pot.form.letters_needed())) + 2.0 * trim_rise,
    girths: [trim_girth] + pot.clay.letters.map(girth_of) + [trim_girth],
    drift_x: drifts.map(point => point.x),
    drift_y: drifts.map(point => point.y),
  }
}

// The middle of a letter lies over its position. An angle from 0 to π is on the near side.
pub fn Pose.angle_at(self, place: F64) -> F64 { angle_of(place - 0.5) + @spin }

pub fn Rope.girth_at(self, place: F64) -> F64 { along_curve(@girths, place + 0.5) }

pub fn Rope.share_of_height(self, place: F64) -> F64 { (place / @top).clamp(0.0, 1.0) }

pub fn Rope.height_at(self, place: F64) -> F64 {
  (place + trim_rise).clamp(0.0, @top) / 12.0 * pitch
}

pub fn Rope.point_at(self, place: F64, pose: Pose) -> Point {
  height = @height_at(place)
  drift = Point { x: along_curve(@drift_x, place + 0.5), y: along_curve(@drift_y, place + 0.5) }

  // A fallen pot spreads, buckles, and slides the way that it leaned.
  fall = pose.slump * height / ((@length + trim_rise) / 12.0 * pitch)
  buckle = (place * 1.13).sin() * 0.6 + (place * 0.37).cos() * 0.4
  last_drift = Point { x: @drift_x[@drift_x.size - 1], y: @drift_y[@drift_y.size - 1] }
  slide = last_drift.scaled(fall * 80.0 / max(last_drift.length(), 1.0))
  radius = blend(radius_at(@form, height), 130.0 + 34.0 * buckle, fall * 0.7)

  flat = on_wheel(pose.angle_at(place), radius).plus(turned(drift.plus(slide), pose.spin))
  lift = height * (1.0 - 0.68 * pose.slump) + fall * buckle * 12.0 + 14.0
  Point { x: flat.x, y: flat.y * tilt - lift }
}

fn turned(point: Point, angle: F64) -> Point {
  (sine, cosine) = (angle.sin(), angle.cos())
  Point { x: point.x * cosine + point.y * sine, y: point.y * cosine - point.x * sine }
}
