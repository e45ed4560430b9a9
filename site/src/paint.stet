// Points, colors and plain shapes, for any picture.
import browser
import math { tau }
import ./lean { position_count }

pub const serif = "\"Iowan Old Style\", \"Palatino Linotype\", Palatino, Georgia, serif"

pub data Point { x: F64 = 0.0, y: F64 = 0.0 }

pub fn Point.plus(self, other: Point) -> Point { Point { x: @x + other.x, y: @y + other.y } }
pub fn Point.scaled(self, factor: F64) -> Point { Point { x: @x * factor, y: @y * factor } }
pub fn Point.length(self) -> F64 { @x.hypot(@y) }
pub fn Point.distance_to(self, other: Point) -> F64 { (other.x - @x).hypot(other.y - @y) }

pub fn Point.toward(self, other: Point, share: F64) -> Point {
  Point { x: blend(@x, other.x, share), y: blend(@y, other.y, share) }
}

// A point on the wheel as seen from above, with y growing toward the player. Angle 0 is on the
// left, so the first word reads from left to right along the near side.
pub fn on_wheel(angle: F64, radius: F64) -> Point {
  Point { x: -radius * angle.cos(), y: radius * angle.sin() }
}

pub fn angle_of(position: F64) -> F64 { position * tau / F64(position_count) }

pub fn blend(from: F64, to: F64, share: F64) -> F64 { from + (to - from) * share }

pub fn disc(pen: CanvasRenderingContext2D, center: Point, radius: F64, color: Str) {
  pen.fill_style = color
  pen.begin_path()
  pen.arc(center.x, center.y, radius, 0, tau)
  pen.fill()
}

pub fn ring(pen: CanvasRenderingContext2D, center: Point, radius: F64, color: Str, width: F64) {
  pen.stroke_style = color
  pen.line_width = width
  pen.begin_path()
  pen.arc(center.x, center.y, radius, 0, tau)
  pen.stroke()
}

pub fn trace_path(pen: CanvasRenderingContext2D, points: [Point]) {
  pen.begin_path()
  for point in points { pen.line_to(point.x, point.y) }
}

pub fn line(pen: CanvasRenderingContext2D, points: [Point], color: Str, width: F64) {
  pen.stroke_style = color
  pen.line_width = width
  pen.line_cap = :round
  pen.line_join = :round
  trace_path(pen, points)
  pen.stroke()
}

// The text is centered on the point.
pub fn write(pen: CanvasRenderingContext2D, text: Str, at: Point, size: F64, color: Str) {
  pen.font = "700 {size}px {serif}"
  pen.text_align = :center
  pen.fill_style = color
  pen.fill_text(text, at.x, at.y + size * 0.35)
}
