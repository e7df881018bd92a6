// The colors and the brush strokes that every picture shares.
import browser
import math { tau }
import ../camera { Camera }
import ../vector { Vector }

pub type Pen = CanvasRenderingContext2D

pub data Color { red: F64, green: F64, blue: F64 }
pub Color is vector

pub const gold = Color { red: 255.0, green: 214.0, blue: 138.0 }
pub const silver = Color { red: 206.0, green: 222.0, blue: 255.0 }
pub const coral = Color { red: 255.0, green: 112.0, blue: 118.0 }
pub const jade = Color { red: 95.0, green: 224.0, blue: 168.0 }

pub fn Color.blend(self, other: Color, share: F64) -> Color { self + (other - self) * share }

pub fn Color.css(self, alpha: F64 = 1.0) -> Text {
  "rgb({@red.round()} {@green.round()} {@blue.round()} / {alpha.clamp(0.0, 1.0).round_to(3)})"
}

// A number from 0 to 1 that looks random, and is the same for the same arguments.
pub fn noise(index: Int, salt: Int) -> F64 {
  ((F64(index) * 127.1 + F64(salt) * 311.7).sin() * 43758.5453).floor_mod(1.0)
}

// Saves the pen, and has it draw in the sky's own units until it's restored.
pub fn look_through(pen: Pen, camera: Camera) {
  origin = camera.to_screen(Vector {})
  pen.save()
  pen.translate(origin.x, origin.y)
  pen.scale(camera.zoom, camera.zoom)
}

// These two take an outline that's written as an SVG path.
pub fn shape(pen: Pen, outline: Str, color: Str) { fill_path(pen, Path2D(outline), color) }

pub fn stroke(pen: Pen, outline: Str, color: Str, width: F64) {
  stroke_path(pen, Path2D(outline), color, width)
}

pub fn fill_path(pen: Pen, path: Path2D, color: Str) {
  pen.fill_style = color
  pen.fill(path)
}

pub fn stroke_path(pen: Pen, path: Path2D, color: Str, width: F64) {
  pen.stroke_style = color
  pen.line_width = width
  pen.stroke(path)
}

pub fn line(pen: Pen, points: [Vector], color: Str, width: F64) {
  pen.stroke_style = color
  pen.line_width = width
  pen.begin_path()
  for point in points { pen.line_to(point.x, point.y) }
  pen.stroke()
}

pub fn disc(pen: Pen, center: Vector, radius: F64, color: Str) {
  pen.fill_style = color
  pen.begin_path()
  pen.arc(center.x, center.y, radius, 0, tau)
  pen.fill()
}

pub fn ring(pen: Pen, center: Vector, radius: F64, color: Str, width: F64) {
  pen.stroke_style = color
  pen.line_width = width
  pen.begin_path()
  pen.arc(center.x, center.y, radius, 0, tau)
  pen.stroke()
}

pub fn glow(pen: Pen, center: Vector, radius: F64, color: Color, strength: F64) {
  light = pen.create_radial_gradient(center.x, center.y, 0, center.x, center.y, radius)
  light.add_color_stop(0, color.css(alpha: strength))
  light.add_color_stop(0.35, color.css(alpha: strength * 0.32))
  light.add_color_stop(1, color.css(alpha: 0.0))
  pen.fill_style = light
  pen.fill_rect(center.x - radius, center.y - radius, radius * 2.0, radius * 2.0)
}

// A star with four points.
pub fn sparkle(pen: Pen, center: Vector, radius: F64, color: Str) {
  pen.save()
  pen.translate(center.x, center.y)
  pen.scale(radius / 10.0, radius / 10.0)
  shape(pen, "M0 -10Q1 -1 10 0Q1 1 0 10Q-1 1 -10 0Q-1 -1 0 -10", color)
  pen.restore()
}
