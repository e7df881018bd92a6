import math { pi, tau }

// A place or a velocity in the sky, with y pointing down. Angles are in radians, clockwise from
// east.
pub data Vector { x: F64 = 0.0, y: F64 = 0.0 }
pub Vector is vector

pub fn toward(angle: F64) -> Vector { Vector { x: angle.cos(), y: angle.sin() } }

pub fn Vector.length(self) -> F64 { (@x * @x + @y * @y).sqrt() }
pub fn Vector.angle(self) -> F64 { @y.atan2(@x) }
pub fn Vector.along(self, other: Vector) -> F64 { @x * other.x + @y * other.y }
pub fn Vector.distance_to(self, other: Vector) -> F64 { (other - self).length() }
pub fn Vector.blend(self, other: Vector, share: F64) -> Vector { self + (other - self) * share }

// A vector of zero has no direction, and stays zero.
pub fn Vector.with_length(self, length: F64) -> Vector {
  if @length() == 0.0 { self } else { self * (length / @length()) }
}

pub fn Vector.limited_to(self, length: F64) -> Vector {
  if @length() <= length { self } else { @with_length(length) }
}

pub fn Vector.distance_to_line(self, from: Vector, to: Vector) -> F64 {
  line = to - from
  if line.length() == 0.0 { return @distance_to(from) }
  @distance_to(from.blend(to, ((self - from).along(line) / line.along(line)).clamp(0.0, 1.0)))
}

// The shorter way round from one heading to another, which is negative if it's counterclockwise.
pub fn turn_between(from: F64, to: F64) -> F64 { (to - from + pi).floor_mod(tau) - pi }

expect Vector { x: 3.0, y: 4.0 }.limited_to(2.5) == Vector { x: 1.5, y: 2.0 }
expect Vector {}.with_length(5.0) == Vector {}
expect Vector { x: 5.0, y: 3.0 }.distance_to_line(Vector {}, Vector { x: 9.0 }) == 3.0
expect Vector { x: 13.0, y: 3.0 }.distance_to_line(Vector {}, Vector { x: 9.0 }) == 5.0
expect turn_between(0.25, tau - 0.25).is_near(-0.5, 1e-9)
