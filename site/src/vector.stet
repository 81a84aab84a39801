import math { pi, tau }

// A position or a direction. The unit is the grid's spacing, the origin is the planet's center, and
// y points down, as it does on a canvas. So angles grow clockwise.
pub data Vector { x: F64 = 0.0, y: F64 = 0.0 }
pub Vector is vector

pub fn Vector.polar(angle: F64, length: F64 = 1.0) -> Vector {
  Vector { x: angle.cos() * length, y: angle.sin() * length }
}

pub fn Vector.dot(self, other: Vector) -> F64 { @x * other.x + @y * other.y }
pub fn Vector.length(self) -> F64 { @dot(self).sqrt() }
pub fn Vector.distance_to(self, other: Vector) -> F64 { (other - self).length() }
pub fn Vector.angle(self) -> F64 { @y.atan2(@x) }

// The same direction at another length. A vector of zero has no direction, and stays zero.
pub fn Vector.with_length(self, length: F64) -> Vector {
  if @length() == 0.0 { self } else { self * (length / @length()) }
}

// The shorter way round from one angle to another, which is positive if it's clockwise.
pub fn turn_between(from: F64, to: F64) -> F64 { (to - from + pi).floor_mod(tau) - pi }

expect Vector { x: 3.0, y: 4.0 }.with_length(10.0) == Vector { x: 6.0, y: 8.0 }
expect Vector {}.with_length(1.0) == Vector {}
expect turn_between(3.0, -3.0).is_near(tau - 6.0, 1e-12)
expect turn_between(0.5, 0.2).is_near(-0.3, 1e-12)
