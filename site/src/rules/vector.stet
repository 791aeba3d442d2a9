// A position, a velocity or a push in the plane, with y pointing down.
pub data Vector { x: F64 = 0.0, y: F64 = 0.0 }
pub Vector is vector

// The vector of length 1 at an angle that's measured clockwise from the x axis.
pub fn Vector.at_angle(radians: F64) -> Vector { Vector { x: radians.cos(), y: radians.sin() } }

pub fn Vector.angle(self) -> F64 { @y.atan2(@x) }
pub fn Vector.length(self) -> F64 { (@x * @x + @y * @y).sqrt() }
pub fn Vector.distance_to(self, other: Vector) -> F64 { (other - self).length() }
pub fn Vector.dot(self, other: Vector) -> F64 { @x * other.x + @y * other.y }

// This is above zero if `other` points to the right of `heading`, and below zero if to the left.
pub spec fn rightward(heading: Vector, other: Vector) -> F64 {
  heading.x * other.y - heading.y * other.x
}

pub spec fn is_within(vector: Vector, limit: F64) -> Bool {
  vector.x.abs() <= limit and vector.y.abs() <= limit
}

// The same direction at another length. A vector of zero has no direction, and stays zero.
pub fn Vector.with_length(self, length: F64) -> Vector {
  if @length() == 0.0 { self } else { self * (length / @length()) }
}

expect Vector { x: 3.0, y: -4.0 }.with_length(10.0) == Vector { x: 6.0, y: -8.0 }
expect Vector {}.with_length(10.0) == Vector {}
