// A place or a direction in the park, in meters, with y pointing up.
pub data Vector { x: F64 = 0.0, y: F64 = 0.0 }
pub Vector is vector

pub inline fn Vector.squared(self) -> F64 { @x * @x + @y * @y }
pub inline fn Vector.length(self) -> F64 { @squared().sqrt() }
pub fn Vector.distance(self, other: Vector) -> F64 { (other - self).length() }
pub fn Vector.angle(self) -> F64 { @y.atan2(@x) }
pub inline fn Vector.turned_left(self) -> Vector { Vector { x: -@y, y: @x } }
pub fn Vector.toward(self, other: Vector, share: F64) -> Vector { self + (other - self) * share }

// A vector of zero has no direction, and stays zero.
pub inline fn Vector.unit(self) -> Vector {
  length = @length()
  self / (if length == 0.0 { 1.0 } else { length })
}

// The angle from this direction to another. It's positive for a turn to the left.
pub inline fn Vector.turn_to(self, other: Vector) -> F64 {
  (@x * other.y - @y * other.x).atan2(@x * other.x + @y * other.y)
}
