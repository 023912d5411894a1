// A place in a frame, or a movement across it, in pixels. x runs along a row, and y from one row to
// the next. The center of the first pixel is (0, 0).
pub data Vector { x: F64, y: F64 }

pub const zero: Vector = Vector(0.0, 0.0)

pub fn Vector.new(x: F64, y: F64) -> Vector { Vector { x, y } }

pub fn Vector.length(self) -> F64 { (@x * @x + @y * @y).sqrt() }

// The signed area of the parallelogram that the two span.
pub fn Vector.cross(self, other: Vector) -> F64 { @x * other.y - @y * other.x }

pub fn Vector.plus(self, other: Vector) -> Vector { Vector { x: @x + other.x, y: @y + other.y } }

pub fn Vector.minus(self, other: Vector) -> Vector { Vector { x: @x - other.x, y: @y - other.y } }

pub fn Vector.times(self, factor: F64) -> Vector { Vector { x: @x * factor, y: @y * factor } }

pub fn Vector.distance_to(self, other: Vector) -> F64 { @minus(other).length() }

// The same direction, but no longer than `longest`.
pub fn Vector.shortened_to(self, longest: F64) -> Vector {
  if @length() > longest { @times(longest / @length()) } else { self }
}
