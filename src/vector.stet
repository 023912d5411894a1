// A place in a frame, or a movement across it, in pixels. x runs along a row, and y from one row to
// the next. The center of the first pixel is (0, 0).
pub data Vector { x: F64, y: F64 }

pub const zero: Vector = Vector(0.0, 0.0)

pub fn Vector.new(x: F64, y: F64) -> Vector { Vector { x, y } }

// Both parts are numbers, and neither is larger than `limit`.
pub fn Vector.is_within(self, limit: F64) -> Bool { @x.abs() <= limit and @y.abs() <= limit }

pub fn Vector.length(self) -> F64 { (@x * @x + @y * @y).sqrt() }

// The signed area of the parallelogram that the two span.
pub fn Vector.cross(self, other: Vector) -> F64 { @x * other.y - @y * other.x }

// The multiple of `step` that comes nearest to this.
pub fn Vector.along(self, step: Vector) -> F64 {
  (@x * step.x + @y * step.y) / (step.x * step.x + step.y * step.y)
}

pub fn Vector.plus(self, other: Vector) -> Vector { Vector { x: @x + other.x, y: @y + other.y } }

pub fn Vector.minus(self, other: Vector) -> Vector { Vector { x: @x - other.x, y: @y - other.y } }

pub fn Vector.times(self, factor: F64) -> Vector { Vector { x: @x * factor, y: @y * factor } }

pub fn Vector.divided_by(self, parts: F64) -> Vector {
  claim if @is_within(1e12) and 1.0 <= parts <= 1e12 {
    is_part_of(result.x, @x) and is_part_of(result.y, @y)
  }

  @times(1.0 / parts)
}

pub fn Vector.distance_to(self, other: Vector) -> F64 { @minus(other).length() }

// The claims about distances use these too, so they couldn't show a slip here.
expect Vector(4.0, -2.0).minus(Vector(1.0, 2.0)) == Vector(3.0, -4.0)
expect Vector(4.0, -2.0).distance_to(Vector(1.0, 2.0)) == 5.0

// The same direction, but no longer than `longest`.
pub fn Vector.shortened_to(self, longest: F64) -> Vector {
  claim if @is_within(1e12) and 0.01 <= longest <= 1e12 {
    is_part_of(result.x, @x) and is_part_of(result.y, @y)
  }

  if @length() > longest { @times(longest / @length()) } else { self }
}

pub spec fn is_part_of(part: F64, whole: F64) -> Bool {
  0.0 <= part <= whole or whole <= part <= 0.0
}
