// A place in a frame, or a movement across it, in pixels. x runs along a row, and y from one row to
// the next. The center of the first pixel is (0, 0).
pub data Vector { x: F64, y: F64 }

pub fn Vector.length(self) -> F64 { (@x * @x + @y * @y).sqrt() }

// The signed area of the parallelogram that the two span.
pub fn Vector.cross(self, other: Vector) -> F64 { @x * other.y - @y * other.x }
