// The guide camera, and the pictures that it takes.

pub const max_side = 2048
pub const bytes_per_pixel = 2

pub type Side = Int where 16 <= it <= max_side

// A pixel at or above `saturation` is too full to measure.
pub data Camera { width: Side, height: Side, saturation: u16 }

pub fn Camera.frame_bytes(self) -> Size { @width * @height * bytes_per_pixel }
