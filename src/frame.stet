// The guide camera, and the pictures that it takes.

pub const max_side = 2048
pub const bytes_per_pixel = 2

pub type Side = Int where 16 <= it <= max_side

// A pixel at or above `saturation` is full, and its star isn't chosen.
pub data Camera { width: Side, height: Side, saturation: u16 }

pub fn Camera.frame_bytes(self) -> Size { @width * @height * bytes_per_pixel }

// The 3 by 3 block around a pixel, including the pixel itself.
pub const block = [(-1, -1), (0, -1), (1, -1), (-1, 0), (0, 0), (1, 0), (-1, 1), (0, 1), (1, 1)]

pub data Pixel { x: Int, y: Int }

// The pixels are in rows, from the first to the last.
pub data Frame { width: Side, height: Side, pixels: List<u16> } where pixels.size == width * height

// Reads pixels of two bytes each, with the low byte first.
pub fn Camera.decode(self, bytes: [u8]) -> Frame {
  require bytes.size == @frame_bytes()

  pixels = List.filled_by(@width * @height, i => u16(bytes[2 * i]) | (u16(bytes[2 * i + 1]) << 8))
  Frame { width: @width, height: @height, pixels }
}

pub fn Frame.has(self, x: Int, y: Int) -> Bool { 0 <= x < @width and 0 <= y < @height }

pub fn Frame.at(self, x: Int, y: Int) -> Int {
  require @has(x, y)

  @pixels[y * @width + x]
}

// Returns none beyond the frame's edge.
pub fn Frame.get(self, x: Int, y: Int) -> Int? {
  if @has(x, y) { @at(x, y) } else { none }
}

// Where the pixel is in `pixels`.
pub fn Frame.index_of(self, pixel: Pixel) -> Int {
  require @has(pixel.x, pixel.y)
  claim 0 <= result < @pixels.size

  pixel.y * @width + pixel.x
}

test "a frame is read in rows, with the low byte first" {
  camera = Camera { width: 20, height: 16, saturation: 9 }
  var bytes = List.filled(camera.frame_bytes(), u8(0))
  bytes[2 * (3 * 20 + 5)] = 0x34
  bytes[2 * (3 * 20 + 5) + 1] = 0x12
  expect camera.decode(bytes).at(5, 3) == 0x1234
}
