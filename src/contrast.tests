// Each pixel reads how far it is from (10, 9), along a row or a column.
fn target() -> Frame {
  pixels = List.filled_by(20 * 18, i => u16(max((i % 20 - 10).abs(), (i / 20 - 9).abs())))
  Frame { width: 20, height: 18, pixels }
}

test "the core and the ring are centered on the nearest pixel" {
  center = Vector(each(9.6, 10.4), each(8.6, 9.4))
  expect core_at(target(), center) == [1, 1, 1, 1, 0, 1, 1, 1, 1]
  expect ring_at(target(), center) == List.filled(64, u16(8))
}
