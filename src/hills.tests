// The first column, the last column and the foot of each hill in a ridge that's one pixel wide.
fn hills_along(ridge: [u16]) -> List<(Int, Int, u16)> {
  pixels = List.filled_by(200 * 16, i => ridge.get(i) else 0)
  find(Frame { width: 200, height: 16, pixels }).map(hill => {
    columns = hill.pixels.map(pixel => pixel.x).sorted()
    (columns[0], columns[columns.size - 1], hill.foot)
  })
}

test "a hill that stands alone has all of its pixels, even if its top is flat" {
  expect hills_along([1, 5, 5, 5, 1, 0, 9]) == [(6, 6, 0), (0, 4, 0)]
}

test "two hills are parted at the pass between them" {
  expect hills_along([1, 20, 90, 20, 10, 15, 20, 15, 1]) == [(1, 3, 10), (5, 7, 10)]
}

test "a bump is part of the hill that it's on" {
  expect hills_along([1, 20, 90, 20, 10, 15, 19, 15, 1]) == [(0, 8, 0)]
}

test "a hill ends where it meets a glow" {
  var ridge = List.filled(200, u16(10))
  for x in 99..=101 { ridge[x] = 50 }
  expect hills_along(ridge) == [(99, 101, 10)]
}
