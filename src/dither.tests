const camera: Camera = Camera { width: 128, height: 64, saturation: 60000 }

test "a star may be just 8 pixels from any edge, and no nearer" {
  chosen = [Vector(10.0, 30.0), Vector(60.0, 10.0), Vector(117.0, 53.0)]
  toward = each(Vector(1.0, 0.0), Vector(-1.0, 0.0), Vector(0.0, 1.0), Vector(0.0, -1.0))
  expect has_room(camera, chosen, toward.times(2.0))
  expect not has_room(camera, chosen, toward.times(2.01))
}

test "there's room while most of the guide stars have it" {
  (total, needed) = each((3, 3), (5, 3), (6, 4), (12, 7))
  for inside in 0..=total {
    chosen = List.filled_by(total, i => Vector(if i < inside { 60.0 } else { 117.0 }, 30.0))
    expect has_room(camera, chosen, Vector(4.0, 0.0)) == (inside >= needed)
  }
}
