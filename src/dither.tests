import ./room { Margins }

const camera: Camera = Camera { width: 128, height: 64, saturation: 60000 }

test "a star may be just 8 pixels from any edge, and no nearer" {
  chosen = [Vector(10.0, 30.0), Vector(60.0, 10.0), Vector(117.0, 53.0)]
  toward = each(Vector(1.0, 0.0), Vector(-1.0, 0.0), Vector(0.0, 1.0), Vector(0.0, -1.0))
  expect has_room(camera, chosen, toward.times(2.0))
  expect not has_room(camera, chosen, toward.times(2.01))
}

test "there's room while most of the guide stars have it" {
  (total, needed) = each((3, 3), (5, 3), (6, 4), (12, 7))
  for inside in 0..=total {
    chosen = List.filled_by(total, i => Vector(if i < inside { 60.0 } else { 117.0 }, 30.0))
    expect has_room(camera, chosen, Vector(4.0, 0.0)) == (inside >= needed)
  }
}

// Each star can go this far to the left and to the right.
fn room_for(stars: [(F64, F64)]) -> Room {
  margins = stars.map(((left, right)) => Margins { left, right, up: 50.0, down: 50.0 })
  Room { margins, guide_stars: stars.size }
}

test "the overshoot is measured from the present home, and going back to 0,0 needs no room for it" {
  (present, home, is_accepted) = each(
    (0.0, 10.0, true),
    (0.0, 10.1, false),
    (10.0, 12.0, true),
    (-1.0, 10.0, false),
    (12.0, 0.1, false),
    (12.0, 0.0, true),
  )
  space = room_for([(2.0, 50.0), (50.0, 50.0), (50.0, 13.0)])
  expect keeps_whole(space, Vector(present, 0.0), Vector(home, 0.0)) == is_accepted
}

test "a dither has to leave enough stars whole at the new home, and not only beyond it" {
  space = room_for([(50.0, 2.0), (50.0, 50.0), (50.0, 50.0)])
  expect not keeps_whole(space, Vector(10.0, 0.0), Vector(3.0, 0.0))
}
