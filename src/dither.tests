const camera: Camera = Camera { width: 128, height: 64, saturation: 60000 }

// Whether stars that are too small to be cut off can be dithered from where they were chosen.
fn has_room(centers: [Vector], home: Home) -> Bool {
  leeway = Leeway { left: 50.0, right: 50.0, up: 50.0, down: 50.0 }
  lack = lack_of_room(camera, centers.map(center => Placing { center, leeway }), vector.zero, home)
  expect lack is none or lack == :near_edge
  lack is none
}

test "a star may be just 8 pixels from any edge, and no nearer" {
  chosen = [Vector(10.0, 30.0), Vector(60.0, 10.0), Vector(117.0, 53.0)]
  toward = each(Vector(1.0, 0.0), Vector(-1.0, 0.0), Vector(0.0, 1.0), Vector(0.0, -1.0))
  expect has_room(chosen, toward.times(2.0))
  expect not has_room(chosen, toward.times(2.01))
}

test "there's room while most of the guide stars have it" {
  (total, needed) = each((3, 3), (5, 3), (6, 4), (12, 7))
  for inside in 0..=total {
    chosen = List.filled_by(total, i => Vector(if i < inside { 60.0 } else { 117.0 }, 30.0))
    expect has_room(chosen, Vector(4.0, 0.0)) == (inside >= needed)
  }
}

// Whether stars in the middle of the frame can be dithered along a row. Each can go this far to the
// left and to the right before it's cut off.
fn keeps_whole(stars: [(F64, F64)], present: F64, home: F64) -> Bool {
  chosen = stars.map(((left, right)) => Placing {
    center: Vector(64.0, 32.0),
    leeway: Leeway { left, right, up: 50.0, down: 50.0 },
  })

  lack = lack_of_room(camera, chosen, Vector(present, 0.0), Vector(home, 0.0))
  expect lack is none or lack == :cut_off
  lack is none
}

test "the overshoot is measured from the present home, and going back to 0,0 needs no room for it" {
  (present, home, is_accepted) = each(
    (0.0, 10.0, true),
    (0.0, 10.1, false),
    (10.0, 12.0, true),
    (-1.0, 10.0, false),
    (12.0, 0.1, false),
    (12.0, 0.0, true),
  )
  expect keeps_whole([(2.0, 50.0), (50.0, 50.0), (50.0, 13.0)], present, home) == is_accepted
}

test "a dither has to leave enough stars whole at the new home, and not only beyond it" {
  expect not keeps_whole([(50.0, 2.0), (50.0, 50.0), (50.0, 50.0)], 10.0, 3.0)
}
