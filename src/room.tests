import ./canvas { field, starry }
import ./rig

test "the clearance says whether a movement would leave enough stars whole" {
  (homes, needed) = each((field[..3], 3), (field[..], 4))
  peak = each(500.0, 50000.0)
  image = starry(homes, vector.zero, peak).expose()
  room = Room(image, stars.find(image), homes, vector.zero)
  direction = rig.heading(F64(each(0..7)))
  for distance in 0..50 {
    movement = direction.times(F64(distance))
    whole =
      stars.find(starry(homes, movement, peak).expose()).count(star => not star.is_cut_off(image))

    // A star's own edge is only known to a pixel or so.
    if room.clearance(movement) >= 0.0 { expect whole >= needed }
    if room.clearance(movement) < -3.0 { expect whole < needed }
  }
}

test "a guide star that's hidden can't make up for one at the edge, and nor can a stranger" {
  image = starry(field[..4] + [Vector(80.0, 40.0)]).expose()
  room = Room(image, stars.find(image), field, vector.zero)
  expect room.clearance(Vector(-10.0, 0.0)) > 0.0
  expect room.clearance(Vector(-20.0, 0.0)) < 0.0
}

test "a faint neighbor takes none of a star's room" {
  var scene = starry(field[..3], peak: 20000.0)
  alone = scene.expose()
  scene.add_star(field[0].plus(Vector(-6.0, 1.0)), 700.0)
  [without, beside] = [alone, scene.expose()].map(
    image => Room(image, stars.find(image), field[..3], vector.zero).clearance(Vector(-10.0, 0.0))
  ) else panic("there are two")
  expect beside >= without - 1.0
}
