import random
import ./canvas { field }

const area = 96 * 64

fn shifted(places: [Vector], shift: Vector) -> List<Vector> {
  places.map(place => place.plus(shift))
}

fn scattered(count: Size, edit rng: random.Rng) -> List<Vector> {
  List.filled_by(count, _ => Vector(96.0 * rng.float(), 64.0 * rng.float()))
}

fn look_for(homes: [Vector], seen: [Vector]) -> Sighting? {
  Pattern { homes }.recognize(seen, area, vector.zero)
}

test "the pattern is found at any shift, in any order, among strangers" (x: i8, y: i8, seed: u8) {
  shift = Vector(F64(x) / 4.0, F64(y) / 4.0)
  var seen = shifted(field[1..], shift), rng = random.new(seed)
  seen.extend([Vector(5.0, 9.0), Vector(88.0, 57.0)])
  rng.shuffle(edit seen)
  sighting = look_for(field, seen) else panic("it wasn't found")
  expect sighting.shift.distance_to(shift) < 1e-9
}

test "a match takes three guide stars, and more than half of them" {
  (guide_stars, needed) = each((3, 3), (4, 3), (5, 3), (6, 4))
  visible = each(0..=guide_stars)
  sighting = look_for(field[..guide_stars], shifted(field[..visible], Vector(each(1.0, 9.0), 2.0)))
  expect sighting?.agreeing == if visible >= needed { some(visible) } else { none }
}

test "one star that wanders is outvoted" {
  (wander, agreeing) = each((1.4, 6), (1.6, 5), (4.0, 5))
  var seen = copy field
  seen[each(0..6)].x += wander
  expect look_for(field, seen) == Sighting { shift: vector.zero, agreeing }
}

test "stars that shimmer in opposite directions still agree" {
  var seen = copy field[..3]
  seen[0].x += 1.2
  seen[1].x -= 1.2
  seen[2].y += 1.2
  expect look_for(field[..3], seen) == Sighting { shift: vector.zero, agreeing: 3 }
}

test "stars that go their own ways don't agree" {
  seen = shifted(field[..3], Vector(2.0, 0.0)) + shifted(field[3..], Vector(-2.0, 0.0))
  expect look_for(field, seen) is none
}

test "a pattern that appears twice is only believed where it was expected" {
  twin = shifted(field, Vector(0.0, 9.0))
  expect look_for(field, twin + shifted(field, Vector(9.0, 0.0))) is none
  expect look_for(field, twin + field[1..]) == Sighting { shift: vector.zero, agreeing: 5 }
}

test "a crowd of unrelated stars isn't mistaken for the pattern" {
  homes = field[..each(3, 5, 6)]
  count = each(10, 40)
  var rng = random.new(1)
  for _ in 0..100 { expect look_for(homes, scattered(count, edit rng)) is none }
}

test "unrelated stars match three guide stars at most once in a thousand frames" {
  (count, others) = (each(8, 20, 40), each(0, 5, 24))
  var rng = random.new(1), matches = 0
  for _ in 0..5000 {
    known = Pattern(field[..3], scattered(others, edit rng))
    if known.recognize(scattered(count, edit rng), area, vector.zero) is not none { matches += 1 }
  }

  expect matches <= 5
}

// The ways in which stars crowd into a part of the frame.
type Bunching =
  | patch         // evenly, as in a hole in the cloud
  | cluster       // thickest in the middle
  | strip         // in a gap between two clouds
  | two_clusters  // which are far apart
  | among_others  // a third of them are anywhere

const wide_side = 512

fn bunched(bunching: Bunching, count: Size, width: F64, edit rng: random.Rng) -> List<Vector> {
  List.filled_by(count, _ => {
    even = Vector(rng.float() - 0.5, rng.float() - 0.5)
    peaked = Vector(rng.normal(), rng.normal()).times(width / 4.0)
    match bunching {
      :patch => even.times(width)
      :cluster => peaked
      :strip => Vector(3.0 * width * even.x, width / 3.0 * even.y)
      :two_clusters => peaked.plus(Vector(if rng.chance(0.5) { 170.0 } else { 0.0 }, 0.0))
      :among_others => even.times(if rng.chance(0.33) { F64(wide_side) } else { width })
    }
  })
}

// The worst is the three in a thousand that NOTES.md gives.
test "unrelated stars seldom match three guide stars, however they're bunched" {
  bunching = each(Bunching.all)
  (count, width) = each((10, 40.0), (25, 80.0), (60, 50.0), (60, 150.0))
  (guide_stars, others) = each((3, 0), (3, 24), (5, 0))
  homes = shifted(field[..guide_stars], Vector(-48.0, -20.0)).map(home => home.times(0.6))
  var rng = random.new(1), matches = 0
  for _ in 0..3000 {
    known = Pattern(homes, bunched(bunching, others, width, edit rng))
    seen = bunched(bunching, count, width, edit rng)
    if known.recognize(seen, wide_side * wide_side, vector.zero) is not none { matches += 1 }
  }

  expect matches <= 9
}

test "guide stars that outshine their cluster are known in it, at home or after a knock" {
  (bunching, shift) = (each(Bunching.all), Vector(each(0.0, 20.0), 0.0))
  var rng = random.new(1)
  for _ in 0..100 {
    seen = shifted(field[..3], shift) + bunched(bunching, 60, 150.0, edit rng)
    sighting = Pattern { homes: field[..3] }.recognize(seen, wide_side * wide_side, vector.zero)

    // Away from home, a chance match that fits as well still makes it unsure.
    has_rival = best_shift(field[..3], seen, vector.zero, F64.infinity()) is none
    if shift == vector.zero or not has_rival {
      expect sighting is some(found) and found.shift.distance_to(shift) < 0.1
    }
  }
}

test "one star can't vote for several guide stars" {
  gap = each(0.0, 0.5)
  huddle = [Vector(40.0, 30.0), Vector(40.0 + gap, 30.0), Vector(40.0, 30.0 + gap)]
  expect look_for(huddle, [Vector(41.0, 30.0)]) is none
  expect look_for(huddle[..2] + [field[0]], [huddle[0], field[0]]) is none
}

test "several stars can't make one guide star count twice" {
  expect look_for(field[..3], field[..2] + shifted(field[..2], Vector(0.5, 0.0))) is none
}

test "a row of stars that has slipped by one isn't held one star along" {
  row = List.filled_by(4, i => Vector(F64(12 + 18 * i), 30.0))
  shift = Vector(18.0, 0.0)
  expect look_for(row, shifted(row, shift)) == Sighting { shift, agreeing: 4 }
}

test "any regular pattern that's all in view is found where it really is" {
  (columns, rows) = each((4, 1), (7, 1), (12, 1), (3, 2), (3, 3), (4, 3))
  grid = List.filled_by(columns * rows, i => Vector(F64(i % columns), F64(i / columns)).times(15.0))
  shift = Vector(F64(each(-8..=8)), F64(each(-2..=2))).times(7.0)
  sighting = Pattern { homes: grid }.recognize(shifted(grid, shift), 256 * 256, vector.zero)
  expect sighting == Sighting { shift, agreeing: grid.size }
}

test "a row that's at home isn't moved along because its first star is hidden" {
  row = List.filled_by(5, i => Vector(F64(12 + 18 * i), 30.0))
  expect Pattern(row[..4], row).recognize(row[1..], area, vector.zero)
    == Sighting { shift: vector.zero, agreeing: 3 }
}
