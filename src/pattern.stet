// Recognizes the guide stars by their spacing. Drift shifts them all alike, so they're the stars
// that one shift carries the pattern onto. Brightness isn't compared, since clouds change it.
import math { pi }
import ./averages { middle_mean }
import ./frame
import ./vector { Vector }

pub const min_stars = 3

// A guide star agrees with a shift if a star is within this many pixels of where that puts it.
const tolerance = 1.5

// The pattern is looked for within this many pixels of where it's expected, before anywhere else.
const nearby = 5.0

// A star that's in two frames can't have moved further than this.
pub const max_shift: F64 = F64(frame.max_side)

// A match is only believed if unrelated stars would give one this seldom.
const max_coincidence = 0.001

// A second look at a doubtful match gives strangers many more ways to pass, so it's stricter.
const max_second_chance = 0.00005

// Stars are counted in circles of at least this radius. Evenly scattered ones bunch a little too,
// so this many standard deviations of their count are put down to chance.
const smallest_cluster = 8.0
const cluster_sigmas = 3.0

// A search of the whole frame uses only this many of the brightest stars, which bounds its work.
const max_searched = 1000

// Only this many of the other stars are remembered.
const max_landmarks = 24

// `homes` are where the guide stars were chosen. `landmarks` are where that frame's other stars
// were. They have no vote, but they show that a match is no coincidence.
pub data Pattern { homes: List<Vector>, landmarks: List<Vector> = [] }

// `seen` are all the stars in the frame, with the brightest first.
pub fn Pattern.new(homes: [Vector], seen: [Vector]) -> Pattern {
  others = seen.filter(star => not homes.any(home => agrees(home, star, vector.zero)))
  Pattern { homes, landmarks: others.first_items(max_landmarks) }
}

// `agreeing` of the guide stars were seen about `shift` away from their homes.
pub data Sighting { shift: Vector, agreeing: Int }

// As many guide stars agree as the sighting says, on the word of as many stars in the frame.
// They're at least three, and most of the guide stars.
pub spec fn Sighting.is_supported(self, homes: [Vector], seen: [Vector]) -> Bool {
  @agreeing <= homes.count(home => seen.any(star => is_own_star(star, home, homes, @shift)))
    and @agreeing <= seen.count(star => homes.any(home => fits(star, home, @shift)))
    and @agreeing >= 3
    and 2 * @agreeing > homes.size
}

spec fn fits(star: Vector, home: Vector, shift: Vector) -> Bool {
  star.minus(home).distance_to(shift) <= 1.5
}

// The star fits this guide star, and no other.
spec fn is_own_star(star: Vector, home: Vector, homes: [Vector], shift: Vector) -> Bool {
  fits(star, home, shift) and homes.count(other => fits(star, other, shift)) == 1
}

// `seen` are the stars in a frame of `area` pixels, with the brightest first. Returns none if it
// can't be sure of the pattern.
pub fn Pattern.recognize(self, seen: [Vector], area: Int, expected: Vector) -> Sighting? {
  claim if result is some(sighting) { sighting.is_supported(@homes, seen) }
  claim if result is some(sighting) { sighting.shift.is_within(max_shift) }

  brightest = seen.first_items(max_searched)
  near = @search(seen, area, expected, nearby)
  if near is some(found) and not @may_have_slipped(found, brightest) { return found }
  @search(brightest, area, expected, F64.infinity()) else near
}

// Most of a regular pattern also fits one star along. Then more would fit if one guide star were
// taken for another.
fn Pattern.may_have_slipped(self, found: Sighting, seen: [Vector]) -> Bool {
  if found.agreeing == @homes.size { return false }
  places = @homes + @landmarks
  slipped = @homes.flat_map(from => @homes.map(to => found.shift.plus(to.minus(from))))
  slipped.any(
    shift => count_in_place(@homes, seen, shift) > found.agreeing
      and count_in_place(places, seen, shift) > count_in_place(places, seen, found.shift)
  )
}

// Whether `count` of the guide stars are enough to move the telescope by.
pub fn is_quorum(count: Int, guide_stars: Size) -> Bool {
  count >= min_stars and count > guide_stars / 2
}

// Looks for the pattern at a shift within `reach` of `expected`.
fn Pattern.search(self, seen: [Vector], area: Int, expected: Vector, reach: F64) -> Sighting? {
  claim if result is some(sighting) { sighting.is_supported(@homes, seen) }

  shift = try best_shift(@homes, seen, expected, reach)
  agreeing = @homes.count(home => seen.any(star => votes_for(home, star, @homes, shift)))
  proof no_more_votes_than_stars(@homes, seen, shift)
  sighting = Sighting { shift, agreeing }
  is_sure = is_quorum(agreeing, @homes.size)
    and shift.is_within(max_shift)
    and not @may_be_coincidence(sighting, seen, area, reach)
  if is_sure { sighting } else { none }
}

fn Pattern.may_be_coincidence(
  self,
  found: Sighting,
  seen: [Vector],
  area: Int,
  reach: F64,
) -> Bool {
  require 0 <= found.agreeing <= @homes.size

  Sighting { shift, agreeing } = found
  density = density_at_match(@homes, seen, area, shift)
  if coincidences(agreeing, @homes.size, seen.size, density, reach) <= max_coincidence {
    return false
  }

  // It's still unlikely if it's among the brightest few stars, or if the landmarks fit too.
  ranks = @homes.filter_map(home => seen.find_where(star => agrees(home, star, shift)))
  faintest = ranks.max() else return true
  brightest = seen[..faintest + 1]

  // So few may not show that they're bunched, so the unmatched ones count as spread like the rest.
  unmatched_share = F64(brightest.size - agreeing) / F64(seen.size)
  bright_density = max(density_at_match(@homes, brightest, area, shift), unmatched_share * density)
  coincidences(agreeing, @homes.size, brightest.size, bright_density, reach)
      * @chance_of_landmarks(seen, area, shift)
    > max_second_chance
}

// How many of the places have a star where the shift puts them.
fn count_in_place(places: [Vector], seen: [Vector], shift: Vector) -> Size {
  places.count(place => seen.any(star => agrees(place, star, shift)))
}

// At most how likely unrelated stars would be to have so many landmarks in place.
fn Pattern.chance_of_landmarks(self, seen: [Vector], area: Int, shift: Vector) -> F64 {
  in_place = count_in_place(@landmarks, seen, shift)
  density = density_at_match(@landmarks, seen, area, shift)
  min(subsets(in_place, @landmarks.size) * chance_of_agreeing(density).powi(in_place), 1.0)
}

// A star that could be either of two guide stars votes for neither.
fn votes_for(home: Vector, star: Vector, homes: [Vector], shift: Vector) -> Bool {
  claim result == is_own_star(star, home, homes, shift)

  agrees(home, star, shift) and homes.count(other => agrees(other, star, shift)) == 1
}

proof fn no_more_votes_than_stars(homes: [Vector], seen: [Vector], shift: Vector) {
  claim homes.count(home => seen.any(star => is_own_star(star, home, homes, shift)))
    <= seen.count(star => homes.any(home => fits(star, home, shift)))

  if seen.last() is some(last) {
    rest = seen[..seen.size - 1]
    no_more_votes_than_stars(homes, rest, shift)
    prove homes.count(home => is_own_star(last, home, homes, shift))
      <= if homes.any(home => fits(last, home, shift)) { 1 } else { 0 }
    prove homes.count(home => seen.any(star => is_own_star(star, home, homes, shift)))
      <= homes.count(home => rest.any(star => is_own_star(star, home, homes, shift)))
        + homes.count(home => is_own_star(last, home, homes, shift))
  }
}

pub fn agrees(home: Vector, star: Vector, shift: Vector) -> Bool {
  star.minus(home).distance_to(shift) <= tolerance
}

// Tries each star as each guide star, and returns the shift that the most agree with. Returns none
// if a different shift does as well.
fn best_shift(homes: [Vector], seen: [Vector], expected: Vector, reach: F64) -> Vector? {
  var tried = List<Sighting>()
  for home in homes {
    for star in seen {
      guess = star.minus(home)
      if guess.distance_to(expected) > reach { continue }

      // The guess has all of one star's shimmer, so the others may be twice as far from it.
      rough = shifts_near(homes, seen, guess, 2.0 * tolerance)
      if not is_quorum(rough.size, homes.size) { continue }
      close = shifts_near(homes, seen, shared_shift(rough), tolerance)
      if not close.is_empty() {
        tried.push(Sighting { shift: shared_shift(close), agreeing: close.size })
      }
    }
  }

  best = try tried.max_by(sighting => sighting.agreeing)
  has_rival = tried.any(
    other => other.agreeing == best.agreeing
      and other.shift.distance_to(best.shift) > 2.0 * tolerance
  )
  if has_rival { none } else { best.shift }
}

// How far each guide star has moved, for those that have a star within `radius` of the guess.
fn shifts_near(homes: [Vector], seen: [Vector], guess: Vector, radius: F64) -> List<Vector> {
  homes.filter_map(home => {
    nearest = try seen.min_by(star => star.minus(home).distance_to(guess))
    shift = nearest.minus(home)
    if shift.distance_to(guess) <= radius { some(shift) } else { none }
  })
}

// The air moves each star a little by itself, and that averages out.
fn shared_shift(shifts: [Vector]) -> Vector {
  require not shifts.is_empty()

  Vector(middle_mean(shifts.map(shift => shift.x)), middle_mean(shifts.map(shift => shift.y)))
}

// About how many matches this good there would be within `reach`, among unrelated stars.
fn coincidences(agreeing: Size, guide_stars: Size, seen: Int, density: F64, reach: F64) -> F64 {
  stars_in_reach = min(density * circle_area(reach), F64(seen))
  subsets(agreeing, guide_stars) * stars_in_reach * chance_of_agreeing(density).powi(agreeing - 1)
}

// How likely it is that one of the stars happens to be at a given place.
fn chance_of_agreeing(density: F64) -> F64 { density * circle_area(tolerance) }

// How many stars there are to a pixel, around those of the places that have a star. It's the
// geometric mean, since their chances multiply, and is never less than the whole frame's.
fn density_at_match(places: [Vector], seen: [Vector], area: Int, shift: Vector) -> F64 {
  overall = F64(seen.size) / F64(area)
  matched = places.filter(place => seen.any(star => agrees(place, star, shift)))
  if matched.is_empty() { return overall }

  // The matching stars are there whether or not it's chance, so only the others show a crowd.
  others = seen.filter(star => not matched.any(place => agrees(place, star, shift)))
  logs = matched.sum(place => density_around(place.plus(shift), others, overall).ln())
  (logs / F64(matched.size)).exp()
}

// A cluster may be of any size, so this goes by the most crowded circle around the star.
fn density_around(star: Vector, others: [Vector], overall: F64) -> F64 {
  var densest = overall, inside = 1.0
  for distance in others.map(other => other.distance_to(star)).sorted_by(away => away) {
    inside += 1.0
    area = circle_area(max(distance, smallest_cluster))
    densest = max(densest, (inside - cluster_sigmas * (overall * area).sqrt()) / area)
  }

  densest
}

fn circle_area(radius: F64) -> F64 { pi * radius * radius }

// How many ways there are to pick `size` things from `total`.
fn subsets(size: Size, total: Size) -> F64 {
  var ways = 1.0
  for i in 0..size { ways *= F64(total - i) / F64(i + 1) }
  ways
}
