// The verdict that the stars are running away, as they do from a reversed motor: they're far from
// home, and have climbed there by well more than they were sent.
import ../motors { max_good_strength }
import ./history { History, Reading, effort }
import ./knocks { Knock }

// How far from home they have to be.
pub const min_distance = 10.0

// How much of the way they have to have climbed, apart from a knock.
table min_climb(knock: Knock) -> F64 {
  :sudden => 3.5
  :split  => 2.5
}

// A move of this much in one frame is a leap.
const min_leap = 4.0

pub fn is_seen(recent: History, ra: [Reading], dec: [Reading]) -> Bool {
  latest = recent.looks.last() else return false
  latest.shift.distance_to(recent.home) >= min_distance
    and has_climbed(recent, ra, dec, :sudden)
    and not may_be_split_knock(recent, ra, dec)
}

// The exception: a climb that's nearly all in two frames may be one knock. A swing of a motor
// that's far too strong takes two frames too, but it isn't the first.
fn may_be_split_knock(recent: History, ra: [Reading], dec: [Reading]) -> Bool {
  not (has_climbed(recent, ra, dec, :split) or had_leapt_before(ra) or had_leapt_before(dec))
}

// Slanted axes magnify the shimmer in a motor's readings, so the plain distance has to climb too.
fn has_climbed(recent: History, ra: [Reading], dec: [Reading], knock: Knock) -> Bool {
  is_climb(outward_from_home(recent), knock)
    and (is_climb(outward_along(ra), knock) or is_climb(outward_along(dec), knock))
}

// How far out the stars were in one frame, how much further its answer sent them, and how much
// further they should have drifted while they were hidden.
type Outward { distance: F64, ordered: F64, drifted: F64 }

fn outward_from_home(recent: History) -> List<Outward> {
  recent.looks.map(look => {
    distance = look.shift.distance_to(recent.home)
    Outward {
      distance,
      ordered: look.shift.plus(look.ordered).distance_to(recent.home) - distance,
      drifted: distance - look.shift.minus(recent.hidden_drift(look)).distance_to(recent.home),
    }
  })
}

// Along an axis, outward is toward the side that the stars are on now.
fn outward_along(readings: [Reading]) -> List<Outward> {
  latest = readings.last() else return []
  side = latest.offset.sign()
  readings.map(reading => Outward {
    distance: side * reading.offset,
    ordered: side * reading.ordered,
    drifted: side * reading.drifted,
  })
}

// Whether the stars have gone outward by well more than they were sent, or drifted under cloud.
fn is_climb(path: [Outward], knock: Knock) -> Bool {
  var rises = List<F64>()
  for i in 2..path.size {
    // Either of the last two answers may have been carried out just now.
    asked = path[i - 2..i].sum(earlier => max(earlier.ordered, 0.0))
    expected = max_good_strength * asked + max(path[i].drifted, 0.0)
    rises.push(path[i].distance - path[i - 1].distance - expected)
  }

  knocks.total_without(rises, knock) >= min_climb(knock)
}

// Whether the stars had already leapt further than they were sent, before their longest two moves.
fn had_leapt_before(readings: [Reading]) -> Bool {
  var leapt = 0.0, longest = 0.0, had_leapt = false
  for i in 2..readings.size - 1 {
    swing = (readings[i + 1].offset - readings[i - 1].offset).abs()
    if swing > longest {
      longest = swing
      had_leapt = leapt > max_good_strength * effort(readings[..i - 1])
    }

    move = (readings[i].offset - readings[i - 1].offset).abs()
    if move >= min_leap { leapt += move }
  }

  had_leapt
}
