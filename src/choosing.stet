// Decides which stars are fit to guide by.
part proofs/choosing

import ./contrast
import ./frame { Frame, Side }
import ./shape { Spread }
import ./sky { Sky }
import ./stars { Star }
import ./vector { Vector }

const max_guide_stars = 12

// Only this many of the brightest stars are considered, which bounds the work in a dense field.
pub const max_candidates = 500

// A star is crowded if another within this many pixels has this share of its light, or more.
const isolation = 12.0
const crowding_share = 0.1

// The pixels between a guide star and the frame's edge, which leave it room to drift.
const margin = 8.0

const min_signal_to_noise = 15.0

// A spot that's longer than this for its width is a close pair or a satellite's trail.
const max_elongation = 1.6

// A spot whose standard deviation is more pixels than this is a planet or a lit cloud.
const max_spread = 8.0

// Every two are 12 pixels apart, give or take rounding.
pub spec fn are_apart(places: [Vector]) -> Bool {
  every j in 0..places.size {
    every i in 0..j { places[i].distance_to(places[j]) >= 11.999 }
  }
}

spec fn crowds(other: Star, star: Star) -> Bool {
  other.flux >= 0.1 * star.flux and other.center.distance_to(star.center) < 12.0
}

spec fn is_uncrowded(found: [Star], index: Int) -> Bool {
  found.get(index) is some(star)
    and every other in 0..found.size { other == index or not crowds(found[other], star) }
}

// Returns the guide stars, with the brightest first. There may be too few to guide by.
pub fn choose(image: Frame, saturation: u16) -> List<Star> {
  claim never panics
  claim terminates
  claim result.size <= 12 and are_apart(result.map(star => star.center))
  claim every star in result { star.is_spread_out(image, Sky(image)) }
  claim every star in result {
    every pixel in star.pixels { image.at(pixel.x, pixel.y) < saturation }
  }

  // Whatever is taken for the sky, a single bright pixel isn't chosen.
  claim every star in result { contrast.is_several_pixels(image, star.center) }
  claim every hot: contrast.HotPixel {
    if hot.is_all_of(image) { result.is_empty() }
  }

  spec in_frame = stars.find(image)
  claim every star in result {
    any index in 0..in_frame.size {
      identical(in_frame[index], star) and is_uncrowded(in_frame, index)
    }
  }

  found = stars.find(image)
  var chosen = List<Star>()
  for index in 0..min(found.size, max_candidates) {
    invariant are_apart(chosen.map(star => star.center))
    invariant every later in index..found.size {
      if keeps_its_distance(found, later, image) {
        every star in chosen { star.center.distance_to(found[later].center) >= 11.999 }
      }
    }

    if chosen.size == max_guide_stars { break }
    star = found[index]
    is_fit = is_unsaturated(star, image, saturation)
      and is_well_inside(star, image)
      and is_starlike(star)
      and contrast.stands_out(image, star.center)
      and is_isolated(found, index)
    prove if is_fit { keeps_its_distance(found, index, image) }
    prove every later in index + 1..found.size {
      if is_fit and keeps_its_distance(found, later, image) {
        star.center.distance_to(found[later].center) >= 11.999
      }
    } by {
      one_would_crowd(star, found[later], image)
    }

    if is_fit { chosen.push(star) }
  }

  chosen
}

fn is_unsaturated(star: Star, image: Frame, saturation: u16) -> Bool {
  proved require every pixel in star.pixels { image.has(pixel.x, pixel.y) }

  star.pixels.all(pixel => image.at(pixel.x, pixel.y) < saturation)
}

fn is_well_inside(star: Star, image: Frame) -> Bool {
  not star.is_cut_off(image) and is_clear_of_edge(star.center, image.width, image.height)
}

pub fn is_clear_of_edge(place: Vector, width: Side, height: Side) -> Bool {
  margin <= place.x <= F64(width - 1) - margin and margin <= place.y <= F64(height - 1) - margin
}

fn is_starlike(star: Star) -> Bool {
  Spread { long, short } = star.spread
  star.flux >= min_signal_to_noise * star.noise
    and star.peak <= star.flux / 2.0  // This rules out a hot pixel that leaks into its neighbors.
    and long <= max_elongation * short
    and long <= max_spread
}

fn is_isolated(found: [Star], index: Int) -> Bool {
  require 0 <= index < found.size
  claim if result { is_uncrowded(found, index) }

  star = found[index]
  for other_index, other in found {
    is_crowding =
      other.flux >= crowding_share * star.flux and other.center.distance_to(star.center) < isolation
    if other_index != index and is_crowding { return false }
  }

  true
}
