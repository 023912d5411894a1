// Why no two guide stars are close.
part of choosing

spec fn keeps_its_distance(found: [Star], index: Int, image: Frame) -> Bool {
  found.get(index) is some(star)
    and is_well_inside(star, image)
    and star.flux >= 0.0
    and is_uncrowded(found, index)
}

// Of two stars that are close, the brighter crowds the fainter.
proof fn one_would_crowd(a: Star, b: Star, image: Frame) {
  require is_well_inside(a, image), is_well_inside(b, image), a.flux >= 0.0, b.flux >= 0.0
  claim crowds(a, b) or crowds(b, a) or a.center.distance_to(b.center) >= 11.999

  prove a.flux >= 0.1 * b.flux or b.flux >= 0.1 * a.flux
}
