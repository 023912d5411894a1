// Decides which of a frame's stars may vote on where the guide stars are.
import ./contrast
import ./frame { Frame }
import ./stars { Star }
import ./vector { Vector }

pub fn voters_in(image: Frame, saturation: u16) -> List<Star> {
  stars.find(image).filter(
    star => not star.is_cut_off(image) and contrast.is_visible(image, star.center, saturation)
  )
}

// Where the stars that may vote are.
pub fn centers_in(image: Frame, saturation: u16) -> List<Vector> {
  claim every center in result { contrast.is_several_pixels(image, center) }

  voters_in(image, saturation).map(star => star.center)
}
