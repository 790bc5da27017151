// The shapes that a frame can be held to.

import ./geometry { Extent, Pixels }
import ./sizes { has_shape, is_in_pixels, is_ordinary }

// A ratio is a width and a height, as seen on screen.
pub type Aspect =
  | free
  | original               // The picture's own shape.
  | ratio(Pixels, Pixels)  // Turns with the picture, so 16:9 becomes 9:16.
  | fixed(Pixels, Pixels)  // Stays as it is when the picture turns, as a banner has to.

pub fn Aspect.turned(self) -> Aspect {
  if self is :ratio(width, height) { :ratio(height, width) } else { self }
}

// Returns the size with these proportions and the same area.
pub fn reshaped(size: Extent, proportions: Extent) -> Extent {
  proved require is_in_pixels(proportions)

  // A size of any other kind is hidden by the minimum, or is refused when it's fitted.
  claim result.x.is_nan()
    or result.x >= 1e26
    or result.y >= 1e26
    or (result.x < 1.0 and result.y < 1.0)
    or (is_ordinary(result) and has_shape(result, proportions, 1e-14))
  claim if is_in_pixels(size) {
    (result.x * result.y).is_near(size.x * size.y, 1e-14 * (size.x * size.y))
  }

  proportions * (size.x * size.y / (proportions.x * proportions.y)).sqrt()
}

// Returns the smallest size with these proportions that covers `size`.
pub fn covering(size: Extent, proportions: Extent) -> Extent {
  proved require is_in_pixels(size), is_in_pixels(proportions)

  claim result.x >= size.x and result.y >= size.y and is_ordinary(result)
  claim has_shape(result, proportions, 1e-14)
  claim result.x <= size.x + 1e-14 * size.x or result.y <= size.y + 1e-14 * size.y

  size.max(Extent {
    x: size.y * proportions.x / proportions.y,
    y: size.x * proportions.y / proportions.x,
  })
}
