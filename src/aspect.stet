// The shapes that a frame can be held to.

import ./geometry { Extent, Pixels }

// A ratio is a width and a height, as seen on screen.
pub type Aspect =
  | free
  | original               // The picture's own shape.
  | ratio(Pixels, Pixels)  // Turns with the picture, so 16:9 becomes 9:16.
  | fixed(Pixels, Pixels)  // Stays as it is when the picture turns, as a banner has to.

pub fn Aspect.turned(self) -> Aspect {
  if self is :ratio(width, height) { :ratio(height, width) } else { self }
}

// Returns the size with these proportions and the same area.
pub fn reshaped(size: Extent, proportions: Extent) -> Extent {
  proportions * (size.x * size.y / (proportions.x * proportions.y)).sqrt()
}

// Returns the smallest size with these proportions that covers `size`.
pub fn covering(size: Extent, proportions: Extent) -> Extent {
  size.max(Extent {
    x: size.y * proportions.x / proportions.y,
    y: size.x * proportions.y / proportions.x,
  })
}
