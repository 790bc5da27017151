// Terms for claims about sizes. Each `slack` is the share of a value that's put down to rounding.
//
// The slacks come out of one budget. `whole_pixels` forgives a side that's short of a whole number
// by 1e-12 of itself. All the steps before it have to add up to less, or an output could miss the
// minimum, or a box of its own ratio, by a pixel. Each figure is the total so far.
//
//   After this step                                  Off the ratio   Short of the minimum or box
//   `reshaped` and `covering` apply the ratio        1e-14
//   `Framing.wanted_size` takes the larger of them   1e-13
//   `shrunk_to_fit` scales a size that nearly fits                   3e-14
//   `Framing.region` fits it in the picture          6e-13           1e-13
//   `Framing.crop_size` turns it                     7e-13           2e-13
//   `same_shape_fills` compares it with a box        8e-13
//   `WholeSize.new` scales it                                        9e-13
//
// Fitting costs the ratio most, since both sides can be off at once. A new step before the rounding
// has under 1e-13 to spend. After it there's plenty: `is_rounded_down` allows 2e-12, and the claims
// on an output and on a zoom's shape allow 1e-11, where README.md promises 1e-10.
//
// Lemmas write their slacks out, since the prover gets stuck on one that's a parameter. So a fact
// that's needed at two steps has a lemma for each.

import vectors { vec2 }
import ./geometry { Extent, PixelSize, Pixels, Tilt }

pub spec fn nearly_has_room(size: Extent, tilt: Tilt, bounds: Extent) -> Bool {
  span = tilt.span(size)
  span.x <= bounds.x + 1e-14 * bounds.x and span.y <= bounds.y + 1e-14 * bounds.y
}

// Says that a rectangle reaches from one edge of the picture to the opposite one.
pub spec fn is_tight(size: Extent, tilt: Tilt, bounds: Extent, slack: F64) -> Bool {
  span = tilt.span(size)
  span.x >= bounds.x - slack * bounds.x or span.y >= bounds.y - slack * bounds.y
}

pub spec fn nearly_covers(size: Extent, other: Extent, slack: F64) -> Bool {
  size.x >= other.x - slack * other.x and size.y >= other.y - slack * other.y
}

// Compares shapes, whatever their sizes.
pub spec fn is_no_wider(shape: Extent, other: Extent, slack: F64) -> Bool {
  opaque

  shape.x / shape.y <= other.x / other.y + slack * (other.x / other.y)
}

pub spec fn has_shape(size: Extent, other: Extent, slack: F64) -> Bool {
  is_no_wider(size, other, slack) and is_no_wider(other, size, slack)
}

pub spec fn has_ratio(size: PixelSize, width: Pixels, height: Pixels) -> Bool {
  size.width * height == size.height * width
}

// Says that a side is only too long for the wanted shape if the minimum holds it there.
pub spec fn keeps_shape(size: Extent, wanted: Extent, least: Extent, slack: F64) -> Bool {
  opaque

  (is_no_wider(size, wanted, slack) or size.x <= least.x + slack * least.x)
    and (is_no_wider(wanted, size, slack) or size.y <= least.y + slack * least.y)
}

pub spec fn is_scaled_down(size: Extent, other: Extent) -> Bool {
  is_ordinary(size) and has_shape(size, other, 1e-15) and size.x <= other.x and size.y <= other.y
}

// Says that it's safe to multiply and divide by the sides.
pub spec fn is_ordinary(size: Extent) -> Bool {
  1e-26 <= size.x <= 1e26 and 1e-26 <= size.y <= 1e26
}

pub spec fn is_in_pixels(size: Extent) -> Bool { 1.0 <= size.x <= 1e10 and 1.0 <= size.y <= 1e10 }

pub spec fn is_rounded_down(whole: Int, length: F64) -> Bool {
  0 <= whole <= Int.max_value()
    and 0.0 <= length <= 1e19
    and length - 1.0 - 2e-12 * length <= F64(whole) <= length + 2e-12 * length
}

// Says that one more row would make the size too high for the shape, and one more column too wide.
pub spec fn is_within_a_pixel(width: Int, height: Int, shape: Extent) -> Bool {
  is_no_wider(vec2(F64(width), F64(height) + 1.0), shape, 1e-11)
    and is_no_wider(shape, vec2(F64(width) + 1.0, F64(height)), 1e-11)
}

// Says that a coordinate is inside the picture, within rounding.
pub spec fn is_in_room(at: F64, room: F64) -> Bool {
  opaque

  -1e-11 * room <= at <= room + 1e-11 * room
}
