// Lemmas about rounding to whole pixels.

import vectors { vec2 }
import ../geometry { Extent, Pixels }
import ../sizes { has_shape, is_no_wider, is_ordinary, is_rounded_down, is_within_a_pixel }
import ./shapes

pub proof fn scale_reaches(length: F64, target: F64, scale: F64) {
  require 1e-26 <= length <= 1e26, 1.0 <= target <= 1e10, target / length <= scale <= 1e37

  claim length * scale >= target - 2e-13 * target
  claim if scale == target / length { length * scale <= target + 2e-13 * target }
}

pub proof fn scale_stays_within(length: F64, limit: F64, scale: F64) {
  require 1e-26 <= length <= 1e26, 1.0 <= limit <= 1e10, 1e-27 <= scale <= limit / length

  claim 0.0 <= length * scale <= limit + 2e-13 * limit
  claim if scale == limit / length { length * scale >= limit - 9e-13 * limit }
}

// A length that's a hair short of a whole number is near it, and any longer one rounds to at least
// it.
pub proof fn keeps_whole_pixels(length: F64, pixels: Pixels) {
  require F64(pixels) - 9e-13 * F64(pixels) <= length

  claim if length.round().to_int() is some(count) { count >= pixels }
  claim if not length.round().is_near(length, length * 1e-12)
      and length.floor().to_int() is some(count) {
    count >= pixels
  }

  if length < F64(pixels) {
    round_is_whole(length)
    prove length.round().to_int() == pixels
    prove length.round() == F64(pixels)
    prove F64(pixels).is_near(length, length * 1e-12)
  } else if length <= 1e10 {
    prove if length.floor().to_int() is some(count) { count >= pixels }
  }
}

pub proof fn round_is_whole(length: F64) {
  require -1.0 <= length <= 1e10

  claim length.round().to_int() is some(whole) and F64(whole) == length.round()
}

pub proof fn pixels_keep_ratio(width: Int, height: Int, size: Extent, scale: F64, ratio: Extent) {
  require is_ordinary(size),
    is_ordinary(ratio),
    has_shape(size, ratio, 7e-13),
    1e-27 <= scale <= 1e37
  require width >= 1, is_rounded_down(width, size.x * scale)
  require height >= 1, is_rounded_down(height, size.y * scale)

  claim is_within_a_pixel(width, height, ratio)

  whole = vec2(F64(width), F64(height))
  exact = size * scale
  prove 1.0 <= whole.x <= 1e19 and 1.0 <= whole.y <= 1e19
  prove 0.5 <= exact.x <= 1e20 and 0.5 <= exact.y <= 1e20
  shapes.multiplied_has_shape(size, scale)
  shapes.roughly_narrower_is_no_wider(vec2(whole.x, whole.y + 1.0), exact)
  shapes.roughly_narrower_is_no_wider(exact, vec2(whole.x + 1.0, whole.y))
  prove is_no_wider(exact, ratio, 3e-12)
  prove is_no_wider(ratio, exact, 3e-12)
}
