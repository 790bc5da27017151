// Lemmas about rounding to whole pixels.

import vectors { vec2 }
import ../geometry { Extent, Pixels }
import ../sizes {
  has_shape, is_in_pixels, is_no_wider, is_ordinary, is_rounded_down, is_within_a_pixel,
  nearly_covers,
}

pub proof fn scale_reaches(length: F64, target: F64, scale: F64) {
  require 1e-26 <= length <= 1e26, 1.0 <= target <= 1e10, target / length <= scale <= 1e37

  claim length * scale >= target - 2e-13 * target
  claim if scale == target / length { length * scale <= target + 2e-13 * target }
}

pub proof fn scale_stays_within(length: F64, limit: F64, scale: F64) {
  require 1e-26 <= length <= 1e26, 1.0 <= limit <= 1e10, 1e-27 <= scale <= limit / length

  claim 0.0 <= length * scale <= limit + 2e-13 * limit
  claim if scale == limit / length { length * scale >= limit - 9e-13 * limit }
}

pub proof fn covers_with_more_slack(size: Extent, other: Extent) {
  require is_in_pixels(other)

  claim if nearly_covers(size, other, 2e-13) { nearly_covers(size, other, 9e-13) }
}

// A length that's a hair short of a whole number is near it, and any longer one rounds to at least
// it.
pub proof fn keeps_whole_pixels(length: F64, pixels: Pixels) {
  require F64(pixels) - 9e-13 * F64(pixels) <= length

  claim if length.round().to_int() is some(count) { count >= pixels }
  claim if not length.round().is_near(length, length * 1e-12)
      and length.floor().to_int() is some(count) {
    count >= pixels
  }

  if length < F64(pixels) {
    round_is_whole(length)
    prove length.round().to_int() == pixels
    prove length.round() == F64(pixels)
    prove F64(pixels).is_near(length, length * 1e-12)
  } else if length <= 1e10 {
    prove if length.floor().to_int() is some(count) { count >= pixels }
  }
}

pub proof fn round_is_whole(length: F64) {
  require -1.0 <= length <= 1e10

  claim length.round().to_int() is some(whole) and F64(whole) == length.round()
}

pub proof fn pixels_keep_ratio(width: Int, height: Int, size: Extent, scale: F64, ratio: Extent) {
  require is_ordinary(size),
    is_ordinary(ratio),
    has_shape(size, ratio, 7e-13),
    1e-27 <= scale <= 1e37
  require width >= 1, is_rounded_down(width, size.x * scale)
  require height >= 1, is_rounded_down(height, size.y * scale)

  claim is_within_a_pixel(width, height, ratio)

  whole = vec2(F64(width), F64(height))
  exact = size * scale
  prove 1.0 <= whole.x <= 1e19 and 1.0 <= whole.y <= 1e19
  prove 0.5 <= exact.x <= 1e20 and 0.5 <= exact.y <= 1e20
  scaled_has_shape(size, scale)
  rounded_is_no_wider(vec2(whole.x, whole.y + 1.0), exact)
  rounded_is_no_wider(exact, vec2(whole.x + 1.0, whole.y))
  prove is_no_wider(exact, ratio, 3e-12)
  prove is_no_wider(ratio, exact, 3e-12)
}

proof fn rounded_is_no_wider(size: Extent, other: Extent) {
  require is_ordinary(size), is_ordinary(other)
  require size.x <= other.x + 3e-12 * other.x, other.y <= size.y + 3e-12 * size.y

  claim is_no_wider(size, other, 6.5e-12)

  prove size.x / other.y <= other.x / other.y + 3.1e-12 * (other.x / other.y)
}

proof fn scaled_has_shape(size: Extent, scale: F64) {
  require is_ordinary(size), 1e-27 <= scale <= 1e37, is_ordinary(size * scale)

  claim has_shape(size * scale, size, 1e-14)
}
