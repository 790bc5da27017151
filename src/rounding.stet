// Lemmas about rounding. One that takes `room` is about one of the picture's axes, which has so
// many pixels. A rectangle's sides run `along` and `across` it before they're tilted.

import vectors { vec2 }
import ./geometry { Extent, Pixels, Tilt }
import ./sizes {
  has_shape, is_no_wider, is_ordinary, is_rounded_down, is_within_a_pixel, is_scaled_down, is_tight,
  keeps_shape, nearly_covers,
}

pub spec fn span_of(along: F64, across: F64, cos: F64, sin: F64) -> F64 {
  along * cos.abs() + across * sin.abs()
}

// Dividing the sides by a zoom divides their span by it.
pub proof fn zoom_divides_span(along: F64, across: F64, cos: F64, sin: F64, room: F64, zoom: F64) {
  require 0.0 <= along <= 1e25, 0.0 <= across <= 1e25, -1.0 <= cos <= 1.0, -1.0 <= sin <= 1.0
  require 1.0 <= room <= 1e10, 1.0 <= zoom <= 1e26

  spec needed = span_of(along, across, cos, sin) / room
  spec span = span_of(along / zoom, across / zoom, cos, sin)

  claim if zoom >= needed { span <= room + 1e-14 * room }
  claim if zoom <= needed { span >= room - 1e-14 * room }
}

// No point is further from the center than half the span.
pub proof fn point_is_in_span(
  along: F64,
  across: F64,
  cos: F64,
  sin: F64,
  room: F64,
  center: F64,
  first: F64,
  second: F64,
) {
  require 0.0 <= along <= 1e25, 0.0 <= across <= 1e25, -1.0 <= cos <= 1.0, -1.0 <= sin <= 1.0
  require 1.0 <= room <= 1e10, -1.0 <= first <= 1.0, -1.0 <= second <= 1.0
  require 0.0 <= center <= 1e11
  require span_of(along, across, cos, sin) / 2.0 <= center
  require center + span_of(along, across, cos, sin) / 2.0 <= room + 1e-13 * room

  claim -1e-12 * room
    <= center + (along * first / 2.0 * cos + across * second / 2.0 * sin)
    <= room + 1e-12 * room
  claim -1e-12 * room
    <= center + (along * first / 2.0 * cos - across * second / 2.0 * sin)
    <= room + 1e-12 * room
}

pub spec fn is_on_the_way(at: F64, from: F64, to: F64, slack: F64) -> Bool {
  (at >= from or at >= to - slack) and (at <= from or at <= to + slack)
}

pub spec fn has_margin(center: F64, margin: F64, room: F64) -> Bool {
  0.0 <= margin <= 1e11
    and -1.0 <= center <= 1e11
    and center >= margin - 2e-12 * room
    and center + margin <= room + 2e-12 * room
}

pub spec fn sign_of(number: F64) -> F64 {
  if number < 0.0 { -1.0 } else { 1.0 }
}

// Says that two opposite offsets from the center are each half the span.
pub spec fn are_ends(forth: F64, back: F64, span: F64) -> Bool {
  0.0 <= span <= 1e26
    and (forth - span / 2.0).abs() <= 1e-14 * span + 1e-20
    and (back + span / 2.0).abs() <= 1e-14 * span + 1e-20
}

// The signs of the cosine and the sine pick out the two corners that reach furthest.
pub proof fn corners_are_ends(size: Extent, tilt: Tilt) {
  require 0.0 <= size.x <= 1e25, 0.0 <= size.y <= 1e25

  spec right = vec2(sign_of(tilt.cos), sign_of(tilt.sin))
  spec down = vec2(-sign_of(tilt.sin), sign_of(tilt.cos))

  claim are_ends(
    tilt.undo(size * right / 2).x,
    tilt.undo(size * -right / 2).x,
    tilt.span(size).x,
  ) by {
    cases tilt.cos < 0.0
    cases tilt.sin < 0.0
  }

  claim are_ends(
    tilt.undo(size * down / 2).y,
    tilt.undo(size * -down / 2).y,
    tilt.span(size).y,
  ) by {
    cases tilt.cos < 0.0
    cases tilt.sin < 0.0
  }
}

pub proof fn ends_need_margin(forth: F64, back: F64, span: F64, room: F64, center: F64) {
  require are_ends(forth, back, span), 1.0 <= room <= 1e10
  require -1e-12 * room <= center + back, center + forth <= room + 1e-12 * room

  claim has_margin(center, span / 2.0, room)

  prove -1e26 <= forth <= 1e26 and -1e26 <= back <= 1e26
  prove -1e27 <= center <= 1e27
  prove span <= 1e11
}

pub proof fn clamp_is_nearest(wanted: F64, margin: F64, room: F64, other: F64) {
  require not wanted.is_nan(), 1.0 <= room <= 1e10, has_margin(other, margin, room)

  claim is_on_the_way(wanted.clamp(margin, room - margin), wanted, other, 1e-11 * room)

  prove other - 1e-11 * room <= room - margin
  prove margin <= other + 1e-11 * room
  prove room - margin >= other - 1e-11 * room
}

pub proof fn larger_has_no_margin(
  along: F64,
  across: F64,
  longer: F64,
  wider: F64,
  cos: F64,
  sin: F64,
  room: F64,
  center: F64,
) {
  require 0.0 <= along <= 1e25, 0.0 <= across <= 1e25, -1.0 <= cos <= 1.0, -1.0 <= sin <= 1.0
  require along + along * 1e-10 <= longer <= 1e25, across + across * 1e-10 <= wider <= 1e25
  require 1.0 <= room <= 1e10

  claim if span_of(along, across, cos, sin) >= room - 1e-12 * room {
    not has_margin(center, span_of(longer, wider, cos, sin) / 2.0, room)
  }
}

// The span grows in step with the sides. So a share of their growth takes that share of the room
// that all of it needs.
pub proof fn share_fills_room(
  along: F64,
  across: F64,
  more_along: F64,
  more_across: F64,
  cos: F64,
  sin: F64,
  room: F64,
  share: F64,
) {
  require 1.0 <= along <= 1e25, 1.0 <= across <= 1e25, -1.0 <= cos <= 1.0, -1.0 <= sin <= 1.0
  require 0.0 <= more_along <= 1e25, 0.0 <= more_across <= 1e25
  require 1.0 <= room <= 1e10, 0.0 <= share <= 1.0, span_of(along, across, cos, sin) <= room

  spec taken = share * span_of(more_along, more_across, cos, sin)
  spec spare = room - span_of(along, across, cos, sin)
  spec span = span_of(along + more_along * share, across + more_across * share, cos, sin)

  claim if taken <= spare + 1e-15 * spare + 1e-20 { span <= room + 1e-14 * room }
  claim if taken >= spare - 1e-15 * spare - 1e-20 { span >= room - 1e-14 * room }
}

// Going a share of the way from one length to another ends between the two.
pub proof fn share_of_way(from: F64, to: F64, share: F64) {
  require 1.0 <= from <= to <= 1e25, 0.0 <= share <= 1.0

  spec end = from + (to - from) * share

  claim from <= end and to >= end - 1e-15 * end
  claim if share == 1.0 { end >= to - 1e-15 * to }
}

pub proof fn larger_is_tight(size: Extent, smaller: Extent, tilt: Tilt, bounds: Extent) {
  require is_ordinary(size), is_ordinary(smaller), 1.0 <= bounds.x <= 1e10, 1.0 <= bounds.y <= 1e10

  claim if nearly_covers(size, smaller, 3e-14) and is_tight(smaller, tilt, bounds, 1e-14) {
    is_tight(size, tilt, bounds, 1e-13)
  }
}

pub proof fn tight_with_more_slack(size: Extent, tilt: Tilt, bounds: Extent) {
  require is_ordinary(size), 1.0 <= bounds.x <= 1e10, 1.0 <= bounds.y <= 1e10

  claim if is_tight(size, tilt, bounds, 1e-14) { is_tight(size, tilt, bounds, 1e-13) }
  claim if is_tight(size, tilt, bounds, 1e-13) { is_tight(size, tilt, bounds, 1e-12) }
}

pub proof fn covering_chain(large: Extent, middle: Extent, small: Extent) {
  require is_ordinary(large), is_ordinary(middle), is_ordinary(small)

  spec is_first_exact = large.x >= middle.x and large.y >= middle.y
  spec is_second_exact = middle.x >= small.x and middle.y >= small.y

  claim if is_first_exact and nearly_covers(middle, small, 1e-15) {
    nearly_covers(large, small, 3e-14)
  }

  claim if is_second_exact and nearly_covers(large, middle, 1e-15) {
    nearly_covers(large, small, 3e-14)
  }

  claim if is_second_exact and nearly_covers(large, middle, 3e-14) {
    nearly_covers(large, small, 1e-13)
  }

  claim if is_second_exact and nearly_covers(large, middle, 1e-13) {
    nearly_covers(large, small, 2e-13)
  }
}

proof fn narrower_is_no_wider(size: Extent, other: Extent) {
  require is_ordinary(size), is_ordinary(other)
  require other.x >= size.x - 1e-15 * size.x, size.y >= other.y

  claim is_no_wider(size, other, 5e-15)

  prove size.x / size.y <= size.x / other.y + 1e-15 * (size.x / other.y)
  prove size.x / other.y <= other.x / other.y + 2e-15 * (other.x / other.y)
}

proof fn taller_is_no_wider(size: Extent, other: Extent) {
  require is_ordinary(size), is_ordinary(other)
  require size.y >= other.y - 1e-15 * other.y, size.x <= other.x

  claim is_no_wider(size, other, 5e-15)

  prove size.x / size.y <= size.x / other.y + 2e-15 * (size.x / other.y)
  prove size.x / other.y <= other.x / other.y + 1e-15 * (other.x / other.y)
}

// `shrunk` has a side under the minimum. `grown` has that side at the minimum, and the other no
// longer.
pub proof fn giving_way_keeps_shape(grown: Extent, shrunk: Extent, wanted: Extent, least: Extent) {
  require is_ordinary(grown),
    is_ordinary(wanted),
    is_ordinary(least),
    is_scaled_down(shrunk, wanted)
  require shrunk.x < least.x or shrunk.y < least.y, grown.x >= least.x, grown.y >= least.y
  require nearly_covers(shrunk.max(least), grown, 1e-15)

  claim keeps_shape(grown, wanted, least, 1e-14)

  if shrunk.x >= least.x {
    narrower_is_no_wider(grown, shrunk)
    prove is_no_wider(grown, wanted, 1e-14)
  }

  if shrunk.y >= least.y {
    taller_is_no_wider(shrunk, grown)
    prove is_no_wider(wanted, grown, 1e-14)
  }
}

pub proof fn scaling_keeps_shape(size: Extent, shape: Extent, wanted: Extent, least: Extent) {
  require is_ordinary(shape), is_ordinary(wanted), is_ordinary(least), is_scaled_down(size, shape)
  require keeps_shape(shape, wanted, least, 1e-14)

  claim keeps_shape(size, wanted, least, 1e-13)

  prove if is_no_wider(shape, wanted, 1e-14) { is_no_wider(size, wanted, 1e-13) }
  prove if is_no_wider(wanted, shape, 1e-14) { is_no_wider(wanted, size, 1e-13) }
}

pub proof fn scale_reaches(length: F64, target: F64, scale: F64) {
  require 1e-26 <= length <= 1e26, 1.0 <= target <= 1e10, target / length <= scale <= 1e37

  claim length * scale >= target - 2e-13 * target
  claim if scale == target / length { length * scale <= target + 2e-13 * target }
}

// A length that's a hair short of a whole number is near it, and any longer one rounds to at least
// it.
pub proof fn keeps_whole_pixels(length: F64, pixels: Pixels) {
  require F64(pixels) - 2e-13 * F64(pixels) <= length

  claim if length.round().to_int() is some(count) { count >= pixels }
  claim if not length.round().is_near(length, length * 1e-12)
      and length.floor().to_int() is some(count) {
    count >= pixels
  }

  if length < F64(pixels) {
    round_is_whole(length)
    prove length.round().to_int() == pixels
    prove length.round() == F64(pixels)
    prove F64(pixels).is_near(length, length * 1e-12)
  } else if length <= 1e10 {
    prove if length.floor().to_int() is some(count) { count >= pixels }
  }
}

pub proof fn round_is_whole(length: F64) {
  require -1.0 <= length <= 1e10

  claim length.round().to_int() is some(whole) and F64(whole) == length.round()
}

// The minimum has the ratio too, so holding a side there can't change the shape.
pub proof fn fitting_keeps_ratio(size: Extent, wanted: Extent, least: Extent, ratio: Extent) {
  require is_ordinary(size), is_ordinary(wanted), is_ordinary(least), is_ordinary(ratio)
  require has_shape(wanted, ratio, 1e-13), has_shape(least, ratio, 1e-14)
  require keeps_shape(size, wanted, least, 1e-13)
  require nearly_covers(size, least, 1e-13) or is_scaled_down(size, least)

  claim has_shape(size, ratio, 1e-12)

  if is_scaled_down(size, least) {
    prove is_no_wider(size, ratio, 1e-12)
    prove is_no_wider(ratio, size, 1e-12)
  } else {
    if is_no_wider(size, wanted, 1e-13) {
      prove is_no_wider(size, ratio, 1e-12)
    } else {
      nearly_narrower_is_no_wider(size, least)
      prove is_no_wider(size, ratio, 1e-12)
    }

    if is_no_wider(wanted, size, 1e-13) {
      prove is_no_wider(ratio, size, 1e-12)
    } else {
      nearly_narrower_is_no_wider(least, size)
      prove is_no_wider(ratio, size, 1e-12)
    }
  }
}

proof fn nearly_narrower_is_no_wider(size: Extent, other: Extent) {
  require is_ordinary(size), is_ordinary(other)
  require size.x <= other.x + 2e-13 * other.x, other.y <= size.y + 2e-13 * size.y

  claim is_no_wider(size, other, 5e-13)

  prove size.x / size.y <= size.x / other.y + 2.1e-13 * (size.x / other.y)
  prove size.x / other.y <= other.x / other.y + 2.1e-13 * (other.x / other.y)
}

pub proof fn larger_keeps_ratio(one: Extent, other: Extent, ratio: Extent) {
  require is_ordinary(other), is_ordinary(ratio), has_shape(other, ratio, 1e-14)

  claim has_shape(other, ratio, 1e-13)
  claim if is_ordinary(one) and has_shape(one, ratio, 1e-14) {
    has_shape(one.max(other), ratio, 1e-13)
  }

  if is_ordinary(one) and has_shape(one, ratio, 1e-14) {
    larger = one.max(other)
    (wider, higher) =
      (if one.x >= other.x { one } else { other }, if one.y >= other.y { one } else { other })
    narrower_is_no_wider(larger, wider)
    taller_is_no_wider(higher, larger)
    prove is_no_wider(larger, ratio, 1e-13)
    prove is_no_wider(ratio, larger, 1e-13)
  }
}

pub proof fn turning_keeps_ratio(size: Extent, ratio: Extent) {
  require is_ordinary(size), is_ordinary(ratio), has_shape(size, ratio, 1e-12)

  claim has_shape(size, ratio, 2e-12)
  claim has_shape(vec2(size.y, size.x), vec2(ratio.y, ratio.x), 2e-12)

  turned_is_no_wider(size, ratio)
  turned_is_no_wider(ratio, size)
}

proof fn turned_is_no_wider(size: Extent, other: Extent) {
  require is_ordinary(size), is_ordinary(other), is_no_wider(size, other, 1e-12)

  claim is_no_wider(vec2(other.y, other.x), vec2(size.y, size.x), 2e-12)

  prove size.x <= other.x / other.y * size.y + 1.1e-12 * (other.x / other.y * size.y)
  prove size.x * other.y <= other.x * size.y + 1.2e-12 * (other.x * size.y)
  prove other.y <= other.x * size.y / size.x + 1.3e-12 * (other.x * size.y / size.x)
}

pub proof fn pixels_keep_ratio(width: Int, height: Int, size: Extent, scale: F64, ratio: Extent) {
  require is_ordinary(size),
    is_ordinary(ratio),
    has_shape(size, ratio, 2e-12),
    1e-27 <= scale <= 1e37
  require width >= 1, is_rounded_down(width, size.x * scale)
  require height >= 1, is_rounded_down(height, size.y * scale)

  claim is_within_a_pixel(width, height, ratio)

  whole = vec2(F64(width), F64(height))
  exact = size * scale
  prove 1.0 <= whole.x <= 1e19 and 1.0 <= whole.y <= 1e19
  prove 0.5 <= exact.x <= 1e20 and 0.5 <= exact.y <= 1e20
  scaled_has_shape(size, scale)
  rounded_is_no_wider(vec2(whole.x, whole.y + 1.0), exact)
  rounded_is_no_wider(exact, vec2(whole.x + 1.0, whole.y))
  prove is_no_wider(exact, ratio, 3e-12)
  prove is_no_wider(ratio, exact, 3e-12)
}

proof fn rounded_is_no_wider(size: Extent, other: Extent) {
  require is_ordinary(size), is_ordinary(other)
  require size.x <= other.x + 3e-12 * other.x, other.y <= size.y + 3e-12 * size.y

  claim is_no_wider(size, other, 6.5e-12)

  prove size.x / size.y <= size.x / other.y + 3.1e-12 * (size.x / other.y)
  prove size.x / other.y <= other.x / other.y + 3.1e-12 * (other.x / other.y)
}

proof fn scaled_has_shape(size: Extent, scale: F64) {
  require is_ordinary(size), 1e-27 <= scale <= 1e37, is_ordinary(size * scale)

  claim has_shape(size * scale, size, 1e-14)
}
