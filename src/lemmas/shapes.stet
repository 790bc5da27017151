// Lemmas that compare sizes and shapes, with rounding. Each step needs a little more slack.

import vectors { vec2 }
import ../geometry { Extent }
import ../sizes { has_shape, is_no_wider, is_ordinary, is_scaled_down, keeps_shape, nearly_covers }

pub proof fn covering_chain(large: Extent, middle: Extent, small: Extent) {
  require is_ordinary(large), is_ordinary(middle), is_ordinary(small)

  spec is_first_exact = large.x >= middle.x and large.y >= middle.y
  spec is_second_exact = middle.x >= small.x and middle.y >= small.y

  claim if is_first_exact and nearly_covers(middle, small, 1e-15) {
    nearly_covers(large, small, 3e-14)
  }

  claim if is_second_exact and nearly_covers(large, middle, 1e-15) {
    nearly_covers(large, small, 3e-14)
  }

  claim if is_second_exact and nearly_covers(large, middle, 3e-14) {
    nearly_covers(large, small, 1e-13)
  }

  claim if is_second_exact and nearly_covers(large, middle, 1e-13) {
    nearly_covers(large, small, 2e-13)
  }
}

proof fn narrower_is_no_wider(size: Extent, other: Extent) {
  require is_ordinary(size), is_ordinary(other)
  require other.x >= size.x - 1e-15 * size.x, size.y >= other.y

  claim is_no_wider(size, other, 5e-15)

  prove size.x / other.y <= other.x / other.y + 2e-15 * (other.x / other.y)
}

proof fn taller_is_no_wider(size: Extent, other: Extent) {
  require is_ordinary(size), is_ordinary(other)
  require size.y >= other.y - 1e-15 * other.y, size.x <= other.x

  claim is_no_wider(size, other, 5e-15)

  prove size.x / size.y <= size.x / other.y + 2e-15 * (size.x / other.y)
  prove size.x / other.y <= other.x / other.y + 1e-15 * (other.x / other.y)
}

pub proof fn nearly_narrower_is_no_wider(size: Extent, other: Extent) {
  require is_ordinary(size), is_ordinary(other)
  require size.x <= other.x + 2e-13 * other.x, other.y <= size.y + 2e-13 * size.y

  claim is_no_wider(size, other, 5e-13)

  prove size.x / size.y <= size.x / other.y + 2.1e-13 * (size.x / other.y)
  prove size.x / other.y <= other.x / other.y + 2.1e-13 * (other.x / other.y)
}

// `shrunk` has a side under the minimum. `grown` has that side at the minimum, and the other no
// longer.
pub proof fn giving_way_keeps_shape(grown: Extent, shrunk: Extent, wanted: Extent, least: Extent) {
  require is_ordinary(grown),
    is_ordinary(wanted),
    is_ordinary(least),
    is_scaled_down(shrunk, wanted)
  require shrunk.x < least.x or shrunk.y < least.y, grown.x >= least.x, grown.y >= least.y
  require nearly_covers(shrunk.max(least), grown, 1e-15)

  claim keeps_shape(grown, wanted, least, 1e-14)

  if shrunk.x >= least.x {
    narrower_is_no_wider(grown, shrunk)
    prove is_no_wider(grown, wanted, 1e-14)
  }

  if shrunk.y >= least.y {
    taller_is_no_wider(shrunk, grown)
    prove is_no_wider(wanted, grown, 1e-14)
  }
}

pub proof fn scaling_keeps_shape(size: Extent, shape: Extent, wanted: Extent, least: Extent) {
  require is_ordinary(shape), is_ordinary(wanted), is_ordinary(least), is_scaled_down(size, shape)
  require keeps_shape(shape, wanted, least, 1e-14)

  claim keeps_shape(size, wanted, least, 1e-13)

  // Scaling keeps both comparisons with the wanted shape.
  prove if is_no_wider(shape, wanted, 1e-14) { is_no_wider(size, wanted, 1e-13) }
  prove if is_no_wider(wanted, shape, 1e-14) { is_no_wider(wanted, size, 1e-13) }
}

// The minimum has the ratio too, so holding a side there can't change the shape.
pub proof fn fitting_keeps_ratio(size: Extent, wanted: Extent, least: Extent, ratio: Extent) {
  require is_ordinary(size), is_ordinary(wanted), is_ordinary(least), is_ordinary(ratio)
  require has_shape(wanted, ratio, 1e-13), has_shape(least, ratio, 1e-14)
  require keeps_shape(size, wanted, least, 1e-13)
  require nearly_covers(size, least, 1e-13) or is_scaled_down(size, least)

  claim has_shape(size, ratio, 6e-13)

  if is_scaled_down(size, least) {
    prove is_no_wider(size, ratio, 6e-13)
    prove is_no_wider(ratio, size, 6e-13)
  } else {
    if is_no_wider(size, wanted, 1e-13) {
      prove is_no_wider(size, ratio, 6e-13)
    } else {
      nearly_narrower_is_no_wider(size, least)
      prove is_no_wider(size, ratio, 6e-13)
    }

    if is_no_wider(wanted, size, 1e-13) {
      prove is_no_wider(ratio, size, 6e-13)
    } else {
      nearly_narrower_is_no_wider(least, size)
      prove is_no_wider(ratio, size, 6e-13)
    }
  }
}

pub proof fn larger_keeps_ratio(one: Extent, other: Extent, ratio: Extent) {
  require is_ordinary(other), is_ordinary(ratio), has_shape(other, ratio, 1e-14)

  claim has_shape(other, ratio, 1e-13)
  claim if is_ordinary(one) and has_shape(one, ratio, 1e-14) {
    has_shape(one.max(other), ratio, 1e-13)
  }

  if is_ordinary(one) and has_shape(one, ratio, 1e-14) {
    larger = one.max(other)
    (wider, higher) =
      (if one.x >= other.x { one } else { other }, if one.y >= other.y { one } else { other })
    narrower_is_no_wider(larger, wider)
    taller_is_no_wider(higher, larger)
    prove is_no_wider(larger, ratio, 1e-13)
    prove is_no_wider(ratio, larger, 1e-13)
  }
}

pub proof fn turning_keeps_ratio(size: Extent, ratio: Extent) {
  require is_ordinary(size), is_ordinary(ratio), has_shape(size, ratio, 6e-13)

  claim has_shape(size, ratio, 7e-13)
  claim has_shape(vec2(size.y, size.x), vec2(ratio.y, ratio.x), 7e-13)

  // The same shape is neither wider nor higher.
  turned_is_no_wider(size, ratio)
  turned_is_no_wider(ratio, size)
}

proof fn turned_is_no_wider(size: Extent, other: Extent) {
  require is_ordinary(size), is_ordinary(other), is_no_wider(size, other, 6e-13)

  claim is_no_wider(vec2(other.y, other.x), vec2(size.y, size.x), 7e-13)

  prove size.x <= other.x / other.y * size.y + 6.2e-13 * (other.x / other.y * size.y)
  prove size.x * other.y <= other.x * size.y + 6.4e-13 * (other.x * size.y)
  prove other.y <= other.x * size.y / size.x + 6.6e-13 * (other.x * size.y / size.x)
}
