// General facts about shapes, which say nothing of crops. sizes.stet explains the slacks.

import vectors { vec2 }
import ../geometry { Extent, PixelSize, Pixels }
import ../sizes { has_ratio, has_shape, is_in_pixels, is_no_wider, is_ordinary }

// A size that's no wider and no lower has no wider a shape. These two let one side be off by
// rounding.
pub proof fn narrower_is_no_wider(size: Extent, other: Extent) {
  require is_ordinary(size), is_ordinary(other)
  require other.x >= size.x - 1e-15 * size.x, size.y >= other.y

  claim is_no_wider(size, other, 5e-15)

  prove size.x / other.y <= other.x / other.y + 2e-15 * (other.x / other.y)
}

pub proof fn taller_is_no_wider(size: Extent, other: Extent) {
  require is_ordinary(size), is_ordinary(other)
  require size.y >= other.y - 1e-15 * other.y, size.x <= other.x

  claim is_no_wider(size, other, 5e-15)

  prove size.x / size.y <= size.x / other.y + 2e-15 * (size.x / other.y)
  prove size.x / other.y <= other.x / other.y + 1e-15 * (other.x / other.y)
}

// These two let both sides be off: by what fitting costs, and by what rounding to pixels does.
pub proof fn nearly_narrower_is_no_wider(size: Extent, other: Extent) {
  require is_ordinary(size), is_ordinary(other)
  require size.x <= other.x + 2e-13 * other.x, other.y <= size.y + 2e-13 * size.y

  claim is_no_wider(size, other, 5e-13)

  prove size.x / size.y <= size.x / other.y + 2.1e-13 * (size.x / other.y)
  prove size.x / other.y <= other.x / other.y + 2.1e-13 * (other.x / other.y)
}

pub proof fn roughly_narrower_is_no_wider(size: Extent, other: Extent) {
  require is_ordinary(size), is_ordinary(other)
  require size.x <= other.x + 3e-12 * other.x, other.y <= size.y + 3e-12 * size.y

  claim is_no_wider(size, other, 6.5e-12)

  prove size.x / other.y <= other.x / other.y + 3.1e-12 * (other.x / other.y)
}

// These two say that scaling keeps a shape.
pub proof fn multiplied_has_shape(size: Extent, scale: F64) {
  require is_ordinary(size), 1e-27 <= scale <= 1e37, is_ordinary(size * scale)

  claim has_shape(size * scale, size, 1e-14)
}

pub proof fn divided_has_shape(size: Extent, factor: F64) {
  require 0.5 <= size.x <= 1e26, 0.5 <= size.y <= 1e26, 1e-15 <= factor <= 1e27
  require 0.5 <= size.x / factor <= 1e26, 0.5 <= size.y / factor <= 1e26

  claim has_shape(size / factor, size, 1e-14)
}

pub proof fn scaled_twice_has_shape(twice: Extent, once: Extent, size: Extent) {
  require is_ordinary(twice), is_ordinary(once), is_ordinary(size)

  claim if has_shape(twice, once, 1e-15) and has_shape(once, size, 1e-14) {
    has_shape(twice, size, 6e-13)
  }
}

pub proof fn same_ratio_is_same_shape(one: Extent, other: Extent, ratio: Extent) {
  require is_ordinary(one), is_ordinary(other), is_ordinary(ratio)

  claim if has_shape(one, ratio, 7e-13) and has_shape(ratio, other, 7e-13) {
    has_shape(one, other, 1e-11)
  }
}

pub proof fn has_shape_with_more_slack(size: Extent, other: Extent) {
  require is_ordinary(size), is_ordinary(other)

  claim if has_shape(size, other, 7e-13) { has_shape(size, other, 1e-11) }
}

pub proof fn larger_keeps_ratio(one: Extent, other: Extent, ratio: Extent) {
  require is_ordinary(other), is_ordinary(ratio), has_shape(other, ratio, 1e-14)

  claim has_shape(other, ratio, 1e-13)
  claim if is_ordinary(one) and has_shape(one, ratio, 1e-14) {
    has_shape(one.max(other), ratio, 1e-13)
  }

  if is_ordinary(one) and has_shape(one, ratio, 1e-14) {
    larger = one.max(other)
    (wider, higher) =
      (if one.x >= other.x { one } else { other }, if one.y >= other.y { one } else { other })
    narrower_is_no_wider(larger, wider)
    taller_is_no_wider(higher, larger)
    prove is_no_wider(larger, ratio, 1e-13)
    prove is_no_wider(ratio, larger, 1e-13)
  }
}

pub proof fn turning_keeps_ratio(size: Extent, ratio: Extent) {
  require is_ordinary(size), is_ordinary(ratio), has_shape(size, ratio, 6e-13)

  claim has_shape(size, ratio, 7e-13)
  claim has_shape(vec2(size.y, size.x), vec2(ratio.y, ratio.x), 7e-13)

  // The same shape is neither wider nor higher.
  turned_is_no_wider(size, ratio)
  turned_is_no_wider(ratio, size)
}

proof fn turned_is_no_wider(size: Extent, other: Extent) {
  require is_ordinary(size), is_ordinary(other), is_no_wider(size, other, 6e-13)

  claim is_no_wider(vec2(other.y, other.x), vec2(size.y, size.x), 7e-13)

  prove size.x <= other.x / other.y * size.y + 6.2e-13 * (other.x / other.y * size.y)
  prove size.x * other.y <= other.x * size.y + 6.4e-13 * (other.x * size.y)
  prove other.y <= other.x * size.y / size.x + 6.6e-13 * (other.x * size.y / size.x)
}

// A ratio that's exact in whole numbers holds of their floats too, within rounding.
pub proof fn ratio_is_shape(box: PixelSize, width: Pixels, height: Pixels) {
  require has_ratio(box, width, height)

  claim has_shape(box.extent(), vec2(F64(width), F64(height)), 1e-14)

  equal_is_no_wider(box, PixelSize { width, height })
  equal_is_no_wider(PixelSize { width, height }, box)
}

proof fn equal_is_no_wider(size: PixelSize, other: PixelSize) {
  require has_ratio(size, other.width, other.height)

  claim is_no_wider(size.extent(), other.extent(), 1e-14)

  // As floats, both cross products are near the same integer.
  product_is_near(size.width, other.height)
  product_is_near(size.height, other.width)
  crossed_is_no_wider(size.extent(), other.extent(), size.width * other.height)
}

proof fn product_is_near(one: Pixels, other: Pixels) {
  claim (F64(one) * F64(other)).is_near(F64(one * other), 1e-15 * F64(one * other))
}

proof fn crossed_is_no_wider(size: Extent, other: Extent, product: Int) {
  require is_in_pixels(size), is_in_pixels(other), 1 <= product <= Int.max_value()
  require (size.x * other.y).is_near(F64(product), 1e-15 * F64(product))
  require (size.y * other.x).is_near(F64(product), 1e-15 * F64(product))

  claim is_no_wider(size, other, 1e-14)
}
