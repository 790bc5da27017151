// Lemmas that show that a crop fills a box of its own ratio. Their slack has to add up to less than
// the trillionth that an output's side may be short by, or it would lose a pixel.

import vectors { vec2 }
import ../framing { Framing }
import ../geometry { Extent, PixelSize, Pixels }
import ../sizes { has_ratio, has_shape, is_in_pixels, is_no_wider, is_ordinary, nearly_covers }

pub proof fn has_chosen_shape(framing: Framing, box: PixelSize) {
  require framing.is_chosen_ratio(box)

  claim framing.chosen_shape() is some(shape) and has_shape(box.extent(), shape, 1e-14)

  PixelSize { width, height } = framing.picture
  match framing.aspect {
    :free => {}
    :original if framing.orientation.quarter_turns % 2 == 0 => ratio_is_shape(box, width, height)
    :original => ratio_is_shape(box, height, width)
    :ratio(across, down) | :fixed(across, down) => ratio_is_shape(box, across, down)
  }
}

proof fn ratio_is_shape(box: PixelSize, width: Pixels, height: Pixels) {
  require has_ratio(box, width, height)

  claim has_shape(box.extent(), vec2(F64(width), F64(height)), 1e-14)

  equal_is_no_wider(box, PixelSize { width, height })
  equal_is_no_wider(PixelSize { width, height }, box)
}

proof fn equal_is_no_wider(size: PixelSize, other: PixelSize) {
  require has_ratio(size, other.width, other.height)

  claim is_no_wider(size.extent(), other.extent(), 1e-14)

  // As floats, both cross products are near the same integer.
  product_is_near(size.width, other.height)
  product_is_near(size.height, other.width)
  crossed_is_no_wider(size.extent(), other.extent(), size.width * other.height)
}

proof fn product_is_near(one: Pixels, other: Pixels) {
  claim (F64(one) * F64(other)).is_near(F64(one * other), 1e-15 * F64(one * other))
}

proof fn crossed_is_no_wider(size: Extent, other: Extent, product: Int) {
  require is_in_pixels(size), is_in_pixels(other), 1 <= product <= Int.max_value()
  require (size.x * other.y).is_near(F64(product), 1e-15 * F64(product))
  require (size.y * other.x).is_near(F64(product), 1e-15 * F64(product))

  claim is_no_wider(size, other, 1e-14)
}

pub proof fn same_shape_fills(size: Extent, box: Extent, shape: Extent) {
  require is_ordinary(size), is_in_pixels(box), is_ordinary(shape)
  require has_shape(size, shape, 7e-13), has_shape(box, shape, 1e-14)

  claim nearly_covers(size * min(box.x / size.x, box.y / size.y), box, 9e-13)

  narrower_fills_height(size, box)
  wider_fills_width(size, box)
}

proof fn narrower_fills_height(size: Extent, box: Extent) {
  require is_ordinary(size), is_in_pixels(box), is_no_wider(size, box, 8e-13)

  claim nearly_covers(size * (box.x / size.x), box, 9e-13)

  prove size.x <= box.x / box.y * size.y + 8.1e-13 * (box.x / box.y * size.y)
  prove size.x * box.y <= box.x * size.y + 8.2e-13 * (box.x * size.y)
  prove box.y <= box.x * size.y / size.x + 8.3e-13 * (box.x * size.y / size.x)
}

proof fn wider_fills_width(size: Extent, box: Extent) {
  require is_ordinary(size), is_in_pixels(box), is_no_wider(box, size, 8e-13)

  claim nearly_covers(size * (box.y / size.y), box, 9e-13)
}
