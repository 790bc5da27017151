// Lemmas that show that a crop fills a box of its own ratio.

import ../framing { Framing }
import ../geometry { Extent, PixelSize }
import ../sizes { has_shape, is_in_pixels, is_no_wider, is_ordinary, nearly_covers }
import ./shapes

pub proof fn has_chosen_shape(framing: Framing, box: PixelSize) {
  require framing.is_chosen_ratio(box)

  claim framing.chosen_shape() is some(shape) and has_shape(box.extent(), shape, 1e-14)

  PixelSize { width, height } = framing.picture
  match framing.aspect {
    :free => {}
    :original if framing.orientation.quarter_turns % 2 == 0 =>
      shapes.ratio_is_shape(box, width, height)
    :original => shapes.ratio_is_shape(box, height, width)
    :ratio(across, down) | :fixed(across, down) => shapes.ratio_is_shape(box, across, down)
  }
}

pub proof fn same_shape_fills(size: Extent, box: Extent, shape: Extent) {
  require is_ordinary(size), is_in_pixels(box), is_ordinary(shape)
  require has_shape(size, shape, 7e-13), has_shape(box, shape, 1e-14)

  claim nearly_covers(size * min(box.x / size.x, box.y / size.y), box, 9e-13)

  narrower_fills_height(size, box)
  wider_fills_width(size, box)
}

proof fn narrower_fills_height(size: Extent, box: Extent) {
  require is_ordinary(size), is_in_pixels(box), is_no_wider(size, box, 8e-13)

  claim nearly_covers(size * (box.x / size.x), box, 9e-13)

  prove size.x <= box.x / box.y * size.y + 8.1e-13 * (box.x / box.y * size.y)
  prove size.x * box.y <= box.x * size.y + 8.2e-13 * (box.x * size.y)
  prove box.y <= box.x * size.y / size.x + 8.3e-13 * (box.x * size.y / size.x)
}

proof fn wider_fills_width(size: Extent, box: Extent) {
  require is_ordinary(size), is_in_pixels(box), is_no_wider(box, size, 8e-13)

  claim nearly_covers(size * (box.y / size.y), box, 9e-13)
}
