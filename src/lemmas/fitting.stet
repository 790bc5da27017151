// Lemmas that say what fitting a region inside the picture does to its shape.

import ../geometry { Extent }
import ../sizes { has_shape, is_no_wider, is_ordinary, is_scaled_down, keeps_shape, nearly_covers }
import ./shapes

// `shrunk` has a side under the minimum. `grown` has that side at the minimum, and the other no
// longer.
pub proof fn giving_way_keeps_shape(grown: Extent, shrunk: Extent, wanted: Extent, least: Extent) {
  require is_ordinary(grown),
    is_ordinary(wanted),
    is_ordinary(least),
    is_scaled_down(shrunk, wanted)
  require shrunk.x < least.x or shrunk.y < least.y, grown.x >= least.x, grown.y >= least.y
  require nearly_covers(shrunk.max(least), grown, 1e-15)

  claim keeps_shape(grown, wanted, least, 1e-14)

  if shrunk.x >= least.x {
    shapes.narrower_is_no_wider(grown, shrunk)
    prove is_no_wider(grown, wanted, 1e-14)
  }

  if shrunk.y >= least.y {
    shapes.taller_is_no_wider(shrunk, grown)
    prove is_no_wider(wanted, grown, 1e-14)
  }
}

pub proof fn scaling_keeps_shape(size: Extent, shape: Extent, wanted: Extent, least: Extent) {
  require is_ordinary(shape), is_ordinary(wanted), is_ordinary(least), is_scaled_down(size, shape)
  require keeps_shape(shape, wanted, least, 1e-14)

  claim keeps_shape(size, wanted, least, 1e-13)

  // Scaling keeps both comparisons with the wanted shape.
  prove if is_no_wider(shape, wanted, 1e-14) { is_no_wider(size, wanted, 1e-13) }
  prove if is_no_wider(wanted, shape, 1e-14) { is_no_wider(wanted, size, 1e-13) }
}

// The minimum has the ratio too, so holding a side there can't change the shape.
pub proof fn fitting_keeps_ratio(size: Extent, wanted: Extent, least: Extent, ratio: Extent) {
  require is_ordinary(size), is_ordinary(wanted), is_ordinary(least), is_ordinary(ratio)
  require has_shape(wanted, ratio, 1e-13), has_shape(least, ratio, 1e-14)
  require keeps_shape(size, wanted, least, 1e-13)
  require nearly_covers(size, least, 1e-13) or is_scaled_down(size, least)

  claim has_shape(size, ratio, 6e-13)

  if is_scaled_down(size, least) {
    prove is_no_wider(size, ratio, 6e-13)
    prove is_no_wider(ratio, size, 6e-13)
  } else {
    if is_no_wider(size, wanted, 1e-13) {
      prove is_no_wider(size, ratio, 6e-13)
    } else {
      shapes.nearly_narrower_is_no_wider(size, least)
      prove is_no_wider(size, ratio, 6e-13)
    }

    if is_no_wider(wanted, size, 1e-13) {
      prove is_no_wider(ratio, size, 6e-13)
    } else {
      shapes.nearly_narrower_is_no_wider(least, size)
      prove is_no_wider(ratio, size, 6e-13)
    }
  }
}
