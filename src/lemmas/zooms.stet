// Lemmas that say why a zoomed size keeps its shape when it's fitted. It may pass one limit by
// rounding, but is then clear of the other, so no side has to give way.

import ../framing { Framing }
import ../geometry { Extent, Tilt }
import ../region { has_room, only_needs_scaling }
import ../sizes {
  has_shape, is_in_pixels, is_no_wider, is_ordinary, is_scaled_down, nearly_covers, nearly_has_room,
}
import ../zoom { is_zoom_of, zoom_range, zoomed_size }
import ./shapes
import ./spans

proof fn moving_keeps_size(before: Framing, after: Framing) {
  require identical(after, Framing { ..before, intended_center: after.intended_center })

  claim if before.crop_size() returns from and after.crop_size() returns to { identical(to, from) }

  prove if before.region() returns from and after.region() returns to {
    identical(to.size, from.size)
  }
}

pub proof fn zooming_keeps_shape(before: Framing, factor: F64, after: Framing) {
  require identical(after.intended_size, zoomed_size(before, factor) else before.intended_size)
  require after.is_same_but_for_intent(before)

  claim if before.crop_size() returns from and after.crop_size() returns to {
    is_zoom_of(to, from, before.has_room_for_minimum())
  }

  if before.crop_size() returns old_size and after.crop_size() returns new_size {
    prove zoomed_size(before, factor) is none or before.has_room_for_minimum()
    if zoomed_size(before, factor) is none {
      moving_keeps_size(before, after)
    } else if before.chosen_shape() is some(shape) {
      shapes.same_ratio_is_same_shape(new_size, old_size, shape)
    } else if before.region() returns from and after.region() returns to {
      zooming_keeps_free_shape(before, factor, after)
      shapes.turning_keeps_ratio(to.size, from.size)
      shapes.has_shape_with_more_slack(new_size, old_size)
    }
  }
}

proof fn zooming_keeps_free_shape(before: Framing, factor: F64, after: Framing) {
  require before.aspect is :free
  require zoomed_size(before, factor) is some(size) and identical(size, after.intended_size)
  require after.is_same_but_for_intent(before)

  claim if before.region() returns from and after.region() returns to {
    has_shape(to.size, from.size, 6e-13)
  }

  prove zoom_range(before) returns _

  if before.region() returns from
      and after.region() returns to
      and zoom_range(before) returns range {
    (least, bounds) = (before.least(), before.picture.extent())
    allowed = factor.clamp(range.smallest, range.largest)
    prove identical(after.intended_size, from.size / allowed)
    prove identical(to.tilt, from.tilt) and identical(after.least(), least)
    if allowed > 1.0 {
      zooming_in_has_room(from.size, least, from.tilt, bounds, allowed)
      prove to.size == (from.size / allowed).max(least)
      prove identical(to.size, (from.size / allowed).max(least))
      prove has_shape(to.size, from.size, 6e-13)
    } else {
      zooming_out_clears_least(from.size, least, from.tilt, bounds, allowed)
      prove is_scaled_down(to.size, from.size / allowed)
      shapes.scaled_twice_has_shape(to.size, from.size / allowed, from.size)
      prove has_shape(to.size, from.size, 6e-13)
    }
  }
}

proof fn zooming_in_has_room(size: Extent, least: Extent, tilt: Tilt, bounds: Extent, factor: F64) {
  require is_ordinary(size), is_in_pixels(least), is_in_pixels(bounds)
  require nearly_has_room(size, tilt, bounds)
  require 1.0 + 1e-12 < factor, factor <= size.x / least.x, factor <= size.y / least.y

  spec wanted = (size / factor).max(least)

  claim has_room(wanted, tilt, bounds) and has_shape(wanted, size, 6e-13)

  side_stays_at_least(size.x, least.x, factor)
  side_stays_at_least(size.y, least.y, factor)
  spans.smaller_has_room(size.x, size.y, wanted.x, wanted.y, tilt.cos, tilt.sin, bounds.x)
  spans.smaller_has_room(size.y, size.x, wanted.y, wanted.x, tilt.cos, tilt.sin, bounds.y)
  shapes.divided_has_shape(size, factor)
  shapes.nearly_narrower_is_no_wider(wanted, size / factor)
  shapes.nearly_narrower_is_no_wider(size / factor, wanted)
  prove is_no_wider(wanted, size, 6e-13)
  prove is_no_wider(size, wanted, 6e-13)
}

proof fn zooming_out_clears_least(
  size: Extent,
  least: Extent,
  tilt: Tilt,
  bounds: Extent,
  factor: F64,
) {
  require is_ordinary(size), is_in_pixels(least), is_in_pixels(bounds)
  require nearly_covers(size, least, 1e-13)
  require 1e-15 <= factor < 1.0 - 1e-12,
    0.0 < size.x / factor <= 1e15,
    0.0 < size.y / factor <= 1e15
  require factor >= tilt.span(size).x / bounds.x, factor >= tilt.span(size).y / bounds.y

  spec wanted = size / factor

  claim only_needs_scaling(wanted, least, tilt, bounds) and has_shape(wanted, size, 1e-14)
  claim identical(wanted.max(least), wanted)

  side_clears_least(size.x, least.x, factor)
  side_clears_least(size.y, least.y, factor)
  spans.zoom_divides_span(size.x, size.y, tilt.cos, tilt.sin, bounds.x, factor)
  spans.zoom_divides_span(size.y, size.x, tilt.cos, tilt.sin, bounds.y, factor)

  // Both sides are divided by the same factor.
  shapes.divided_has_shape(size, factor)
}

proof fn side_stays_at_least(side: F64, least: F64, factor: F64) {
  require 1e-26 <= side <= 1e26, 1.0 <= least <= 1e10, 1.0 + 1e-12 < factor <= side / least

  spec zoomed = side / factor
  spec wanted = max(zoomed, least)

  claim factor <= 1e27 and 0.5 <= zoomed <= wanted <= side - 5e-13 * side
  claim wanted <= zoomed + 2e-13 * zoomed and zoomed <= wanted + 2e-13 * wanted
}

proof fn side_clears_least(side: F64, least: F64, factor: F64) {
  require 1.0 <= least <= 1e10, least - 1e-13 * least <= side <= 1e26
  require 1e-15 <= factor < 1.0 - 1e-12, 0.0 < side / factor <= 1e15

  claim side <= 1e25 and side / factor >= least + least * 1e-13
  claim side / factor > least
}
