// Scales the crop, keeping its shape. A factor of 2 shows things twice as large.

import ./allowances { hair }
import ./framing { Framing }
import ./geometry { Extent }
import ./input
import ./region { has_room }
import ./sizes { has_shape }

// The factors by which a crop can zoom, all the way out and all the way in. A zoom accepts both.
pub data ZoomRange { smallest: F64, largest: F64 }
  where smallest >= input.smallest and largest <= input.largest

pub fn zoom_range(framing: Framing) -> ZoomRange {
  region = framing.region()
  (least, bounds) = (framing.least(), framing.picture.extent())
  if not has_room(least, region.tilt, bounds) { return ZoomRange { smallest: 1.0, largest: 1.0 } }

  filled = region.tilt.span(region.size) / bounds
  above_least = region.size / least
  (smallest, largest) = (max(filled.x, filled.y), min(above_least.x, above_least.y))

  // A handle stops at the minimum to within the picture's rounding, which is more than a small
  // crop's own.
  spare = region.size - least
  is_at_minimum = min(spare.x, spare.y) <= hair(bounds)
  ZoomRange {
    smallest: if zooms_out(smallest) { smallest } else { 1.0 },
    largest: if zooms_in(largest) and not is_at_minimum { largest } else { 1.0 },
  }
}

// Returns the region's size after as much of a zoom as is allowed, or none if it's unchanged.
pub fn zoomed_size(framing: Framing, factor: F64) -> Extent? {
  range = zoom_range(framing)
  allowed = factor.clamp(range.smallest, range.largest)
  if zooms_in(allowed) or zooms_out(allowed) { framing.region().size / allowed } else { none }
}

// A crop that's at a limit can miss it by rounding, and that doesn't count as room to zoom.
const factor_slack = 1e-12

fn zooms_in(factor: F64) -> Bool { factor > 1.0 + factor_slack }

fn zooms_out(factor: F64) -> Bool { factor < 1.0 - factor_slack }

// Says that a crop's size `to` has the shape of `from`, and is the very same if the minimum has no
// room.
pub spec fn is_zoom_of(to: Extent, from: Extent, has_room_for_minimum: Bool) -> Bool {
  identical(to, from) or (has_room_for_minimum and has_shape(to, from, 1e-11))
}
