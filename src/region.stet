// Fits a tilted rectangle inside the picture.
//
// On screen the frame is upright and the picture is tilted. Here it's the other way around, which
// makes the limits simple: a rectangle is inside the picture exactly when the upright box around it
// is. The picture runs from (0, 0) to `bounds`.

import vectors { vec2 }
import ./geometry { Extent, Point, Tilt }
import ./rounding { point_is_in_span, zoom_divides_span }

// A part of the picture, in its pixels. It's upright once the picture has been rotated by `tilt`.
pub data Region { center: Point, size: Extent, tilt: Tilt }

// The corners, clockwise from the top left, as arguments for `Region.point`.
pub const corners: [Point; 4] = [vec2(-1.0, -1.0), vec2(1.0, -1.0), vec2(1.0, 1.0), vec2(-1.0, 1.0)]

// Finds a point of the region in the picture. Each part of `side` runs from -1 to 1 across it.
pub fn Region.point(self, side: Point) -> Point { @center + @tilt.undo(@size * side / 2) }

// Returns the region inside the picture that's most like this one. It only shrinks if sliding isn't
// enough, and only goes below `least` if that fits nowhere.
pub fn Region.fitted(self, least: Extent, bounds: Extent) -> Region {
  claim result.is_inside(bounds)
  claim if covers(@size, least) and has_room(@size, @tilt, bounds) { result.size == @size }
  claim if covers(shrunk_to_fit(@size, @tilt, bounds), least) {
    result.size == @size or is_tight(result.size, @tilt, bounds)
  }

  size = shrunk_to_fit(shape_to_fit(@size, least, @tilt, bounds), @tilt, bounds)
  Region { ..self, size }.slid_inside(bounds)
}

// Moves a region that's small enough to the nearest place inside the picture. On screen, that
// slides it along the slanted edges.
pub fn Region.slid_inside(self, bounds: Extent) -> Region {
  require is_in_range(@size, bounds), not @center.x.is_nan(), not @center.y.is_nan()

  claim if nearly_has_room(@size, @tilt, bounds) { result.is_inside(bounds) }

  margin = @tilt.span(@size) / 2
  x = @center.x.clamp(margin.x, bounds.x - margin.x)
  y = @center.y.clamp(margin.y, bounds.y - margin.y)
  slid = Region { ..self, center: vec2(x, y) }
  prove every side: Point {
    if nearly_has_room(@size, @tilt, bounds) { slid.keeps_inside(side, bounds) }
  } by {
    if nearly_has_room(@size, @tilt, bounds) and -1.0 <= side.x <= 1.0 and -1.0 <= side.y <= 1.0 {
      point_is_in_span(@size.x, @size.y, @tilt.cos, @tilt.sin, bounds.x, x, side.x, side.y)
      point_is_in_span(@size.y, @size.x, @tilt.cos, @tilt.sin, bounds.y, y, side.y, side.x)
    }
  }

  slid
}

// Returns how many degrees a rectangle can tilt either way before it first runs out of room. That's
// 180 if it never does.
pub fn widest_tilt(size: Extent, bounds: Extent) -> F64 {
  min(tilt_that_spans(size.x, size.y, bounds.x), tilt_that_spans(size.y, size.x, bounds.y))
}

// Solves `along * cos + across * sin == room` for the smallest angle.
fn tilt_that_spans(along: F64, across: F64, room: F64) -> F64 {
  diagonal = along.hypot(across)
  if along >= room { return 0.0 }
  if diagonal <= room { return 180.0 }
  ((room / diagonal).asin() - along.atan2(across)).to_degrees()
}

pub fn has_room(size: Extent, tilt: Tilt, bounds: Extent) -> Bool {
  span = tilt.span(size)
  span.x <= bounds.x and span.y <= bounds.y
}

fn covers(size: Extent, other: Extent) -> Bool { size.x >= other.x and size.y >= other.y }

fn shrunk_to_fit(size: Extent, tilt: Tilt, bounds: Extent) -> Extent {
  require is_in_range(size, bounds)

  claim is_in_range(result, bounds)
  claim nearly_has_room(result, tilt, bounds)
  claim if has_room(size, tilt, bounds) {
    identical(result, size)
  } else {
    is_tight(result, tilt, bounds)
  }

  if has_room(size, tilt, bounds) { return size }
  span = tilt.span(size)
  zoom = max(span.x / bounds.x, span.y / bounds.y)
  proof zoom_divides_span(size.x, size.y, tilt.cos, tilt.sin, bounds.x, zoom)
  proof zoom_divides_span(size.y, size.x, tilt.cos, tilt.sin, bounds.y, zoom)
  size / zoom
}

// Returns `wanted`, unless shrinking it would take a side below `least`. That side then stays at
// its minimum, and the other one gives way.
fn shape_to_fit(wanted: Extent, least: Extent, tilt: Tilt, bounds: Extent) -> Extent {
  shrunk = shrunk_to_fit(wanted, tilt, bounds)
  if covers(shrunk, least) { return wanted }
  if not has_room(least, tilt, bounds) { return least }

  extra = shrunk.max(least) - least
  needed = tilt.span(extra)
  spare = bounds - tilt.span(least)
  least + extra * min(share_met(needed.x, spare.x), share_met(needed.y, spare.y))
}

// Returns how much of a need can be met, from 0 to 1. `spare` mustn't be negative.
pub fn share_met(needed: F64, spare: F64) -> F64 {
  if needed > spare { spare / needed } else { 1.0 }
}

// Says that no point is outside the picture by more than a trillionth of the picture's side.
pub spec fn Region.is_inside(self, bounds: Extent) -> Bool {
  every side: Point { @keeps_inside(side, bounds) }
}

spec fn Region.keeps_inside(self, side: Point, bounds: Extent) -> Bool {
  if -1.0 <= side.x <= 1.0 and -1.0 <= side.y <= 1.0 {
    is_within(@point(side), bounds)
  } else {
    true
  }
}

spec fn is_within(point: Point, bounds: Extent) -> Bool {
  -1e-12 * bounds.x <= point.x <= bounds.x + 1e-12 * bounds.x
    and -1e-12 * bounds.y <= point.y <= bounds.y + 1e-12 * bounds.y
}

spec fn nearly_has_room(size: Extent, tilt: Tilt, bounds: Extent) -> Bool {
  span = tilt.span(size)
  span.x <= bounds.x + 1e-14 * bounds.x and span.y <= bounds.y + 1e-14 * bounds.y
}

// Says that a rectangle reaches from one edge of the picture to the opposite one, within rounding.
spec fn is_tight(size: Extent, tilt: Tilt, bounds: Extent) -> Bool {
  span = tilt.span(size)
  span.x >= bounds.x - 1e-12 * bounds.x or span.y >= bounds.y - 1e-12 * bounds.y
}

// The proofs about rounding need ranges. The checks on input keep all sizes far inside these.
fn is_in_range(size: Extent, bounds: Extent) -> Bool {
  0.0 <= size.x <= 1e25
    and 0.0 <= size.y <= 1e25
    and 1.0 <= bounds.x <= 1e10
    and 1.0 <= bounds.y <= 1e10
}
