// Fits a tilted rectangle inside the picture.
//
// On screen the frame is upright and the picture is tilted. Here it's the other way around, which
// makes the limits simple: a rectangle is inside the picture exactly when the upright box around it
// is. The picture runs from (0, 0) to `bounds`.

import vectors { vec2 }
import ./geometry { Extent, Point, Tilt }
import ./lemmas/coverage
import ./lemmas/fitting
import ./lemmas/spans { is_on_the_way, sign_of }
import ./sizes {
  is_ordinary, is_scaled_down, is_tight, keeps_shape, nearly_covers, nearly_has_room,
}

// A part of the picture, in its pixels. It's upright once the picture has been rotated by `tilt`.
pub data Region { center: Point, size: Extent, tilt: Tilt }

// The corners, clockwise from the top left, as arguments for `Region.point`.
pub const corners: [Point; 4] = [vec2(-1.0, -1.0), vec2(1.0, -1.0), vec2(1.0, 1.0), vec2(-1.0, 1.0)]

// Finds a point of the region in the picture. Each part of `side` runs from -1 to 1 across it.
pub fn Region.point(self, side: Point) -> Point { @center + @tilt.undo(@size * side / 2) }

// Returns the region inside the picture that's most like this one. It only shrinks if sliding isn't
// enough, and only goes below `least` if that fits nowhere.
pub fn Region.fitted(self, least: Extent, bounds: Extent) -> Region {
  require is_in_range(@size, bounds), covers(@size, least), covers(least, vec2(1.0, 1.0))

  claim result.is_inside(bounds) and is_ordinary(result.size) and identical(result.tilt, @tilt)
  claim zooms_as_needed(result.size, @size, @tilt, bounds)
  claim keeps_shape(result.size, @size, least, 1e-13)
  claim keeps_minimum(result.size, least, @tilt, bounds)
  claim result.size == @size or result.is_largest(bounds)
  claim result.is_nearest(@center, bounds)
  claim nearly_has_room(result.size, @tilt, bounds)
  claim if only_needs_scaling(@size, least, @tilt, bounds) { is_scaled_down(result.size, @size) }

  shape = shape_to_fit(@size, least, @tilt, bounds)
  size = shrunk_to_fit(shape, @tilt, bounds)
  proof fitting.scaling_keeps_shape(size, shape, @size, least)
  proof coverage.shrunk_covers_smaller(@size, shape, size)
  proof coverage.shrunk_covers_smaller(size, shape, least)
  proof spans.tight_with_more_slack(size, @tilt, bounds)
  prove if not has_room(@size, @tilt, bounds) { is_tight(size, @tilt, bounds, 1e-12) } by {
    cases has_room(shape, @tilt, bounds)
  }

  prove zooms_as_needed(size, @size, @tilt, bounds)
  prove if nearly_has_room(shape, @tilt, bounds) { nearly_covers(size, least, 1e-13) }
  prove if covers(size, least) { nearly_covers(size, least, 1e-13) }
  prove if identical(shape, least) { is_scaled_down(size, least) }
  prove keeps_minimum(size, least, @tilt, bounds)
  fitted = Region { ..self, size }.slid_inside(bounds)
  proof tight_is_largest(fitted, bounds)
  fitted
}

// Moves a region that's small enough to the nearest place inside the picture. On screen, that
// slides it along the slanted edges.
pub fn Region.slid_inside(self, bounds: Extent) -> Region {
  require is_in_range(@size, bounds), not @center.x.is_nan(), not @center.y.is_nan()

  claim identical(result.size, @size) and identical(result.tilt, @tilt)
  claim if nearly_has_room(@size, @tilt, bounds) { result.is_inside(bounds) }
  claim result.is_nearest(@center, bounds)

  margin = @tilt.span(@size) / 2
  x = @center.x.clamp(margin.x, bounds.x - margin.x)
  y = @center.y.clamp(margin.y, bounds.y - margin.y)
  slid = Region { ..self, center: vec2(x, y) }
  prove every side: Point {
    if nearly_has_room(@size, @tilt, bounds) { slid.keeps_inside(side, bounds) }
  } by {
    if nearly_has_room(@size, @tilt, bounds) and -1.0 <= side.x <= 1.0 and -1.0 <= side.y <= 1.0 {
      spans.point_is_in_span(@size.x, @size.y, @tilt.cos, @tilt.sin, bounds.x, x, side.x, side.y)
      spans.point_is_in_span(@size.y, @size.x, @tilt.cos, @tilt.sin, bounds.y, y, side.y, side.x)
    }
  }

  prove every center: Point { slid.is_nearer(center, @center, bounds) } by {
    if Region { ..slid, center }.is_inside(bounds) {
      inside_needs_span(Region { ..slid, center }, bounds)
      spans.clamp_is_nearest(@center.x, margin.x, bounds.x, center.x)
      spans.clamp_is_nearest(@center.y, margin.y, bounds.y, center.y)
    }
  }

  slid
}

// Returns how many degrees a rectangle can tilt either way before it first runs out of room. That's
// 180 if it never does.
pub fn widest_tilt(size: Extent, bounds: Extent) -> F64 {
  min(tilt_that_spans(size.x, size.y, bounds.x), tilt_that_spans(size.y, size.x, bounds.y))
}

// Solves `along * cos + across * sin == room` for the smallest angle.
fn tilt_that_spans(along: F64, across: F64, room: F64) -> F64 {
  diagonal = along.hypot(across)
  if along >= room { return 0.0 }
  if diagonal <= room { return 180.0 }

  // With only a hair to spare, the two angles may round the wrong way around.
  max((room / diagonal).asin() - along.atan2(across), 0.0).to_degrees()
}

pub fn has_room(size: Extent, tilt: Tilt, bounds: Extent) -> Bool {
  span = tilt.span(size)
  span.x <= bounds.x and span.y <= bounds.y
}

fn covers(size: Extent, other: Extent) -> Bool { size.x >= other.x and size.y >= other.y }

fn shrunk_to_fit(size: Extent, tilt: Tilt, bounds: Extent) -> Extent {
  require is_in_range(size, bounds)

  claim is_in_range(result, bounds)
  claim nearly_has_room(result, tilt, bounds)
  claim if covers(size, vec2(1.0, 1.0)) { is_scaled_down(result, size) }
  claim if covers(size, vec2(1.0, 1.0)) and nearly_has_room(size, tilt, bounds) {
    nearly_covers(result, size, 3e-14)
  }

  claim if has_room(size, tilt, bounds) {
    identical(result, size)
  } else {
    is_tight(result, tilt, bounds, 1e-14)
  }

  if has_room(size, tilt, bounds) { return size }
  span = tilt.span(size)
  zoom = max(span.x / bounds.x, span.y / bounds.y)
  prove 1.0 <= zoom <= 1e26
  proof spans.zoom_divides_span(size.x, size.y, tilt.cos, tilt.sin, bounds.x, zoom)
  proof spans.zoom_divides_span(size.y, size.x, tilt.cos, tilt.sin, bounds.y, zoom)
  size / zoom
}

// Returns `wanted`, unless shrinking it would take a side below `least`. That side then stays at
// its minimum, and the other one gives way.
fn shape_to_fit(wanted: Extent, least: Extent, tilt: Tilt, bounds: Extent) -> Extent {
  proved require covers(wanted, least), covers(least, vec2(1.0, 1.0))

  claim covers(result, least) and nearly_covers(wanted, result, 3e-14)
  claim keeps_shape(result, wanted, least, 1e-14)
  claim if only_needs_scaling(wanted, least, tilt, bounds) { identical(result, wanted) }
  claim (identical(result, wanted) and covers(shrunk_to_fit(wanted, tilt, bounds), least))
    or nearly_has_room(result, tilt, bounds)
    or (identical(result, least) and not has_room(least, tilt, bounds))
  claim if has_room(wanted, tilt, bounds) {
    identical(result, wanted)
  } else {
    is_tight(result, tilt, bounds, 1e-13)
  }

  shrunk = shrunk_to_fit(wanted, tilt, bounds)
  prove if only_needs_scaling(wanted, least, tilt, bounds) { covers(shrunk, least) }
  if covers(shrunk, least) { return wanted }
  if not has_room(least, tilt, bounds) { return least }

  grown = grown_to_fit(least, shrunk.max(least), tilt, bounds)
  proof spans.larger_is_tight(grown, shrunk, tilt, bounds)
  proof coverage.larger_covers_too(wanted, shrunk.max(least), grown)
  proof coverage.grown_covers_smaller(grown, shrunk.max(least), shrunk)
  proof spans.tight_with_more_slack(grown, tilt, bounds)
  prove is_tight(shrunk, tilt, bounds, 1e-14)
  prove nearly_covers(grown, shrunk, 3e-14) or is_tight(grown, tilt, bounds, 1e-14)
  prove is_tight(grown, tilt, bounds, 1e-13)
  proof fitting.giving_way_keeps_shape(grown, shrunk, wanted, least)
  grown
}

// Goes straight from `least` toward `most`, as far as there's room.
fn grown_to_fit(least: Extent, most: Extent, tilt: Tilt, bounds: Extent) -> Extent {
  proved require is_in_range(most, bounds), covers(most, least), covers(least, vec2(1.0, 1.0))
  proved require has_room(least, tilt, bounds)

  claim covers(result, least) and nearly_covers(most, result, 1e-15)
  claim nearly_has_room(result, tilt, bounds)
  claim nearly_covers(result, most, 1e-15) or is_tight(result, tilt, bounds, 1e-14)

  extra = most - least
  needed = tilt.span(extra)
  spare = bounds - tilt.span(least)
  share = min(share_met(needed.x, spare.x), share_met(needed.y, spare.y))
  prove 0.0 <= extra.x <= 1e25 and 0.0 <= extra.y <= 1e25
  prove 0.0 <= needed.x <= 1e26 and 0.0 <= needed.y <= 1e26
  prove 0.0 <= spare.x <= 1e10 and 0.0 <= spare.y <= 1e10
  prove 0.0 <= share <= 1.0
  prove share * needed.x <= spare.x + 1e-15 * spare.x + 1e-20
  prove share * needed.y <= spare.y + 1e-15 * spare.y + 1e-20
  proof spans.share_of_way(least.x, most.x, share)
  proof spans.share_of_way(least.y, most.y, share)
  proof spans.share_fills_room(
    least.x, least.y, extra.x, extra.y, tilt.cos, tilt.sin, bounds.x, share,
  )
  proof spans.share_fills_room(
    least.y, least.x, extra.y, extra.x, tilt.cos, tilt.sin, bounds.y, share,
  )
  least + extra * share
}

// Returns how much of a need can be met, from 0 to 1. `spare` mustn't be negative.
pub fn share_met(needed: F64, spare: F64) -> F64 {
  claim if 0.0 <= needed <= 1e26 and 0.0 <= spare <= 1e10 {
    0.0 <= result <= 1.0
      and result * needed <= spare + 1e-15 * spare + 1e-20
      and (result == 1.0 or result * needed >= spare - 1e-15 * spare - 1e-20)
  }

  if needed > spare { spare / needed } else { 1.0 }
}

// Says that the size is the wanted one if that has room, and otherwise has no room to grow.
pub spec fn zooms_as_needed(size: Extent, wanted: Extent, tilt: Tilt, bounds: Extent) -> Bool {
  if has_room(wanted, tilt, bounds) {
    size == wanted
  } else {
    nearly_covers(wanted, size, 1e-13) and is_tight(size, tilt, bounds, 1e-12)
  }
}

// Says that the size is only short of the minimum if that has no room, and then has its shape.
pub spec fn keeps_minimum(size: Extent, least: Extent, tilt: Tilt, bounds: Extent) -> Bool {
  nearly_covers(size, least, 1e-13)
    or (not has_room(least, tilt, bounds) and is_scaled_down(size, least))
}

// Says that a size fits but for rounding, and that mending that can't take it below `least`.
pub spec fn only_needs_scaling(size: Extent, least: Extent, tilt: Tilt, bounds: Extent) -> Bool {
  nearly_has_room(size, tilt, bounds) and covers(size, least + least * 1e-13)
}

// The next two use no formula for how far a rectangle reaches. This one says that no region that's
// wider and higher, by a ten-billionth, is inside the picture anywhere.
pub spec fn Region.is_largest(self, bounds: Extent) -> Bool {
  every center: Point, size: Extent {
    if is_in_range(size, bounds) and covers(size, @size + @size * 1e-10) {
      not Region { center, size, tilt: @tilt }.is_inside(bounds)
    }
  }
}

// Says that no other place inside the picture is nearer to `wanted`, along either of its axes.
pub spec fn Region.is_nearest(self, wanted: Point, bounds: Extent) -> Bool {
  every center: Point { @is_nearer(center, wanted, bounds) }
}

spec fn Region.is_nearer(self, center: Point, wanted: Point, bounds: Extent) -> Bool {
  if Region { ..self, center }.is_inside(bounds) {
    is_on_the_way(@center.x, wanted.x, center.x, 1e-11 * bounds.x)
      and is_on_the_way(@center.y, wanted.y, center.y, 1e-11 * bounds.y)
  } else {
    true
  }
}

// Says that no point is outside the picture by more than a trillionth of the picture's side.
pub spec fn Region.is_inside(self, bounds: Extent) -> Bool {
  every side: Point { @keeps_inside(side, bounds) }
}

spec fn Region.keeps_inside(self, side: Point, bounds: Extent) -> Bool {
  if -1.0 <= side.x <= 1.0 and -1.0 <= side.y <= 1.0 {
    is_within(@point(side), bounds)
  } else {
    true
  }
}

spec fn is_within(point: Point, bounds: Extent) -> Bool {
  -1e-12 * bounds.x <= point.x <= bounds.x + 1e-12 * bounds.x
    and -1e-12 * bounds.y <= point.y <= bounds.y + 1e-12 * bounds.y
}

// The proofs about rounding need ranges. The checks on input keep all sizes far inside these.
fn is_in_range(size: Extent, bounds: Extent) -> Bool {
  0.0 <= size.x <= 1e25
    and 0.0 <= size.y <= 1e25
    and 1.0 <= bounds.x <= 1e10
    and 1.0 <= bounds.y <= 1e10
}

// One of the corners reaches as far as `Tilt.span` says, in each direction.
pub proof fn inside_needs_span(region: Region, bounds: Extent) {
  require is_in_range(region.size, bounds)

  spec center = region.center
  spec margin = region.tilt.span(region.size) / 2

  claim if region.is_inside(bounds) {
    spans.has_margin(center.x, margin.x, bounds.x)
      and spans.has_margin(center.y, margin.y, bounds.y)
  }

  if region.is_inside(bounds) {
    Region { size, tilt, .. } = region
    right = vec2(sign_of(tilt.cos), sign_of(tilt.sin))
    down = vec2(-sign_of(tilt.sin), sign_of(tilt.cos))
    prove region.keeps_inside(right, bounds) and region.keeps_inside(-right, bounds)
    prove region.keeps_inside(down, bounds) and region.keeps_inside(-down, bounds)
    spans.corners_are_ends(size, tilt)

    // The two corners that reach furthest in x leave half the span on each side of the center.
    spans.ends_need_margin(
      tilt.undo(size * right / 2).x,
      tilt.undo(size * -right / 2).x,
      tilt.span(size).x,
      bounds.x,
      center.x,
    )

    // And for y.
    spans.ends_need_margin(
      tilt.undo(size * down / 2).y,
      tilt.undo(size * -down / 2).y,
      tilt.span(size).y,
      bounds.y,
      center.y,
    )
  }
}

proof fn tight_is_largest(region: Region, bounds: Extent) {
  require is_in_range(region.size, bounds), is_ordinary(region.size)

  claim if is_tight(region.size, region.tilt, bounds, 1e-12) { region.is_largest(bounds) }

  if is_tight(region.size, region.tilt, bounds, 1e-12) {
    prove every center: Point, size: Extent {
      if is_in_range(size, bounds) and covers(size, region.size + region.size * 1e-10) {
        not Region { center, size, tilt: region.tilt }.is_inside(bounds)
      }
    } by {
      if is_in_range(size, bounds) and covers(size, region.size + region.size * 1e-10) {
        tilt = region.tilt
        inside_needs_span(Region { center, size, tilt }, bounds)
        spans.larger_has_no_margin(
          region.size.x, region.size.y, size.x, size.y, tilt.cos, tilt.sin, bounds.x, center.x,
        )
        spans.larger_has_no_margin(
          region.size.y, region.size.x, size.y, size.x, tilt.cos, tilt.sin, bounds.y, center.y,
        )
      }
    }
  }
}
