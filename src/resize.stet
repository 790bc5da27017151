// Resizes a region by one of its handles.
//
// The unknown is the growth, which is the change in width and height. Each corner moves in
// proportion to it, so each limit is a straight line among the growths. Together they enclose a
// convex polygon, which always holds the growth of zero.

import vectors { vec2 }
import ./geometry { Extent, Point }
import ./region { Region, corners, share_met }

// A region that's held at `region.point(side)`. The opposite edge or corner stays where it is.
pub data Resize { region: Region, side: Point, least: Extent, bounds: Extent }

// Allows the growths for which `rate.dot(growth) <= spare`.
data Limit { rate: Point, spare: F64 }

// These two take the pointer's offset in the region's own axes.
pub fn Resize.freely(self, offset: Point) -> Region {
  wanted = offset * @side
  @grown(if @is_corner() { @nearest_allowed(wanted) } else { @as_far_as_allowed(wanted) })
}

pub fn Resize.in_proportion(self, offset: Point) -> Region {
  // The handle keeps to the line that runs to it from the opposite one.
  line = @region.size * @side
  wanted = @region.size * (offset.dot(line) / line.length_squared())
  allowed = @as_far_as_allowed(wanted)
  region = @grown(allowed)
  if @is_corner() or wanted.x <= allowed.x { return region }

  // An edge spreads evenly to both sides. When one of them is blocked, it goes on toward the other.
  along_edge = vec2(@side.y, @side.x)
  one = Resize { ..self, region, side: @side + along_edge }.grown_toward(wanted - allowed)
  other = Resize { ..self, region, side: @side - along_edge }.grown_toward(wanted - allowed)
  if one.size.x >= other.size.x { one } else { other }
}

fn Resize.is_corner(self) -> Bool { @side.x != 0.0 and @side.y != 0.0 }

fn Resize.grown(self, growth: Extent) -> Region {
  Region { center, size, tilt } = @region
  Region { center: center + tilt.undo(growth * @side / 2), size: size + growth, tilt }
}

fn Resize.grown_toward(self, wanted: Extent) -> Region { @grown(@as_far_as_allowed(wanted)) }

fn Resize.limits(self) -> List<Limit> {
  above_least = @region.size - @least
  var limits: List<Limit> = [
    @limit(vec2(-1.0, 0.0), above_least.x),
    @limit(vec2(0.0, -1.0), above_least.y),
  ]
  for corner in corners {
    at = @region.point(corner)
    movement = (@side + corner) / 2
    rightward = @region.tilt.apply(vec2(1.0, 0.0)) * movement
    downward = @region.tilt.apply(vec2(0.0, 1.0)) * movement
    limits.extend([@limit(-rightward, at.x), @limit(rightward, @bounds.x - at.x)])
    limits.extend([@limit(-downward, at.y), @limit(downward, @bounds.y - at.y)])
  }

  limits
}

// Rounding can leave a region a hair past a limit, or a hair short of it. Neither counts as room,
// since at a slight angle a hair would let a corner run a long way beside the edge.
fn Resize.limit(self, rate: Point, spare: F64) -> Limit {
  Limit { rate, spare: if spare > @bounds.length() * 1e-14 { spare } else { 0.0 } }
}

// Goes straight toward a growth, and stops at the first limit.
fn Resize.as_far_as_allowed(self, wanted: Extent) -> Extent {
  var share = 1.0
  for limit in @limits() {
    share = min(share, share_met(limit.rate.dot(wanted), limit.spare))
  }

  wanted * share
}

// Taking the nearest growth is what slides a corner along a slanted edge.
fn Resize.nearest_allowed(self, wanted: Extent) -> Extent {
  limits = @limits()
  if limits.all(limit => limit.excess(wanted) <= 0.0) { return wanted }

  var polygon = corners.map(corner => corner * (@bounds.x + @bounds.y))
  for limit in limits { polygon = limit.clip(polygon) }

  var nearest = vec2(0.0, 0.0)
  for index, from in polygon {
    candidate = nearest_on_segment(from, polygon[(index + 1) % polygon.size], wanted)
    if (candidate - wanted).length() < (nearest - wanted).length() { nearest = candidate }
  }

  nearest
}

fn Limit.excess(self, growth: Extent) -> F64 { @rate.dot(growth) - @spare }

// Returns the part of a convex polygon that the limit allows.
fn Limit.clip(self, polygon: [Point]) -> List<Point> {
  var kept = List<Point>()
  for index, from in polygon {
    to = polygon[(index + 1) % polygon.size]
    (here, there) = (@excess(from), @excess(to))
    if here <= 0.0 { kept.push(from) }
    if (here <= 0.0) != (there <= 0.0) { kept.push(from + (to - from) * (here / (here - there))) }
  }

  kept
}

fn nearest_on_segment(from: Point, to: Point, target: Point) -> Point {
  line = to - from
  if line.length_squared() == 0.0 { return from }
  from + line * ((target - from).dot(line) / line.length_squared()).clamp(0.0, 1.0)
}
