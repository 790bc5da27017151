// Resizes a region by one of its handles.
//
// The unknown is the growth, which is the change in width and height. Each corner moves in
// proportion to it, and so does a slide once it has begun, so each limit is a straight line among
// the growths. Together they enclose a convex polygon, which always holds the growth of zero.
//
// A handle stops at an edge of the picture that's *ahead* of it, which is the one that a side it
// moves faces most squarely. The region can meet the other edges for two reasons, and each has its
// own way of getting clear.
// - An edge slants across the path of a side that moves. A `Slide` shifts the whole region away
//   from it. The handle and the tilt decide which edge that is, so it's known from the start.
// - Under a ratio, an edge handle also lengthens the opposite side, and either end of that can meet
//   an edge, even in a level picture. Which end is first depends on where the region is, so no
//   `Slide` can be chosen for it. `spread_one_way` holds that end still, and grows from there.

import vectors { vec2 }
import ./allowances { hair }
import ./geometry { Extent, Point, Tilt }
import ./polygon { Limit, nearest_point }
import ./region { Region, corners, share_met }

// A region that's held at `region.point(side)`. The opposite edge or corner stays where it is, but
// for the slide.
pub type Resize { region: Region, side: Point, least: Extent, bounds: Extent, slide: Slide? }

// The picture's edges, each as the way that it faces in the picture's axes.
const edges: [Point; 4] = [vec2(0.0, -1.0), vec2(1.0, 0.0), vec2(0.0, 1.0), vec2(-1.0, 0.0)]

// For each pixel by which the region would cross `edge`, it moves by `step` in its own axes.
data Slide { edge: Point, step: Point }

pub fn Resize.new(region: Region, side: Point, least: Extent, bounds: Extent) -> Resize {
  Resize { region, side, least, bounds, slide: slide_for(side, region.tilt) }
}

// Finds the edge that slants into a handle's way without being ahead of it. There's at most one.
fn slide_for(side: Point, tilt: Tilt) -> Slide? {
  // Here a side has both of the edges in its way ahead of it.
  if tilt.is_diagonal() { return none }

  for edge in edges {
    // In the region's axes, `square` points out through the side that faces this edge most
    // squarely. `slant` runs along that side, in the direction in which the edge closes in on it.
    outward = tilt.apply(edge)
    square = along_nearer_axis(outward)
    slant = outward - square

    is_ahead = square.dot(side) > 0.0
    is_in_the_way = slant.dot(side) > 0.0
    if is_in_the_way and not is_ahead {
      return Slide { edge, step: -square / square.length_squared() }
    }
  }

  none
}

fn along_nearer_axis(direction: Point) -> Point {
  if direction.x.abs() > direction.y.abs() {
    vec2(direction.x, 0.0)
  } else {
    vec2(0.0, direction.y)
  }
}

// These two take the pointer's offset in the region's own axes.
pub fn Resize.freely(self, offset: Point) -> Region {
  wanted = offset * @side
  @grown(if @is_corner() { @nearest_allowed(wanted) } else { @as_far_as_allowed(wanted) })
}

pub fn Resize.in_proportion(self, offset: Point) -> Region {
  // The handle keeps to the line that runs to it from the opposite one.
  line = @region.size * @side
  wanted = @region.size * (offset.dot(line) / line.length_squared())
  allowed = @as_far_as_allowed(wanted)
  region = @grown(allowed)
  if @is_corner() or wanted.x <= allowed.x { return region }
  @spread_one_way(region, wanted - allowed)
}

// An edge spreads evenly both ways until it's blocked. From there it grows as the corner at one of
// its ends would, whichever gets further.
//
// That corner only says which point stays still. The person still holds the edge, which decides
// what's ahead, so the edge's slide is kept. The corner's own could move the opposite side toward
// the handle, and an edge may only slide along that side.
fn Resize.spread_one_way(self, blocked: Region, growth: Extent) -> Region {
  along_edge = vec2(@side.y, @side.x)
  one = Resize { ..self, region: blocked, side: @side + along_edge }.grown_toward(growth)
  other = Resize { ..self, region: blocked, side: @side - along_edge }.grown_toward(growth)
  if one.size.x >= other.size.x { one } else { other }
}

fn Resize.is_corner(self) -> Bool { @side.x != 0.0 and @side.y != 0.0 }

fn Resize.grown(self, growth: Extent) -> Region {
  Region { center, size, tilt } = @region
  var shift = growth * @side / 2
  if @slide is some(slide) {
    shift += slide.step * max(@edge_limit(slide.edge).excess(growth), 0.0)
  }

  Region { center: center + tilt.undo(shift), size: size + growth, tilt }
}

fn Resize.grown_toward(self, wanted: Extent) -> Region { @grown(@as_far_as_allowed(wanted)) }

fn Resize.limits(self) -> List<Limit> {
  above_least = @region.size - @least
  var limits: List<Limit> = [
    @limit(vec2(-1.0, 0.0), above_least.x),
    @limit(vec2(0.0, -1.0), above_least.y),
  ]
  for edge in edges {
    if @slide?.edge != edge { limits.push(@edge_limit(edge)) }
  }

  // An edge that the region slides toward needs room for both the growth and the slide.
  slide = @slide else return limits
  for edge in edges {
    approach = @region.tilt.apply(edge).dot(slide.step)
    if approach > 0.0 {
      limits.push(@edge_limit(edge).plus(@edge_limit(slide.edge), approach))
    }
  }

  limits
}

// Returns the limit that one of `edges` sets if the region doesn't slide.
fn Resize.edge_limit(self, edge: Point) -> Limit {
  outward = @region.tilt.apply(edge)
  on_edge = @bounds * (edge + 1) / 2
  spare = (on_edge - @region.center).dot(edge) - outward.abs().dot(@region.size) / 2.0
  @limit((outward.abs() + outward * @side) / 2, spare)
}

// Rounding can leave a region a hair past a limit, or a hair short of it. Neither counts as room,
// since at a slight angle a hair would let a corner run a long way beside the edge.
fn Resize.limit(self, rate: Point, spare: F64) -> Limit {
  Limit { rate, spare: if spare > hair(@bounds) { spare } else { 0.0 } }
}

// Goes straight toward a growth, and stops at the first limit.
fn Resize.as_far_as_allowed(self, wanted: Extent) -> Extent {
  var share = 1.0
  for limit in @limits() {
    share = min(share, share_met(limit.rate.dot(wanted), limit.spare))
  }

  wanted * share
}

// Taking the nearest growth is what slides a corner along a slanted edge.
fn Resize.nearest_allowed(self, wanted: Extent) -> Extent {
  limits = @limits()
  if limits.all(limit => limit.excess(wanted) <= 0.0) { return wanted }

  var polygon = corners.map(corner => corner * (@bounds.x + @bounds.y))
  for limit in limits { polygon = limit.clip(polygon) }

  // An edge's limits with and without the slide are nearly parallel. If they meet at zero, rounding
  // can move that corner well along them, and a push that grows nothing mustn't end up there.
  is_blocked = polygon.all(corner => corner.dot(wanted) <= hair(@bounds) * wanted.length())
  if is_blocked { vec2(0.0, 0.0) } else { nearest_point(polygon, wanted) }
}
