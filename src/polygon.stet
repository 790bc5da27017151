// Convex polygons, and the straight limits that cut them. A polygon is its corners, in order.

import vectors { vec2 }
import ./geometry { Point }

// Allows the points for which `rate.dot(point) <= spare`.
pub data Limit { rate: Point, spare: F64 }

pub fn Limit.excess(self, point: Point) -> F64 { @rate.dot(point) - @spare }

// Returns the limit whose excess is this one's, plus a share of the other's.
pub fn Limit.plus(self, other: Limit, share: F64) -> Limit {
  Limit { rate: @rate + other.rate * share, spare: @spare + other.spare * share }
}

// Returns the part of a convex polygon that the limit allows.
pub fn Limit.clip(self, polygon: [Point]) -> List<Point> {
  var kept = List<Point>()
  for index, from in polygon {
    to = polygon[(index + 1) % polygon.size]
    (here, there) = (@excess(from), @excess(to))
    if here <= 0.0 { kept.push(from) }
    if (here <= 0.0) != (there <= 0.0) { kept.push(from + (to - from) * (here / (here - there))) }
  }

  kept
}

// Returns the point that's nearest to a target outside the polygon, which has to hold the origin.
pub fn nearest_point(polygon: [Point], target: Point) -> Point {
  var nearest = vec2(0.0, 0.0)
  for index, from in polygon {
    candidate = nearest_on_segment(from, polygon[(index + 1) % polygon.size], target)
    if (candidate - target).length() < (nearest - target).length() { nearest = candidate }
  }

  nearest
}

fn nearest_on_segment(from: Point, to: Point, target: Point) -> Point {
  line = to - from
  if line.length_squared() == 0.0 { return from }
  from + line * ((target - from).dot(line) / line.length_squared()).clamp(0.0, 1.0)
}
