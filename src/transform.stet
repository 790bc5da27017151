// Maps between the source picture, the output and the screen.

import vectors { vec2 }
import ./geometry { Point }

// An affine map. The fields are in the order of a canvas's `setTransform` and SVG's `matrix`.
pub data Transform { a: F64, b: F64, c: F64, d: F64, e: F64, f: F64 }

pub fn Transform.apply(self, point: Point) -> Point {
  vec2(@a * point.x + @c * point.y + @e, @b * point.x + @d * point.y + @f)
}

// Returns the map that takes `from` to `to`, and changes each offset from it as `linear` does.
pub fn mapping(from: Point, to: Point, linear: fn(Point) -> Point) -> Transform {
  across = linear(vec2(1.0, 0.0))
  down = linear(vec2(0.0, 1.0))
  origin = to - (across * from.x + down * from.y)
  Transform { a: across.x, b: across.y, c: down.x, d: down.y, e: origin.x, f: origin.y }
}
