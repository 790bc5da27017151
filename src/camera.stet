// Places the picture on a target, which is the screen or the output. Both go through this one type,
// so that the output is what the frame showed.

import ./geometry { Point, Tilt }
import ./orientation { Orientation }
import ./transform { Transform, mapping }

// Shows the source's point `focus` at the target's point `at`, with each pixel `scale` wide.
pub data Camera { focus: Point, at: Point, scale: F64, tilt: Tilt, orientation: Orientation }

pub fn Camera.from_source(self) -> Transform {
  mapping(@focus, @at, offset => @orientation.apply(@tilt.apply(offset)) * @scale)
}

pub fn Camera.to_source(self) -> Transform {
  mapping(@at, @focus, offset => @offset_in_source(offset))
}

pub fn Camera.point_in_source(self, point: Point) -> Point {
  @focus + @offset_in_source(point - @at)
}

pub fn Camera.offset_in_source(self, offset: Point) -> Point {
  @tilt.undo(@orientation.undo(offset)) / @scale
}
