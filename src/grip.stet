// What a press takes hold of.

import vectors { vec2 }
import ./geometry { Point }
import ./overlay { Fit, Handle, Overlay }

// A ruler that adds so many degrees for each unit that the pointer goes right or down, and stops at
// `limit` degrees either way.
pub data Dial { degrees_per_x: F64 = 0.25, degrees_per_y: F64 = 0.0, limit: F64 = 45.0 }

// What the pointer has hold of.
pub type Grip = frame | picture | handle(Handle) | dial(Dial)

pub fn grip_at(overlay: Overlay, fit: Fit, pointer: Point, reach: F64) -> Grip {
  // However small the frame is, its middle never resizes it, and no handle hides another.
  claim if overlay.frame.has_area() and identical(pointer, overlay.frame.center()) {
    result is not :handle(_)
  }

  claim every handle: Handle {
    if overlay.frame.is_above_rounding(reach) and identical(pointer, overlay.handle(handle)) {
      result == :handle(handle)
    }
  }

  spec frame = overlay.frame
  prove every handle: Handle {
    if frame.is_above_rounding(reach) and identical(pointer, overlay.handle(handle)) {
      side_within_reach(pointer.x - frame.center().x, frame.width, reach) == handle.side.x
        and side_within_reach(pointer.y - frame.center().y, frame.height, reach) == handle.side.y
    }
  } by {
    if frame.is_above_rounding(reach) {
      drawn_side_is_reached(frame.x, frame.width, handle.side.x, reach)
      drawn_side_is_reached(frame.y, frame.height, handle.side.y, reach)
    }
  }

  offset = pointer - overlay.frame.center()
  across = side_within_reach(offset.x, overlay.frame.width, reach) else return :picture
  down = side_within_reach(offset.y, overlay.frame.height, reach) else return :picture
  side = vec2(across, down)
  if Handle.all.first_where(handle => handle.side == side) is some(handle) {
    return :handle(handle)
  }

  // The view holds one of the two in place, so a drag moves the other.
  match fit {
    :frame => :picture
    :picture => :frame
  }
}

// Takes a press along one axis, as an offset from the frame's middle. Returns -1 or 1 for the side
// that reaches it, 0 if it's between them, and none if it's beyond them.
fn side_within_reach(offset: F64, length: F64, reach: F64) -> F64? {
  past_edge = offset.abs() - length / 2.0
  if past_edge > reach { return none }

  // However small the frame is, the handles leave its middle half free.
  if not (past_edge >= -min(reach, length / 4.0)) { return 0.0 }
  if offset < 0.0 { -1.0 } else { 1.0 }
}

// A press where a side is drawn is within its reach, though that place has been rounded.
proof fn drawn_side_is_reached(start: F64, length: F64, side: F64, reach: F64) {
  require 1e-26 <= length <= 1e26, start.abs() <= 1e26, side == -1.0 or side == 0.0 or side == 1.0
  require min(length, reach) >= 1e-14 * (start.abs() + length)

  spec middle = start + length / 2.0
  spec offset = middle + length * side / 2.0 - middle

  claim side_within_reach(offset, length, reach) == side

  prove (offset - length * side / 2.0).abs() <= 1e-15 * (start.abs() + length)
  spec past_edge = offset.abs() - length / 2.0
  prove past_edge <= 1e-14 * (start.abs() + length)
  if side == 0.0 {
    prove past_edge < -(length / 4.0)
  } else {
    prove past_edge >= -(1e-14 * (start.abs() + length))
    prove past_edge >= -(length / 4.0)
    prove (offset < 0.0) == (side == -1.0)
  }
}
