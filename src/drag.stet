// Turns the movement of one pointer, or of two, into a framing.
//
// Each position is measured from where the drag began. So the result doesn't depend on how many
// events arrive, and a frame that was held back by a limit meets the pointer again on its return.

import vectors { vec2 }
import ./camera { Camera }
import ./framing { Framing, limited_angle }
import ./geometry { PixelSize, Point }
import ./lemmas/zooms
import ./overlay { Fit, Handle, Overlay, pinned_camera }
import ./pinch { Fingers, Gesture, Pinch }
import ./region { Region, has_room }
import ./resize { Resize }
import ./zoom { is_zoom_of, zoomed_size }

// A ruler that adds so many degrees for each unit that the pointer goes right or down, and stops at
// `limit` degrees either way.
pub data Dial { degrees_per_x: F64 = 0.25, degrees_per_y: F64 = 0.0, limit: F64 = 45.0 }

// What the pointer has hold of.
pub type Grip = frame | picture | handle(Handle) | dial(Dial)

// One pointer or two, and where they went down.
pub type Hold = pointer(Grip, Point) | pinch(Pinch)

// `before` and `camera` are as they were when the drag began.
pub data Drag {
  hold: Hold,
  before: Framing,
  camera: Camera,
  // It's a pinch, or took over from one, perhaps by way of other drags.
  has_pinched: Bool,
}

pub fn grip_at(overlay: Overlay, fit: Fit, pointer: Point, reach: F64) -> Grip {
  // However small the frame is, its middle never resizes it, and no handle hides another.
  claim if overlay.frame.has_area() and identical(pointer, overlay.frame.center()) {
    result is not :handle(_)
  }

  claim every handle: Handle {
    if overlay.frame.is_above_rounding(reach) and identical(pointer, overlay.handle(handle)) {
      result == :handle(handle)
    }
  }

  spec frame = overlay.frame
  prove every handle: Handle {
    if frame.is_above_rounding(reach) and identical(pointer, overlay.handle(handle)) {
      side_within_reach(pointer.x - frame.center().x, frame.width, reach) == handle.side.x
        and side_within_reach(pointer.y - frame.center().y, frame.height, reach) == handle.side.y
    }
  } by {
    if frame.is_above_rounding(reach) {
      drawn_side_is_reached(frame.x, frame.width, handle.side.x, reach)
      drawn_side_is_reached(frame.y, frame.height, handle.side.y, reach)
    }
  }

  offset = pointer - overlay.frame.center()
  across = side_within_reach(offset.x, overlay.frame.width, reach) else return :picture
  down = side_within_reach(offset.y, overlay.frame.height, reach) else return :picture
  side = vec2(across, down)
  if Handle.all.first_where(handle => handle.side == side) is some(handle) {
    return :handle(handle)
  }

  // The view holds one of the two in place, so a drag moves the other.
  match fit {
    :frame => :picture
    :picture => :frame
  }
}

// Takes a press along one axis, as an offset from the frame's middle. Returns -1 or 1 for the side
// that reaches it, 0 if it's between them, and none if it's beyond them.
fn side_within_reach(offset: F64, length: F64, reach: F64) -> F64? {
  past_edge = offset.abs() - length / 2.0
  if past_edge > reach { return none }

  // However small the frame is, the handles leave its middle half free.
  if not (past_edge >= -min(reach, length / 4.0)) { return 0.0 }
  if offset < 0.0 { -1.0 } else { 1.0 }
}

// Says that nothing has changed since the drag began, but for what its grip moves.
pub spec fn Drag.leads_to(self, now: Framing) -> Bool {
  @before.is_turned_like(@camera) and @only_changes_its_part(now)
}

spec fn Drag.only_changes_its_part(self, now: Framing) -> Bool {
  Framing { intended_center, intended_size, tilt_degrees, .. } = now
  match @hold {
    :pointer(:frame | :picture, _) => identical(now, Framing { ..@before, intended_center })
    :pointer(:handle(_), _) => identical(now, Framing { ..@before, intended_center, intended_size })
    :pointer(:dial(_), _) => identical(now, Framing { ..@before, tilt_degrees })
    :pinch(pinch) if pinch.twist is none => now.is_same_but_for_intent(@before)
    :pinch(_) => identical(now, Framing { ..@before, intended_center, intended_size, tilt_degrees })
  }
}

pub spec fn Drag.is_pinch_without_twist(self) -> Bool {
  @hold is :pinch(pinch) and pinch.twist is none
}

// Returns none for a pinch.
pub fn Drag.framing_at(self, pointer: Point) -> Framing? {
  claim if result is some(now) { @only_changes_its_part(now) }

  :pointer(grip, start) = @hold else return none
  offset = pointer - start
  match grip {
    :frame => moved(@before, @camera.offset_in_source(offset))
    :picture => moved(@before, -@camera.offset_in_source(offset))
    :handle(handle) => resized(@before, handle, offset / @camera.scale)
    :dial(dial) => dialed(@before, dial, offset)
  }
}

// Returns none unless this is a pinch.
pub fn Drag.framing_under(self, fingers: Fingers) -> Framing? {
  claim if result is some(now) { @only_changes_its_part(now) }
  claim if @is_pinch_without_twist() {
    result is some(now)
      and is_zoom_of(now.crop_size(), @before.crop_size(), @before.has_room_for_minimum())
  }

  :pinch(pinch) = @hold else return none

  // This is exact, however coarsely the screen's coordinates round.
  if fingers == pinch.start { return @before }
  pinched(@before, @camera, pinch.gesture(fingers, @before.angle()))
}

// Returns the camera that keeps what isn't being dragged still, or none if the usual one will do.
pub fn Drag.steady_camera(self, now: Framing) -> Camera? {
  match @hold {
    :pointer(:frame | :handle(_), _) => @camera
    :pointer(:picture, _) => Camera {
      ..@camera,
      focus: @camera.focus + (now.region().center - @before.region().center),
    }
    // After a pinch, fitting the view again would be a jump.
    :pointer(:dial(_), _) if not @has_pinched => none
    :pointer(:dial(_), _) | :pinch(_) => pinned_camera(@camera, @before, now)
  }
}

// The intended size is left alone, since the person didn't choose any zoom that the dial caused.
fn moved(framing: Framing, offset: Point) -> Framing {
  before = framing.region()
  center = center_after_move(before, offset, framing.picture)
  if is_only_rounding(center - before.center, framing) { return framing }
  Framing { ..framing, intended_center: center }
}

fn center_after_move(region: Region, offset: Point, picture: PixelSize) -> Point {
  Region { ..region, center: region.center + offset }.slid_inside(picture.extent()).center
}

// Applies a gesture to a framing that's shown by `camera`.
pub fn pinched(before: Framing, camera: Camera, gesture: Gesture) -> Framing {
  claim if gesture.angle is none {
    result.is_same_but_for_intent(before)
      and is_zoom_of(result.crop_size(), before.crop_size(), before.has_room_for_minimum())
  } by {
    if gesture.angle is none { zooms.zooming_keeps_shape(before, gesture.factor, result) }
  }

  size = zoomed_size(before, gesture.factor)
  var framing = Framing { ..before, intended_size: size else before.intended_size }
  if gesture.angle is some(degrees) { framing.set_angle(degrees) }

  held = camera.point_in_source(gesture.from)
  offset = held - pinned_camera(camera, before, framing).point_in_source(gesture.to)
  if size is none { return moved(framing, offset) }
  center = center_after_move(framing.region(), offset, framing.picture)
  Framing { ..framing, intended_center: center }
}

fn resized(framing: Framing, handle: Handle, offset: Point) -> Framing {
  before = framing.region()
  (least, bounds) = (framing.least(), framing.picture.extent())

  // A frame that's short of the minimum already has the one size that comes nearest to it.
  if not has_room(least, before.tilt, bounds) { return framing }

  side = framing.orientation.undo(handle.side)
  pull = framing.orientation.undo(offset)
  resize = Resize(before, side, least, bounds)
  after = if framing.aspect is :free { resize.freely(pull) } else { resize.in_proportion(pull) }
  if is_only_rounding(after.size - before.size, framing) { return framing }
  Framing { ..framing, intended_center: after.center, intended_size: after.size }
}

// A push against a limit changes nothing that shows, so it mustn't replace the intent.
fn is_only_rounding(change: Point, framing: Framing) -> Bool {
  change.length() <= framing.picture.extent().length() * 1e-12
}

fn dialed(take framing: Framing, dial: Dial, offset: Point) -> Framing {
  before = framing.angle()
  wanted = before + offset.x * dial.degrees_per_x + offset.y * dial.degrees_per_y
  framing.set_angle(limited_angle(before, wanted, dial.limit))
  framing
}

proof fn drawn_side_is_reached(start: F64, length: F64, side: F64, reach: F64) {
  require 1e-26 <= length <= 1e26, start.abs() <= 1e26, side == -1.0 or side == 0.0 or side == 1.0
  require min(length, reach) >= 1e-14 * (start.abs() + length)

  spec middle = start + length / 2.0
  spec offset = middle + length * side / 2.0 - middle

  claim side_within_reach(offset, length, reach) == side

  prove (offset - length * side / 2.0).abs() <= 1e-15 * (start.abs() + length)
  spec past_edge = offset.abs() - length / 2.0
  prove past_edge <= 1e-14 * (start.abs() + length)
  if side == 0.0 {
    prove past_edge < -(length / 4.0)
  } else {
    prove past_edge >= -(1e-14 * (start.abs() + length))
    prove past_edge >= -(length / 4.0)
    prove (offset < 0.0) == (side == -1.0)
  }
}
