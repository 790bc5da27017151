// Turns a pointer's movement into a framing.
//
// Each position is measured from where the drag began. So the result doesn't depend on how many
// events arrive, and a frame that was held back by a limit meets the pointer again on its return.

import ./camera { Camera }
import ./framing { Framing }
import ./geometry { Point }
import ./input { largest }
import ./overlay { Fit, Handle, Overlay }
import ./region { Region, has_room }
import ./resize { Resize }

// A ruler that adds so many degrees for each unit that the pointer goes right or down, and stops at
// `limit` degrees either way.
pub data Dial { degrees_per_x: F64 = 0.25, degrees_per_y: F64 = 0.0, limit: F64 = 45.0 }

// What the pointer has hold of.
pub type Grip = frame | picture | handle(Handle) | dial(Dial)

// `start`, `before` and `camera` are as they were when the drag began.
pub data Drag { grip: Grip, start: Point, before: Framing, camera: Camera }

pub fn grip_at(overlay: Overlay, fit: Fit, pointer: Point, reach: F64) -> Grip {
  // However small the frame is, its middle never resizes it, and no handle hides another.
  claim if overlay.frame.has_area() and identical(pointer, overlay.frame.center()) {
    result is not :handle(_)
  }

  claim every handle: Handle {
    if overlay.frame.is_above_rounding(reach) and identical(pointer, overlay.handle(handle)) {
      result == :handle(handle)
    }
  }

  offset = pointer - overlay.frame.center()
  past_edge = offset.abs() - overlay.frame.size() / 2
  if past_edge.x > reach or past_edge.y > reach { return :picture }

  side =
    offset.map(x => F64(1.0).copysign(x)) * past_edge.map(x => if x >= -reach { 1.0 } else { 0.0 })
  if Handle.all.first_where(handle => handle.side == side) is some(handle) {
    return :handle(handle)
  }

  // The view holds one of the two in place, so a drag moves the other.
  match fit {
    :frame => :picture
    :picture => :frame
  }
}

// Says that nothing has changed since the drag began, but for what its grip moves.
pub spec fn Drag.leads_to(self, now: Framing) -> Bool {
  @before.is_turned_like(@camera) and @only_changes_its_part(now)
}

spec fn Drag.only_changes_its_part(self, now: Framing) -> Bool {
  Framing { intended_center, intended_size, tilt_degrees, .. } = now
  match @grip {
    :frame | :picture => identical(now, Framing { ..@before, intended_center })
    :handle(_) => identical(now, Framing { ..@before, intended_center, intended_size })
    :dial(_) => identical(now, Framing { ..@before, tilt_degrees })
  }
}

pub fn Drag.framing_at(self, pointer: Point) -> Framing {
  claim @only_changes_its_part(result)

  offset = pointer - @start
  match @grip {
    :frame => moved(@before, @camera.offset_in_source(offset))
    :picture => moved(@before, -@camera.offset_in_source(offset))
    :handle(handle) => resized(@before, handle, offset / @camera.scale)
    :dial(dial) => dialed(@before, dial, offset)
  }
}

// Returns the camera that keeps what isn't being dragged still, or none if the usual one will do.
pub fn Drag.steady_camera(self, now: Framing) -> Camera? {
  match @grip {
    :frame | :handle(_) => @camera
    :picture => Camera {
      ..@camera,
      focus: @camera.focus + (now.region().center - @before.region().center),
    }
    :dial(_) => none
  }
}

// The intended size is left alone, since the person didn't choose any zoom that the dial caused.
fn moved(framing: Framing, offset: Point) -> Framing {
  before = framing.region()
  center =
    Region { ..before, center: before.center + offset }.slid_inside(framing.picture.extent()).center
  if is_only_rounding(center - before.center, framing) { return framing }
  Framing { ..framing, intended_center: center }
}

fn resized(framing: Framing, handle: Handle, offset: Point) -> Framing {
  before = framing.region()
  (least, bounds) = (framing.least(), framing.picture.extent())

  // A frame that's short of the minimum already has the one size that comes nearest to it.
  if not has_room(least, before.tilt, bounds) { return framing }

  side = framing.orientation.undo(handle.side)
  pull = framing.orientation.undo(offset)
  resize = Resize { region: before, side, least, bounds }
  after = if framing.aspect is :free { resize.freely(pull) } else { resize.in_proportion(pull) }
  if is_only_rounding(after.size - before.size, framing) { return framing }
  Framing { ..framing, intended_center: after.center, intended_size: after.size }
}

// A push against a limit changes nothing that shows, so it mustn't replace the intent.
fn is_only_rounding(change: Point, framing: Framing) -> Bool {
  change.length() <= framing.picture.extent().length() * 1e-12
}

fn dialed(take framing: Framing, dial: Dial, offset: Point) -> Framing {
  before = framing.angle()
  wanted = before + offset.x * dial.degrees_per_x + offset.y * dial.degrees_per_y
  limit = min(dial.limit, largest)

  // An angle that was already past the limit doesn't jump back when the dial is touched.
  framing.set_angle(wanted.clamp(min(-limit, before), max(limit, before)))
  framing
}
