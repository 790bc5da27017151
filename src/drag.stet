// The state of a drag, by one pointer or by two.
//
// Each position is measured from where the drag began. So the result doesn't depend on how many
// events arrive, and a frame that was held back by a limit meets the pointer again on its return.

import ./camera { Camera }
import ./framing { Framing }
import ./geometry { Point }
import ./grip { Grip }
import ./overlay { pinned_camera }
import ./pinch { Fingers, Pinch }
import ./reframe { after_motion, dialed, moved, resized }
import ./zoom { is_zoom_of }

// One pointer or two, and where they went down.
pub type Hold = pointer(Grip, Point) | pinch(Pinch)

// `before` and `camera` are as they were when the drag began.
pub data Drag {
  hold: Hold,
  before: Framing,
  camera: Camera,
  // It's a pinch, or took over from one, perhaps by way of other drags. A pinch keeps the frame in
  // place, so a dial that then fitted the view again would make it jump.
  has_pinched: Bool,
}

// `previous` is the drag that this one takes over from, if there is one.
pub fn Drag.new(hold: Hold, before: Framing, camera: Camera, previous: Drag?) -> Drag {
  has_pinched = hold is :pinch(_) or (previous is some(drag) and drag.has_pinched)
  Drag { hold, before, camera, has_pinched }
}

// Returns the camera that keeps what isn't being dragged still, or none if the usual one will do.
pub fn Drag.steady_camera(self, now: Framing) -> Camera? {
  match @hold {
    :pointer(:frame | :handle(_), _) => @camera
    :pointer(:picture, _) => Camera {
      ..@camera,
      focus: @camera.focus + (now.region().center - @before.region().center),
    }
    :pointer(:dial(_), _) if not @has_pinched => none
    :pointer(:dial(_), _) | :pinch(_) => pinned_camera(@camera, @before, now)
  }
}

// Says that nothing has changed since the drag began, but for what its grip moves.
pub spec fn Drag.leads_to(self, now: Framing) -> Bool {
  @before.is_turned_like(@camera) and @only_changes_its_part(now)
}

spec fn Drag.only_changes_its_part(self, now: Framing) -> Bool {
  Framing { intended_center, intended_size, tilt_degrees, .. } = now
  match @hold {
    :pointer(:frame | :picture, _) => identical(now, Framing { ..@before, intended_center })
    :pointer(:handle(_), _) => identical(now, Framing { ..@before, intended_center, intended_size })
    :pointer(:dial(_), _) => identical(now, Framing { ..@before, tilt_degrees })
    :pinch(pinch) if pinch.twist is none => now.is_same_but_for_intent(@before)
    :pinch(_) => identical(now, Framing { ..@before, intended_center, intended_size, tilt_degrees })
  }
}

pub spec fn Drag.is_pinch_without_twist(self) -> Bool {
  @hold is :pinch(pinch) and pinch.twist is none
}

// Returns none for a pinch.
pub fn Drag.framing_for_pointer(self, pointer: Point) -> Framing? {
  claim if result is some(now) { @only_changes_its_part(now) }

  :pointer(grip, start) = @hold else return none
  offset = pointer - start
  match grip {
    :frame => moved(@before, @camera.offset_in_source(offset))
    :picture => moved(@before, -@camera.offset_in_source(offset))
    :handle(handle) => resized(@before, handle, offset / @camera.scale)
    :dial(dial) => dialed(@before, dial, offset)
  }
}

// Returns none unless this is a pinch.
pub fn Drag.framing_for_two_fingers(self, fingers: Fingers) -> Framing? {
  claim if result is some(now) { @only_changes_its_part(now) }
  claim if @is_pinch_without_twist() {
    result is some(now)
      and is_zoom_of(now.crop_size(), @before.crop_size(), @before.has_room_for_minimum())
  }

  :pinch(pinch) = @hold else return none

  // This is exact, however coarsely the screen's coordinates round.
  if fingers == pinch.start { return @before }
  after_motion(@before, @camera, pinch.motion(fingers, @before.angle()))
}
