// Turns a pointer's movement into a framing.
//
// Each position is measured from where the drag began. So the result doesn't depend on how many
// events arrive, and a frame that was held back by a limit meets the pointer again on its return.

import ./camera { Camera }
import ./framing { Framing }
import ./geometry { Point }
import ./region { Region }

// A ruler that adds so many degrees for each unit that the pointer goes right or down, and stops at
// `limit` degrees either way.
pub data Dial { degrees_per_x: F64 = 0.25, degrees_per_y: F64 = 0.0, limit: F64 = 45.0 }

// What the pointer has hold of.
pub type Grip = frame | picture | dial(Dial)

// `start`, `before` and `camera` are as they were when the drag began.
pub data Drag { grip: Grip, start: Point, before: Framing, camera: Camera }

pub fn Drag.framing_at(self, pointer: Point) -> Framing {
  offset = pointer - @start
  match @grip {
    :frame => moved(@before, @camera.offset_in_source(offset))
    :picture => moved(@before, -@camera.offset_in_source(offset))
    :dial(dial) => dialed(@before, dial, offset)
  }
}

// Returns the camera that keeps what isn't being dragged still, or none if the usual one will do.
pub fn Drag.steady_camera(self, now: Framing) -> Camera? {
  match @grip {
    :frame => @camera
    :picture => Camera {
      ..@camera,
      focus: @camera.focus + (now.region().center - @before.region().center),
    }
    :dial(_) => none
  }
}

// The intended size is left alone, since the person didn't choose any zoom that the dial caused.
fn moved(framing: Framing, offset: Point) -> Framing {
  before = framing.region()
  center =
    Region { ..before, center: before.center + offset }.slid_inside(framing.picture.extent()).center
  if center == before.center { framing } else { Framing { ..framing, intended_center: center } }
}

fn dialed(take framing: Framing, dial: Dial, offset: Point) -> Framing {
  before = framing.angle()
  wanted = before + offset.x * dial.degrees_per_x + offset.y * dial.degrees_per_y

  // An angle that was already past the limit doesn't jump back when the dial is touched.
  framing.set_angle(wanted.clamp(min(-dial.limit, before), max(dial.limit, before)))
  framing
}
