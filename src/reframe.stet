// What each gesture does to a framing.

import ./allowances { is_only_rounding }
import ./camera { Camera }
import ./framing { Framing, limited_angle }
import ./geometry { PixelSize, Point }
import ./grip { Dial }
import ./lemmas/zooms
import ./overlay { Handle, pinned_camera }
import ./region { Region, has_room }
import ./resize { Resize }
import ./zoom { is_zoom_of, zoomed_size }

// What a pinch or a wheel asks of the picture: zoom by `factor`, set any new `angle`, and take what
// was at `from` on screen to `to`.
pub data Motion { factor: F64, angle: F64? = none, from: Point, to: Point }

// Moves the crop by an offset in the source. The intended size is left alone, since the person
// didn't choose any zoom that the dial caused.
pub fn moved(framing: Framing, offset: Point) -> Framing {
  before = framing.region()
  center = center_after_move(before, offset, framing.picture)
  if is_only_rounding(center - before.center, framing.picture.extent()) { return framing }
  Framing { ..framing, intended_center: center }
}

fn center_after_move(region: Region, offset: Point, picture: PixelSize) -> Point {
  Region { ..region, center: region.center + offset }.slid_inside(picture.extent()).center
}

// Applies a motion to a framing that's shown by `camera`.
pub fn after_motion(before: Framing, camera: Camera, motion: Motion) -> Framing {
  claim if motion.angle is none {
    result.is_same_but_for_intent(before)
      and is_zoom_of(result.crop_size(), before.crop_size(), before.has_room_for_minimum())
  } by {
    if motion.angle is none { zooms.zooming_keeps_shape(before, motion.factor, result) }
  }

  size = zoomed_size(before, motion.factor)
  var framing = Framing { ..before, intended_size: size else before.intended_size }
  if motion.angle is some(degrees) { framing.set_angle(degrees) }

  held = camera.point_in_source(motion.from)
  offset = held - pinned_camera(camera, before, framing).point_in_source(motion.to)
  if size is none { return moved(framing, offset) }
  center = center_after_move(framing.region(), offset, framing.picture)
  Framing { ..framing, intended_center: center }
}

// The offset is in the source's pixels, along the screen's axes.
pub fn resized(framing: Framing, handle: Handle, offset: Point) -> Framing {
  before = framing.region()
  (least, bounds) = (framing.least(), framing.picture.extent())

  // A frame that's short of the minimum already has the one size that comes nearest to it.
  if not has_room(least, before.tilt, bounds) { return framing }

  side = framing.orientation.undo(handle.side)
  pull = framing.orientation.undo(offset)
  resize = Resize(before, side, least, bounds)
  after = if framing.aspect is :free { resize.freely(pull) } else { resize.in_proportion(pull) }
  if is_only_rounding(after.size - before.size, bounds) { return framing }
  Framing { ..framing, intended_center: after.center, intended_size: after.size }
}

// The offset is on screen.
pub fn dialed(take framing: Framing, dial: Dial, offset: Point) -> Framing {
  before = framing.angle()
  wanted = before + offset.x * dial.degrees_per_x + offset.y * dial.degrees_per_y
  framing.set_angle(limited_angle(before, wanted, dial.limit))
  framing
}
