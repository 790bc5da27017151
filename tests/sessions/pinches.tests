// Checks what a pinch or a wheel has done. `pressed` is the session from when the fingers landed.

import cropframe { Cropper, Handle, Point }
import vectors { vec2 }
import ../helpers { has_enough_pixels }
import ./crops { check_same_framing }
import ./geometry { Session, crop_size }

pub fn check_only_zoomed(session: Session, before: Cropper) {
  expect session.cropper.angle() == before.angle()
  growth = crop_size(session.cropper) / crop_size(before)
  expect growth.x.is_near(growth.y, 1e-11 * growth.y)
  if has_enough_pixels(before) { expect has_enough_pixels(session.cropper) }
}

// The zoom stops at the ends of its range, and one that changes nothing forgets nothing.
pub fn check_zoom_goes_by_factor(edit session: Session, before: Cropper, factor: F64) {
  range = before.zoom_range()
  expected = before.crop().width / factor.clamp(range.smallest, range.largest)
  expect session.cropper.crop().width.is_near(expected, 1e-11 * expected)
  if expected == before.crop().width { check_same_framing(edit session, before) }
  if factor <= range.smallest { expect session.cropper.zoom_range().smallest == 1.0 }
  if factor >= range.largest { expect session.cropper.zoom_range().largest == 1.0 }
}

// The frame has the same center, is no larger either way, and is as large one way.
pub fn check_frame_stays(session: Session, pressed: Session) {
  (before, after) = (pressed.cropper.overlay(), session.cropper.overlay())
  slip = (after.frame.center() - before.frame.center()).length()
  expect slip <= session.screen_rounding() * after.scale + pressed.screen_rounding() * before.scale
  expect (after.frame.size() / before.frame.size()).max_abs_component().is_near(1.0, 1e-14)
}

// What was at `from` is at `to`, unless the crop would have to go on past an edge that it's at.
pub fn check_point_is_held(session: Session, pressed: Session, from: Point, to: Point) {
  (before, after) = (pressed.cropper.overlay(), session.cropper.overlay())
  (held, under) = (before.to_source.apply(from), after.to_source.apply(to))
  rounding =
    session.screen_rounding() + pressed.screen_rounding() + 1e-14 * (held.length() + under.length())
  var low = session.bounds(), high = vec2(0.0, 0.0)
  for handle in Handle.all {
    at = after.to_source.apply(after.handle(handle))
    (low, high) = (low.min(at), high.max(at))
  }

  short = held - under
  unused = short.min(session.bounds() - high).max((-short).min(low))
  expect unused.x <= rounding and unused.y <= rounding
}
