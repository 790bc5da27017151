// Checks the crop: its zoom, its shape, and that round trips restore it.

import cropframe { Cropper, Flip, Turn }
import vectors { vec2 }
import ../helpers { pick }
import ./geometry { Session, crop_size }
import ./inputs { any_angle }

// If the crop is larger at another angle, then here it has no room to spare.
pub fn check_zoom_is_needed(edit session: Session) {
  var other = copy session.cropper
  other.set_angle(any_angle(edit session.rng))
  lost = crop_size(other) - crop_size(session.cropper)
  overhang = session.overhang(crop_size(session.cropper), session.cropper.angle())
  expect overhang <= session.rounding()
  if max(lost.x, lost.y) > session.rounding() { expect overhang >= -session.rounding() }
}

pub fn check_shape(session: Session) {
  ratio = session.ratio() else return
  size = crop_size(session.cropper)
  expect size.cross(vec2(ratio, 1.0).normalize_or_zero()).abs() <= session.rounding()
}

pub fn check_round_trips(edit session: Session) {
  var other = copy session.cropper
  other.set_angle(any_angle(edit session.rng))
  other.set_angle(session.cropper.angle())
  turn = pick(edit session.rng, Turn.all)
  for _ in 0..4 { other.turn(turn) }
  flip = pick(edit session.rng, Flip.all)
  for _ in 0..2 { other.flip(flip) }
  var released = copy session.cropper
  released.end_drag()
  expect other.crop() == session.cropper.crop() and other.overlay() == released.overlay()
}

// A difference in the intent may only show in the crop at another angle.
pub fn check_same_framing(edit session: Session, take other: Cropper) {
  var this = copy session.cropper
  expect this.crop() == other.crop() and this.angle() == other.angle()
  expect this.orientation() == other.orientation() and this.aspect() == other.aspect()
  expect this.intended_crop() == other.intended_crop()
  angle = any_angle(edit session.rng)
  this.set_angle(angle)
  other.set_angle(angle)
  expect this.crop() == other.crop()
}
