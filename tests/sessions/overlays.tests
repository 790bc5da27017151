// Checks what's drawn, and what a press on it takes.

import cropframe { Handle, Orientation }
import vectors { vec2 }
import ./geometry { Session, corners_of, crop_size }

// The frame on screen is the crop, and the picture is drawn behind it as the dial and turns say.
pub fn check_overlay(session: Session) {
  overlay = session.cropper.overlay()
  Orientation { is_mirrored, quarter_turns } = session.cropper.orientation()
  radians = (session.cropper.angle() % 360.0 + 90.0 * F64(quarter_turns)).to_radians()
  for index, corner in corners_of(session.bounds()) {
    offset =
      (corner - session.cropper.crop().center) * vec2(if is_mirrored { -1.0 } else { 1.0 }, 1.0)
    expected =
      overlay.frame.center() + offset.rotate(vec2(radians.cos(), radians.sin())) * overlay.scale
    for drawn in [overlay.from_source.apply(corner), overlay.picture_corners[index]] {
      expect (drawn - expected).length() / overlay.scale <= session.screen_rounding()
    }
  }

  expect (overlay.frame.size() / overlay.scale - crop_size(session.cropper)).length()
    <= session.rounding()
}

// The frame's middle never resizes it, and each handle is taken where it's drawn. A side can be too
// short for the screen's floats, and its handles are then drawn on the middle line.
pub fn check_grips(session: Session) {
  overlay = session.cropper.overlay()
  middle = overlay.frame.center()
  expect session.cropper.grip_at(middle) is :frame | :picture
  for handle in Handle.all {
    at = overlay.handle(handle)
    if (handle.side.x == 0.0 or at.x != middle.x) and (handle.side.y == 0.0 or at.y != middle.y) {
      expect session.cropper.grip_at(at) == :handle(handle)
    }
  }
}
