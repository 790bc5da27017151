// Wires fingers, a wheel and a slider to a cropper. README.md shows this code.

import cropframe { Cropper, Point, Twist }

pub type FingerChange = landed | lifted

// Call this with the fingers that are down, oldest first, whenever one lands or lifts.
pub fn on_fingers_changed(edit cropper: Cropper, change: FingerChange, fingers: [Point]) {
  match fingers {
    [] => cropper.end_drag()
    [left] if change is :lifted => cropper.begin_drag(:picture, left)
    [only] => cropper.begin_drag(cropper.grip_at(only), only)
    [first, second, ..] => {
      limit = min(45.0, cropper.widest_angle())
      cropper.begin_pinch(first, second, Twist { limit, slack: 5.0 })
    }
  }
}

pub fn on_fingers_moved(edit cropper: Cropper, fingers: [Point]) {
  match fingers {
    [] => {}
    [only] => cropper.drag_to(only)
    [first, second, ..] => cropper.pinch_to(first, second)
  }
}

pub fn on_wheel(edit cropper: Cropper, notches: F64, pointer: Point) {
  cropper.zoom_by((0.1 * notches).exp(), pointer)
}

// The slider runs from 0, which is all the way out, to 1. Put it here while it isn't held.
pub fn slider_position(cropper: Cropper) -> F64 {
  range = cropper.zoom_range()
  if range.smallest == 1.0 { return 0.0 }
  range.smallest.ln() / (range.smallest / range.largest).ln()
}

// `start` is a copy of the cropper, made when the person took hold of the slider.
pub fn on_slider(edit cropper: Cropper, start: Cropper, position: F64) {
  range = start.zoom_range()
  factor = range.smallest * (range.largest / range.smallest).pow(position)
  var zoomed = start
  zoomed.set_view(cropper.view())  // The view may have changed since then.
  zoomed.zoom_by(factor, zoomed.overlay().frame.center())
  cropper = zoomed
}
