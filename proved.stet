// Laws about several calls, each as a function that makes them. Users can't import this file.

import vectors { vec2 }
import ./cropframe { Crop, Cropper, Dial, Flip, Grip, Output, PixelSize, Point, Turn, Twist }
import ./demo/gestures { on_fingers_changed, on_fingers_moved }
import ./demo/saving { rebuild, save }
import ./src/pinch { Fingers, Pinch }
import ./src/sizes { has_shape }

// The crop, the output and the resting overlay all follow from the framing.
pub fn four_turns_restore(edit cropper: Cropper, turn: Turn) {
  claim cropper.has_framing_of(old cropper)
  claim identical(cropper.crop(), (old cropper).crop())

  cropper.turn(turn)
  cropper.turn(turn)
  cropper.turn(turn)
  cropper.turn(turn)
}

pub fn opposite_turns_restore(edit cropper: Cropper) {
  claim cropper.has_framing_of(old cropper)

  cropper.turn(:clockwise)
  cropper.turn(:counterclockwise)
}

pub fn two_flips_restore(edit cropper: Cropper, flip: Flip) {
  claim cropper.has_framing_of(old cropper)
  claim identical(cropper.crop(), (old cropper).crop())

  cropper.flip(flip)
  cropper.flip(flip)
}

pub fn dial_away_and_back_restores(edit cropper: Cropper, angles: [F64]) {
  claim succeeds == angles.all(angle => is_accepted(angle))
  claim if succeeds { cropper.has_framing_of(old cropper) }
  claim if succeeds { identical(cropper.crop(), (old cropper).crop()) }

  start = cropper.angle()
  for angle in angles { cropper.set_angle(angle) }
  cropper.set_angle(start)
}

// The pointer goes down on the dial, wanders, and comes back to where it was.
pub fn dial_dragged_back_restores(edit cropper: Cropper, dial: Dial, press: Point, path: [Point]) {
  claim succeeds == (is_usable(dial) and is_on_screen(press) and path.all(at => is_on_screen(at)))
  claim if succeeds { cropper.has_framing_of(old cropper) }
  claim if succeeds { identical(cropper.crop(), (old cropper).crop()) }

  cropper.begin_drag(:dial(dial), press)
  for pointer in path { cropper.drag_to(pointer) }
  cropper.drag_to(press)
  cropper.end_drag()
}

pub type DialEvent = press(Dial, Point) | move(Point) | release | cancel | set(F64)

// It makes no difference how the dial gets back to the angle, or how often it's let go on the way.
pub fn same_angle_gives_same_crop(edit cropper: Cropper, events: [DialEvent]) {
  claim if cropper.angle() == (old cropper).angle() { cropper.has_framing_of(old cropper) }

  cropper.end_drag()
  for event in events {
    invariant cropper.has_only_dialed_since(old cropper)

    match event {
      :press(dial, pointer) => cropper.begin_drag(:dial(dial), pointer)
      :move(pointer) => cropper.drag_to(pointer)
      :release => cropper.end_drag()
      :cancel => cropper.cancel_drag()
      :set(degrees) => cropper.set_angle(degrees)
    }
  }
}

pub fn canceled_drag_restores(edit cropper: Cropper, grip: Grip, press: Point, path: [Point]) {
  claim if succeeds { cropper.has_framing_of(old cropper) }

  cropper.begin_drag(grip, press)
  for pointer in path { cropper.drag_to(pointer) }
  cropper.cancel_drag()
}

// The fingers go down, wander, and come back to where they were.
pub fn pinched_back_restores(
  edit cropper: Cropper,
  start: Fingers,
  twist: Twist?,
  path: [Fingers],
) {
  claim succeeds
    == (is_allowed(twist) and are_on_screen(start) and path.all(at => are_on_screen(at)))
  claim if succeeds { cropper.has_framing_of(old cropper) }

  cropper.begin_pinch(start.first, start.second, twist)
  for fingers in path {
    // Each move is measured from the start, which no move changes.
    invariant cropper.is_pinching_since(old cropper, Pinch { start, twist })

    cropper.pinch_to(fingers.first, fingers.second)
  }

  cropper.pinch_to(start.first, start.second)
  cropper.end_drag()
}

pub fn canceled_pinch_restores(
  edit cropper: Cropper,
  start: Fingers,
  twist: Twist?,
  path: [Fingers],
) {
  claim if succeeds { cropper.has_framing_of(old cropper) }

  cropper.begin_pinch(start.first, start.second, twist)
  for fingers in path { cropper.pinch_to(fingers.first, fingers.second) }
  cropper.cancel_drag()
}

// Zooming keeps the angle, the crop's shape and a full-size output that worked.
pub fn output_after_wheel(edit cropper: Cropper, factor: F64, about: Point) -> Output {
  proved require 1e-15 <= factor <= 1e15, is_on_screen(about)

  claim cropper.angle() == (old cropper).angle()
  claim if (old cropper).crop() returns before { have_same_shape(cropper.crop(), before) }
  claim if (old cropper).output() returns _ { succeeds }

  cropper.zoom_by(factor, about)
  cropper.output()
}

// So does a pinch with no twist, wherever the fingers have been on the way.
pub fn output_after_pinch(
  edit cropper: Cropper,
  start: Fingers,
  path: [Fingers],
  end: Fingers,
) -> Output {
  proved require are_on_screen(start), path.all(at => are_on_screen(at)), are_on_screen(end)

  claim cropper.angle() == (old cropper).angle()
  claim if (old cropper).crop() returns before { have_same_shape(cropper.crop(), before) }
  claim if (old cropper).output() returns _ { succeeds }

  cropper.begin_pinch(start.first, start.second)
  for fingers in path { cropper.pinch_to(fingers.first, fingers.second) }

  cropper.pinch_to(end.first, end.second)
  cropper.output()
}

// With README.md's gesture code, the finger that's left after a pinch never resizes the crop.
pub fn finger_left_keeps_size(edit cropper: Cropper, left: Point, path: [Point]) {
  claim if (old cropper).crop() returns before {
    cropper.crop().width == before.width and cropper.crop().height == before.height
  }

  on_fingers_changed(edit cropper, :lifted, [left])
  for finger in path {
    invariant cropper.is_moving_picture_since(old cropper)

    on_fingers_moved(edit cropper, [finger])
  }
}

// A crop that fits keeps its size exactly. Any crop goes as near as it can to where it's wanted.
pub fn straightened(edit cropper: Cropper, wanted: Crop, degrees: F64) -> Crop {
  claim if succeeds { cropper.is_nearest(result, wanted.center) }
  claim if succeeds and cropper.could_hold(wanted) {
    result.width == wanted.width and result.height == wanted.height
  }

  cropper.set_crop(wanted)
  cropper.set_angle(degrees)
  cropper.crop()
}

pub fn intended_crop_can_be_set_again(edit cropper: Cropper) {
  claim succeeds and cropper.has_framing_of(old cropper)

  cropper.set_crop(cropper.intended_crop())
}

// A cropper has no state outside itself, so such a copy answers every later call in the same way.
pub fn saved_and_rebuilt(cropper: Cropper, picture: PixelSize, minimum: PixelSize) -> Cropper {
  proved require cropper.was_made_with(picture, minimum)

  claim succeeds and result.is_resting_copy_of(cropper)
  claim succeeds and identical(result.crop(), cropper.crop())

  rebuild(save(cropper, picture, minimum))
}

spec fn is_accepted(number: F64) -> Bool { number.abs() <= 1e15 }

spec fn is_on_screen(point: Point) -> Bool { is_accepted(point.x) and is_accepted(point.y) }

spec fn is_usable(dial: Dial) -> Bool {
  is_accepted(dial.degrees_per_x) and is_accepted(dial.degrees_per_y) and dial.limit >= 0.0
}

spec fn are_on_screen(fingers: Fingers) -> Bool {
  is_on_screen(fingers.first) and is_on_screen(fingers.second)
}

spec fn is_allowed(twist: Twist?) -> Bool {
  if twist is some(Twist { limit, slack }) { limit >= 0.0 and slack >= 0.0 } else { true }
}

spec fn have_same_shape(crop: Crop, other: Crop) -> Bool {
  (size, other_size) = (vec2(crop.width, crop.height), vec2(other.width, other.height))
  identical(size, other_size) or has_shape(size, other_size, 1e-11)
}
