// Plays a session's steps, and says which checks follow each.

import cropframe { Cropper, Fit, Flip, Grip, Point, Rect, Turn, View }
import vectors { vec2 }
import ../helpers { pick }
import ./crops { check_round_trips, check_same_framing, check_shape, check_zoom_is_needed }
import ./geometry { Session }
import ./handles { check_handle_goes_all_the_way, check_resize }
import ./inputs {
  Sizes, any_angle, any_aspect, any_crop, any_fingers, any_grip, any_pointer, any_twist, up_to,
}
import ./outputs { check_exports, check_full_size_output, check_minimum_output }
import ./overlays { check_grips, check_overlay }
import ./pinches {
  check_frame_stays, check_only_zoomed, check_point_is_held, check_zoom_goes_by_factor,
}
import ./saving { check_saving }

pub fn take_step(edit session: Session, sizes: Sizes) {
  match session.rng.below(13) {
    0..=4 => change_framing(edit session, sizes)
    5 => change_view(edit session)
    6 => roll_wheel(edit session)
    7..=8 => pinch(edit session, sizes)
    else => drag(edit session, sizes)
  }
}

pub fn check_rules(edit session: Session) {
  check_zoom_is_needed(edit session)
  check_round_trips(edit session)
  check_saving(edit session)
  check_shape(session)
  check_overlay(session)
  check_grips(session)
  check_minimum_output(session)
  check_full_size_output(session)
  check_exports(edit session)
}

fn change_framing(edit session: Session, sizes: Sizes) {
  match session.rng.below(5) {
    0 => session.cropper.set_angle(any_angle(edit session.rng))
    1 => session.cropper.turn(pick(edit session.rng, Turn.all))
    2 => session.cropper.flip(pick(edit session.rng, Flip.all))
    3 => session.cropper.set_aspect(any_aspect(edit session.rng, sizes))
    else => session.cropper.set_crop(any_crop(edit session.rng, session.bounds()))
  }
}

pub fn change_view(edit session: Session) {
  area = Rect { x: 16.0, y: 16.0, width: 900.0 + up_to(edit session.rng, 800.0), height: 600.0 }
  session.cropper.set_view(View { area, fit: pick(edit session.rng, Fit.all) })
}

// Presses, makes a few moves, and then lets go in one of the ways that a drag can end.
fn drag(edit session: Session, sizes: Sizes) {
  before = copy session.cropper
  (grip, start) = (
    any_grip(edit session.rng),
    vec2(up_to(edit session.rng, 500.0), up_to(edit session.rng, 500.0)).map(x => x.round()),
  )
  session.cropper.begin_drag(grip, start)
  pressed = copy session.cropper
  if grip is not :dial(_) { expect pressed.overlay() == before.overlay() }
  for _ in 0..session.rng.between(1, 4) {
    if session.rng.below(8) == 0 { change_view(edit session) }
    move_pointer(edit session, pressed, grip, start, any_pointer(edit session.rng))
    check_rules(edit session)
  }

  if session.rng.below(10) == 0 {
    move_pointer(edit session, pressed, grip, start, start)
    check_same_framing(edit session, before)
  }

  let_go(edit session, before, sizes)
}

fn move_pointer(edit session: Session, pressed: Cropper, grip: Grip, start: Point, pointer: Point) {
  session.cropper.drag_to(pointer)

  // The moves on the way there leave no trace.
  var direct = copy pressed
  direct.drag_to(pointer)
  check_same_framing(edit session, direct)
  if grip is :handle(handle) {
    check_resize(session, pressed, handle)
    check_handle_goes_all_the_way(
      session,
      pressed,
      handle,
      (pointer - start) / pressed.overlay().scale,
    )
  }
}

// Does the same with two fingers.
fn pinch(edit session: Session, sizes: Sizes) {
  before = copy session.cropper
  start = any_fingers(edit session.rng)
  twist = any_twist(edit session.rng)
  session.cropper.begin_pinch(start.0, start.1, twist)
  pressed = copy session
  expect pressed.cropper.overlay() == before.overlay()
  for _ in 0..session.rng.between(1, 4) {
    if session.rng.below(8) == 0 { change_view(edit session) }
    (first, second) = any_fingers(edit session.rng)
    session.cropper.pinch_to(first, second)
    var direct = copy pressed.cropper
    direct.pinch_to(first, second)
    check_same_framing(edit session, direct)

    if twist is none { check_only_zoomed(session, before) }
    check_frame_stays(session, pressed)
    check_point_is_held(session, pressed, (start.0 + start.1) / 2, (first + second) / 2)
    check_rules(edit session)
  }

  if session.rng.below(10) == 0 {
    session.cropper.pinch_to(start.0, start.1)
    check_same_framing(edit session, before)
  }

  let_go(edit session, before, sizes)
}

fn roll_wheel(edit session: Session) {
  before = copy session.cropper
  range = before.zoom_range()
  factors = [
    1e-15,
    1e15,
    range.smallest,
    range.largest,
    1.0 + up_to(edit session.rng, 1e-11),
    up_to(edit session.rng, 3.0).exp(),
  ]
  factor = pick(edit session.rng, factors)
  session.cropper.zoom_by(factor, any_pointer(edit session.rng))
  check_only_zoomed(session, before)
  check_zoom_goes_by_factor(edit session, before, factor)
}

fn let_go(edit session: Session, before: Cropper, sizes: Sizes) {
  match session.rng.below(10) {
    0 => {
      session.cropper.cancel_drag()
      check_same_framing(edit session, before)
    }
    1 => {
      var released = copy session
      released.cropper.end_drag()
      change_framing(edit released, sizes)
      change_framing(edit session, sizes)
      expect session.cropper.overlay() == released.cropper.overlay()
      check_same_framing(edit session, released.cropper)
    }
    2 => pinch(edit session, sizes)
    3 => drag(edit session, sizes)  // A second press, as when the editor missed the release.
    else => {
      held = copy session.cropper
      session.cropper.end_drag()
      check_same_framing(edit session, held)
    }
  }

  // The drag is over, so late events do nothing.
  ended = copy session.cropper
  session.cropper.drag_to(any_pointer(edit session.rng))
  session.cropper.pinch_to(any_pointer(edit session.rng), any_pointer(edit session.rng))
  check_same_framing(edit session, ended)
  session.cropper.cancel_drag()
  check_same_framing(edit session, ended)
}
