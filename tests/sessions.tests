// Plays random editing sessions, and checks the rules in NOTES.md after each call, even while the
// pointer is down. In sessions/, inputs.tests draws the inputs, play.tests makes the calls, and
// geometry.tests measures the results. Each other file there has the checks of one subject.

import cropframe { Aspect, Fit, Grip, Rect, Twist, View }
import vectors { vec2 }
import ./helpers { crop_at, reopened }
import ./sessions/geometry { Session }
import ./sessions/inputs { Sizes, any_session, each_extreme_session }
import ./sessions/outputs { check_exports, check_full_size_output, check_minimum_output }
import ./sessions/overlays { check_grips }
import ./sessions/pinches { check_only_zoomed }
import ./sessions/play { change_view, check_rules, take_step }
import ./sessions/saving { check_saving, expect_same_results }

test "the rules hold through any session" (seed: u32) {
  for sizes in Sizes.all {
    var session = any_session(seed, sizes)
    for _ in 0..40 {
      take_step(edit session, sizes)
      check_rules(edit session)
    }
  }
}

test "a saved edit goes through any session just as the original does" (seed: u32) {
  for sizes in Sizes.all {
    var original = any_session(seed, sizes)
    for _ in 0..original.rng.below(20) { take_step(edit original, sizes) }
    var rebuilt = Session {
      ..original,
      cropper: reopened(original.cropper, original.picture, original.minimum),
    }

    change_view(edit original)
    change_view(edit rebuilt)
    for _ in 0..10 {
      take_step(edit original, sizes)
      take_step(edit rebuilt, sizes)
      expect rebuilt.cropper.overlay() == original.cropper.overlay()
      expect_same_results(rebuilt.cropper, original.cropper)
    }
  }
}

test "the largest and smallest numbers that are accepted give an output inside the picture" {
  start = each_extreme_session()
  var cropper = copy start.cropper
  cropper.set_view(View {
    area: Rect { x: 1e15, y: -1e15, width: each(1e-15, 1e15), height: 1e15 },
  })

  cropper.set_crop(crop_at(-1e15, 1e15, each(1e-15, 1e15), each(1e-15, 1e15)))
  cropper.set_aspect(each(Aspect.free, Aspect.fixed(1, 2_147_483_647)))
  cropper.set_angle(each(0.0, 5e-324, 1e15))
  for grip in [Grip.handle(:top_right), Grip.handle(:left), Grip.picture] {
    cropper.begin_drag(grip, vec2(-1e15, 1e15))
    cropper.drag_to(vec2(1e15, -1e15))
    cropper.end_drag()
    var session = Session { ..start, cropper }
    check_grips(session)
    check_minimum_output(session)
    check_full_size_output(session)
    check_exports(edit session)
  }
}

test "a pinch or a wheel keeps the rules on the largest and smallest numbers" {
  var session = each_extreme_session()
  area = Rect { x: 1e15, y: -1e15, width: each(1e-15, 1e15), height: 1e15 }
  session.cropper.set_view(View { area, fit: each(Fit.all) })
  session.cropper.set_aspect(each(Aspect.free, Aspect.fixed(1, 2_147_483_647)))
  session.cropper.set_angle(each(0.0, 5e-324, 1e15))
  (far, near) = (vec2(1e15, -1e15), vec2(0.0, 5e-324))
  for (from, to, factor) in [(near, far, 1e-15), (far, near, 1e15), (far, -far, 1.0)] {
    session.cropper.begin_pinch(from, vec2(0.0, 0.0), Twist { limit: F64.infinity(), slack: 0.0 })
    session.cropper.pinch_to(to, vec2(0.0, 0.0))
    check_rules(edit session)
    before = copy session.cropper
    session.cropper.zoom_by(factor, -far)
    check_only_zoomed(session, before)
    check_rules(edit session)
  }
}

test "an edit is rebuilt after ratios are unlocked, on the largest and smallest numbers" {
  var session = each_extreme_session()
  session.cropper.set_crop(crop_at(-1e15, 1e15, each(1e-15, 1e15), each(1e-15, 1e15)))
  for aspect in [Aspect.fixed(1, 2_147_483_647), Aspect.ratio(7, 3), Aspect.original] {
    session.cropper.set_aspect(aspect)
    session.cropper.set_aspect(:free)
    check_saving(edit session)
    session.cropper.turn(:clockwise)
  }
}
