// Plays random editing sessions, and checks the rules in NOTES.md after each call, even while the
// pointer is down. The checks do their own geometry, from what the public calls return.

import cropframe { Aspect, Cropper, Fit, Flip, Grip, Handle, Point, Rect, Turn, Twist, View }
import vectors { vec2 }
import ./helpers { crop_at, has_enough_pixels, is_ahead, is_corner, pick, reopened, ways_to_slide }
import ./sessions/crops { check_round_trips, check_same_framing, check_shape, check_zoom_is_needed }
import ./sessions/geometry { Session, crop_size }
import ./sessions/inputs {
  Sizes, any_angle, any_aspect, any_crop, any_fingers, any_grip, any_pointer, any_session,
  any_twist, each_extreme_session, up_to,
}
import ./sessions/outputs { check_exports, check_full_size_output, check_minimum_output }
import ./sessions/overlays { check_grips, check_overlay }
import ./sessions/saving { check_saving, expect_same_results }

test "the rules hold through any session" (seed: u32) {
  for sizes in Sizes.all {
    var session = any_session(seed, sizes)
    for _ in 0..40 {
      session.take_step(sizes)
      session.check_rules()
    }
  }
}

test "a saved edit goes through any session just as the original does" (seed: u32) {
  for sizes in Sizes.all {
    var original = any_session(seed, sizes)
    for _ in 0..original.rng.below(20) { original.take_step(sizes) }
    var rebuilt = Session {
      ..original,
      cropper: reopened(original.cropper, original.picture, original.minimum),
    }

    original.change_view()
    rebuilt.change_view()
    for _ in 0..10 {
      original.take_step(sizes)
      rebuilt.take_step(sizes)
      expect rebuilt.cropper.overlay() == original.cropper.overlay()
      expect_same_results(rebuilt.cropper, original.cropper)
    }
  }
}

test "the largest and smallest numbers that are accepted give an output inside the picture" {
  start = each_extreme_session()
  var cropper = copy start.cropper
  cropper.set_view(View {
    area: Rect { x: 1e15, y: -1e15, width: each(1e-15, 1e15), height: 1e15 },
  })

  cropper.set_crop(crop_at(-1e15, 1e15, each(1e-15, 1e15), each(1e-15, 1e15)))
  cropper.set_aspect(each(Aspect.free, Aspect.fixed(1, 2_147_483_647)))
  cropper.set_angle(each(0.0, 5e-324, 1e15))
  for grip in [Grip.handle(:top_right), Grip.handle(:left), Grip.picture] {
    cropper.begin_drag(grip, vec2(-1e15, 1e15))
    cropper.drag_to(vec2(1e15, -1e15))
    cropper.end_drag()
    var session = Session { ..start, cropper }
    check_grips(session)
    check_minimum_output(session)
    check_full_size_output(session)
    check_exports(edit session)
  }
}

test "a pinch or a wheel keeps the rules on the largest and smallest numbers" {
  var session = each_extreme_session()
  area = Rect { x: 1e15, y: -1e15, width: each(1e-15, 1e15), height: 1e15 }
  session.cropper.set_view(View { area, fit: each(Fit.all) })
  session.cropper.set_aspect(each(Aspect.free, Aspect.fixed(1, 2_147_483_647)))
  session.cropper.set_angle(each(0.0, 5e-324, 1e15))
  (far, near) = (vec2(1e15, -1e15), vec2(0.0, 5e-324))
  for (from, to, factor) in [(near, far, 1e-15), (far, near, 1e15), (far, -far, 1.0)] {
    session.cropper.begin_pinch(from, vec2(0.0, 0.0), Twist { limit: F64.infinity(), slack: 0.0 })
    session.cropper.pinch_to(to, vec2(0.0, 0.0))
    session.check_rules()
    before = copy session.cropper
    session.cropper.zoom_by(factor, -far)
    session.check_only_zoomed(before)
    session.check_rules()
  }
}

test "an edit is rebuilt after ratios are unlocked, on the largest and smallest numbers" {
  var session = each_extreme_session()
  session.cropper.set_crop(crop_at(-1e15, 1e15, each(1e-15, 1e15), each(1e-15, 1e15)))
  for aspect in [Aspect.fixed(1, 2_147_483_647), Aspect.ratio(7, 3), Aspect.original] {
    session.cropper.set_aspect(aspect)
    session.cropper.set_aspect(:free)
    check_saving(edit session)
    session.cropper.turn(:clockwise)
  }
}

fn Session.take_step(edit self, sizes: Sizes) {
  match @rng.below(13) {
    0..=4 => @change_framing(sizes)
    5 => @change_view()
    6 => @roll_wheel()
    7..=8 => @pinch(sizes)
    else => @drag(sizes)
  }
}

fn Session.change_framing(edit self, sizes: Sizes) {
  match @rng.below(5) {
    0 => @cropper.set_angle(any_angle(edit @rng))
    1 => @cropper.turn(pick(edit @rng, Turn.all))
    2 => @cropper.flip(pick(edit @rng, Flip.all))
    3 => @cropper.set_aspect(any_aspect(edit @rng, sizes))
    else => @cropper.set_crop(any_crop(edit @rng, @bounds()))
  }
}

fn Session.change_view(edit self) {
  area = Rect { x: 16.0, y: 16.0, width: 900.0 + up_to(edit @rng, 800.0), height: 600.0 }
  @cropper.set_view(View { area, fit: pick(edit @rng, Fit.all) })
}

// Presses, makes a few moves, and then lets go in one of the ways that a drag can end.
fn Session.drag(edit self, sizes: Sizes) {
  before = copy @cropper
  (grip, start) = (
    any_grip(edit @rng),
    vec2(up_to(edit @rng, 500.0), up_to(edit @rng, 500.0)).map(x => x.round()),
  )
  @cropper.begin_drag(grip, start)
  pressed = copy @cropper
  if grip is not :dial(_) { expect pressed.overlay() == before.overlay() }
  for _ in 0..@rng.between(1, 4) {
    if @rng.below(8) == 0 { @change_view() }
    @move_pointer(pressed, grip, start, any_pointer(edit @rng))
    @check_rules()
  }

  if @rng.below(10) == 0 {
    @move_pointer(pressed, grip, start, start)
    check_same_framing(edit self, before)
  }

  @let_go(before, sizes)
}

// Does the same with two fingers.
fn Session.pinch(edit self, sizes: Sizes) {
  before = copy @cropper
  start = any_fingers(edit @rng)
  twist = any_twist(edit @rng)
  @cropper.begin_pinch(start.0, start.1, twist)
  pressed = copy self
  expect pressed.cropper.overlay() == before.overlay()
  for _ in 0..@rng.between(1, 4) {
    if @rng.below(8) == 0 { @change_view() }
    (first, second) = any_fingers(edit @rng)
    @cropper.pinch_to(first, second)
    var direct = copy pressed.cropper
    direct.pinch_to(first, second)
    check_same_framing(edit self, direct)

    if twist is none { @check_only_zoomed(before) }
    @check_frame_stays(pressed)
    @check_point_is_held(pressed, (start.0 + start.1) / 2, (first + second) / 2)
    @check_rules()
  }

  if @rng.below(10) == 0 {
    @cropper.pinch_to(start.0, start.1)
    check_same_framing(edit self, before)
  }

  @let_go(before, sizes)
}

fn Session.roll_wheel(edit self) {
  before = copy @cropper
  range = before.zoom_range()
  factors = [
    1e-15,
    1e15,
    range.smallest,
    range.largest,
    1.0 + up_to(edit @rng, 1e-11),
    up_to(edit @rng, 3.0).exp(),
  ]
  factor = pick(edit @rng, factors)
  @cropper.zoom_by(factor, any_pointer(edit @rng))
  @check_only_zoomed(before)
  expected = before.crop().width / factor.clamp(range.smallest, range.largest)
  expect @cropper.crop().width.is_near(expected, 1e-11 * expected)
  if expected == before.crop().width { check_same_framing(edit self, before) }
  if factor <= range.smallest { expect @cropper.zoom_range().smallest == 1.0 }
  if factor >= range.largest { expect @cropper.zoom_range().largest == 1.0 }
}

fn Session.let_go(edit self, before: Cropper, sizes: Sizes) {
  match @rng.below(10) {
    0 => {
      @cropper.cancel_drag()
      check_same_framing(edit self, before)
    }
    1 => {
      var released = copy self
      released.cropper.end_drag()
      released.change_framing(sizes)
      @change_framing(sizes)
      expect @cropper.overlay() == released.cropper.overlay()
      check_same_framing(edit self, released.cropper)
    }
    2 => @pinch(sizes)
    3 => @drag(sizes)  // A second press, as when the editor missed the release.
    else => {
      held = copy @cropper
      @cropper.end_drag()
      check_same_framing(edit self, held)
    }
  }

  // The drag is over, so late events do nothing.
  ended = copy @cropper
  @cropper.drag_to(any_pointer(edit @rng))
  @cropper.pinch_to(any_pointer(edit @rng), any_pointer(edit @rng))
  check_same_framing(edit self, ended)
  @cropper.cancel_drag()
  check_same_framing(edit self, ended)
}

fn Session.move_pointer(edit self, pressed: Cropper, grip: Grip, start: Point, pointer: Point) {
  @cropper.drag_to(pointer)

  // The moves on the way there leave no trace.
  var direct = copy pressed
  direct.drag_to(pointer)
  check_same_framing(edit self, direct)
  if grip is :handle(handle) {
    @check_resize(pressed, handle)
    @check_handle_goes_all_the_way(pressed, handle, (pointer - start) / pressed.overlay().scale)
  }
}

fn Session.check_rules(edit self) {
  check_zoom_is_needed(edit self)
  check_round_trips(edit self)
  check_saving(edit self)
  check_shape(self)
  check_overlay(self)
  check_grips(self)
  check_minimum_output(self)
  check_full_size_output(self)
  check_exports(edit self)
}

// The sides across from a handle stay where they were. But one of a corner's may have slid toward
// it, if that left the frame against an edge that isn't ahead.
fn Session.check_resize(self, pressed: Cropper, handle: Handle) {
  before = pressed.overlay()
  after = @cropper.overlay().frame
  growth = after.size() - before.frame.size()
  slip = (after.center() - before.frame.center() - growth * handle.side / 2) * handle.side
  if slip.length() / before.scale <= @screen_rounding() { return }

  expect is_corner(handle.side) and min(slip.x, slip.y).abs() / before.scale <= @screen_rounding()
  expect @edges().any(edge => not is_ahead(edge.outward, handle.side) and edge.room <= @rounding())
}

// No further growth toward the pointer is allowed. model.tests checks the exact place, but only on
// pictures of a usual size.
fn Session.check_handle_goes_all_the_way(self, pressed: Cropper, handle: Handle, offset: Point) {
  if @overhang(@least(), @cropper.angle()) >= -@rounding() { return }

  before = crop_size(pressed)
  line = before * handle.side
  is_free = @ratio() is none
  aim = if is_free { offset * handle.side } else { before * offset.dot(line) / line.dot(line) }
  short = before + aim - crop_size(@cropper)
  ways: List<Point> = if is_free { [vec2(short.x, 0.0), vec2(0.0, short.y)] } else { [short] }
  for way in ways {
    for share in [1.0, 1e-2, 1e-4, 1e-6, 1e-9, 1e-12] {
      growth = way * share
      gain = short.length() - (short - growth).length()
      expect gain <= @rounding() + 1e-14 * aim.length() or @meets_limit(handle, growth)
    }
  }
}

// Says that growing by a handle takes a side to the minimum, or the frame to the picture's edge
// whichever way it slides.
fn Session.meets_limit(self, handle: Handle, growth: Point) -> Bool {
  spare = crop_size(@cropper) - @least()
  if @excess(-growth.x, spare.x) > 0.0 or @excess(-growth.y, spare.y) > 0.0 { return true }

  ways_to_slide(handle.side).all(way => is_blocked(@crossings(handle, growth, way)))
}

// A growth takes the frame past an edge by `excess`, and each pixel of a slide adds `approach`.
data Crossing { excess: F64, approach: F64, is_cleared_by_slide: Bool }

fn Session.crossings(self, handle: Handle, growth: Point, way: Point) -> List<Crossing> {
  @edges().map(edge => {
    step = (edge.outward.abs() + edge.outward * handle.side).dot(growth) / 2.0
    approach = edge.outward.dot(way)
    is_cleared_by_slide = approach < 0.0 and not is_ahead(edge.outward, handle.side)
    Crossing { excess: @excess(step, edge.room), approach, is_cleared_by_slide }
  })
}

// Says that once the frame has slid clear of the edges that it may, it still crosses another.
fn is_blocked(edges: [Crossing]) -> Bool {
  var slide = 0.0
  for edge in edges {
    if edge.is_cleared_by_slide { slide = max(slide, edge.excess / -edge.approach) }
  }

  edges.any(edge => not edge.is_cleared_by_slide and edge.excess + slide * edge.approach > 0.0)
}

// Returns how much longer a step is than the room that it's sure to have.
fn Session.excess(self, step: F64, room: F64) -> F64 { step - max(room - @rounding(), 0.0) }

fn Session.check_only_zoomed(self, before: Cropper) {
  expect @cropper.angle() == before.angle()
  growth = crop_size(@cropper) / crop_size(before)
  expect growth.x.is_near(growth.y, 1e-11 * growth.y)
  if has_enough_pixels(before) { expect has_enough_pixels(@cropper) }
}

// The frame has the same center, is no larger either way, and is as large one way.
fn Session.check_frame_stays(self, pressed: Session) {
  (before, after) = (pressed.cropper.overlay(), @cropper.overlay())
  slip = (after.frame.center() - before.frame.center()).length()
  expect slip <= @screen_rounding() * after.scale + pressed.screen_rounding() * before.scale
  expect (after.frame.size() / before.frame.size()).max_abs_component().is_near(1.0, 1e-14)
}

// What was at `from` is at `to`, unless the crop would have to go on past an edge that it's at.
fn Session.check_point_is_held(self, pressed: Session, from: Point, to: Point) {
  (before, after) = (pressed.cropper.overlay(), @cropper.overlay())
  (held, under) = (before.to_source.apply(from), after.to_source.apply(to))
  rounding =
    @screen_rounding() + pressed.screen_rounding() + 1e-14 * (held.length() + under.length())
  var low = @bounds(), high = vec2(0.0, 0.0)
  for handle in Handle.all {
    at = after.to_source.apply(after.handle(handle))
    (low, high) = (low.min(at), high.max(at))
  }

  short = held - under
  unused = short.min(@bounds() - high).max((-short).min(low))
  expect unused.x <= rounding and unused.y <= rounding
}
