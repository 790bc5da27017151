// Lemmas about the map from the output to the source, with rounding. One that takes `room` is about
// one of the source's axes, which has so many pixels. A step right or down in the output goes
// `right` or `down` along that axis.

import vectors { vec2 }
import ../camera { Camera }
import ../geometry { Extent, PixelSize, Pixels, Point, Tilt }
import ../region { Region, inside_needs_span }
import ../sizes { is_in_pixels, is_in_room, is_rounded_down }
import ./rounding { round_is_whole }
import ./spans { has_margin, span_of }

// Says that the camera takes this point of the output from inside the picture.
pub spec fn samples_inside(camera: Camera, at: Point, bounds: Extent) -> Bool {
  point = camera.to_source().apply(at)
  is_in_room(point.x, bounds.x) and is_in_room(point.y, bounds.y)
}

// The camera puts the region's center in the middle of an output that's no larger than the region.
pub proof fn centered_is_inside(
  camera: Camera,
  region: Region,
  width: Int,
  height: Int,
  bounds: Extent,
  at: Point,
) {
  spec size = camera.orientation.convert_size(region.size)

  require is_in_pixels(bounds), region.is_inside(bounds), 1e-27 <= camera.scale <= 1e37
  require 1e-26 <= size.x <= 1e25, 1e-26 <= size.y <= 1e25
  require width >= 1, is_rounded_down(width, size.x * camera.scale), 0.0 <= at.x <= F64(width)
  require height >= 1, is_rounded_down(height, size.y * camera.scale), 0.0 <= at.y <= F64(height)
  require identical(camera.focus, region.center), identical(camera.tilt, region.tilt)
  require identical(camera.at, vec2(F64(width), F64(height)) / 2)

  claim samples_inside(camera, at, bounds)

  spec right = step_of(camera, vec2(1.0, 0.0))
  spec down = step_of(camera, vec2(0.0, 1.0))
  steps_need_margin(camera, region, bounds)
  axis_is_in_room(right.x, down.x, size, camera.scale, width, height, camera.focus.x, bounds.x, at)
  axis_is_in_room(right.y, down.y, size, camera.scale, width, height, camera.focus.y, bounds.y, at)
}

// A level output that's within rounding of the picture is still inside it on the source's grid.
pub proof fn on_grid_is_inside(
  camera: Camera,
  width: Int,
  height: Int,
  picture: PixelSize,
  at: Point,
) {
  require camera.scale == 1.0, camera.tilt.is_level()
  require 1 <= width <= Int.max_value(), 0.0 <= at.x <= F64(width)
  require 1 <= height <= Int.max_value(), 0.0 <= at.y <= F64(height)
  require samples_inside(camera, vec2(0.0, 0.0), picture.extent())
  require samples_inside(camera, vec2(F64(width), F64(height)), picture.extent())

  spec origin = camera.to_source().apply(vec2(0.0, 0.0))
  spec focus = vec2(origin.x.round(), origin.y.round())

  claim samples_inside(Camera { ..camera, focus, at: vec2(0.0, 0.0) }, at, picture.extent())

  steps_are_the_tilts(camera)

  // At full size, each of the map's four steps is exactly 0, 1 or -1.
  right = step_of(camera, vec2(1.0, 0.0))
  down = step_of(camera, vec2(0.0, 1.0))
  full_size_keeps_step(right.x, camera.scale)
  full_size_keeps_step(right.y, camera.scale)
  full_size_keeps_step(down.x, camera.scale)
  full_size_keeps_step(down.y, camera.scale)
  map = camera.to_source()
  on_grid_is_in_room(map.a, map.c, map.e, width, height, picture.width, at)
  on_grid_is_in_room(map.b, map.d, map.f, width, height, picture.height, at)
}

spec fn step_of(camera: Camera, unit: Point) -> Point {
  camera.tilt.undo(camera.orientation.undo(unit))
}

spec fn rates_of(camera: Camera) -> Point {
  camera.orientation.convert_size(vec2(camera.tilt.cos.abs(), camera.tilt.sin.abs()))
}

// Turns and flips only swap the cosine and the sine, and change their signs.
proof fn steps_are_the_tilts(camera: Camera) {
  spec right = step_of(camera, vec2(1.0, 0.0))
  spec down = step_of(camera, vec2(0.0, 1.0))

  claim right.x.abs() == rates_of(camera).x and right.y.abs() == rates_of(camera).y
  claim down.x.abs() == rates_of(camera).y and down.y.abs() == rates_of(camera).x

  for_unit(camera.orientation.undo(vec2(1.0, 0.0)), camera.tilt)
  for_unit(camera.orientation.undo(vec2(0.0, 1.0)), camera.tilt)
}

proof fn for_unit(unit: Point, tilt: Tilt) {
  require (unit.x.abs() == 1.0 and unit.y == 0.0) or (unit.x == 0.0 and unit.y.abs() == 1.0)

  spec step = tilt.undo(unit)

  claim if unit.y == 0.0 {
    step.x.abs() == tilt.cos.abs() and step.y.abs() == tilt.sin.abs()
  }

  claim if unit.x == 0.0 {
    step.x.abs() == tilt.sin.abs() and step.y.abs() == tilt.cos.abs()
  }

  if unit.y == 0.0 {
    zero_adds_nothing(unit.x, tilt.cos, unit.y, tilt.sin)
    zero_adds_nothing(unit.x, tilt.sin, unit.y, tilt.cos)
  } else {
    zero_adds_nothing(unit.y, tilt.cos, unit.x, tilt.sin)
    zero_adds_nothing(unit.y, tilt.sin, unit.x, tilt.cos)
  }
}

proof fn zero_adds_nothing(sign: F64, rate: F64, zero: F64, other: F64) {
  require sign.abs() == 1.0, zero == 0.0, -1.0 <= rate <= 1.0, -1.0 <= other <= 1.0

  claim (sign * rate + zero * other).abs() == rate.abs()
  claim (zero * other + sign * rate).abs() == rate.abs()
  claim (sign * rate - zero * other).abs() == rate.abs()
  claim (zero * other - sign * rate).abs() == rate.abs()

  prove zero * other == 0.0 * other
  prove zero * other == 0.0

  if sign == 1.0 {
    prove sign * rate == 1.0 * rate
    prove sign * rate == rate
  } else {
    prove sign * rate == -1.0 * rate
    prove sign * rate == -rate
  }

  prove sign * rate + zero * other == sign * rate + 0.0
  prove sign * rate - zero * other == sign * rate - 0.0
  prove zero * other - sign * rate == 0.0 - sign * rate
}

proof fn full_size_keeps_step(step: F64, scale: F64) {
  require -1.0 <= step <= 1.0, scale == 1.0

  claim step / scale == step
}

proof fn steps_need_margin(camera: Camera, region: Region, bounds: Extent) {
  require is_in_pixels(bounds), region.is_inside(bounds), identical(camera.tilt, region.tilt)
  require 1e-26 <= region.size.x <= 1e25, 1e-26 <= region.size.y <= 1e25

  spec size = camera.orientation.convert_size(region.size)
  spec right = step_of(camera, vec2(1.0, 0.0))
  spec down = step_of(camera, vec2(0.0, 1.0))

  claim has_room_for(right.x, down.x, size, region.center.x, bounds.x)
  claim has_room_for(right.y, down.y, size, region.center.y, bounds.y)

  inside_needs_span(region, bounds)
  steps_are_the_tilts(camera)
  Region { center, tilt, .. } = region
  if camera.orientation.quarter_turns % 2 == 1 {
    same_span(right.x, down.x, size, tilt.sin, tilt.cos, center.x, bounds.x)
    same_span(right.y, down.y, size, tilt.cos, tilt.sin, center.y, bounds.y)
  } else {
    same_span(right.x, down.x, size, tilt.cos, tilt.sin, center.x, bounds.x)
    same_span(right.y, down.y, size, tilt.sin, tilt.cos, center.y, bounds.y)
  }
}

spec fn has_room_for(right: F64, down: F64, size: Extent, center: F64, room: F64) -> Bool {
  opaque

  right.abs() <= 1.0
    and down.abs() <= 1.0
    and has_margin(center, span_of(size.x, size.y, right, down) / 2.0, room)
}

proof fn same_span(
  right: F64,
  down: F64,
  size: Extent,
  one: F64,
  other: F64,
  center: F64,
  room: F64,
) {
  require right.abs() == one.abs(), down.abs() == other.abs(), one.abs() <= 1.0, other.abs() <= 1.0
  require 1e-26 <= size.x <= 1e25, 1e-26 <= size.y <= 1e25, 1.0 <= room <= 1e10
  require has_margin(center, span_of(size.x, size.y, one, other) / 2.0, room)
    or has_margin(center, span_of(size.y, size.x, other, one) / 2.0, room)

  claim has_room_for(right, down, size, center, room)

  prove span_of(size.x, size.y, one, other) == span_of(size.x, size.y, right, down)
}

proof fn axis_is_in_room(
  right: F64,
  down: F64,
  size: Extent,
  scale: F64,
  width: Int,
  height: Int,
  center: F64,
  room: F64,
  at: Point,
) {
  require 1e-26 <= size.x <= 1e25, 1e-26 <= size.y <= 1e25, 1e-27 <= scale <= 1e37
  require width >= 1, is_rounded_down(width, size.x * scale), 0.0 <= at.x <= F64(width)
  require height >= 1, is_rounded_down(height, size.y * scale), 0.0 <= at.y <= F64(height)
  require 1.0 <= room <= 1e10, has_room_for(right, down, size, center, room)

  spec step = vec2(right / scale, down / scale)
  spec middle = vec2(step.x * (F64(width) / 2.0), step.y * (F64(height) / 2.0))

  claim is_in_room(step.x * at.x + step.y * at.y + (center - (middle.x + middle.y)), room)

  spec reach = vec2(size.x * right.abs(), size.y * down.abs())
  step_is_in_reach(right, width, size.x, scale)
  step_is_in_reach(down, height, size.y, scale)

  // Each of the output's axes takes a point at most half its reach from the center.
  term_is_near_middle(step.x, F64(width), reach.x, at.x)
  term_is_near_middle(step.y, F64(height), reach.y, at.y)
  terms_add_up(step.x * at.x, middle.x, reach.x, step.y * at.y, middle.y, reach.y, center, room)
}

// Says that `count` steps go no further than `reach`.
spec fn is_in_reach(step: F64, count: F64, reach: F64) -> Bool {
  -1e28 <= step <= 1e28
    and 1.0 <= count <= 1e19
    and 0.0 <= reach <= 1e26
    and step.abs() * count <= reach + 3e-12 * reach + 1e-20
}

proof fn step_is_in_reach(step: F64, count: Int, length: F64, scale: F64) {
  require step.abs() <= 1.0, 1e-26 <= length <= 1e25, 1e-27 <= scale <= 1e37
  require count >= 1, is_rounded_down(count, length * scale)

  claim is_in_reach(step / scale, F64(count), length * step.abs()) by { cases step < 0.0 }

  prove F64(count) / scale <= length + 2.5e-12 * length
}

spec fn is_near_middle(term: F64, middle: F64, reach: F64) -> Bool {
  0.0 <= reach <= 1e26
    and middle.abs() <= reach + 1e-19
    and term.abs() <= 2.0 * reach + 1e-19
    and (term - middle).abs() <= reach / 2.0 + 2e-12 * reach + 1e-19
}

proof fn term_is_near_middle(step: F64, count: F64, reach: F64, at: F64) {
  require is_in_reach(step, count, reach), 0.0 <= at <= count

  claim is_near_middle(step * at, step * (count / 2.0), reach) by { cases step < 0.0 }
}

proof fn terms_add_up(
  one: F64,
  one_middle: F64,
  wide: F64,
  other: F64,
  other_middle: F64,
  high: F64,
  center: F64,
  room: F64,
) {
  require is_near_middle(one, one_middle, wide), is_near_middle(other, other_middle, high)
  require 1.0 <= room <= 1e10, has_margin(center, (wide + high) / 2.0, room)

  claim is_in_room(one + other + (center - (one_middle + other_middle)), room)

  prove wide <= 1.1 * room and high <= 1.1 * room
  prove one_middle.abs() <= 2.0 * room and other_middle.abs() <= 2.0 * room
  prove one.abs() <= 3.0 * room and other.abs() <= 3.0 * room
}

proof fn on_grid_is_in_room(
  right: F64,
  down: F64,
  shift: F64,
  width: Int,
  height: Int,
  room: Pixels,
  at: Point,
) {
  spec nothing = right * 0.0 + down * 0.0

  require (right.abs() == 1.0 and down == 0.0) or (right == 0.0 and down.abs() == 1.0)
  require 1 <= width <= Int.max_value(), 0.0 <= at.x <= F64(width)
  require 1 <= height <= Int.max_value(), 0.0 <= at.y <= F64(height)
  require is_in_room(nothing + shift, F64(room))
  require is_in_room(right * F64(width) + down * F64(height) + shift, F64(room))

  claim is_in_room(right * at.x + down * at.y + ((nothing + shift).round() - nothing), F64(room))

  prove nothing == 0.0
  prove nothing + shift == 0.0 + shift
  prove -1.0 <= shift <= 1e10
  if down == 0.0 {
    zero_term(right * F64(width), down, F64(height), shift)
    zero_term(right * at.x, down, at.y, (nothing + shift).round() - nothing)
    run_is_in_room(right, width, shift, nothing, room, at.x)
  } else {
    zero_term(down * F64(height), right, F64(width), shift)
    zero_term(down * at.y, right, at.x, (nothing + shift).round() - nothing)
    run_is_in_room(down, height, shift, nothing, room, at.y)
  }
}

proof fn zero_term(term: F64, zero: F64, at: F64, shift: F64) {
  require -1e20 <= term <= 1e20, zero == 0.0, 0.0 <= at <= 1e19, -1e11 <= shift <= 1e11

  claim term + zero * at + shift == term + shift and zero * at + term + shift == term + shift
}

// The run starts and ends on whole pixels, so less than a pixel of rounding can't take it outside.
proof fn run_is_in_room(step: F64, count: Int, shift: F64, zero: F64, room: Pixels, at: F64) {
  spec origin = zero + shift

  require step == 1.0 or step == -1.0, count >= 1, 0.0 <= at <= F64(count)
  require is_in_room(origin, F64(room)),
    is_in_room(step * F64(count) + shift, F64(room)),
    zero == 0.0

  claim is_in_room(step * at + (origin.round() - zero), F64(room))

  prove origin == 0.0 + shift
  prove origin == shift
  round_is_whole(origin)
  if origin.round().to_int() is some(start) {
    prove F64(count) <= 1e10
    prove count <= 10_000_000_001
    prove 0 <= start <= room
    if step == 1.0 { prove start + count <= room } else { prove count <= start }
  }
}
