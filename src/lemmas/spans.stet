// Lemmas about how far a tilted rectangle reaches, with rounding. One that takes `room` is about
// one of the picture's axes, which has so many pixels. The rectangle's sides run `along` and
// `across` that axis before they're tilted.

import vectors { vec2 }
import ../geometry { Extent, Tilt }
import ../sizes { is_ordinary, is_tight, nearly_covers }

pub spec fn span_of(along: F64, across: F64, cos: F64, sin: F64) -> F64 {
  along * cos.abs() + across * sin.abs()
}

// Dividing the sides by a zoom divides their span by it.
pub proof fn zoom_divides_span(along: F64, across: F64, cos: F64, sin: F64, room: F64, zoom: F64) {
  require 0.0 <= along <= 1e25, 0.0 <= across <= 1e25, -1.0 <= cos <= 1.0, -1.0 <= sin <= 1.0
  require 1.0 <= room <= 1e10, 1e-15 <= zoom <= 1e26

  spec needed = span_of(along, across, cos, sin) / room
  spec span = span_of(along / zoom, across / zoom, cos, sin)

  claim if zoom >= needed { span <= room + 1e-14 * room }
  claim if zoom <= needed { span >= room - 1e-14 * room }
}

// No point is further from the center than half the span.
pub proof fn point_is_in_span(
  along: F64,
  across: F64,
  cos: F64,
  sin: F64,
  room: F64,
  center: F64,
  first: F64,
  second: F64,
) {
  require 0.0 <= along <= 1e25, 0.0 <= across <= 1e25, -1.0 <= cos <= 1.0, -1.0 <= sin <= 1.0
  require 1.0 <= room <= 1e10, -1.0 <= first <= 1.0, -1.0 <= second <= 1.0
  require 0.0 <= center <= 1e11
  require span_of(along, across, cos, sin) / 2.0 <= center
  require center + span_of(along, across, cos, sin) / 2.0 <= room + 1e-13 * room

  claim -1e-12 * room
    <= center + (along * first / 2.0 * cos + across * second / 2.0 * sin)
    <= room + 1e-12 * room
  claim -1e-12 * room
    <= center + (along * first / 2.0 * cos - across * second / 2.0 * sin)
    <= room + 1e-12 * room
}

pub spec fn is_on_the_way(at: F64, from: F64, to: F64, slack: F64) -> Bool {
  (at >= from or at >= to - slack) and (at <= from or at <= to + slack)
}

pub spec fn has_margin(center: F64, margin: F64, room: F64) -> Bool {
  0.0 <= margin <= 1e11
    and -1.0 <= center <= 1e11
    and center >= margin - 2e-12 * room
    and center + margin <= room + 2e-12 * room
}

pub spec fn sign_of(number: F64) -> F64 {
  if number < 0.0 { -1.0 } else { 1.0 }
}

// Says that two opposite offsets from the center are each half the span.
pub spec fn are_ends(forth: F64, back: F64, span: F64) -> Bool {
  0.0 <= span <= 1e26
    and (forth - span / 2.0).abs() <= 1e-14 * span + 1e-20
    and (back + span / 2.0).abs() <= 1e-14 * span + 1e-20
}

// The signs of the cosine and the sine pick out the two corners that reach furthest.
pub proof fn corners_are_ends(size: Extent, tilt: Tilt) {
  require 0.0 <= size.x <= 1e25, 0.0 <= size.y <= 1e25

  spec right = vec2(sign_of(tilt.cos), sign_of(tilt.sin))
  spec down = vec2(-sign_of(tilt.sin), sign_of(tilt.cos))

  claim are_ends(
    tilt.undo(size * right / 2).x,
    tilt.undo(size * -right / 2).x,
    tilt.span(size).x,
  ) by {
    cases tilt.cos < 0.0
    cases tilt.sin < 0.0
  }

  claim are_ends(
    tilt.undo(size * down / 2).y,
    tilt.undo(size * -down / 2).y,
    tilt.span(size).y,
  ) by {
    cases tilt.cos < 0.0
    cases tilt.sin < 0.0
  }
}

pub proof fn ends_need_margin(forth: F64, back: F64, span: F64, room: F64, center: F64) {
  require are_ends(forth, back, span), 1.0 <= room <= 1e10
  require -1e-12 * room <= center + back, center + forth <= room + 1e-12 * room

  claim has_margin(center, span / 2.0, room)

  prove -1e26 <= forth <= 1e26 and -1e26 <= back <= 1e26
  prove -1e27 <= center <= 1e27
  prove span <= 1e11
}

pub proof fn clamp_is_nearest(wanted: F64, margin: F64, room: F64, other: F64) {
  require not wanted.is_nan(), 1.0 <= room <= 1e10, has_margin(other, margin, room)

  claim is_on_the_way(wanted.clamp(margin, room - margin), wanted, other, 1e-11 * room)

  prove margin <= other + 1e-11 * room
}

pub proof fn larger_has_no_margin(
  along: F64,
  across: F64,
  longer: F64,
  wider: F64,
  cos: F64,
  sin: F64,
  room: F64,
  center: F64,
) {
  require 0.0 <= along <= 1e25, 0.0 <= across <= 1e25, -1.0 <= cos <= 1.0, -1.0 <= sin <= 1.0
  require along + along * 1e-10 <= longer <= 1e25, across + across * 1e-10 <= wider <= 1e25
  require 1.0 <= room <= 1e10

  claim if span_of(along, across, cos, sin) >= room - 1e-12 * room {
    not has_margin(center, span_of(longer, wider, cos, sin) / 2.0, room)
  }
}

pub proof fn smaller_has_room(
  along: F64,
  across: F64,
  shorter: F64,
  narrower: F64,
  cos: F64,
  sin: F64,
  room: F64,
) {
  require 0.0 <= along <= 1e26, 0.0 <= across <= 1e26, -1.0 <= cos <= 1.0, -1.0 <= sin <= 1.0
  require 0.0 <= shorter <= along - 5e-13 * along, 0.0 <= narrower <= across - 5e-13 * across
  require 1.0 <= room <= 1e10, span_of(along, across, cos, sin) <= room + 1e-14 * room

  claim span_of(shorter, narrower, cos, sin) <= room
}

// The span grows in step with the sides. So a share of their growth takes that share of the room
// that all of it needs.
pub proof fn share_fills_room(
  along: F64,
  across: F64,
  more_along: F64,
  more_across: F64,
  cos: F64,
  sin: F64,
  room: F64,
  share: F64,
) {
  require 1.0 <= along <= 1e25, 1.0 <= across <= 1e25, -1.0 <= cos <= 1.0, -1.0 <= sin <= 1.0
  require 0.0 <= more_along <= 1e25, 0.0 <= more_across <= 1e25
  require 1.0 <= room <= 1e10, 0.0 <= share <= 1.0, span_of(along, across, cos, sin) <= room

  spec taken = share * span_of(more_along, more_across, cos, sin)
  spec spare = room - span_of(along, across, cos, sin)
  spec span = span_of(along + more_along * share, across + more_across * share, cos, sin)

  claim if taken <= spare + 1e-15 * spare + 1e-20 { span <= room + 1e-14 * room }
  claim if taken >= spare - 1e-15 * spare - 1e-20 { span >= room - 1e-14 * room }
}

// Going a share of the way from one length to another ends between the two.
pub proof fn share_of_way(from: F64, to: F64, share: F64) {
  require 1.0 <= from <= to <= 1e25, 0.0 <= share <= 1.0

  spec end = from + (to - from) * share

  claim from <= end and to >= end - 1e-15 * end
  claim if share == 1.0 { end >= to - 1e-15 * to }
}

pub proof fn larger_is_tight(size: Extent, smaller: Extent, tilt: Tilt, bounds: Extent) {
  require is_ordinary(size), is_ordinary(smaller), 1.0 <= bounds.x <= 1e10, 1.0 <= bounds.y <= 1e10

  claim if nearly_covers(size, smaller, 3e-14) and is_tight(smaller, tilt, bounds, 1e-14) {
    is_tight(size, tilt, bounds, 1e-13)
  }
}

pub proof fn tight_with_more_slack(size: Extent, tilt: Tilt, bounds: Extent) {
  require is_ordinary(size), 1.0 <= bounds.x <= 1e10, 1.0 <= bounds.y <= 1e10

  claim if is_tight(size, tilt, bounds, 1e-14) { is_tight(size, tilt, bounds, 1e-13) }
  claim if is_tight(size, tilt, bounds, 1e-13) { is_tight(size, tilt, bounds, 1e-12) }
}
