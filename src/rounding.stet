// Lemmas about rounding, for the proofs in region.stet. Each is about one of the picture's axes,
// which has `room` pixels. A rectangle's sides run `along` and `across` it before they're tilted.

pub spec fn span_of(along: F64, across: F64, cos: F64, sin: F64) -> F64 {
  along * cos.abs() + across * sin.abs()
}

// Dividing the sides by a zoom divides their span by it.
pub proof fn zoom_divides_span(along: F64, across: F64, cos: F64, sin: F64, room: F64, zoom: F64) {
  require 0.0 <= along <= 1e25, 0.0 <= across <= 1e25, -1.0 <= cos <= 1.0, -1.0 <= sin <= 1.0
  require 1.0 <= room <= 1e10, 1.0 <= zoom <= 1e26

  spec needed = span_of(along, across, cos, sin) / room
  spec span = span_of(along / zoom, across / zoom, cos, sin)

  claim if zoom >= needed { span <= room + 1e-14 * room }
  claim if zoom <= needed { span >= room - 1e-12 * room }
}

// No point is further from the center than half the span.
pub proof fn point_is_in_span(
  along: F64,
  across: F64,
  cos: F64,
  sin: F64,
  room: F64,
  center: F64,
  first: F64,
  second: F64,
) {
  require 0.0 <= along <= 1e25, 0.0 <= across <= 1e25, -1.0 <= cos <= 1.0, -1.0 <= sin <= 1.0
  require 1.0 <= room <= 1e10, -1.0 <= first <= 1.0, -1.0 <= second <= 1.0
  require 0.0 <= center <= 1e11
  require span_of(along, across, cos, sin) / 2.0 <= center
  require center + span_of(along, across, cos, sin) / 2.0 <= room + 1e-13 * room

  claim -1e-12 * room
    <= center + (along * first / 2.0 * cos + across * second / 2.0 * sin)
    <= room + 1e-12 * room
  claim -1e-12 * room
    <= center + (along * first / 2.0 * cos - across * second / 2.0 * sin)
    <= room + 1e-12 * room
}
