// Checks the floats that a caller passes in. One NaN would otherwise spoil the crop for good.

import ./geometry { Point }

// Far beyond any screen or picture, and small enough that products and quotients stay finite.
pub const largest = 1e15
pub const smallest = 1e-15

pub data BadNumber { what: Text, value: F64 }

BadNumber is Shown {
  fn text(self) -> Text { "{@what} can't be {@value}" }
}

pub fn check_number(what: Str, value: F64) fails BadNumber {
  if not (value.abs() <= largest) { fail BadNumber { what, value } }
}

pub fn check_positive(what: Str, value: F64) fails BadNumber {
  if not (smallest <= value <= largest) { fail BadNumber { what, value } }
}

// This one allows infinity.
pub fn check_not_negative(what: Str, value: F64) fails BadNumber {
  if not (value >= 0.0) { fail BadNumber { what, value } }
}

pub fn check_point(what: Str, point: Point) fails BadNumber {
  check_number(what, point.x)
  check_number(what, point.y)
}
