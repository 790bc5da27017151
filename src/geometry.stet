// Points, sizes and angles. Everywhere in this package, x runs right and y runs down.

import vectors { Vec2, vec2 }

pub type Point = Vec2<F64>

// A width as x and a height as y.
pub type Extent = Vec2<F64>

// The upper limit is PNG's.
pub type Pixels = Int where 1 <= it <= 2_147_483_647

pub data PixelSize { width: Pixels, height: Pixels }

pub fn PixelSize.extent(self) -> Extent { vec2(F64(@width), F64(@height)) }

// A clockwise rotation.
pub type Tilt { pub readonly cos: F64, pub readonly sin: F64 }
  where -1.0 <= cos <= 1.0 and -1.0 <= sin <= 1.0

// In degrees. It covers the rounding in thousands of a dial's steps, and moves no point of the
// largest picture by a hundredth of a pixel.
pub const right_angle_slack = 1e-10

// Right angles come out exact, so that an edge of the frame can lie along an edge of the picture.
// So do those that only miss by rounding, as 0.1 + 0.2 - 0.3 does.
pub fn Tilt.new(degrees: F64) -> Tilt {
  require degrees.is_finite()

  within_turn = degrees % 360.0
  radians = within_turn.to_radians()
  if within_turn.is_near((within_turn / 90.0).round() * 90.0, right_angle_slack) {
    Tilt { cos: radians.cos().round(), sin: radians.sin().round() }
  } else {
    Tilt { cos: radians.cos(), sin: radians.sin() }
  }
}

pub fn Tilt.is_level(self) -> Bool {
  (@sin == 0.0 and @cos.abs() == 1.0) or (@cos == 0.0 and @sin.abs() == 1.0)
}

// Says that it's midway between two right angles, to within the slack that they have. There the
// sine and the cosine part by √2 for each radian.
pub fn Tilt.is_diagonal(self) -> Bool {
  @cos.abs().is_near(@sin.abs(), 2.0.sqrt() * right_angle_slack.to_radians())
}

pub fn Tilt.apply(self, offset: Point) -> Point {
  vec2(offset.x * @cos - offset.y * @sin, offset.y * @cos + offset.x * @sin)
}

pub fn Tilt.undo(self, offset: Point) -> Point {
  vec2(offset.x * @cos + offset.y * @sin, offset.y * @cos - offset.x * @sin)
}

// Returns the size of the upright box around a rectangle that has this tilt.
pub fn Tilt.span(self, size: Extent) -> Extent {
  vec2(size.x * @cos.abs() + size.y * @sin.abs(), size.y * @cos.abs() + size.x * @sin.abs())
}
