// A session, and the geometry that its checks use. That's worked out from what the public calls
// return, and shares no code with the package, so that one slip can't change both.

import cropframe { Cropper, PixelSize, Point }
import random { Rng }
import vectors { vec2 }

pub data Session { cropper: Cropper, picture: PixelSize, minimum: PixelSize, rng: Rng }

// One of the picture's edges: which way it faces on screen, and how many pixels it's from the crop.
pub data Edge { outward: Point, room: F64 }

pub fn Session.bounds(self) -> Point { vec2(F64(@picture.width), F64(@picture.height)) }

// What "within rounding" means, in source pixels.
pub fn Session.rounding(self) -> F64 { @bounds().length() * 1e-11 }

// A point that's read from the screen also has the rounding of the screen's coordinates.
pub fn Session.screen_rounding(self) -> F64 {
  overlay = @cropper.overlay()
  @rounding() + 4.0 * F64.epsilon() * overlay.frame.center().length() / overlay.scale
}

pub fn crop_size(cropper: Cropper) -> Point { vec2(cropper.crop().width, cropper.crop().height) }

pub fn corners_of(size: Point) -> [Point; 4] {
  [vec2(0.0, 0.0), vec2(size.x, 0.0), size, vec2(0.0, size.y)]
}

pub fn Session.past_edge(self, from_middle: Point) -> F64 {
  past = from_middle.abs() - @bounds() / 2
  max(past.x, past.y)
}

// Returns how far a frame would stick out of the picture if it were in the middle. By symmetry, no
// other place does better.
pub fn Session.overhang(self, size: Point, degrees: F64) -> F64 {
  radians = (degrees % 360.0 + 90.0 * F64(@cropper.orientation().quarter_turns)).to_radians()
  across = vec2(radians.cos(), radians.sin())
  var worst = -F64.infinity()
  for corner in corners_of(size) {
    offset = corner - size / 2
    worst = max(worst, @past_edge(vec2(across.dot(offset), across.cross(offset))))
  }

  worst
}

// Returns the width divided by the height, if it's locked.
pub fn Session.ratio(self) -> F64? {
  upright = @bounds().x / @bounds().y
  match @cropper.aspect() {
    :free => none
    :original => if @cropper.orientation().quarter_turns % 2 == 0 { upright } else { 1.0 / upright }
    :ratio(width, height) | :fixed(width, height) => F64(width) / F64(height)
  }
}

// Returns the size of the smallest frame of an allowed shape.
pub fn Session.least(self) -> Point {
  minimum = vec2(F64(@minimum.width), F64(@minimum.height))
  ratio = @ratio() else return minimum
  vec2(ratio, 1.0) * max(minimum.x / ratio, minimum.y)
}

pub fn Session.edges(self) -> List<Edge> {
  overlay = @cropper.overlay()
  right = vec2(overlay.from_source.a, overlay.from_source.b) / overlay.scale
  down = vec2(overlay.from_source.c, overlay.from_source.d) / overlay.scale
  (near, far) = (@cropper.crop().center, @bounds() - @cropper.crop().center)
  size = crop_size(@cropper)
  [(-right, near.x), (right, far.x), (-down, near.y), (down, far.y)].map(
    ((outward, distance)) => Edge { outward, room: distance - outward.abs().dot(size) / 2.0 }
  )
}
