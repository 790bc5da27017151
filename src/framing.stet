// What the person asked for, and the crop that follows from it.
//
// The crop is never stored, and is worked out afresh from the intent. That's why undoing a change
// restores it: no rounding builds up, and a limit that's gone leaves no trace.

import vectors { vec2 }
import ./aspect { Aspect, covering, reshaped }
import ./camera { Camera }
import ./geometry { Extent, PixelSize, Point, Tilt }
import ./input { largest, smallest }
import ./lemmas/coverage
import ./lemmas/fitting
import ./lemmas/shapes
import ./orientation { Orientation, Turn }
import ./region { Region, has_room, keeps_minimum, only_needs_scaling, zooms_as_needed }
import ./sizes {
  has_ratio, has_shape, is_ordinary, is_scaled_down, keeps_shape, nearly_covers, nearly_has_room,
}

// Any angle that's held can be set again. Without -0, each has just one form, so that restores the
// very same bits.
pub type Degrees = F64
  where it.is_finite() and it.abs() <= largest and (it != 0.0 or it.bits() == 0)

// Any intended crop that's held can be set again too.
pub type IntendedCenter = Point where it.x.abs() <= largest and it.y.abs() <= largest
pub type IntendedSize = Extent where smallest <= it.x <= largest and smallest <= it.y <= largest

pub data Framing {
  picture: PixelSize,
  minimum: PixelSize,
  aspect: Aspect = :free,
  orientation: Orientation = Orientation {},

  // These are in the source's own axes and pixels, so turns and flips leave them alone. The intent
  // needn't fit inside the picture.
  intended_center: IntendedCenter,
  intended_size: IntendedSize,
  tilt_degrees: Degrees = 0.0,
}

pub fn Framing.new(picture: PixelSize, minimum: PixelSize) -> Framing {
  Framing {
    picture,
    minimum,
    intended_center: picture.extent() / 2,
    intended_size: picture.extent(),
  }
}

// Returns the part of the picture that's in the frame.
pub fn Framing.region(self) -> Region {
  spec tilt = Tilt(@tilt_degrees)
  spec bounds = @picture.extent()

  claim result.is_inside(bounds) and is_ordinary(result.size) and identical(result.tilt, tilt)
  claim zooms_as_needed(result.size, @wanted_size(), tilt, bounds)
  claim if @is_intended_size_allowed() and has_room(@intended_size, tilt, bounds) {
    result.size == @intended_size
  }

  claim keeps_shape(result.size, @wanted_size(), @least(), 1e-13)
  claim keeps_minimum(result.size, @least(), tilt, bounds)
  claim result.size == @wanted_size() or result.is_largest(bounds)
  claim result.is_nearest(@intended_center, bounds)
  claim nearly_has_room(result.size, tilt, bounds)
  claim if only_needs_scaling(@wanted_size(), @least(), tilt, bounds) {
    is_scaled_down(result.size, @wanted_size())
  }

  claim if @proportions() is some(proportions) { has_shape(result.size, proportions, 6e-13) }

  wanted = Region { center: @intended_center, size: @wanted_size(), tilt: Tilt(@tilt_degrees) }

  region = wanted.fitted(@least(), @picture.extent())
  prove if @proportions() is some(proportions) { has_shape(region.size, proportions, 6e-13) } by {
    if @proportions() is some(proportions) {
      fitting.fitting_keeps_ratio(region.size, wanted.size, @least(), proportions)
    }
  }

  region
}

// Returns the region's size in the screen's axes.
pub fn Framing.crop_size(self) -> Extent {
  claim is_ordinary(result)
  claim if @has_room_for_minimum() { nearly_covers(result, @minimum.extent(), 2e-13) }
  claim if @chosen_shape() is some(shape) { is_ordinary(shape) and has_shape(result, shape, 7e-13) }

  size = @region().size
  spec least = @least()
  spec minimum = @orientation.convert_size(@minimum.extent())

  // The region covers the least size that's allowed, and that covers the minimum.
  prove least.x >= minimum.x and least.y >= minimum.y
  prove is_ordinary(least) and is_ordinary(minimum)
  proof coverage.fitted_covers_smaller(size, least, minimum)
  prove if @has_room_for_minimum() { nearly_covers(size, minimum, 2e-13) }
  proof if @proportions() is some(proportions) { shapes.turning_keeps_ratio(size, proportions) }
  @orientation.convert_size(size)
}

// Returns the shape that the person chose, in the screen's axes.
pub spec fn Framing.chosen_shape(self) -> Extent? {
  match @aspect {
    :free => none
    :original => @orientation.convert_size(@picture.extent())
    :ratio(width, height) | :fixed(width, height) => vec2(F64(width), F64(height))
  }
}

// Says that the person chose a ratio, and that a size has exactly that one.
pub spec fn Framing.is_chosen_ratio(self, size: PixelSize) -> Bool {
  match @aspect {
    :free => false
    :original if @orientation.quarter_turns % 2 == 0 =>
      has_ratio(size, @picture.width, @picture.height)
    :original => has_ratio(size, @picture.height, @picture.width)
    :ratio(width, height) | :fixed(width, height) => has_ratio(size, width, height)
  }
}

pub spec fn Framing.has_room_for_minimum(self) -> Bool {
  has_room(@least(), Tilt(@tilt_degrees), @picture.extent())
}

// Returns a camera that shows the region's center at `at`.
pub fn Framing.camera(self, at: Point, scale: F64) -> Camera {
  region = @region()
  Camera { focus: region.center, at, scale, tilt: region.tilt, orientation: @orientation }
}

// Returns the size of the smallest region that has enough pixels and an allowed shape.
pub fn Framing.least(self) -> Extent {
  spec needed = @orientation.convert_size(@minimum.extent())

  // Other claims lean on this size, so it mustn't ask for more than the minimum does.
  claim result.x >= needed.x and result.y >= needed.y
  claim if @proportions() is some(proportions) {
    has_shape(result, proportions, 1e-14)
      and (result.x <= needed.x + 1e-14 * needed.x or result.y <= needed.y + 1e-14 * needed.y)
  } else {
    identical(result, needed)
  }

  minimum = @orientation.convert_size(@minimum.extent())
  if @proportions() is some(proportions) { covering(minimum, proportions) } else { minimum }
}

// Returns the size that the region would have if the picture had no edges.
fn Framing.wanted_size(self) -> Extent {
  claim if @aspect is :free {
    identical(result, @intended_size.max(@orientation.convert_size(@minimum.extent())))
  }

  claim if @proportions() is some(proportions) and result.x <= 1e25 and result.y <= 1e25 {
    has_shape(result, proportions, 1e-13)
  }

  shaped = @proportions().map(proportions => reshaped(@intended_size, proportions))
  proof if @proportions() is some(proportions) and shaped is some(size) {
    shapes.larger_keeps_ratio(size, @least(), proportions)
  }

  (shaped else @intended_size).max(@least())
}

// Returns the shape that the region is held to, in the source's axes.
fn Framing.proportions(self) -> Extent? {
  match @aspect {
    :free => none
    :original => @picture.extent()
    :ratio(width, height) | :fixed(width, height) =>
      @orientation.convert_size(PixelSize { width, height }.extent())
  }
}

pub fn Framing.set_aspect(edit self, aspect: Aspect) {
  // Unlocking a ratio shouldn't make the frame jump back to an older shape.
  if aspect is :free and @aspect is not :free { @intended_size = within_largest(@wanted_size()) }
  @aspect = aspect
}

// A ratio can stretch a side past `largest`. Scaled down to that, the size is still far larger than
// any picture in both length and area, so it gives the same crops, within rounding.
fn within_largest(size: Extent) -> Extent {
  longer = max(size.x, size.y)
  if longer > largest { size / longer * largest } else { size }
}

pub fn Framing.turn(edit self, turn: Turn) {
  @orientation = @orientation.turned(turn)
  @aspect = @aspect.turned()
}

pub fn Framing.angle(self) -> F64 { @orientation.convert_angle(@tilt_degrees) }

pub fn Framing.set_angle(edit self, degrees: F64) {
  @tilt_degrees = @orientation.convert_angle(degrees)
}

// Returns where a dial stops on its way from `before` to `wanted`. An angle that was already past
// the limit doesn't jump back when the dial is touched.
pub fn limited_angle(before: F64, wanted: F64, limit: F64) -> F64 {
  stop = min(limit, largest)
  wanted.clamp(min(-stop, before), max(stop, before))
}

// Says that a camera shows the picture at this framing's angle, with its turns and flips.
pub spec fn Framing.is_turned_like(self, camera: Camera) -> Bool {
  identical(camera.tilt, Tilt(@tilt_degrees)) and camera.orientation == @orientation
}

pub spec fn Framing.is_same_but_for_angle(self, other: Framing) -> Bool {
  identical(Framing { ..self, tilt_degrees: other.tilt_degrees }, other)
}

pub spec fn Framing.is_same_but_for_intent(self, other: Framing) -> Bool {
  Framing { intended_center, intended_size, .. } = self
  identical(self, Framing { ..other, intended_center, intended_size })
}

pub spec fn Framing.is_intended_size_allowed(self) -> Bool {
  minimum = @orientation.convert_size(@minimum.extent())
  @aspect is :free and @intended_size.x >= minimum.x and @intended_size.y >= minimum.y
}
