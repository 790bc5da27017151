// What the person asked for, and the crop that follows from it.
//
// The crop is never stored, and is worked out afresh from the intent. That's why undoing a change
// restores it: no rounding builds up, and a limit that's gone leaves no trace.

import ./geometry { Extent, PixelSize, Point, Tilt }
import ./orientation { Orientation }
import ./region { Region }

pub data Framing {
  picture: PixelSize,
  minimum: PixelSize,
  orientation: Orientation = Orientation {},

  // These are in the source's own axes and pixels, so turns and flips leave them alone. The intent
  // needn't fit inside the picture.
  intended_center: Point,
  intended_size: Extent,
  tilt_degrees: F64 = 0.0,
}

pub fn Framing.new(picture: PixelSize, minimum: PixelSize) -> Framing {
  Framing {
    picture,
    minimum,
    intended_center: picture.extent() / 2,
    intended_size: picture.extent(),
  }
}

// Returns the part of the picture that's in the frame.
pub fn Framing.region(self) -> Region {
  wanted = Region {
    center: @intended_center,
    size: @intended_size.max(@least()),
    tilt: Tilt(@tilt_degrees),
  }

  wanted.fitted(@least(), @picture.extent())
}

// Returns the size of the smallest region that has enough pixels.
pub fn Framing.least(self) -> Extent { @orientation.convert_size(@minimum.extent()) }

pub fn Framing.angle(self) -> F64 { @orientation.convert_angle(@tilt_degrees) }

pub fn Framing.set_angle(edit self, degrees: F64) {
  @tilt_degrees = @orientation.convert_angle(degrees)
}
