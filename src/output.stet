// The output's size in whole pixels, and where they come from.

import vectors { vec2 }
import ./camera { Camera }
import ./framing { Framing }
import ./geometry { Extent, PixelSize, Pixels, Point }
import ./lemmas/boxes
import ./lemmas/coverage
import ./lemmas/maps
import ./lemmas/rounding
import ./sizes { is_in_room, is_rounded_down, is_within_a_pixel, nearly_covers }
import ./transform { Transform }

// In both images, pixel (i, j) is the square from (i, j) to (i + 1, j + 1). Either draw the source
// through `from_source`, or sample it at `to_source` of (i + 0.5, j + 0.5).
pub data Output { width: Int, height: Int, to_source: Transform, from_source: Transform }

// No crop of the chosen shape has enough pixels at this angle. `width` and `height` are what it
// has.
pub data TooFewPixels { width: Int, height: Int, minimum: PixelSize }

TooFewPixels is Shown {
  fn text(self) -> Text {
    "the crop is {@width} by {@height} pixels, and the minimum is {@minimum.width} by {@minimum.height}"
  }
}

// The crop has enough pixels, but wouldn't once it's scaled down to fit the box. `width` and
// `height` are what it would have.
pub data BoxTooSmall { width: Int, height: Int, minimum: PixelSize }

BoxTooSmall is Shown {
  fn text(self) -> Text {
    "the box leaves {@width} by {@height} pixels, and the minimum is {@minimum.width} by {@minimum.height}"
  }
}

pub fn at_full_size(framing: Framing) -> Output fails TooFewPixels {
  claim if framing.has_room_for_minimum() { succeeds }
  claim if succeeds { is_inside(result, framing.picture.extent()) }
  claim if succeeds {
    meets(result, framing.minimum)
      and rounds_down(result, framing.crop_size())
      and has_shape_of(result, framing)
  }

  size = framing.crop_size()
  proof coverage.covers_with_more_slack(size, framing.minimum.extent())
  prove identical(size * 1.0, size)
  whole = WholeSize(size, 1.0)
  if whole.misses(framing.minimum) {
    fail TooFewPixels { width: whole.width, height: whole.height, minimum: framing.minimum }
  }

  output_of(framing, whole)
}

pub fn at_minimum(framing: Framing) -> Output {
  claim meets(result, framing.minimum)
  claim result.width == framing.minimum.width or result.height == framing.minimum.height
  claim has_shape_of(result, framing)
  claim is_inside(result, framing.picture.extent())

  size = framing.crop_size()
  minimum = framing.minimum
  scale = max(F64(minimum.width) / size.x, F64(minimum.height) / size.y)
  proof rounding.scale_reaches(size.x, F64(minimum.width), scale)
  proof rounding.scale_reaches(size.y, F64(minimum.height), scale)
  proof coverage.covers_with_more_slack(size * scale, minimum.extent())
  whole = WholeSize(size, scale)
  prove whole.width >= minimum.width and whole.height >= minimum.height
  output_of(framing, whole)
}

pub fn in_box(framing: Framing, box: PixelSize) -> Output fails TooFewPixels | BoxTooSmall {
  claim if succeeds { fits(result, box) and meets(result, framing.minimum) }
  claim if succeeds {
    has_shape_of(result, framing) and is_inside(result, framing.picture.extent())
  }

  full = at_full_size(framing)
  if full.width <= box.width and full.height <= box.height { return full }
  scaled_to_fit(framing, box)
}

// This scales the crop, and not its full-size output, so that a side is only rounded once.
fn scaled_to_fit(framing: Framing, box: PixelSize) -> Output fails BoxTooSmall {
  claim if succeeds { fits(result, box) and meets(result, framing.minimum) }
  claim if succeeds {
    has_shape_of(result, framing) and is_inside(result, framing.picture.extent())
  }

  claim if succeeds { is_scaled_to_fit(result, framing.crop_size(), box) }
  claim if leaves_minimum(box, framing.crop_size(), framing.minimum) { succeeds }
  claim if framing.is_chosen_ratio(box) {
    if succeeds { fills(result, box) } else { is_under(box, framing.minimum) }
  }

  size = framing.crop_size()
  scale = min(F64(box.width) / size.x, F64(box.height) / size.y)
  proof rounding.scale_stays_within(size.x, F64(box.width), scale)
  proof rounding.scale_stays_within(size.y, F64(box.height), scale)
  prove identical(just_fitting(size, box), size * scale)
  whole = WholeSize(size, scale)
  prove if framing.is_chosen_ratio(box) {
    whole.width >= box.width and whole.height >= box.height
  } by {
    boxes.has_chosen_shape(framing, box)
    if framing.chosen_shape() is some(shape) { boxes.same_shape_fills(size, box.extent(), shape) }
  }

  if whole.misses(framing.minimum) {
    fail BoxTooSmall { width: whole.width, height: whole.height, minimum: framing.minimum }
  }

  output_of(framing, whole)
}

// The crop's size in whole pixels, once it's been multiplied by `scale`.
data WholeSize { width: Int, height: Int, scale: F64 }

fn WholeSize.new(size: Extent, scale: F64) -> WholeSize {
  WholeSize { width: whole_pixels(size.x * scale), height: whole_pixels(size.y * scale), scale }
}

fn WholeSize.misses(self, minimum: PixelSize) -> Bool {
  @width < minimum.width or @height < minimum.height
}

// Rounds down, since rounding up would reach past the frame, but doesn't lose a pixel to a float
// that's a hair short.
fn whole_pixels(length: F64) -> Int {
  claim if length >= 0.0 { is_rounded_down(result, length) }
  claim every pixels: Pixels {
    if F64(pixels) - 9e-13 * F64(pixels) <= length { result >= pixels }
  }

  claim every pixels: Pixels {
    if 0.0 <= length <= F64(pixels) + 2e-13 * F64(pixels) { result <= pixels }
  }

  nearest = length.round()
  whole = if nearest.is_near(length, length * 1e-12) { nearest } else { length.floor() }
  count = whole.to_int() else panic("a side is at most the picture's diagonal times the minimum")
  prove every pixels: Pixels {
    if F64(pixels) - 9e-13 * F64(pixels) <= length { count >= pixels }
  } by {
    if F64(pixels) - 9e-13 * F64(pixels) <= length { rounding.keeps_whole_pixels(length, pixels) }
  }

  count
}

// Centers an output on the crop. One that's level and at full size then moves onto the source's
// grid, so that its pixels aren't blurred.
fn output_of(framing: Framing, whole: WholeSize) -> Output {
  spec size = framing.crop_size()
  spec bounds = framing.picture.extent()

  proved require 1e-27 <= whole.scale <= 1e37, whole.width >= 1, whole.height >= 1
  proved require is_rounded_down(whole.width, size.x * whole.scale)
  proved require is_rounded_down(whole.height, size.y * whole.scale)

  claim result.width == whole.width and result.height == whole.height
  claim has_shape_of(result, framing)
  claim is_inside(result, bounds)

  WholeSize { width, height, scale } = whole
  proof if framing.chosen_shape() is some(shape) {
    rounding.pixels_keep_ratio(width, height, size, scale, shape)
  }

  var camera = framing.camera(vec2(F64(width), F64(height)) / 2, scale)
  spec centered = camera
  spec region = framing.region()
  if scale == 1.0 and camera.tilt.is_level() { camera = on_source_grid(camera) }

  output = Output {
    width,
    height,
    to_source: camera.to_source(),
    from_source: camera.from_source(),
  }

  prove every at: Point { keeps_inside(output, at, bounds) } by {
    if 0.0 <= at.x <= F64(width) and 0.0 <= at.y <= F64(height) {
      maps.centered_is_inside(centered, region, width, height, bounds, at)
      if scale == 1.0 and centered.tilt.is_level() {
        maps.centered_is_inside(centered, region, width, height, bounds, vec2(0.0, 0.0))
        maps.centered_is_inside(
          centered,
          region,
          width,
          height,
          bounds,
          vec2(F64(width), F64(height)),
        )
        maps.on_grid_is_inside(centered, width, height, framing.picture, at)
      }

      prove maps.samples_inside(camera, at, bounds)
    }
  }

  output
}

// Moves a camera by up to half a pixel each way, so that the output begins on a pixel's corner.
fn on_source_grid(camera: Camera) -> Camera {
  origin = vec2(0.0, 0.0)
  Camera { ..camera, focus: camera.to_source().apply(origin).map(x => x.round()), at: origin }
}

// Says that no point of the output comes from outside the picture, within rounding.
pub spec fn is_inside(output: Output, bounds: Extent) -> Bool {
  every at: Point { keeps_inside(output, at, bounds) }
}

spec fn keeps_inside(output: Output, at: Point, bounds: Extent) -> Bool {
  if 0.0 <= at.x <= F64(output.width) and 0.0 <= at.y <= F64(output.height) {
    point = output.to_source.apply(at)
    is_in_room(point.x, bounds.x) and is_in_room(point.y, bounds.y)
  } else {
    true
  }
}

pub spec fn meets(output: Output, minimum: PixelSize) -> Bool {
  output.width >= minimum.width and output.height >= minimum.height
}

pub spec fn rounds_down(output: Output, size: Extent) -> Bool {
  is_rounded_down(output.width, size.x) and is_rounded_down(output.height, size.y)
}

pub spec fn fits(output: Output, box: PixelSize) -> Bool {
  output.width <= box.width and output.height <= box.height
}

pub spec fn fills(output: Output, box: PixelSize) -> Bool {
  output.width == box.width and output.height == box.height
}

pub spec fn is_under(box: PixelSize, minimum: PixelSize) -> Bool {
  box.width < minimum.width or box.height < minimum.height
}

pub spec fn is_scaled_to_fit(output: Output, size: Extent, box: PixelSize) -> Bool {
  (output.width == box.width or output.height == box.height)
    and rounds_down(output, just_fitting(size, box))
}

// Says that a size still meets the minimum when it just fits the box, or only misses by rounding.
pub spec fn leaves_minimum(box: PixelSize, size: Extent, minimum: PixelSize) -> Bool {
  nearly_covers(just_fitting(size, box), minimum.extent(), 9e-13)
}

spec fn just_fitting(size: Extent, box: PixelSize) -> Extent {
  size * min(F64(box.width) / size.x, F64(box.height) / size.y)
}

pub spec fn has_shape_of(output: Output, framing: Framing) -> Bool {
  if framing.chosen_shape() is some(shape) {
    is_within_a_pixel(output.width, output.height, shape)
  } else {
    true
  }
}
