import cropframe { Aspect, BoxTooSmall, Cropper, Output, Point, TooFewPixels }
import vectors { vec2 }
import ./helpers { crop_at, is_near, large_photo, output_size, pixels, size_of, whole_picture }

const full_hd = pixels(1920, 1080)

// Checks where two opposite corners are in the source, by both maps.
fn expect_corners(output: Output, top_left: Point, bottom_right: Point) {
  size = vec2(F64(output.width), F64(output.height))
  for (corner, source) in [(vec2(0.0, 0.0), top_left), (size, bottom_right)] {
    expect is_near(output.to_source.apply(corner), source)
    expect is_near(output.from_source.apply(source), corner)
  }
}

test "a crop is scaled down until it just fits the box" {
  cropper = large_photo()
  for (box, size) in [(pixels(2048, 2048), (2048, 1536)), (full_hd, (1440, 1080))] {
    output = cropper.output_in_box(box)
    expect size_of(output) == size
    expect_corners(output, vec2(0.0, 0.0), vec2(4000.0, 3000.0))
  }

  expect output_size(cropper) == (4000, 3000)
}

test "a 16:9 crop fills a full HD box at every angle" {
  var cropper = large_photo()
  cropper.set_aspect(:ratio(16, 9))
  for tenths in -450..=450 {
    cropper.set_angle(F64(tenths) / 10.0)
    expect size_of(cropper.output_in_box(full_hd)) == (1920, 1080)
  }

  cropper.set_angle(3.5)
  expect output_size(cropper) == (3874, 2179)
  to_source = cropper.output_in_box(full_hd).to_source
  expect (to_source.apply(vec2(0.0, 0.0)) - vec2(0.0, 530.67)).length() <= 0.005
  expect (to_source.apply(vec2(1920.0, 1080.0)) - vec2(4000.0, 2469.33)).length() <= 0.005
}

test "the box doesn't turn or flip with the picture" {
  var cropper = large_photo()
  cropper.turn(:clockwise)
  turned = cropper.output_in_box(full_hd)
  expect size_of(turned) == (810, 1080)
  expect_corners(turned, vec2(0.0, 3000.0), vec2(4000.0, 0.0))

  cropper.flip(:horizontal)
  flipped = cropper.output_in_box(full_hd)
  expect size_of(flipped) == (810, 1080)
  expect_corners(flipped, vec2(0.0, 0.0), vec2(4000.0, 3000.0))
  expect is_near(flipped.to_source.apply(vec2(810.0, 0.0)), vec2(0.0, 3000.0))
}

test "the other side is rounded down, about the crop's center" {
  var cropper = large_photo(crop_at(2000.0, 1500.0, 3000.0, 2000.0))
  output = cropper.output_in_box(pixels(1000, 1000))
  expect size_of(output) == (1000, 666)
  expect_corners(output, vec2(500.0, 501.0), vec2(3500.0, 2499.0))
  expect is_near(output.from_source.apply(vec2(2000.0, 1500.0)), vec2(500.0, 333.0))
}

test "a full-size output that fits is the answer, even if the crop is a little over the box" {
  var cropper = large_photo(crop_at(2000.25, 1500.25, 1000.5, 800.5))
  output = cropper.output_in_box(each(pixels(1000, 800), pixels(5000, 5000)))
  expect output == cropper.output() and size_of(output) == (1000, 800)
  expect_corners(output, vec2(1500.0, 1100.0), vec2(2500.0, 1900.0))
}

test "a side that only fits once it's rounded down can still set the scale" {
  var cropper = large_photo(crop_at(2000.0, 1500.0, 500.9, 2001.0))
  expect size_of(cropper.output_in_box(pixels(500, 2000))) == (500, 1997)
}

test "a square stays square in a box of another shape" {
  var cropper = large_photo()
  cropper.set_aspect(:ratio(1, 1))
  cropper.set_angle(10.0)
  expect size_of(cropper.output_in_box(pixels(800, 600))) == (600, 600)
}

test "an export during a pinch shows the pinch, which can still be canceled" {
  var cropper = large_photo()
  cropper.begin_pinch(vec2(750.0, 200.0), vec2(850.0, 200.0))
  cropper.pinch_to(vec2(700.0, 200.0), vec2(900.0, 200.0))
  output = cropper.output_in_box(pixels(1000, 1000))
  expect size_of(output) == (1000, 750)
  expect_corners(output, vec2(1600.0, 400.0), vec2(3600.0, 1900.0))
  cropper.cancel_drag()
  expect cropper.crop() == whole_picture
}

test "a box that would take a side under the minimum is too small" {
  var cropper = large_photo()
  expect size_of(cropper.output_in_box(pixels(534, 400))) == (533, 400)
  expect cropper.output_in_box(pixels(533, 400)) fails BoxTooSmall { width: 533, height: 399, .. }
  expect cropper.output_in_box(pixels(200, 200)) fails BoxTooSmall { width: 200, height: 150, .. }
  cropper.turn(:clockwise)
  expect cropper.output_in_box(pixels(500, 500)) fails BoxTooSmall { width: 375, height: 500, .. }
}

test "a box that would leave a strip with no pixels is too small" {
  strip = Cropper(pixels(4000, 3))
  expect strip.output_in_box(pixels(1000, 1000)) fails BoxTooSmall { width: 1000, height: 0, .. }
}

test "a box that's just the minimum is filled by a crop of that shape" {
  var cropper = Cropper(pixels(4000, 3000), pixels(640, 480))
  cropper.set_aspect(each(Aspect.free, Aspect.original, Aspect.fixed(4, 3)))
  for tenths in -450..=450 {
    cropper.set_angle(F64(tenths) / 10.0)
    expect size_of(cropper.output_in_box(pixels(640, 480))) == (640, 480)
  }
}

test "the box isn't blamed for a crop with too few pixels" {
  var cropper = Cropper(pixels(300, 300), pixels(256, 256))
  cropper.set_angle(45.0)
  box = each(pixels(100, 100), pixels(256, 256), full_hd)
  expect cropper.output_in_box(box) fails TooFewPixels { width: 212, height: 212, .. }
}

expect "{BoxTooSmall { width: 500, height: 375, minimum: pixels(300, 400) }}"
  == "the box leaves 500 by 375 pixels, and the minimum is 300 by 400"
