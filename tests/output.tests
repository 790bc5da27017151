import cropframe { Aspect, Cropper, Dial, Pixels, TooFewPixels, Transform, ZoomRange }
import random { Rng }
import vectors { vec2 }
import ./helpers {
  crop_at, has_enough_pixels, is_near, output_size, pick, pixels, rounds_to, small_photo,
}

// Resamples a picture of letters, as an editor would. A slash ends each row.
fn rendered(cropper: Cropper) -> Text {
  source = ["abc", "def"]
  output = cropper.output()
  var text = ""
  for row in 0..output.height {
    for column in 0..output.width {
      point = output.to_source.apply(vec2(F64(column), F64(row)) + 0.5)
      x = point.x.floor().to_int() else panic("x isn't finite")
      y = point.y.floor().to_int() else panic("y isn't finite")
      text.push(source[y][x])
    }

    text.push('/')
  }

  text
}

test "turns and flips act on what's on screen" {
  var cropper = Cropper(pixels(3, 2))
  expect rendered(cropper) == "abc/def/"
  cropper.turn(:clockwise)
  expect rendered(cropper) == "da/eb/fc/"
  cropper.flip(:horizontal)
  expect rendered(cropper) == "ad/be/cf/"
  cropper.turn(:counterclockwise)
  expect rendered(cropper) == "def/abc/"
  cropper.flip(:vertical)
  expect rendered(cropper) == "abc/def/"
}

test "the dial turns clockwise, even in a mirror" {
  var cropper = Cropper(pixels(3, 2))
  cropper.set_crop(crop_at(1.5, 1.0, 2.0, 3.0))
  cropper.set_angle(90.0)
  expect rendered(cropper) == "da/eb/fc/"
  cropper.flip(:horizontal)
  expect rendered(cropper) == "ad/be/cf/"
  cropper.set_angle(90.0)
  expect rendered(cropper) == "fc/eb/da/"
}

test "a level crop falls on whole source pixels" {
  output = small_photo(crop_at(100.3, 80.9, 50.7, 40.2)).output()
  expect (output.width, output.height) == (50, 40)
  expect output.to_source == Transform { a: 1.0, b: 0.0, c: 0.0, d: 1.0, e: 75.0, f: 61.0 }
}

test "a horizon that rises to the right comes out level" {
  var cropper = small_photo()
  cropper.set_angle(0.1.atan().to_degrees())
  from_source = cropper.output().from_source
  expect from_source.apply(vec2(100.0, 110.0)).y
    .is_near(from_source.apply(vec2(300.0, 90.0)).y, 1e-9)
}

test "an avatar is scaled down to its exact size" {
  var cropper = Cropper(pixels(4000, 3000), pixels(256, 256))
  cropper.set_aspect(:fixed(1, 1))
  output = cropper.output_at_minimum()
  expect (output.width, output.height) == (256, 256)
  expect is_near(output.to_source.apply(vec2(256.0, 256.0)), vec2(3500.0, 3000.0))
}

test "a crop with too few pixels is only scaled up on request" {
  var cropper = Cropper(pixels(300, 300), pixels(256, 256))
  cropper.set_angle(45.0)
  expect cropper.output() fails TooFewPixels { width: 212, height: 212, .. }
  output = cropper.output_at_minimum()
  expect (output.width, output.height) == (256, 256)
  expect is_near(output.to_source.apply(vec2(0.0, 0.0)), vec2(0.0, 150.0))
}

test "a free frame takes the minimum's shape where that fits nowhere, as README.md warns" {
  var cropper = Cropper(pixels(1920, 1080), pixels(1080, 1080))
  cropper.set_angle(0.1)
  expect cropper.angle() == 0.1 and cropper.crop().width == cropper.crop().height
  expect cropper.output() fails TooFewPixels { width: 1078, height: 1078, .. }
}

test "a quarter turn can leave too few pixels, until it's turned back" {
  var cropper = Cropper(pixels(1920, 1080), pixels(1280, 720))
  cropper.turn(:clockwise)
  expect rounds_to(cropper.crop(), crop_at(960.0, 540.0, 1080.0, 607.5))
  expect cropper.zoom_range() == ZoomRange { smallest: 1.0, largest: 1.0 }
  expect cropper.output() fails TooFewPixels { width: 1080, height: 607, .. }
  upscaled = cropper.output_at_minimum()
  expect (upscaled.width, upscaled.height) == (1280, 720)

  cropper.turn(:counterclockwise)
  expect output_size(cropper) == (1920, 1080)
}

test "a ratio that misses the minimum by under a pixel still misses it" {
  var cropper = Cropper(pixels(1366, 768), pixels(1366, 768))
  cropper.set_aspect(:ratio(16, 9))
  expect cropper.output() fails TooFewPixels { width: 1365, height: 768, .. }
}

test "there are enough pixels up to the widest angle, and no further" {
  var cropper = Cropper(pixels(400, 300), each(pixels(256, 256), pixels(390, 100), pixels(10, 300)))
  widest = cropper.widest_angle()
  direction = each(1.0, -1.0)
  cropper.set_angle(direction * widest * each(0.5, 1.0))
  _ = cropper.output()
  cropper.set_angle(direction * (widest + 0.001))
  expect cropper.output() fails TooFewPixels { .. }
}

test "the widest angle isn't negative when the minimum only just fits" {
  var cropper = Cropper(pixels(2_125_843_056, 554_110_467), pixels(72_633_100, 554_110_467))
  cropper.set_aspect(:original)
  expect cropper.widest_angle() == 0.0
}

test "a dial that stops at the widest angle works, and keeps enough pixels" (seed: u32) {
  var rng = random.new(seed)
  for _ in 0..1000 {
    largest = pick(edit rng, [5, 8000, 2_147_483_647, 2_147_483_647])
    (width, height) = (rng.between(1, largest), rng.between(1, largest))
    minimum = pixels(any_minimum(edit rng, width), any_minimum(edit rng, height))
    var cropper = Cropper(pixels(width, height), minimum)
    cropper.set_aspect(pick(edit rng, [Aspect.free, Aspect.original, Aspect.ratio(16, 9)]))
    if rng.below(4) == 0 { cropper.turn(:clockwise) }
    had_enough = has_enough_pixels(cropper)

    cropper.begin_drag(:dial(Dial { limit: cropper.widest_angle() }), vec2(0.0, 0.0))
    cropper.drag_to(vec2(pick(edit rng, [1000.0, -1000.0]), 0.0))
    expect cropper.angle().abs() == cropper.widest_angle()
    expect has_enough_pixels(cropper) == had_enough
  }
}

fn any_minimum(edit rng: Rng, side: Pixels) -> Pixels {
  pick(edit rng, [1, rng.between(1, side), max(1, side - 1), side])
}

expect small_photo().widest_angle() == 180.0
expect Cropper(pixels(100, 50), pixels(256, 256)).widest_angle() == 0.0
