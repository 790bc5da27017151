import cropframe { Aspect, BadNumber, Cropper, Dial, Handle }
import random
import vectors { vec2 }
import ./helpers { crop_at, drag_in_source_pixels, is_about, is_near, pick, pixels, small_photo }

expect small_photo().crop() == crop_at(200.0, 150.0, 400.0, 300.0)

test "straightening a whole picture zooms by the textbook amount" {
  var cropper = small_photo()
  cropper.set_angle(each(10.0, -10.0))
  zoom = 1.2163387  // cos 10° + 4/3 sin 10°
  expect is_about(cropper.crop(), crop_at(200.0, 150.0, 400.0 / zoom, 300.0 / zoom))
}

test "turning the dial away and back restores the crop" (tenths: List<i16>) {
  var cropper = small_photo(crop_at(140.0, 110.0, 270.0, 210.0), 1.3)
  before = cropper.crop()
  for tenth in tenths { cropper.set_angle(F64(tenth) / 10.0) }
  cropper.set_angle(1.3)
  expect cropper.crop() == before
}

test "a dial that comes back to level in several drags restores the crop" {
  var cropper = Cropper(pixels(1920, 1080), pixels(1080, 1080))
  for tenths in [101.0, 102.0, -203.0] {
    cropper.begin_drag(:dial(Dial { degrees_per_x: 0.1 }), vec2(0.0, 0.0))
    cropper.drag_to(vec2(tenths, 0.0))
    cropper.end_drag()
  }

  expect cropper.crop() == crop_at(960.0, 540.0, 1920.0, 1080.0)
}

// An editor's keys add a step to the angle, so on the way back the floats don't quite cancel.
test "it makes no difference that the dial came back in steps" (seed: u32) {
  var rng = random.new(seed)
  for _ in 0..20 {
    (width, height) = (rng.between(100, 8000), rng.between(100, 8000))
    minimum = pixels(pick(edit rng, [1, 100, width]), pick(edit rng, [1, 100, height]))
    var direct = Cropper(pixels(width, height), minimum)
    direct.set_aspect(pick(edit rng, [Aspect.free, Aspect.free, Aspect.ratio(3, 2)]))
    size = vec2(F64(width), F64(height)) * vec2(rng.float() + 0.1, pick(edit rng, [0.5, 1.0]))
    direct.set_crop(crop_at(F64(width) * rng.float(), F64(height) * rng.float(), size.x, size.y))
    direct.set_angle(pick(edit rng, [0.0, 0.0, 90.0, -180.0, 360.0, F64(rng.between(-45, 45))]))

    var stepped = copy direct
    unit = pick(edit rng, [0.1, 0.01, 1.0 / 3.0])
    steps = List.filled_by(rng.between(1, 200), _ => rng.between(-30, 30))
    for step in steps + [-steps.sum()] { stepped.set_angle(stepped.angle() + F64(step) * unit) }
    expect_same_output(stepped, direct)

    handle = pick(edit rng, Handle.all)
    drag_in_source_pixels(edit stepped, :handle(handle), 50.0 * handle.side.x, 50.0 * handle.side.y)
    drag_in_source_pixels(edit direct, :handle(handle), 50.0 * handle.side.x, 50.0 * handle.side.y)
    expect_same_output(stepped, direct)
  }
}

fn expect_same_output(cropper: Cropper, other: Cropper) {
  expect is_about(cropper.crop(), other.crop())
  expected = other.output() catch _ {
    expect cropper.output() fails _
    return
  }

  output = cropper.output()
  expect (output.width, output.height) == (expected.width, expected.height)
  expect is_near(output.to_source.apply(vec2(0.0, 0.0)), expected.to_source.apply(vec2(0.0, 0.0)))
}

test "a crop that's asked for is brought within the limits" {
  expect small_photo(crop_at(-50.0, 999.0, 2.0, 100.0)).crop() == crop_at(20.0, 250.0, 40.0, 100.0)
  expect small_photo(crop_at(0.0, 0.0, 900.0, 900.0)).crop() == crop_at(150.0, 150.0, 300.0, 300.0)
}

test "a bad number is refused, and changes nothing" {
  var cropper = small_photo()
  bad = each(F64.nan(), F64.infinity(), -1e300)
  expect cropper.set_angle(bad) fails BadNumber { .. }
  expect cropper.set_crop(crop_at(9.0, bad, 50.0, 50.0)) fails BadNumber { .. }
  expect cropper.set_crop(crop_at(9.0, 9.0, 50.0, bad)) fails BadNumber { .. }
  expect cropper.set_crop(crop_at(9.0, 9.0, 0.0, 50.0)) fails BadNumber { .. }
  expect cropper.crop() == small_photo().crop() and cropper.angle() == 0.0
}
