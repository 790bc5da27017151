import cropframe { BadNumber, Cropper, Dial }
import vectors { vec2 }
import ./helpers { crop_at, is_about, photo, photo_with, pixels }

expect photo().crop() == crop_at(200.0, 150.0, 400.0, 300.0)

test "straightening a whole picture zooms by the textbook amount" {
  var cropper = photo()
  cropper.set_angle(each(10.0, -10.0))
  zoom = 1.2163387  // cos 10° + 4/3 sin 10°
  expect is_about(cropper.crop(), crop_at(200.0, 150.0, 400.0 / zoom, 300.0 / zoom))
}

test "turning the dial away and back restores the crop" (tenths: List<i16>) {
  var cropper = photo_with(crop_at(140.0, 110.0, 270.0, 210.0), 1.3)
  before = cropper.crop()
  for tenth in tenths { cropper.set_angle(F64(tenth) / 10.0) }
  cropper.set_angle(1.3)
  expect cropper.crop() == before
}

test "a dial that comes back to level in several drags restores the crop" {
  var cropper = Cropper(pixels(1920, 1080), pixels(1080, 1080))
  for tenths in [101.0, 102.0, -203.0] {
    cropper.begin_drag(:dial(Dial { degrees_per_x: 0.1 }), vec2(0.0, 0.0))
    cropper.drag_to(vec2(tenths, 0.0))
    cropper.end_drag()
  }

  expect cropper.crop() == crop_at(960.0, 540.0, 1920.0, 1080.0)
}

test "a crop that's asked for is brought within the limits" {
  expect photo_with(crop_at(-50.0, 999.0, 2.0, 100.0)).crop() == crop_at(20.0, 250.0, 40.0, 100.0)
  expect photo_with(crop_at(0.0, 0.0, 900.0, 900.0)).crop() == crop_at(150.0, 150.0, 300.0, 300.0)
}

test "a bad number is refused, and changes nothing" {
  var cropper = photo()
  bad = each(F64.nan(), F64.infinity(), -1e300)
  expect cropper.set_angle(bad) fails BadNumber { .. }
  expect cropper.set_crop(crop_at(9.0, bad, 50.0, 50.0)) fails BadNumber { .. }
  expect cropper.set_crop(crop_at(9.0, 9.0, 50.0, bad)) fails BadNumber { .. }
  expect cropper.set_crop(crop_at(9.0, 9.0, 0.0, 50.0)) fails BadNumber { .. }
  expect cropper.crop() == photo().crop() and cropper.angle() == 0.0
}
