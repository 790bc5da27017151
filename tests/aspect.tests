import cropframe { Aspect, Cropper }
import ./helpers { crop_at, is_about, large_photo, pixels, rounds_to, small_photo }

test "a ratio on a whole picture gives the largest frame of that shape" {
  var cropper = small_photo()
  cropper.set_aspect(:ratio(1, 1))
  expect is_about(cropper.crop(), crop_at(200.0, 150.0, 300.0, 300.0))
  cropper.set_aspect(:ratio(16, 9))
  expect is_about(cropper.crop(), crop_at(200.0, 150.0, 400.0, 225.0))
  cropper.set_aspect(:original)
  expect cropper.crop() == small_photo().crop()
}

test "a ratio keeps a smaller crop's area, and unlocking it leaves the frame alone" {
  var cropper = small_photo(crop_at(150.0, 120.0, 200.0, 50.0))
  cropper.set_aspect(:ratio(1, 1))
  expect cropper.crop() == crop_at(150.0, 120.0, 100.0, 100.0)
  cropper.set_aspect(:free)
  expect cropper.crop() == crop_at(150.0, 120.0, 100.0, 100.0)
}

test "unlocking a ratio leaves the frame alone, even if the intent has to be scaled down" {
  var cropper =
    each(small_photo(), Cropper(pixels(2_147_483_647, 2_000_000_000), pixels(1, 1_000_000)))
  cropper.set_crop(crop_at(0.0, 0.0, 1e15, 1e15))
  cropper.set_angle(each(0.0, 10.0))
  cropper.set_aspect(:ratio(each(2, 7), 1))
  locked = cropper.crop()
  cropper.set_aspect(:free)
  expect is_about(cropper.crop(), locked) and cropper.intended_crop().width == 1e15
}

test "a locked frame grows to the minimum in its own shape" {
  var cropper = small_photo(crop_at(150.0, 120.0, 40.0, 30.0))
  cropper.set_aspect(:ratio(5, 1))
  expect cropper.crop() == crop_at(150.0, 120.0, 150.0, 30.0)
}

test "what the minimum adds under a ratio is only kept by going back to free" {
  var cropper = large_photo(crop_at(2000.0, 1500.0, 400.0, 400.0))
  cropper.set_aspect(:ratio(3, 1))
  expect rounds_to(cropper.crop(), crop_at(2000.0, 1500.0, 1200.0, 400.0))
  cropper.set_aspect(:ratio(1, 1))
  expect rounds_to(cropper.crop(), crop_at(2000.0, 1500.0, 400.0, 400.0))

  for aspect in [Aspect.ratio(3, 1), Aspect.free, Aspect.ratio(1, 1)] { cropper.set_aspect(aspect) }
  expect rounds_to(cropper.crop(), crop_at(2000.0, 1500.0, 692.82, 692.82))
}

test "a ratio turns with the picture, unless it's fixed" {
  var cropper = small_photo(crop_at(200.0, 150.0, 120.0, 90.0))
  (before, after, width, height) = each(
    (Aspect.ratio(4, 3), Aspect.ratio(3, 4), 90.0, 120.0),
    (Aspect.original, Aspect.original, 90.0, 120.0),
    (Aspect.fixed(4, 3), Aspect.fixed(4, 3), 120.0, 90.0),
  )
  cropper.set_aspect(before)
  cropper.turn(:clockwise)
  expect cropper.aspect() == after
  expect is_about(cropper.crop(), crop_at(200.0, 150.0, width, height))
}
