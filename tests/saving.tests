import cropframe { Cropper }
import ./helpers { crop_at, large_photo, pixels, reopened }

fn reopened_photo(cropper: Cropper) -> Cropper {
  reopened(cropper, pixels(4000, 3000), pixels(40, 40))
}

fn output_size(cropper: Cropper) -> (Int, Int) { (cropper.output().width, cropper.output().height) }

test "a saved edit zooms out again when the dial goes back" {
  var cropper = large_photo()
  cropper.set_angle(10.0)
  expect cropper.crop().width.is_near(3288.56, 0.01)
    and cropper.crop().height.is_near(2466.42, 0.01)

  var rebuilt = reopened_photo(cropper)
  rebuilt.set_angle(0.0)
  expect output_size(rebuilt) == (4000, 3000)
}

test "a saved edit that's turned and flipped slides back when the dial goes back" {
  var cropper = large_photo()
  cropper.set_crop(crop_at(1000.0, 750.0, 2000.0, 1500.0))
  cropper.turn(:clockwise)
  cropper.flip(:horizontal)
  cropper.set_angle(10.0)
  crop = cropper.crop()
  expect (crop.width, crop.height) == (1500.0, 2000.0)
  expect crop.center.x.is_near(1115.04, 0.01) and crop.center.y.is_near(912.25, 0.01)

  var rebuilt = reopened_photo(cropper)
  expect rebuilt.crop() == crop
  rebuilt.set_angle(0.0)
  expect rebuilt.crop() == crop_at(1000.0, 750.0, 1500.0, 2000.0)
}

test "a saved edit gets back what a ratio cut off" {
  var cropper = large_photo()
  cropper.set_aspect(:ratio(16, 9))
  expect output_size(cropper) == (4000, 2250)

  var rebuilt = reopened_photo(cropper)
  rebuilt.set_aspect(:original)
  expect output_size(rebuilt) == (4000, 3000)
}
