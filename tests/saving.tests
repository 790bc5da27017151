import cropframe { Cropper, Flip, Turn }
import vectors { vec2 }
import ../demo/saving { SavedEdit, rebuild, save }
import ./helpers {
  crop_at, drag_in_source_pixels, is_about, output_size, pixels, reopened, small_photo,
}

const photo_size = pixels(4000, 3000)
const photo_minimum = pixels(40, 40)

fn reopened_photo(cropper: Cropper) -> Cropper { reopened(cropper, photo_size, photo_minimum) }

test "a saved edit zooms out again when the dial goes back" {
  var cropper = Cropper(photo_size, photo_minimum)
  cropper.set_angle(10.0)
  expect cropper.crop().width.is_near(3288.56, 0.01)
    and cropper.crop().height.is_near(2466.42, 0.01)
  expect cropper.intended_crop() == crop_at(2000.0, 1500.0, 4000.0, 3000.0)

  var rebuilt = reopened_photo(cropper)
  rebuilt.set_angle(0.0)
  expect output_size(rebuilt) == (4000, 3000)
}

test "a saved edit that's turned and flipped slides back when the dial goes back" {
  var cropper = Cropper(photo_size, photo_minimum)
  cropper.set_crop(crop_at(1000.0, 750.0, 2000.0, 1500.0))
  cropper.turn(:clockwise)
  cropper.flip(:horizontal)
  cropper.set_angle(10.0)
  crop = cropper.crop()
  expect (crop.width, crop.height) == (1500.0, 2000.0)
  expect crop.center.x.is_near(1115.04, 0.01) and crop.center.y.is_near(912.25, 0.01)
  expect cropper.intended_crop() == crop_at(1000.0, 750.0, 1500.0, 2000.0)

  var rebuilt = reopened_photo(cropper)
  expect rebuilt.crop() == crop
  rebuilt.set_angle(0.0)
  expect rebuilt.crop() == crop_at(1000.0, 750.0, 1500.0, 2000.0)
}

test "a saved edit gets back what a ratio cut off" {
  var cropper = Cropper(photo_size, photo_minimum)
  cropper.set_aspect(:ratio(16, 9))
  expect output_size(cropper) == (4000, 2250)
  expect cropper.intended_crop() == crop_at(2000.0, 1500.0, 4000.0, 3000.0)

  var rebuilt = reopened_photo(cropper)
  rebuilt.set_aspect(:original)
  expect output_size(rebuilt) == (4000, 3000)
}

test "during a drag, the intended crop is what ending it would keep" {
  var cropper = Cropper(photo_size, photo_minimum)
  cropper.begin_drag(:handle(:right), vec2(4000.0, 1500.0))
  cropper.drag_to(vec2(3000.0, 1500.0))
  expect cropper.intended_crop() == crop_at(1500.0, 1500.0, 3000.0, 3000.0)
  cropper.cancel_drag()
  expect cropper.intended_crop() == Cropper(photo_size, photo_minimum).intended_crop()
}

test "a saved edit is rebuilt after any turn and flip, even if it was saved with crop()" {
  var cropper = small_photo(crop_at(150.0, 120.0, 300.0, 240.0), 12.0)
  cropper.set_aspect(each(:free, :ratio(3, 2), :fixed(3, 2)))
  cropper.turn(each(Turn.all))
  cropper.flip(each(Flip.all))
  drag_in_source_pixels(edit cropper, :handle(:top_left), 30.0, 10.0)

  saved = save(cropper, pixels(400, 300), pixels(40, 30))
  expect rebuild(saved).crop() == cropper.crop()
  rebuilt = rebuild(SavedEdit { ..saved, intended_crop: cropper.crop() })
  expect is_about(rebuilt.crop(), cropper.crop()) and rebuilt.orientation() == cropper.orientation()
}

test "a saved edit is rebuilt after a ratio has stretched its intended crop" {
  var cropper = Cropper(photo_size, photo_minimum)
  cropper.set_crop(crop_at(2000.0, 1500.0, 1e15, 1e15))
  cropper.set_aspect(:ratio(16, 9))
  cropper.set_aspect(:free)
  expect output_size(reopened_photo(cropper)) == (4000, 2250)
}

test "a saved edit is rebuilt after the minimum has stretched its intended crop" {
  (picture, minimum) = (pixels(4000, 3000), pixels(1_000_000, 1_000_000))
  var cropper = Cropper(picture, minimum)
  cropper.set_aspect(:fixed(1, 2_147_483_647))
  cropper.set_aspect(:free)
  expect reopened(cropper, picture, minimum).crop() == cropper.crop()
}
