import cropframe { Flip, Orientation, Turn }
import ./helpers { crop_at, small_photo }

test "a quarter turn keeps the same part of the picture, on its side" {
  var cropper = small_photo(crop_at(150.0, 120.0, 200.0, 100.0), 5.0)
  cropper.turn(each(Turn.all))
  expect cropper.crop() == crop_at(150.0, 120.0, 100.0, 200.0) and cropper.angle() == 5.0
}

test "four quarter turns restore a crop that had to grow to the minimum on the way" {
  smallest = crop_at(20.0, 15.0, 40.0, 30.0)
  var cropper = small_photo(smallest)
  turn = each(Turn.all)
  cropper.turn(turn)
  expect cropper.crop() == crop_at(20.0, 20.0, 40.0, 40.0)
  for _ in 0..3 { cropper.turn(turn) }
  expect cropper.crop() == smallest
}

test "a flip keeps the same part of the picture, and reverses the dial" {
  var cropper = small_photo(crop_at(150.0, 120.0, 300.0, 240.0), 5.0)
  before = cropper.crop()
  flip = each(Flip.all)
  cropper.flip(flip)
  expect cropper.crop() == before and cropper.angle() == -5.0
  cropper.flip(flip)
  expect cropper.angle() == 5.0 and cropper.orientation() == Orientation {}
}

test "both flips make a half turn" {
  var cropper = small_photo()
  cropper.flip(:horizontal)
  expect "{cropper.angle()}" == "0"
  cropper.flip(:vertical)
  expect cropper.orientation() == Orientation { quarter_turns: 2 }
}
