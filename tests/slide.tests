// A handle slides the frame clear of the picture's edges that aren't ahead of it.

import cropframe { Cropper, Handle }
import vectors { vec2 }
import ./helpers {
  crop_at, drag_in_source_pixels, is_about, large_photo, output_size, pixels, press_and_move,
  rounds_to, whole_picture,
}

const against_top = crop_at(2000.0, 450.0, 1200.0, 900.0)

// Moves a handle right and down by so many of the screen's units, and keeps hold of it.
fn holding(take cropper: Cropper, handle: Handle, x: F64, y: F64 = 0.0) -> Cropper {
  press_and_move(edit cropper, :handle(handle), cropper.overlay().handle(handle), vec2(x, y))
  cropper
}

test "a slight tilt doesn't freeze a handle" {
  var cropper = large_photo(against_top, 0.1, fit: :picture)
  rightward = holding(cropper, each(Handle.right, Handle.bottom_right), 200.0)
  expect rounds_to(rightward.crop(), crop_at(2400.93, 451.75, 2001.86, 900.0))
  cropper.set_angle(-0.1)
  leftward = holding(cropper, :left, -200.0)
  expect rounds_to(leftward.crop(), crop_at(1599.07, 451.75, 2001.86, 900.0))
}

test "a frame doesn't run along the edge ahead" {
  cropper = holding(large_photo(against_top, 0.1, fit: :picture), :right, each(500.0, 5000.0))
  expect rounds_to(cropper.crop(), crop_at(2699.61, 452.27, 2599.21, 900.0))
}

test "a frame slides under a ratio too" {
  var cropper = large_photo(against_top, 0.1, fit: :picture)
  cropper.set_aspect(:ratio(4, 3))
  by_edge = holding(cropper, :right, 200.0)
  expect rounds_to(by_edge.crop(), crop_at(2401.46, 752.44, 2001.86, 1501.40))
  by_corner = holding(cropper, :bottom_right, 200.0)
  expect rounds_to(by_corner.crop(), crop_at(2256.93, 643.94, 1713.19, 1284.89))
}

test "a frame slides along the side that's opposite the handle" {
  cropper = large_photo(against_top, 10.0, fit: :picture)
  by_edge = holding(cropper, :right, 200.0)
  expect rounds_to(by_edge.crop(), crop_at(2508.94, 631.84, 2173.07, 900.0))
  expect by_edge.overlay().frame.x.is_near(cropper.overlay().frame.x, 1e-9)
  by_corner = holding(cropper, :bottom_right, 500.0, 100.0)
  expect rounds_to(by_corner.crop(), crop_at(2684.80, 797.88, 2461.79, 1186.30))
}

test "a frame never slides to clear an edge that's ahead" {
  var cropper = large_photo(against_top, 10.0, fit: :picture)
  by_corner = holding(cropper, :top_right, 200.0)
  expect rounds_to(by_corner.crop(), crop_at(2479.14, 547.35, 2143.73, 733.60))
  cropper.set_angle(45.0)
  expect holding(cropper, :right, 200.0).intended_crop() == against_top
}

test "a side has two edges ahead only within a ten-billionth of 45 degrees" {
  var cropper = large_photo(against_top, 45.0 + each(-9e-11, 9e-11), fit: :picture)
  expect holding(cropper, :right, 200.0).intended_crop() == against_top
  cropper.set_angle(45.0 - 11e-11)
  expect holding(cropper, :right, 200.0).crop().width > 2000.0
}

test "a push at the edge ahead leaves the intent alone, just where a slide would begin" {
  var cropper = Cropper(pixels(5309, 4565), pixels(200, 200))
  cropper.set_crop(crop_at(0.0, 0.0, 5309.0, 2936.1014041546823))
  cropper.set_angle(-0.5656141481109975)
  intended = cropper.intended_crop()
  drag_in_source_pixels(
    edit cropper,
    :handle(:bottom_left),
    -49.99756369450136,
    each(0.49358344206337473, 0.49356),
  )
  expect cropper.intended_crop() == intended
}

test "a frame slides until it meets the far edge too" {
  tall =
    holding(large_photo(crop_at(2000.0, 0.0, 1200.0, 2750.0), 10.0, fit: :picture), :right, 200.0)
  expect rounds_to(tall.crop(), crop_at(2251.20, 1500.0, 1680.29, 2750.0))

  var whole = holding(large_photo(whole_picture, 10.0, fit: :picture), :right, 200.0)
  expect whole.intended_crop() == whole_picture
  whole.set_angle(0.0)
  expect output_size(whole) == (4000, 3000)
}

test "under a ratio, a picture's corner can block an edge handle, as README.md warns" {
  var cropper = large_photo(crop_at(600.0, 450.0, 1200.0, 900.0), -0.1, fit: :picture)
  cropper.set_aspect(:ratio(4, 3))
  blocked = holding(cropper, :right, 200.0)
  expect blocked.crop() == cropper.crop() and blocked.intended_crop() == cropper.intended_crop()

  grown = crop_at(1002.24, 752.45, 2001.86, 1501.40)
  expect rounds_to(holding(cropper, :bottom, 0.0, 150.0).crop(), grown)
  expect rounds_to(holding(cropper, :bottom_right, 200.0, 150.0).crop(), grown)
}

test "either corner of a side trades height for width, where the dial has wedged the frame" {
  cropper = large_photo(whole_picture, 3.0, fit: :picture)
  expect rounds_to(cropper.crop(), crop_at(2000.0, 1500.0, 3743.88, 2807.91))

  (corner, down) = each((Handle.bottom_right, 20.0), (Handle.top_right, -20.0))
  traded = holding(cropper, corner, 20.0, down)
  expect rounds_to(traded.crop(), crop_at(2028.65, 1500.0, 3801.11, 2804.91))
  expect is_about(traded.intended_crop(), traded.crop())
}
