import cropframe { Aspect, Crop, Cropper, Handle, PixelSize, Pixels, Point, Transform }
import random { Rng }
import vectors { vec2 }
import ./helpers {
  crop_at, drag_in_source_pixels, is_about, is_corner, is_near, pick, pixels, small_photo,
}

const small = crop_at(200.0, 150.0, 100.0, 100.0)

test "a handle follows the pointer, and the opposite one stays still" {
  var cropper = small_photo(small, 15.0)
  for _ in 0..each(0..4) { cropper.turn(:clockwise) }
  if each(false, true) { cropper.flip(:horizontal) }
  handle = each(Handle.all)
  before = cropper.overlay()
  offset = vec2(30.0, -20.0)
  cropper.begin_drag(:handle(handle), before.handle(handle))
  cropper.drag_to(before.handle(handle) + offset)
  after = cropper.overlay()
  expect is_near(after.handle(handle) - before.handle(handle), offset * handle.side.abs())
  expect is_near(after.frame.size() - before.frame.size(), offset * handle.side)
  expect after.from_source == before.from_source
}

test "a corner slides along a slanted edge, to the point nearest the pointer" {
  var cropper = small_photo(small, 10.0)
  before = cropper.overlay()
  cropper.begin_drag(:handle(:top_right), before.handle(:top_right))
  x = each(220.0, 260.0, 300.0)
  cropper.drag_to(before.from_source.apply(vec2(x, -80.0)))
  expect is_near(before.to_source.apply(cropper.overlay().handle(:top_right)), vec2(x, 0.0))
}

test "an edge stops when one of its corners meets the picture's edge" {
  var cropper = small_photo(small, 45.0)
  drag_in_source_pixels(edit cropper, :handle(:right), 1000.0, 0.0)
  expect is_about(cropper.crop(), crop_at(239.645, 110.355, 212.132, 100.0))
}

test "a handle stops at the minimum" {
  var cropper = small_photo(small)
  drag_in_source_pixels(edit cropper, :handle(:bottom_right), -500.0, -500.0)
  expect is_about(cropper.crop(), crop_at(170.0, 115.0, 40.0, 30.0))
}

test "a corner still slides when the picture is just as high as the minimum" {
  width: Pixels = each(700..760)
  var cropper = Cropper(pixels(width, 300), pixels(41, 300))
  drag_in_source_pixels(edit cropper, :handle(:bottom_right), -100.0, each(-7.0, 7.0))
  expect cropper.output().width == width - 100
}

test "a frame that's short of the minimum isn't moved by its handles" {
  var cropper = Cropper(pixels(200, 100), pixels(256, 256))
  drag_in_source_pixels(edit cropper, :handle(each(Handle.all)), 30.0, 0.0)
  expect cropper.crop() == crop_at(100.0, 50.0, 100.0, 100.0)
}

test "a locked corner keeps the ratio at both limits" {
  var cropper = small_photo(small)
  cropper.set_aspect(:ratio(1, 1))
  drag_in_source_pixels(edit cropper, :handle(:bottom_right), 900.0, 10.0)
  expect is_about(cropper.crop(), crop_at(250.0, 200.0, 200.0, 200.0))
  drag_in_source_pixels(edit cropper, :handle(:bottom_right), -900.0, 10.0)
  expect is_about(cropper.crop(), crop_at(170.0, 120.0, 40.0, 40.0))
}

test "a locked edge grows away from a side that's blocked" {
  var cropper = small_photo(crop_at(100.0, 60.0, 100.0, 100.0))
  cropper.set_aspect(:ratio(1, 1))
  drag_in_source_pixels(edit cropper, :handle(:right), 10.0, 0.0)
  expect is_about(cropper.crop(), crop_at(105.0, 60.0, 110.0, 110.0))
  drag_in_source_pixels(edit cropper, :handle(:right), 90.0, 0.0)
  expect is_about(cropper.crop(), crop_at(150.0, 100.0, 200.0, 200.0))
}

test "a resize becomes the intent, but a push against a limit doesn't" {
  var cropper = small_photo()
  cropper.set_angle(F64(each(1..30)))
  drag_in_source_pixels(edit cropper, :handle(:top), 0.0, -50.0)
  cropper.set_angle(0.0)
  expect cropper.crop() == small_photo().crop()

  cropper.set_angle(10.0)
  drag_in_source_pixels(edit cropper, :handle(:top), 0.0, 50.0)
  chosen = cropper.crop()
  cropper.set_angle(0.0)
  expect is_about(cropper.crop(), chosen)
}

test "a push against a limit leaves the intent alone at a very slight angle" {
  var cropper = Cropper(pixels(each(4000..4050), 3000))
  whole = cropper.crop()
  cropper.set_angle(0.001)
  drag_in_source_pixels(edit cropper, :handle(:right), 50.0, 0.0)
  cropper.set_angle(0.0)
  expect cropper.crop() == whole
}

test "no blocked handle changes the intent, however slight the angle" (seed: u32) {
  var rng = random.new(seed)
  for _ in 0..50 {
    wedged = any_wedged_frame(edit rng)
    for handle in Handle.all {
      var pushed = copy wedged.cropper
      push = wedged.blocked_direction(handle) * 50
      drag_in_source_pixels(edit pushed, :handle(handle), push.x, push.y)
      expect crop_when_level(pushed) == crop_when_level(wedged.cropper)
    }
  }
}

fn crop_when_level(take cropper: Cropper) -> Crop {
  cropper.set_angle(0.0)
  cropper.crop()
}

// A tilted frame that's been zoomed, so that it's wedged between two of the picture's edges.
data WedgedFrame { cropper: Cropper, picture: PixelSize, minimum: PixelSize }

fn any_wedged_frame(edit rng: Rng) -> WedgedFrame {
  picture = pixels(rng.between(300, 8000), rng.between(300, 8000))
  minimum = pixels(200, pick(edit rng, [200, picture.height - 1]))
  var cropper = Cropper(picture, minimum)
  cropper.set_aspect(pick(edit rng, [Aspect.free, Aspect.free, Aspect.ratio(16, 9)]))
  cropper.set_crop(crop_at(0.0, 0.0, 2e4, 2e4 * (rng.float() + 0.5)))
  tilt = pick(edit rng, [4.0, -4.0]) * (rng.float() + 1.0) * 0.1.powi(rng.below(9))
  cropper.set_angle(pick(edit rng, [0.0, 90.0]) + tilt)
  WedgedFrame { cropper, picture, minimum }
}

// Returns a way outward that a handle can't go. A free corner may trade the wedged length for the
// other one, unless it's pushed straight at the limit. No other handle can go outward at all.
fn WedgedFrame.blocked_direction(self, handle: Handle) -> Point {
  overlay = @cropper.overlay()
  across = @across_the_wedge()
  spare = overlay.frame.size() / overlay.scale - vec2(F64(@minimum.width), F64(@minimum.height))
  can_trade = @cropper.aspect() is :free and spare.component(across.dominant_axis()) > 1e-9
  if can_trade and is_corner(handle.side) { handle.side * across } else { handle.side }
}

// Returns the direction on screen from one of the two edges to the other, without its signs.
fn WedgedFrame.across_the_wedge(self) -> Point {
  overlay = @cropper.overlay()
  xs = Handle.all.map(handle => overlay.to_source.apply(overlay.handle(handle)).x)
  spans_width = xs.any(x => x < 1e-9) and xs.any(x => x > F64(@picture.width) - 1e-9)
  Transform { a, b, c, d, .. } = overlay.from_source
  (if spans_width { vec2(a, b) } else { vec2(c, d) }).abs() / overlay.scale
}
