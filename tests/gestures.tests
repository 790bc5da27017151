// The wiring that README.md suggests.

import vectors { vec2 }
import ../demo/gestures { on_fingers_changed, on_fingers_moved, on_slider, on_wheel }
import ./helpers { is_near, output_size, photo_in_view }

const readme: [u8] = embed "../README.md"
const recipe: [u8] = embed "../demo/gestures.stet"

test "README.md shows the gestures that are tested" {
  after_imports = recipe.find_bytes("// Call this") else panic("the recipe has no first comment")
  expect readme.contains(recipe[after_imports..])
}

test "a face stays under two fingers, then the one that's left, and then the wheel" {
  var cropper = photo_in_view()
  face = vec2(3200.0, 800.0)
  on_fingers_changed(edit cropper, [vec2(750.0, 200.0)])
  on_fingers_changed(edit cropper, [vec2(750.0, 200.0), vec2(850.0, 200.0)])
  on_fingers_moved(edit cropper, [vec2(700.0, 180.0), vec2(900.0, 220.0)])
  expect is_near(cropper.overlay().from_source.apply(face), vec2(800.0, 200.0))

  on_fingers_changed(edit cropper, [vec2(700.0, 180.0)])
  on_fingers_moved(edit cropper, [vec2(650.0, 200.0)])
  on_fingers_changed(edit cropper, [])
  on_wheel(edit cropper, 3.0, vec2(750.0, 220.0))
  expect cropper.crop().width < 1500.0
  expect is_near(cropper.overlay().from_source.apply(face), vec2(750.0, 220.0))
}

test "a slider's position gives the same size, wherever it was before" {
  var cropper = photo_in_view()
  on_slider(edit cropper, each(0.0, 0.3, 1.0))
  (position, size) = each((0.0, (4000, 3000)), (0.5, (1460, 1095)), (1.0, (533, 400)))
  on_slider(edit cropper, position)
  expect output_size(cropper) == size
}
