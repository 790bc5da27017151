// Checks the three kinds of output against the frame, the minimum and the box.

import cropframe { BoxTooSmall, Cropper, Output, PixelSize, TooFewPixels }
import vectors { vec2 }
import ../helpers { full_size_output, pixels }
import ./geometry { Session, corners_of, crop_size }
import ./inputs { any_box, any_box_of_ratio }

pub fn check_full_size_output(session: Session) {
  output = session.cropper.output() catch _ {
    // It may only fail if the smallest frame of an allowed shape fits nowhere.
    expect session.overhang(session.least(), session.cropper.angle()) >= -session.rounding()
    return
  }

  check_output(session, output)
  expect pixel_width(output).is_near(1.0, 1e-14)
}

pub fn check_minimum_output(session: Session) {
  output = session.cropper.output_at_minimum()
  check_output(session, output)
  expect output.width == session.minimum.width or output.height == session.minimum.height
}

pub fn check_exports(edit session: Session) {
  any_box = any_box(edit session)
  check_export(session, any_box)
  if any_box_of_ratio(edit session) is some(box) {
    is_allowed = box.width >= session.minimum.width and box.height >= session.minimum.height
    expected: PixelSize? = if is_allowed { box } else { none }
    expect exported(session.cropper, box).map(output => pixels(output.width, output.height))
      == expected
  }
}

fn check_export(session: Session, box: PixelSize) {
  full = full_size_output(session.cropper) else {
    expect session.cropper.output_in_box(box) fails TooFewPixels { .. }
    return
  }

  if full.width <= box.width and full.height <= box.height {
    expect session.cropper.output_in_box(box) == full
  } else if exported(session.cropper, box) is some(output) {
    check_output(session, output)
    expect output.width <= box.width and output.height <= box.height
    expect output.width == box.width or output.height == box.height
    filled =
      crop_size(session.cropper) / pixel_width(output) / vec2(F64(box.width), F64(box.height))
    expect pixel_width(output) > 1.0 and filled.max_abs_component().is_near(1.0, 1e-14)
  } else {
    // It may only fail if the crop overflows the box even when it just meets the minimum.
    expect session.cropper.output_in_box(box) fails BoxTooSmall { .. }
    needed = crop_size(session.cropper) / pixel_width(session.cropper.output_at_minimum())
    expect (needed / vec2(F64(box.width), F64(box.height))).max_abs_component() > 1.0 + 1e-13
  }
}

pub fn exported(cropper: Cropper, box: PixelSize) -> Output? {
  cropper.output_in_box(box) catch _ { return none }
}

// Each corner of the output is inside the picture, and at the same corner of the frame on screen.
fn check_output(session: Session, output: Output) {
  expect output.width >= session.minimum.width and output.height >= session.minimum.height
  check_whole_pixels(session, output)

  overlay = session.cropper.overlay()
  pixel = pixel_width(output)
  for index, corner in corners_of(vec2(F64(output.width), F64(output.height))) {
    sampled = output.to_source.apply(corner)
    shown = overlay.to_source.apply(
      vec2(overlay.frame.x, overlay.frame.y) + corners_of(overlay.frame.size())[index]
    )
    expect (sampled - shown).length() <= 1.5 * pixel + session.screen_rounding()
    expect (output.from_source.apply(sampled) - corner).length() * pixel <= session.rounding()
    expect session.past_edge(sampled - session.bounds() / 2) <= session.rounding()
    expect session.past_edge(shown - session.bounds() / 2) <= session.screen_rounding()
  }
}

// The output is the frame with less than a pixel cut from each side's length. So some rectangle of
// exactly the chosen ratio rounds down to it.
fn check_whole_pixels(session: Session, output: Output) {
  whole = vec2(F64(output.width), F64(output.height))
  (low, high) = (whole * (1.0 - 1e-11), (whole + 1) * (1.0 + 1e-11))
  exact = crop_size(session.cropper) / pixel_width(output)
  expect low.x <= exact.x < high.x and low.y <= exact.y < high.y
  if session.ratio() is some(ratio) { expect low.x / high.y < ratio < high.x / low.y }

  // The cut is even on both sides, but for the move onto the source's grid.
  is_on_grid = pixel_width(output) == 1.0 and output.to_source.a * output.to_source.b == 0.0
  shift = (output.to_source.apply(whole / 2) - session.cropper.crop().center).max_abs_component()
  expect shift <= session.rounding() + if is_on_grid { 0.5 } else { 0.0 }
}

// Returns the width of one of the output's pixels, in the source's.
fn pixel_width(output: Output) -> F64 { vec2(output.to_source.a, output.to_source.b).length() }
