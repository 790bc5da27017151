// Checks that a saved edit is rebuilt as it was.

import cropframe { Cropper }
import ../helpers { full_size_output, reopened }
import ./crops { check_same_framing }
import ./geometry { Session }
import ./inputs { any_box }
import ./outputs { exported }

pub fn check_saving(edit session: Session) {
  rebuilt = reopened(session.cropper, session.picture, session.minimum)
  expect_same_results(rebuilt, session.cropper)
  box = any_box(edit session)
  expect exported(rebuilt, box) == exported(session.cropper, box)
  check_same_framing(edit session, rebuilt)
}

pub fn expect_same_results(cropper: Cropper, other: Cropper) {
  expect cropper.crop() == other.crop() and cropper.widest_angle() == other.widest_angle()
  expect cropper.output_at_minimum() == other.output_at_minimum()
  expect full_size_output(cropper) == full_size_output(other)
}
