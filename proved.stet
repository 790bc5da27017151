// Laws about several calls, each as a function that makes them. Users can't import this file.

import ./cropframe { Cropper, Flip, Turn }

// The crop, the output and the resting overlay all follow from the framing.
pub fn four_turns_restore(edit cropper: Cropper, turn: Turn) {
  claim cropper.has_framing_of(old cropper)
  claim identical(cropper.crop(), (old cropper).crop())

  cropper.turn(turn)
  cropper.turn(turn)
  cropper.turn(turn)
  cropper.turn(turn)
}

pub fn opposite_turns_restore(edit cropper: Cropper) {
  claim cropper.has_framing_of(old cropper)

  cropper.turn(:clockwise)
  cropper.turn(:counterclockwise)
}

pub fn two_flips_restore(edit cropper: Cropper, flip: Flip) {
  claim cropper.has_framing_of(old cropper)
  claim identical(cropper.crop(), (old cropper).crop())

  cropper.flip(flip)
  cropper.flip(flip)
}

pub fn dial_away_and_back_restores(edit cropper: Cropper, angles: [F64]) {
  claim if succeeds { cropper.has_framing_of(old cropper) }
  claim if succeeds { identical(cropper.crop(), (old cropper).crop()) }

  start = cropper.angle()
  for angle in angles { cropper.set_angle(angle) }
  cropper.set_angle(start)
}
