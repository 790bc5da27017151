// The two lengths, in source pixels, that gestures put down to rounding. A position rounds in
// proportion to the picture, however small the crop is, so each is a share of the picture's
// diagonal.
//
// `hair` is for the room before a gesture, and `is_only_rounding` for the change after it. The
// second is a hundred times the first, since a change is worked out from several such rooms, and
// carries the rounding of them all.

import ./geometry { Extent, Point }

// A crop that's within this distance of a limit counts as at it.
pub fn hair(bounds: Extent) -> F64 { bounds.length() * 1e-14 }

// Says that a change in the crop's center or size is too small to show, as after a push against a
// limit. Such a change mustn't replace the intent.
pub fn is_only_rounding(change: Point, bounds: Extent) -> Bool {
  change.length() <= bounds.length() * 1e-12
}
