// What two fingers ask for, on screen.

import ./geometry { Point }

// Zooms by `factor`, and takes what was at `from` to `to`.
pub data Gesture { factor: F64, from: Point, to: Point }
