// Quarter turns and flips. They only swap and negate coordinates, so they never round.

import vectors { vec2 }
import ./geometry { Extent, Point }

pub type Turn = clockwise | counterclockwise

// A horizontal flip swaps the screen's left and right.
pub type Flip = horizontal | vertical

pub type QuarterTurns = Int where 0 <= it <= 3

// The source is first mirrored from left to right, if at all, and then turned clockwise.
pub data Orientation { is_mirrored: Bool = false, quarter_turns: QuarterTurns = 0 }

pub fn Orientation.turned(self, turn: Turn) -> Orientation {
  steps = match turn {
    :clockwise => 1
    :counterclockwise => 3
  }

  Orientation { ..self, quarter_turns: (@quarter_turns + steps) % 4 }
}

pub fn Orientation.flipped(self, flip: Flip) -> Orientation {
  // A mirror reverses the turns so far, and a vertical flip is a horizontal one plus a half turn.
  steps = match flip {
    :horizontal => 0
    :vertical => 2
  }

  Orientation { is_mirrored: not @is_mirrored, quarter_turns: (4 - @quarter_turns + steps) % 4 }
}

pub fn Orientation.apply(self, offset: Point) -> Point {
  rotated(@mirrored(offset), @quarter_turns)
}

pub fn Orientation.undo(self, offset: Point) -> Point {
  @mirrored(rotated(offset, (4 - @quarter_turns) % 4))
}

fn Orientation.mirrored(self, offset: Point) -> Point {
  if @is_mirrored { vec2(-offset.x, offset.y) } else { offset }
}

fn rotated(offset: Point, quarter_turns: QuarterTurns) -> Point {
  match quarter_turns {
    0 => offset
    1 => vec2(-offset.y, offset.x)
    2 => -offset
    3 => vec2(offset.y, -offset.x)
  }
}

// Converts a size between the source's axes and the screen's, in either direction.
pub fn Orientation.convert_size(self, size: Extent) -> Extent {
  if @quarter_turns % 2 == 1 { vec2(size.y, size.x) } else { size }
}

// Does the same for an angle. It never returns -0, which a dial's label would show.
pub fn Orientation.convert_angle(self, degrees: F64) -> F64 {
  if degrees == 0.0 { 0.0 } else if @is_mirrored { -degrees } else { degrees }
}
