// General facts about one size nearly covering another. sizes.stet explains the slacks.

import ../geometry { Extent }
import ../sizes { is_in_pixels, is_ordinary, nearly_covers }

spec fn exactly_covers(size: Extent, other: Extent) -> Bool {
  size.x >= other.x and size.y >= other.y
}

// What a size nearly covers, a larger one does too.
pub proof fn larger_covers_too(large: Extent, middle: Extent, small: Extent) {
  require is_ordinary(large), is_ordinary(middle), is_ordinary(small)

  claim if exactly_covers(large, middle) and nearly_covers(middle, small, 1e-15) {
    nearly_covers(large, small, 3e-14)
  }
}

// A size that nearly covers another covers a smaller one too. These three start from the slack of a
// size that's been grown, shrunk or fitted.
pub proof fn grown_covers_smaller(large: Extent, middle: Extent, small: Extent) {
  require is_ordinary(large), is_ordinary(middle), is_ordinary(small)

  claim if nearly_covers(large, middle, 1e-15) and exactly_covers(middle, small) {
    nearly_covers(large, small, 3e-14)
  }
}

pub proof fn shrunk_covers_smaller(large: Extent, middle: Extent, small: Extent) {
  require is_ordinary(large), is_ordinary(middle), is_ordinary(small)

  claim if nearly_covers(large, middle, 3e-14) and exactly_covers(middle, small) {
    nearly_covers(large, small, 1e-13)
  }
}

pub proof fn fitted_covers_smaller(large: Extent, middle: Extent, small: Extent) {
  require is_ordinary(large), is_ordinary(middle), is_ordinary(small)

  claim if nearly_covers(large, middle, 1e-13) and exactly_covers(middle, small) {
    nearly_covers(large, small, 2e-13)
  }
}

pub proof fn covers_with_more_slack(size: Extent, other: Extent) {
  require is_in_pixels(other)

  claim if nearly_covers(size, other, 2e-13) { nearly_covers(size, other, 9e-13) }
}
