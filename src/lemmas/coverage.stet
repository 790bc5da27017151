// General facts about one size nearly covering another. sizes.stet explains the slacks.

import ../geometry { Extent }
import ../sizes { is_in_pixels, is_ordinary, nearly_covers }

pub proof fn covering_chain(large: Extent, middle: Extent, small: Extent) {
  require is_ordinary(large), is_ordinary(middle), is_ordinary(small)

  spec is_first_exact = large.x >= middle.x and large.y >= middle.y
  spec is_second_exact = middle.x >= small.x and middle.y >= small.y

  claim if is_first_exact and nearly_covers(middle, small, 1e-15) {
    nearly_covers(large, small, 3e-14)
  }

  claim if is_second_exact and nearly_covers(large, middle, 1e-15) {
    nearly_covers(large, small, 3e-14)
  }

  claim if is_second_exact and nearly_covers(large, middle, 3e-14) {
    nearly_covers(large, small, 1e-13)
  }

  claim if is_second_exact and nearly_covers(large, middle, 1e-13) {
    nearly_covers(large, small, 2e-13)
  }
}

pub proof fn covers_with_more_slack(size: Extent, other: Extent) {
  require is_in_pixels(other)

  claim if nearly_covers(size, other, 2e-13) { nearly_covers(size, other, 9e-13) }
}
