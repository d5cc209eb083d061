// What it means, in a claim, for one path to pass through all the points of another.

import ./plane { Point }

// Says whether `fine` has all the points of `coarse`, in the same order.
pub spec fn passes_through(fine: [Point], coarse: [Point]) -> Bool {
  decreases fine.size

  if coarse.size == 0 { return true }
  if fine.size == 0 { return false }
  passes_through(fine[1..], coarse)
    or (identical(fine[0], coarse[0]) and passes_through(fine[1..], coarse[1..]))
}

pub proof fn chains_pass_through(
  fine: [Point],
  coarse: [Point],
  more_fine: [Point],
  more_coarse: [Point],
) {
  require passes_through(fine, coarse), passes_through(more_fine, more_coarse)

  claim passes_through(fine + more_fine, coarse + more_coarse)
  decreases fine.size

  if fine.size > 0 {
    if passes_through(fine[1..], coarse) {
      chains_pass_through(fine[1..], coarse, more_fine, more_coarse)
    } else {
      chains_pass_through(fine[1..], coarse[1..], more_fine, more_coarse)
    }
  }
}

pub proof fn reversal_passes_through(fine: [Point], coarse: [Point]) {
  require passes_through(fine, coarse)

  claim passes_through(fine.reversed(), coarse.reversed())
  decreases fine.size

  if coarse.size > 0 {
    if passes_through(fine[1..], coarse) {
      reversal_passes_through(fine[1..], coarse)
      chains_pass_through(fine[1..].reversed(), coarse.reversed(), [fine[0]], [])
    } else {
      reversal_passes_through(fine[1..], coarse[1..])
      chains_pass_through(fine[1..].reversed(), coarse[1..].reversed(), [fine[0]], [coarse[0]])
    }
  }
}
