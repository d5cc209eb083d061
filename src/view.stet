// Says how far an edge is bent. A view only chooses which pieces are bent, and never where, so all
// views of a map agree on the points that they have in common.

import ./bounds { Bounds }
import ./corridor { Roughness, reach }
import ./plane { Segment, is_finite }
import ./problem { ViewProblem }
import ./spot { Spot }

// No edge has room for so many bends, so this depth never stops one.
const any_depth = Size.largest()

pub data View { depth: Size = any_depth, detail: F64? = none, window: Bounds? = none }

// The view that leaves every edge as it was given.
pub const plain = View { depth: 0 }

pub fn View.at_detail(detail: F64, window: Bounds?) -> View fails ViewProblem {
  claim if succeeds { identical(result, View { detail, window }) }

  if not (detail.is_finite() and detail > 0.0) { fail :bad_detail }
  if window is some(Bounds { low, high }) {
    if not (is_finite(low) and is_finite(high)) { fail :bad_window }
    if low.x > high.x or low.y > high.y { fail :inverted_window }
  }

  View { detail, window }
}

// Says whether a piece is to be bent, if it has room.
pub fn View.bends(self, piece: Segment, roughness: Roughness) -> Bool {
  if @detail is some(detail) and piece.length() <= detail { return false }
  if @window is some(window) and not reach(piece, roughness).overlaps(window) { return false }
  @depth > 0
}

// Returns the view for the halves of a piece.
pub fn View.halved(self) -> View {
  require @depth > 0

  View { ..self, depth: @depth - 1 }
}

// Says whether this view bends every piece that `coarse` does.
pub spec fn View.refines(self, coarse: View) -> Bool {
  if coarse.depth == 0 { return true }
  @depth >= coarse.depth
    and (if @detail is some(own) { coarse.detail is some(other) and own <= other })
    and (if @window is some(own) {
      coarse.window is some(other) and own.has(other.low) and own.has(other.high)
    })
}

pub spec fn View.without_window(self) -> View { View { ..self, window: none } }

pub spec fn View.shows(self, spot: Spot) -> Bool {
  if @window is some(window) { spot.is_in(window) }
}
