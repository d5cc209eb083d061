// Nothing uses these lemmas. They check the definitions in spot.stet, since a slip there could
// leave no spot on any border, or inside any ring, and then the promises would say nothing.

part of spot

// The place that's `share / whole` of the way along a segment is on it.
pub proof fn all_of_a_segment_counts(spot: Spot, segment: Segment, share: Int, whole: Int) {
  require 0 <= share <= whole, spot.divisor == whole
  require spot.x == units(segment.from.x) * (whole - share) + units(segment.to.x) * share
  require spot.y == units(segment.from.y) * (whole - share) + units(segment.to.y) * share

  claim spot.is_on_path([segment.from, segment.to])

  east = units(segment.to.x) - units(segment.from.x)
  north = units(segment.to.y) - units(segment.from.y)
  prove spot.offset_to(segment.from) == Offset { x: -(share * east), y: -(share * north) }
  prove spot.offset_to(segment.to)
    == Offset { x: (whole - share) * east, y: (whole - share) * north }
  on_one_piece(spot, segment)
}

// A spot can't be at two different points, so a crossing can't pass for a corner.
pub proof fn a_spot_is_one_place(spot: Spot, a: Point, b: Point) {
  claim if spot.is_at(a) and spot.is_at(b) { a == b or has_nan(a) or has_nan(b) }

  offsets_keep_precedence(spot, a, b)
}

// A triangle winds once around a spot that's to the left of all its sides.
pub proof fn a_triangle_winds_once(spot: Spot, a: Point, b: Point, c: Point) {
  require spot.turn_from(Segment { from: a, to: b }) > 0
  require spot.turn_from(Segment { from: b, to: c }) > 0
  require spot.turn_from(Segment { from: c, to: a }) > 0

  claim spot.crossings(closed([a, b, c])) == 1

  (u, v, w) = (spot.offset_to(a), spot.offset_to(b), spot.offset_to(c))
  corners_balance(u, v, w)
  prove spot.crossings([a, b, c, a]) == ray_crossing(u, v) + ray_crossing(v, w) + ray_crossing(w, u)
}
