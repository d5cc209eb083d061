// A rectangle, or one side of a line, that has both ends of a segment has all of it.

part of spot

pub proof fn stays_in_bounds(spot: Spot, segment: Segment, area: Bounds) {
  claim if area.has(segment.from) and area.has(segment.to) and spot.is_on(segment) {
    spot.is_in(area)
  }

  offset_is_bounded(spot, segment.from, area)
  offset_is_bounded(spot, segment.to, area)
}

pub proof fn stays_on_left(spot: Spot, segment: Segment, line: Segment) {
  claim if line.has_on_left(segment) and spot.is_on(segment) { spot.keeps_left(line, segment) }

  offsets_keep_turn(spot, line, segment.from)
  offsets_keep_turn(spot, line, segment.to)
  if line.has_on_left(segment) and spot.is_on(segment) {
    zero_is_on_left(
      spot.offset_to(line.from),
      spot.offset_to(line.to),
      spot.offset_to(segment.from),
      spot.offset_to(segment.to),
    )
  }
}

pub proof fn bounds_meet(spot: Spot, a: Bounds, b: Bounds) {
  claim if spot.is_in(a) and spot.is_in(b) { a.overlaps(b) }

  offsets_keep_order(spot, a.high, b.low)
  offsets_keep_order(spot, b.high, a.low)
}

pub proof fn bounds_nest(spot: Spot, inner: Bounds, outer: Bounds) {
  claim if outer.covers(inner) and spot.is_in(inner) { spot.is_in(outer) }

  offsets_keep_order(spot, outer.low, inner.low)
  offsets_keep_order(spot, inner.high, outer.high)
}

// A spot that's at a point is on the same side of any line.
pub proof fn shares_side(spot: Spot, point: Point, line: Segment) {
  claim if spot.is_at(point) {
    side_for(spot.turn_from(line)) == side_for(line.turn_to(point))
  }
}

pub proof fn shares_bounds(spot: Spot, point: Point, area: Bounds) {
  claim if spot.is_at(point) and not has_nan(point) { spot.is_in(area) == area.has(point) }

  offset_is_bounded(spot, point, area)
  offsets_keep_order(spot, point, area.low)
  offsets_keep_order(spot, area.high, point)
}

pub proof fn sides_swap(spot: Spot, point: Point, line: Segment) {
  claim spot.turn_from(line.reversed()) == -spot.turn_from(line)
  claim line.reversed().turn_to(point) == -line.turn_to(point)
}

proof fn offset_is_bounded(spot: Spot, point: Point, area: Bounds) {
  claim if area.has(point) {
    spot.offset_to(area.low).x <= spot.offset_to(point).x <= spot.offset_to(area.high).x
      and spot.offset_to(area.low).y <= spot.offset_to(point).y <= spot.offset_to(area.high).y
  }

  offsets_keep_order(spot, area.low, point)
  offsets_keep_order(spot, point, area.high)
}

proof fn offsets_keep_order(spot: Spot, a: Point, b: Point) {
  claim if a.x < b.x { spot.offset_to(a).x < spot.offset_to(b).x }
  claim if a.y < b.y { spot.offset_to(a).y < spot.offset_to(b).y }
  claim if a.x == b.x { spot.offset_to(a).x == spot.offset_to(b).x }
  claim if a.y == b.y { spot.offset_to(a).y == spot.offset_to(b).y }

  units_keep_order(a.x, b.x)
  units_keep_order(a.y, b.y)
}

// This is `turn_to`, for offsets.
spec fn turn(from: Offset, to: Offset, point: Offset) -> Int {
  opaque

  (to.x - from.x) * (point.y - from.y) - (to.y - from.y) * (point.x - from.x)
}

proof fn offsets_keep_turn(spot: Spot, line: Segment, point: Point) {
  spec scaled = turn(spot.offset_to(line.from), spot.offset_to(line.to), spot.offset_to(point))

  claim side_for(scaled) == side_for(line.turn_to(point))

  prove scaled == spot.divisor * spot.divisor * line.turn_to(point)
}

// The turn to zero is a weighted mean of the turns to `a` and `b`.
proof fn zero_is_on_left(from: Offset, to: Offset, a: Offset, b: Offset) {
  spec to_a = turn(from, to, a)
  spec to_b = turn(from, to, b)

  require are_opposite(a, b), to_a >= 0, to_b >= 0, to_a + to_b > 0

  claim cross(from, to) > 0 or (cross(from, to) == 0 and (a.is_zero() or b.is_zero()))

  // The turn to zero is a weighted mean of the turns to the segment's ends.
  prove (b.x - a.x) * cross(from, to) == b.x * to_a - a.x * to_b + (to.x - from.x) * cross(a, b)

  // For an upright segment, the weights have to come from y.
  prove (b.y - a.y) * cross(from, to) == b.y * to_a - a.y * to_b + (to.y - from.y) * cross(a, b)
  signs_are_opposite(a, b)
}

proof fn signs_are_opposite(a: Offset, b: Offset) {
  require are_opposite(a, b)

  claim a.is_zero()
    or b.is_zero()
    or (side_for(a.x) == side_for(-b.x) and side_for(a.y) == side_for(-b.y))
}
