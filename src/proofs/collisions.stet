// The tests in plane.stet miss no way for two segments to have a spot in common.

part of spot

pub proof fn point_is_noticed(spot: Spot, segment: Segment, point: Point) {
  claim if not segment.has_nan()
      and not has_nan(point)
      and spot.is_on(segment)
      and spot.is_at(point) {
    segment.ends_at(point) or is_partway_along(segment, point)
  }

  offsets_keep_inside(spot, segment, point)
  zero_is_between(spot.offset_to(segment.from), spot.offset_to(segment.to))
}

pub proof fn collision_is_noticed(spot: Spot, a: Segment, b: Segment) {
  claim if a.differs_from(b) and spot.is_on(a) and spot.is_on(b) {
    (spot.is_end_of(a) and spot.is_end_of(b))
      or (straddles(a, b) and straddles(b, a))
      or is_partway_along(a, b.from)
      or is_partway_along(a, b.to)
      or is_partway_along(b, a.from)
      or is_partway_along(b, a.to)
  }

  if a.differs_from(b) and spot.is_on(a) and spot.is_on(b) {
    offsets_keep_inside(spot, a, b.from)
    offsets_keep_inside(spot, a, b.to)
    offsets_keep_inside(spot, b, a.from)
    offsets_keep_inside(spot, b, a.to)
    offsets_collide(
      spot.offset_to(a.from),
      spot.offset_to(a.to),
      spot.offset_to(b.from),
      spot.offset_to(b.to),
    )
  }
}

pub spec fn is_partway_along(segment: Segment, point: Point) -> Bool {
  not segment.ends_at(point)
    and precedes(segment.from, point) == precedes(point, segment.to)
    and segment.turn_to(point) == 0
}

spec fn straddles(segment: Segment, line: Segment) -> Bool {
  differ_in_sign(line.turn_to(segment.from), line.turn_to(segment.to))
}

spec fn differ_in_sign(a: Int, b: Int) -> Bool { a < 0 < b or b < 0 < a }

spec fn Offset.is_before(self, other: Offset) -> Bool {
  @x < other.x or (@x == other.x and @y < other.y)
}

spec fn Offset.is_between(self, a: Offset, b: Offset) -> Bool {
  self != a and self != b and a.is_before(self) == @is_before(b) and turn(a, b, self) == 0
}

proof fn offsets_keep_precedence(spot: Spot, a: Point, b: Point) {
  claim if not has_nan(a) and not has_nan(b) {
    (a == b) == (spot.offset_to(a) == spot.offset_to(b))
      and precedes(a, b) == spot.offset_to(a).is_before(spot.offset_to(b))
  }

  offsets_keep_order(spot, a, b)
  offsets_keep_order(spot, b, a)
}

proof fn offsets_keep_inside(spot: Spot, segment: Segment, point: Point) {
  spec from = spot.offset_to(segment.from)
  spec to = spot.offset_to(segment.to)
  spec offset = spot.offset_to(point)

  claim side_for(turn(from, to, offset)) == side_for(segment.turn_to(point))
  claim if not segment.has_nan() and not has_nan(point) {
    (segment.from == point) == (from == offset)
      and (point == segment.to) == (offset == to)
      and is_partway_along(segment, point) == offset.is_between(from, to)
  }

  offsets_keep_turn(spot, segment, point)
  offsets_keep_precedence(spot, segment.from, point)
  offsets_keep_precedence(spot, point, segment.to)
}

proof fn zero_is_between(a: Offset, b: Offset) {
  claim if are_opposite(a, b) {
    a.is_zero() or b.is_zero() or Offset { x: 0, y: 0 }.is_between(a, b)
  }
}

// If zero is inside both segments, they either cross there or are in line.
proof fn offsets_collide(a: Offset, b: Offset, c: Offset, d: Offset) {
  require are_opposite(a, b), are_opposite(c, d), a != c or b != d, a != d or b != c

  claim ((a.is_zero() or b.is_zero()) and (c.is_zero() or d.is_zero()))
    or (differ_in_sign(turn(a, b, c), turn(a, b, d))
      and differ_in_sign(turn(c, d, a), turn(c, d, b)))
    or c.is_between(a, b)
    or d.is_between(a, b)
    or a.is_between(c, d)
    or b.is_between(c, d)

  zero_is_between(a, b)  // The spot is at zero, and it's on both segments.
  zero_is_between(c, d)  // So an end of either that's at zero is on the other.
  if not (a.is_zero() or b.is_zero() or c.is_zero() or d.is_zero()) {
    turn_through_zero(a, b, c)  // Neither segment ends at zero, so it is inside both.
    turn_through_zero(a, b, d)  // Each end of one segment is judged against the other.
    turn_through_zero(c, d, a)  // The same goes with the segments swapped.
    turn_through_zero(c, d, b)  // So all four turns are zero, or each pair differs in sign.
  }
}

proof fn turn_through_zero(a: Offset, b: Offset, point: Offset) {
  require are_opposite(a, b), not a.is_zero(), not b.is_zero()

  claim side_for(cross(b, point)) == side_for(cross(point, a))
  claim turn(a, b, point) == cross(b, point) + cross(point, a)
  claim cross(a, point) == -cross(point, a) and cross(b, point) == -cross(point, b)

  corners_balance(a, b, point)
}

// A triangle's corners add up to zero, if each is weighted by the cross product of the others.
proof fn corners_balance(a: Offset, b: Offset, c: Offset) {
  claim cross(b, c) * a.x + cross(c, a) * b.x + cross(a, b) * c.x == 0
  claim cross(b, c) * a.y + cross(c, a) * b.y + cross(a, b) * c.y == 0
}
