// Bending a segment sweeps a triangle, and only changes the crossings of the spots in that.

part of spot

pub spec fn Spot.is_swept(self, segment: Segment, bend: Point) -> Bool {
  @crossing(Segment { ..segment, to: bend }) + @crossing(Segment { ..segment, from: bend })
    != @crossing(segment)
}

pub proof fn sweeps_in_bounds(spot: Spot, segment: Segment, bend: Point, area: Bounds) {
  require area.has(segment.from), area.has(bend), area.has(segment.to)

  claim if spot.is_swept(segment, bend) { spot.is_in(area) }

  (a, b, c) = (spot.offset_to(segment.from), spot.offset_to(bend), spot.offset_to(segment.to))
  if spot.is_swept(segment, bend) {
    swept_is_surrounded(a, b, c)
    zero_is_among(a, b, c)
    offset_is_bounded(spot, segment.from, area)
    offset_is_bounded(spot, bend, area)
    offset_is_bounded(spot, segment.to, area)
  }
}

pub proof fn sweeps_on_left(spot: Spot, segment: Segment, bend: Point, line: Segment) {
  require line.has_on_left(segment), line.turn_to(bend) > 0

  claim if spot.is_swept(segment, bend) { spot.turn_from(line) >= 0 }

  (a, b, c) = (spot.offset_to(segment.from), spot.offset_to(bend), spot.offset_to(segment.to))
  if spot.is_swept(segment, bend) {
    swept_is_surrounded(a, b, c)
    offsets_keep_turn(spot, line, segment.from)
    offsets_keep_turn(spot, line, bend)
    offsets_keep_turn(spot, line, segment.to)
    triangle_is_on_left(spot.offset_to(line.from), spot.offset_to(line.to), a, b, c)
  }
}

// Says whether zero is in the triangle, or on its rim.
spec fn surround_zero(a: Offset, b: Offset, c: Offset) -> Bool {
  are_weights(cross(b, c), cross(c, a), cross(a, b))
}

spec fn are_weights(u: Int, v: Int, w: Int) -> Bool {
  u + v + w != 0 and ((u >= 0 and v >= 0 and w >= 0) or (u <= 0 and v <= 0 and w <= 0))
}

proof fn swept_is_surrounded(a: Offset, b: Offset, c: Offset) {
  claim if ray_crossing(a, b) + ray_crossing(b, c) != ray_crossing(a, c) { surround_zero(a, b, c) }

  prove cross(c, a) == -cross(a, c)

  corners_balance(a, b, c)
}

proof fn zero_is_among(a: Offset, b: Offset, c: Offset) {
  require surround_zero(a, b, c)

  claim min(a.x, min(b.x, c.x)) <= 0 <= max(a.x, max(b.x, c.x))
  claim min(a.y, min(b.y, c.y)) <= 0 <= max(a.y, max(b.y, c.y))

  corners_balance(a, b, c)
}

proof fn triangle_is_on_left(from: Offset, to: Offset, a: Offset, b: Offset, c: Offset) {
  require surround_zero(a, b, c),
    turn(from, to, a) >= 0,
    turn(from, to, b) >= 0,
    turn(from, to, c) >= 0

  claim cross(from, to) >= 0

  turns_balance(from, to, a, b, c)
}

proof fn turns_balance(from: Offset, to: Offset, a: Offset, b: Offset, c: Offset) {
  claim (cross(b, c) + cross(c, a) + cross(a, b)) * cross(from, to)
    == cross(b, c) * turn(from, to, a)
      + cross(c, a) * turn(from, to, b)
      + cross(a, b) * turn(from, to, c)
}
