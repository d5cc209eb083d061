// What it means, in a claim, for a place to be on a border. Two borders would hardly ever cross at
// a pair of floats, so claims speak of *spots*, whose coordinates are any fractions. Segments that
// have any point in common have such a spot in common.

part proofs/collisions, proofs/convexity, proofs/meaning, proofs/paths, proofs/triangles

import ./bounds { Bounds }
import ./exact { units, units_keep_order }
import ./plane { Point, Segment, has_nan, precedes, side_for }

// This is the place (x / divisor, y / divisor), measured in units.
pub spec data Spot { x: Int, y: Int, divisor: Int } where divisor > 0

// The way from a spot to a point, multiplied by the spot's divisor to make it whole.
pub spec data Offset { x: Int, y: Int }

pub spec fn Spot.at(point: Point) -> Spot {
  opaque

  claim result.is_at(point)

  Spot { x: units(point.x), y: units(point.y), divisor: 1 }
}

pub spec fn Spot.offset_to(self, point: Point) -> Offset {
  opaque

  Offset { x: units(point.x) * @divisor - @x, y: units(point.y) * @divisor - @y }
}

pub spec fn Spot.is_at(self, point: Point) -> Bool { @offset_to(point).is_zero() }

pub spec fn Spot.is_end_of(self, segment: Segment) -> Bool {
  @is_at(segment.from) or @is_at(segment.to)
}

// A segment includes its ends.
pub spec fn Spot.is_on(self, segment: Segment) -> Bool {
  are_opposite(@offset_to(segment.from), @offset_to(segment.to))
}

// Two segments may only meet at an end of both.
pub spec fn Spot.is_collision_of(self, a: Segment, b: Segment) -> Bool {
  @is_on(a) and @is_on(b) and not (@is_end_of(a) and @is_end_of(b))
}

// A path's pieces are the segments from each of its points to the next.
pub spec fn Spot.is_on_piece(self, path: [Point], piece: Int) -> Bool {
  0 <= piece < path.size - 1 and @is_on(Segment { from: path[piece], to: path[piece + 1] })
}

pub spec fn Spot.is_on_path(self, path: [Point]) -> Bool {
  opaque

  any piece in 0..path.size { @is_on_piece(path, piece) }
}

pub spec fn Spot.is_end_of_path(self, path: [Point]) -> Bool {
  path.size > 0 and (@is_at(path[0]) or @is_at(path[path.size - 1]))
}

// Says whether a path neither crosses nor touches itself here. The spot may only be on two pieces
// if it's the bend between them.
pub spec fn Spot.is_passed_at_most_once(self, path: [Point]) -> Bool {
  opaque

  every later in 0..path.size {
    every earlier in 0..later {
      if @is_on_piece(path, earlier) and @is_on_piece(path, later) {
        later == earlier + 1 and @is_at(path[later]) and not @is_end_of_path(path)
      }
    }
  }
}

// How often a path goes north across the ray that runs east from the spot, less how often it goes
// south. For a closed path, that's how many times it winds around the spot.
pub spec fn Spot.crossings(self, path: [Point]) -> Int {
  decreases path.size

  if path.size < 2 { return 0 }
  last = path.size - 1
  @crossings(path[..last]) + @crossing(Segment { from: path[last - 1], to: path[last] })
}

pub spec fn Spot.crossing(self, segment: Segment) -> Int {
  ray_crossing(@offset_to(segment.from), @offset_to(segment.to))
}

// Says whether a spot is on both paths or on neither, and they pass it on the same side.
pub spec fn Spot.sees_alike(self, a: [Point], b: [Point]) -> Bool {
  @is_on_path(a) == @is_on_path(b) and @crossings(a) == @crossings(b)
}

// The path around a ring, and back to its first point.
pub spec fn closed(ring: [Point]) -> [Point] { ring + ring[..min(ring.size, 1)] }

// A rectangle that has a NaN is empty.
pub spec fn Spot.is_in(self, area: Bounds) -> Bool {
  (low, high) = (@offset_to(area.low), @offset_to(area.high))
  area.has(area.low) and low.x <= 0 <= high.x and low.y <= 0 <= high.y
}

// This is positive if the spot is on the line's left, and negative if it's on the right.
pub spec fn Spot.turn_from(self, line: Segment) -> Int {
  cross(@offset_to(line.from), @offset_to(line.to))
}

// Says whether the spot is on a line's left, or is an end of `segment` that touches the line.
pub spec fn Spot.keeps_left(self, line: Segment, segment: Segment) -> Bool {
  @turn_from(line) > 0 or (@turn_from(line) == 0 and @is_end_of(segment))
}

spec fn Offset.is_zero(self) -> Bool { @x == 0 and @y == 0 }

spec fn cross(a: Offset, b: Offset) -> Int {
  opaque

  a.x * b.y - a.y * b.x
}

// Says whether two offsets are in line, and have zero between them.
spec fn are_opposite(a: Offset, b: Offset) -> Bool {
  opaque

  cross(a, b) == 0 and min(a.x, b.x) <= 0 <= max(a.x, b.x) and min(a.y, b.y) <= 0 <= max(a.y, b.y)
}

// The ray passes just north of a point that's level with the spot.
spec fn ray_crossing(from: Offset, to: Offset) -> Int {
  opaque

  if from.y <= 0 < to.y and cross(from, to) > 0 { return 1 }
  if to.y <= 0 < from.y and cross(from, to) < 0 { return -1 }
  0
}
