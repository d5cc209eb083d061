// Makes rings that run along each other agree, corner for corner. Computed maps seldom do: two
// cells' corners differ in their last bits, or one's corner is partway along another's edge.

import ./blame { Symptom }
import ./plane { Point }
import ./rings { Polygon, points_of, rings_of }
import ./subsequence { passes_through }
import ./welding/flattening { refuse_flattened_rings }
import ./welding/gaining { Gains }
import ./welding/joining { Corners, are_joined, is_given }
import ./welding/tips { with_tips_open }

// Returns the polygons in the same order. Corners that are within the tolerance of each other are
// joined, and then an edge that passes that near to a corner gains it, unless that would close a
// tip. No ring has the same corner twice in a row, or ends with its first one.
pub fn weld(given: [Polygon], tolerance: F64) -> List<Polygon> fails Symptom {
  spec all = points_of(rings_of(given))

  claim if succeeds {
    result.size == given.size
      and every i, polygon in result { polygon.is_welding_of(given[i], all, tolerance) }
  }

  corners = Corners(given, tolerance)
  joined = corners.joined_polygons(given)
  refuse_flattened_rings(joined)
  with_tips_open(Gains(corners, given, joined))
}

// Says whether a ring has only the map's own corners, and passes in order through each corner of
// `given`, or one that it was joined to.
pub spec fn is_welded(ring: [Point], given: [Point], all: [Point], tolerance: F64) -> Bool {
  opaque

  (every point in ring { is_given(point, all) }) and any joined: List<Point> {
    are_joined(joined, given, all, tolerance)
      and passes_through(ring, without_repeats(joined, joined.size))
  }
}

// Those of a ring's first `count` corners that differ from the next one.
pub spec fn without_repeats(ring: [Point], count: Int) -> [Point] {
  decreases max(count, 0)

  corner = ring.get(count - 1) else return []
  without_repeats(ring, count - 1) + if corner == ring[count % ring.size] { [] } else { [corner] }
}
