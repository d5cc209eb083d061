// Checks that the reason for a refusal is true of the map.

import rugged { Point, Problem, Region, roughen }
import ./rules { wild }
import ./shapes { point, rectangle, ring }

fn plain(take outline: List<Point>, take holes: List<List<Point>> = []) -> Region<Int> {
  Region { kind: 0, outline, holes }
}

fn refusal(regions: [Region<Int>], tolerance: F64? = none) -> Problem? {
  _ = roughen(regions, wild, 0, tolerance) catch e { return e }
  none
}

fn reason(regions: [Region<Int>], tolerance: F64? = none) -> Text {
  refusal(regions, tolerance).map(problem => "{problem}") else "it's accepted"
}

test "holes that share a side are blamed, and not the regions that fill them" {
  (west, east) = (rectangle(2, 2, 5, 5), rectangle(5, 2, 8, 5))
  expect reason([plain(rectangle(0, 0, 10, 10), [west, east]), plain(west), plain(east)])
    == "region 0 crosses itself, or has a misplaced hole, near (5, 2)"
  one_hole = plain(rectangle(0, 0, 10, 10), [rectangle(2, 2, 8, 5)])
  expect refusal([one_hole, plain(west), plain(east)]) is none
}

test "a hole that runs along its outline is blamed, and not the region that fills it" {
  hole = rectangle(0, 1, 2, 2)
  expect refusal([plain(rectangle(0, 0, 4, 4), [hole]), plain(hole)]) is some(:tangled(0, _))
}

test "an overlap is named where it is" {
  spit = plain(ring([(0, 0), (1000, 0), (1000, 10)]))
  cape = plain(ring([(990, 5), (5000, -3000), (5000, 3000)]))
  expect refusal([spit, cape]) is some(:overlap(0, 1, near))
    and 990.0 <= near.x <= 1000.0
    and 0.0 <= near.y <= 10.0
}

test "a landmark that's far off the map is blamed, and not the regions" {
  east = Region { ..plain(rectangle(10, 0, 20, 10)), landmarks: [Point { x: 3.4e38, y: 5.0 }] }
  expect reason([plain(rectangle(0, 0, 10, 10)), east])
    == "the landmark at (3.4e+38, 5) isn't inside region 1"
}
