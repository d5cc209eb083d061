// Finds what a rough map has in a window, without drawing the rest of it.

import ./bounds { Bounds }
import ./locator { Locator }
import ./plane { Point, Segment }
import ./survey { Survey }

// The locator and the survey are of the same edges, in the same order.
pub data Finder { locator: read Locator, survey: read Survey }

// Returns, in order, the edges that may show in the window. They don't depend on the detail, and a
// larger window keeps them all, so a finer drawing never loses a border.
pub fn Finder.edges_in(self, window: Bounds) -> List<Size> {
  // An edge never wanders across another's straight line, so it keeps to the ground on its own two
  // sides. That rules out a long, distant edge, whose fences could take in much of the map.
  ground = @ground_in(window)
  @survey.edges_reaching(window)
    .filter(i => ground.has(@locator.edges[i].left) or ground.has(@locator.edges[i].right))
    .sorted()
}

// Returns, in order, the regions that may show in the window.
pub fn Finder.regions_in(self, window: Bounds) -> List<Size> {
  var sides = @ground_in(window)
  for i in @edges_in(window) {
    sides.extend([@locator.edges[i].left, @locator.edges[i].right])
  }

  sides.filter_map(side => side).sorted()
}

// Returns the regions that the window meets while the edges are straight, with none for the
// outside.
fn Finder.ground_in(self, window: Bounds) -> Set<Size?> {
  var ground = Set<Size?>()
  ground.add(@locator.region_west_of(window.low))
  for i in @locator.edges_near(window) {
    edge = @locator.edges[i]
    if line_touches(edge.span, window) { ground.extend([edge.left, edge.right]) }
  }

  ground
}

// Says whether the segment's whole line touches the area.
fn line_touches(line: Segment, area: Bounds) -> Bool {
  (low, high) = (area.low, area.high)
  side = line.side_of(low)
  others = [Point { x: high.x, y: low.y }, high, Point { x: low.x, y: high.y }]
  side is :on or others.any(corner => line.side_of(corner) != side)
}
