// Finds what a rough map has in a window or at a point, without drawing the rest of it.

import ./bounds { Bounds }
import ./locator { Locator, is_west_of }
import ./plane { Point, Segment, is_finite }
import ./problem { ViewProblem }
import ./survey { Survey }
import ./view { View }

// The locator and the survey are of the same edges, in the same order.
pub data Finder { locator: read Locator, survey: read Survey }

// Returns, in order, the edges that may show in the window. They don't depend on the detail, and a
// larger window keeps them all, so a finer drawing never loses a border.
pub fn Finder.edges_in(self, window: Bounds) -> List<Size> {
  // An edge never wanders across another's straight line, so it keeps to the ground on its own two
  // sides. That rules out a long, distant edge, whose fences could take in much of the map.
  ground = @ground_in(window)
  @survey.edges_reaching(window)
    .filter(i => ground.has(@locator.edges[i].left) or ground.has(@locator.edges[i].right))
    .sorted()
}

// Returns, in order, the regions that may show in the window.
pub fn Finder.regions_in(self, window: Bounds) -> List<Size> {
  var sides = @ground_in(window)
  for i in @edges_in(window) {
    sides.extend([@locator.edges[i].left, @locator.edges[i].right])
  }

  sides.filter_map(side => side).sorted()
}

// Returns the region that holds a point in a view, or the first of those whose border it's on.
pub fn Finder.region_at(self, point: Point, view: View) -> Size? fails ViewProblem {
  if not is_finite(point) { fail :bad_point }
  window = Bounds.of_point(point)
  near = @edges_in(window)
  spokes = near.map(i => @locator.edges[i]).filter(edge => edge.span.ends_at(point))
  if not spokes.is_empty() { return spokes.map(edge => edge.region()).min() }

  // The point is where it was on the straight map, unless an edge has been bent onto it or past it.
  straight = @locator.region_west_of(point)
  for i in @not_fenced_off(near, point) {
    edge = @locator.edges[i]
    pieces = pieces_of(edge.span, @survey.bends(i, View { ..view, window }))
    if pieces.any(piece => piece.ends_at(point) or piece.has_partway(point)) {
      return edge.region()
    }

    is_crossed = pieces.count(piece => is_west_of(piece, point)) % 2 == 1
    if is_crossed != is_west_of(edge.span, point) {
      return if straight == edge.left { edge.right } else { edge.left }
    }
  }

  straight
}

// Of the edges that reach a point, nearly always just one is left. That saves working out the
// others' corridors, which would cost the square of their number.
fn Finder.not_fenced_off(self, edges: [Size], point: Point) -> List<Size> {
  var kept = List<Size>()
  for edge in edges {
    if kept.any(rival => @survey.is_fenced_off(edge, rival, point)) { continue }
    kept.retain(rival => not @survey.is_fenced_off(rival, edge, point))
    kept.push(edge)
  }

  kept
}

// Returns the regions that the window meets while the edges are straight, with none for the
// outside.
fn Finder.ground_in(self, window: Bounds) -> Set<Size?> {
  var ground = Set<Size?>()
  ground.add(@locator.region_west_of(window.low))
  for i in @locator.edges_near(window) {
    edge = @locator.edges[i]
    if line_touches(edge.span, window) { ground.extend([edge.left, edge.right]) }
  }

  ground
}

// Says whether the segment's whole line touches the area.
fn line_touches(line: Segment, area: Bounds) -> Bool {
  (low, high) = (area.low, area.high)
  side = line.side_of(low)
  others = [Point { x: high.x, y: low.y }, high, Point { x: low.x, y: high.y }]
  side is :on or others.any(corner => line.side_of(corner) != side)
}

fn pieces_of(span: Segment, bends: [Point]) -> List<Segment> {
  path = [span.from] + bends + [span.to]
  List.filled_by(path.size - 1, i => Segment { from: path[i], to: path[i + 1] })
}
