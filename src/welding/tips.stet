// Keeps sharp tips open. Near a tip, each side's corners are in range of the other side, and an
// edge that gained them would close the tip up. So those corners have their ranges shortened, and
// the edges gain corners again from the start.

import ../bounds { Bounds }
import ../bounds_tree { BoundsTree }
import ../locator { is_west_of }
import ../plane { Point, PointKey, Segment, eastward, key_of }
import ../rings { Polygon, rings_in, sides_of }
import ./gaining { Gains }

// A corner that closes a tip tries each of these parts of the tolerance as its range, in turn.
const shorter_shares = [0.5, 0.25, 0.0]

// The two shapes that a closed tip can have.
type ClosedTip =
  // One ring runs out to a tip or a notch, and straight back.
  | folded
  // Some of a region's ground has no width. Its two sides needn't follow each other in one ring, as
  // they don't where the region's rings touch.
  | squeezed

// Returns the polygons with the corners that their edges gain, less those that would close a tip.
pub fn with_tips_open(take gains: Gains) -> List<Polygon> {
  claim (old gains).are_weldings(result)

  var welded = gains.polygons()

  // The order matters. A folded tip is squeezed too, but the two shapes blame different corners.
  // With folds first, a squeeze only changes a map that would otherwise be refused.
  for shape in [ClosedTip.folded, :squeezed] {
    for share in shorter_shares {
      closers = shape.corners_to_blame(gains.joined, welded)
      if closers.is_empty() { break }
      gains.shorten_ranges(closers, share)
      welded = gains.polygons()
    }
  }

  welded
}

fn ClosedTip.corners_to_blame(self, joined: [Polygon], welded: [Polygon]) -> List<Point> {
  var corners = List<Point>()
  for region, polygon in welded {
    corners.append(match self {
      :folded => rings_in(polygon).flat_map(ring => folded_corners(ring))
      :squeezed => squeezed_corners(joined[region], polygon)
    })
  }

  corners
}

// Returns the corners that a ring passes on its way to a tip, and again on the way straight back.
fn folded_corners(ring: [Point]) -> List<Point> {
  var folded = List<Point>()
  for tip in 0..ring.size {
    for steps in 1..ring.size.ceil_div(2) {
      corner = ring[(tip + steps) % ring.size]
      if corner != ring[(tip - steps).floor_mod(ring.size)] { break }
      folded.push(corner)

      // Going on past the next tip would cost the square of a zigzag's size.
      if ring[(tip + steps + 1) % ring.size] == ring[(tip + steps - 1) % ring.size] { break }
    }
  }

  folded
}

// Returns the corners that have squeezed some of a region's ground to no width, by being gained.
fn squeezed_corners(joined: Polygon, welded: Polygon) -> List<Point> {
  (before, after) = (sides_of(joined).filter(side => side.from != side.to), sides_of(welded))
  if after.size <= before.size { return [] }

  var times_gained = Map<PointKey, Int>()
  for side in after { times_gained.increment(key_of(side.from)) }
  for side in before { times_gained.get_or_insert(key_of(side.from), 0) -= 1 }
  suspects = doubled(after)
    .filter(side => [side.from, side.to].any(end => times_gained.get(key_of(end)) != 0))
  if suspects.is_empty() { return [] }

  // A slit is run along twice too, but it has the region's ground on both sides.
  tree = BoundsTree(after.map(Bounds.of_segment))
  suspects
    .filter(side => not is_enclosed((side.from + side.to) * 0.5, after, tree))
    .flat_map(side => [side.from, side.to])
    .filter(end => times_gained.get(key_of(end)) != 0)
}

// Returns the sides that join the same two corners as an earlier one.
fn doubled(sides: [Segment]) -> List<Segment> {
  var seen = Set<(PointKey, PointKey)>(), found = List<Segment>()
  for side in sides.map(eastward) {
    key = (key_of(side.from), key_of(side.to))
    if seen.has(key) { found.push(side) } else { seen.add(key) }
  }

  found
}

fn is_enclosed(point: Point, sides: [Segment], tree: BoundsTree) -> Bool {
  westward = Bounds { low: Point { x: -F64.infinity(), y: point.y }, high: point }
  tree.overlapping(westward).count(i => is_west_of(sides[i], point)) % 2 == 1
}
