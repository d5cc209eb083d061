// Finds which of many rectangles overlap a given one. It's a packed Hilbert R-tree.

import ./bounds { Bounds }
import ./plane { Point }

const fanout = 8
const curve_bits = 30
const last_cell = (1 << curve_bits) - 1

pub type BoundsTree {
  // The first level has the items, and each node of a later one covers `fanout` nodes of the level
  // before. The last level has at most one node.
  levels: List<List<Bounds>>,
  // For each node of the first level, its position in the list that the tree was made from.
  positions: List<Size>,
}

pub fn BoundsTree.new(items: [Bounds]) -> BoundsTree {
  positions = in_curve_order(items)
  var levels = List<List<Bounds>>(), level = positions.map(position => items[position])
  while level.size > 1 {
    decreases level.size

    parents = List.filled_by(
      level.size.ceil_div(fanout),
      i => union_of(level[i * fanout..].first_items(fanout)),
    )
    levels.push(level)
    level = parents
  }

  levels.push(level)
  BoundsTree { levels, positions }
}

// Returns the position of each item that overlaps the area, in no particular order.
pub fn BoundsTree.overlapping(self, area: Bounds) -> List<Size> {
  var found = List<Size>()
  @search(@levels.size - 1, 0, area, edit found)
  found
}

fn BoundsTree.search(self, height: Size, first: Size, area: Bounds, edit found: List<Size>) {
  decreases height

  for i, node in @levels[height][first..].first_items(fanout) {
    if not node.overlaps(area) { continue }
    if height == 0 {
      found.push(@positions[first + i])
    } else {
      // allow(deep-input): Each level is an eighth the size of the last, so there are at most 20.
      @search(height - 1, (first + i) * fanout, area, edit found)
    }
  }
}

fn union_of(items: [Bounds]) -> Bounds {
  require not items.is_empty()

  var whole = items[0]
  for item in items { whole = whole.union(item) }
  whole
}

// Sorts the items' positions so that those near each other on the map tend to be together. The
// order only affects how fast a search is.
fn in_curve_order(items: [Bounds]) -> List<Size> {
  if items.is_empty() { return [] }
  whole = union_of(items)
  span = max(whole.high.x - whole.low.x, whole.high.y - whole.low.y)
  keys = items.map(item => curve_position(((item.low + item.high) * 0.5 - whole.low) / span))
  var positions = List.filled_by(items.size, i => Size(i))
  positions.sort_by_int(position => keys[position])
  positions
}

// Returns how far along a Hilbert curve a point of the unit square is.
fn curve_position(point: Point) -> Int {
  var x = cell_of(point.x), y = cell_of(point.y), position = 0
  for bit in reverse 0..curve_bits {
    east = (x >> bit) & 1
    north = (y >> bit) & 1
    position = position * 4 + ((3 * east) ^ north)
    if north == 0 { (x, y) = (y ^ (east * last_cell), x ^ (east * last_cell)) }
  }

  position
}

fn cell_of(fraction: F64) -> Int { (fraction * F64(last_cell)).to_int_clamped(0, last_cell) }
