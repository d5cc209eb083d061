// Finds which of many rectangles overlap a given one. It's a packed Hilbert R-tree.

import ./bounds { Bounds }
import ./plane { Point }

const fanout = 8
const curve_bits = 30
const last_cell = (1 << curve_bits) - 1

pub type BoundsTree {
  // The first level has the items, and each node of a later one covers `fanout` nodes of the level
  // before. The last level has at most one node.
  levels: List<List<Bounds>>,
  // For each node of the first level, its position in the list that the tree was made from.
  positions: List<Size>,
  pub readonly items: ProofOnly<List<Bounds>>,
}
  claim @levels.size > 0 and @levels[@levels.size - 1].size <= 1
  claim every height in 1..@levels.size { is_above(@levels[height], @levels[height - 1]) }
  claim is_ordering(@positions, @items.size) and @levels[0].size == @positions.size
  claim every leaf, position in @positions { identical(@levels[0][leaf], @items[position]) }

pub fn BoundsTree.new(items: [Bounds]) -> BoundsTree {
  claim identical(result.items, items)

  positions = in_curve_order(items)
  var levels = List<List<Bounds>>(), level = positions.map(position => items[position])
  while level.size > 1 {
    decreases level.size

    parents = parents_of(level)
    levels.push(level)
    level = parents
  }

  levels.push(level)
  BoundsTree { levels, positions, items: proof_only(items) }
}

// Returns the position of each item that overlaps the area, in no particular order.
pub fn BoundsTree.overlapping(self, area: Bounds) -> List<Size> {
  claim every position, item in @items {
    if item.overlaps(area) { result.has(position) }
  }

  prove every leaf, node in @levels[0] {
    if node.overlaps(area) { @way_up(leaf, @levels.size - 1, area) == 0 }
  } by {
    way_is_open(self, leaf, @levels.size - 1, area)
  }

  var found = List<Size>()
  @search(@levels.size - 1, 0, area, edit found)
  found
}

fn BoundsTree.search(self, height: Size, first: Size, area: Bounds, edit found: List<Size>) {
  claim every position in old found { found.has(position) }
  claim every leaf, position in @positions {
    if first <= @way_up(leaf, height, area) < first + fanout { found.has(position) }
  }

  decreases height

  for i, node in @levels[height][first..].first_items(fanout) {
    invariant every leaf, position in @positions {
      if first <= @way_up(leaf, height, area) < first + i { found.has(position) }
    }

    if not node.overlaps(area) { continue }
    if height == 0 {
      found.push(@positions[first + i])
    } else {
      // allow(deep-input): Each level is an eighth the size of the last, so there are at most 20.
      @search(height - 1, (first + i) * fanout, area, edit found)
    }
  }
}

fn parents_of(level: [Bounds]) -> List<Bounds> {
  claim is_above(result, level) and result.size == level.size.ceil_div(fanout)

  List.filled_by(
    level.size.ceil_div(fanout),
    i => union_of(level[i * fanout..].first_items(fanout)),
  )
}

fn union_of(items: [Bounds]) -> Bounds {
  require not items.is_empty()

  claim every item in items { result.covers(item) }

  var whole = items[0]
  for item in items { whole = whole.union(item) }

  whole
}

// Sorts the items' positions so that those near each other on the map tend to be together. The
// order only affects how fast a search is.
fn in_curve_order(items: [Bounds]) -> List<Size> {
  claim is_ordering(result, items.size)

  if items.is_empty() { return [] }
  whole = union_of(items)
  span = max(whole.high.x - whole.low.x, whole.high.y - whole.low.y)
  keys = items.map(item => curve_position(((item.low + item.high) * 0.5 - whole.low) / span))
  var positions = List.filled_by(items.size, i => Size(i))
  positions.sort_by_int(position => keys[position])
  positions
}

// Returns how far along a Hilbert curve a point of the unit square is.
fn curve_position(point: Point) -> Int {
  var x = cell_of(point.x), y = cell_of(point.y), position = 0
  for bit in reverse 0..curve_bits {
    east = (x >> bit) & 1
    north = (y >> bit) & 1
    position = position * 4 + ((3 * east) ^ north)
    if north == 0 { (x, y) = (y ^ (east * last_cell), x ^ (east * last_cell)) }
  }

  position
}

fn cell_of(fraction: F64) -> Int { (fraction * F64(last_cell)).to_int_clamped(0, last_cell) }

spec fn is_ordering(positions: [Size], count: Int) -> Bool {
  (every position in positions { position < count }) and every wanted in 0..count {
    any position in positions { position == wanted }
  }
}

spec fn is_above(parents: [Bounds], children: [Bounds]) -> Bool {
  every i, child in children {
    i / fanout < parents.size and parents[i / fanout].covers(child)
  }
}

// The position of a leaf's ancestor at some height, or -1 if a node on the way misses the area.
spec fn BoundsTree.way_up(self, leaf: Int, height: Int, area: Bounds) -> Int {
  decreases max(height, 0)

  below = if height <= 0 { leaf * fanout } else { @way_up(leaf, height - 1, area) }
  level = @levels.get(height) else return -1
  if below >= 0 and level.get(below / fanout) is some(node) and node.overlaps(area) {
    below / fanout
  } else {
    -1
  }
}

proof fn way_is_open(tree: BoundsTree, leaf: Int, height: Int, area: Bounds) {
  require 0 <= height < tree.levels.size, 0 <= leaf < tree.levels[0].size
  require tree.levels[0][leaf].overlaps(area)

  claim tree.way_up(leaf, height, area) >= 0
  decreases height

  if height > 0 { way_is_open(tree, leaf, height - 1, area) }
}
