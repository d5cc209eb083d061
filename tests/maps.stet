// The maps that several tests share, and their roughnesses. This is a .stet file so that the
// scripts in test/ can use it.

import rugged { Point, Region, RoughMap, roughen }
import ../demo/voronoi
import ./shapes { point, rectangle, ring }

// Most borders are as rough as they can be, and the rest are mild or straight.
pub fn mixed(kind: Int, other: Int?) -> F64 {
  [1.0, 1.0, 0.3, 1.0, 0.0][(kind + (other else 0)) % 5]
}

pub fn wild<Kind>(_kind: Kind, _other: Kind?) -> F64 { 1.0 }

// The map's outer edges are straight.
pub fn rough_inside(_kind: Int, other: Int?) -> F64 {
  if other is none { 0.0 } else { 0.9 }
}

pub fn triangle(places: Int? = none) -> RoughMap {
  outline = ring([(0, 0), (8, 0), (4, 6)])
  roughen([Region { kind: 0, outline }], (_, _) => 0.9, seed: 7, places: places)
}

// With no places, the triangle's first edge bends here, and then its first half does. Users keep
// their seeds, so read tests/pinned.tests before you change these.
pub const first_bend = Point { x: 4.86794737570786, y: 1.0409166898554363 }
pub const second_bend = Point { x: 3.0784690295751878, y: -0.027562291914417725 }

// This is README's example.
pub fn harbor(places: Int? = none) -> RoughMap {
  land = Region { kind: 0, outline: rectangle(0, 0, 10, 10), landmarks: [Point { x: 9.9, y: 5.0 }] }
  sea = Region { kind: 1, outline: ring([(10, 0), (20, 5), (10, 10)]) }
  roughen([land, sea], rough_inside, seed: 7, places: places)
}

// A land has a lake with an island in it, a hole that nothing fills, and a slit.
pub fn lakeland() -> List<Region<Int>> {
  (lake, island) = (rectangle(1, 1, 4, 5), ring([(2, 2), (2, 3), (3, 3)]))
  outline = ring([(0, 0), (7, 0), (7, 4), (5, 4), (7, 4), (7, 7), (0, 7)])
  [
    Region { kind: 3, outline: island },
    Region { kind: 1, outline, holes: [lake, rectangle(5, 1, 6, 2)], landmarks: [point(5, 3)] },
    Region { kind: 2, outline: lake.reversed(), holes: [island] },
  ]
}

// Unit squares, row after row from the origin.
pub fn grid(columns: Size, rows: Size) -> List<Region<Int>> {
  List.filled_by(columns * rows, i => {
    (x, y) = (i % columns, i / columns)
    Region { kind: 0, outline: rectangle(x, y, x + 1, y + 1) }
  })
}

// Each cell has its own kind, and its site as a landmark.
pub fn cell_map(columns: Size, rows: Size, seed: Int) -> List<Region<Int>> {
  var regions = List<Region<Int>>()
  for kind, cell in voronoi.cells(columns, rows, seed) {
    regions.push(Region { kind, outline: cell.outline, landmarks: [cell.site] })
  }

  regions
}

// Moves every corner and landmark.
pub fn moved(regions: [Region<Int>], to: fn(Point) -> Point) -> List<Region<Int>> {
  regions.map(region => Region {
    kind: region.kind,
    outline: region.outline.map(to),
    holes: region.holes.map(hole => hole.map(to)),
    landmarks: region.landmarks.map(to),
  })
}
