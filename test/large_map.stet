// Roughens a map of 100,000 regions, with and without decimal places, checks it, and prints how
// long each part took.

import math
import rugged { Point, Polygon, Region }
import ../demo/voronoi

const columns = 400
const rows = 250
const depth = 4

fn area(polygon: Polygon) -> F64 {
  ring = polygon.outline
  var twice = 0.0
  for i, point in ring {
    twice += (point - ring[0]).cross(ring[(i + 1) % ring.size] - ring[0])
  }

  twice / 2.0
}

fn roughness(_kind: Bool, other: Bool?) -> F64 {
  if other is none { 0.0 } else { 1.0 }
}

fn draw_and_check(regions: [Region<Bool>], places: Int?) {
  start = Clock.monotonic()
  map = rugged.roughen(regions, roughness, places: places)
  surveyed = Clock.monotonic()
  polygons = map.polygons(depth)
  Console.print("{regions.size} regions were surveyed in {surveyed - start}")
  points = polygons.sum(polygon => polygon.outline.size)
  Console.print("{points} points were drawn in {Clock.monotonic() - surveyed}")

  // A gap or an overlap would change the total.
  total = math.exact_sum(polygons.map(area))
  if (total - F64(columns * rows)).abs() > 1e-6 { panic("the regions' areas add up to {total}") }

  // A rough map is a map too, so this fails if borders cross or a landmark has strayed.
  coarse = map.polygons(1)
  rough = List.filled_by(regions.size, i => Region { ..regions[i], outline: coarse[i].outline })
  _ = rugged.roughen(rough, roughness, tolerance: 0.0)
}

fn main() {
  regions = voronoi.cells(columns, rows, 1)
    .map(cell => Region { kind: true, outline: cell.outline, landmarks: [cell.site] })

  draw_and_check(regions, places: none)
  Console.print("With 2 places:")
  draw_and_check(regions, places: 2)
}
