// Maps that are meant to be awkward, for several tests to share. Unlike those in tests/maps.stet,
// they need the judge, to place their landmarks.

import random
import rugged { Point, Polygon, Region, roughen }
import ./judge
import ./maps { cell_map, lakeland, mixed }
import ./shapes { point }

// Each of these has straight borders among its rough ones, and landmarks or islands beside them.
pub fn awkward_regions(seed: Int) -> List<Region<Int>> {
  match seed.floor_mod(3) {
    0 => cell_map(3, 3, seed)
    1 => scattered_triangles(seed)
    else => lakeland()
  }
}

// Scatters triangles on a small grid, keeping those that fit. They touch at corners and partway
// along edges, and leave slivers and pockets between them.
pub fn scattered_triangles(seed: Int) -> List<Region<Int>> {
  var rng = random.new(seed), regions = List<Region<Int>>()
  for kind in 0..60 {
    region = Region { kind, outline: List.filled_by(3, _ => point(rng.below(7), rng.below(7))) }
    _ = roughen(regions + [region], mixed) catch _ { continue }
    regions.push(with_close_landmarks(region, edit rng))
  }

  regions
}

// Adds landmarks that are between a tenth and a billionth of an edge's length from it.
pub fn with_close_landmarks(take region: Region<Int>, edit rng: random.Rng) -> Region<Int> {
  polygon = Polygon { outline: region.outline, holes: region.holes }
  for i, from in polygon.outline {
    along = polygon.outline[(i + 1) % polygon.outline.size] - from
    aside = Point { x: along.y, y: -along.x } * F64(10).powi(-1 - rng.below(9))
    foot = from + along * rng.float()
    for landmark in [foot + aside, foot - aside] {
      if rng.chance(0.5) and judge.is_strictly_inside(landmark, polygon) {
        region.landmarks.push(landmark)
      }
    }
  }

  region
}
