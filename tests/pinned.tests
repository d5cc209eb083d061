// Users keep a seed and expect their map back, so these pin what some seeds draw, to the last bit.
// If one fails, the change redraws everyone's maps. Don't update the numbers unless that's meant.

import rugged { Point, Region, roughen }
import ./maps { first_bend, second_bend, triangle }
import ./shapes { point, rectangle, ring }

// This is FNV-1a, over the bytes of each path's size and coordinates.
fn fingerprint(paths: [List<Point>]) -> u64 {
  var hash: u64 = 0xcbf2_9ce4_8422_2325
  for path in paths {
    for word in [u64(path.size)] + path.flat_map(p => [p.x.bits(), p.y.bits()]) {
      for byte in word.le_bytes() { hash = (hash ^ byte) *% 0x100_0000_01b3 }
    }
  }

  hash
}

// This has each thing that shapes a corridor: landmarks beside a border, a corner partway along an
// edge, a thin wedge, an island just off a coast, and straight borders beside rough ones.
fn province() -> List<Region<Int>> {
  island = ring([(101, 40), (130, 45), (110, 70)])
  [
    Region { kind: 0, outline: rectangle(0, 0, 100, 100), landmarks: ring([(99, 20), (50, 99)]) },
    Region { kind: 1, outline: rectangle(100, 0, 180, 90), holes: [island] },
    Region { kind: 2, outline: island, landmarks: [point(112, 50)] },
    Region { kind: 3, outline: ring([(0, 100), (100, 100), (100, 103)]) },
    Region { kind: 4, outline: ring([(0, 0), (-70, -30), (0, 100)]), landmarks: [point(-1, 50)] },
  ]
}

fn province_roughness(kind: Int, other: Int?) -> F64 {
  [0.5, 1.0, 0.0, 0.8][(kind + (other else 1)) % 4]
}

test "a seed draws the coast that it always has" {
  expect triangle().borders(2)[0].points == [
    point(0, 0),
    second_bend,
    first_bend,
    Point { x: 6.37743853159761, y: 0.27785119787129453 },
    point(8, 0),
  ]
}

// Returns the fingerprints of the polygons and of the borders.
fn drawn_by(seed: Int, places: Int? = none) -> (u64, u64) {
  map = roughen(province(), province_roughness, seed, places: places)
  rings = map.polygons(7).flat_map(polygon => [polygon.outline] + polygon.holes)
  (fingerprint(rings), fingerprint(map.borders(7).map(border => border.points)))
}

test drawn_by {
  0               => (0xc66a_e540_3872_7ae8, 0x6897_6aea_b2aa_3416)
  1               => (0xe98b_d4f2_16e1_5507, 0xdd3e_433e_3d06_c05d)
  -1              => (0x394f_c75f_9a96_8c27, 0x428d_4d18_2e10_1440)
  Int.max_value() => (0x2e42_825f_879f_0be1, 0x2363_1971_15d4_02a7)
}

expect drawn_by(1, places: 0) == (0xa5f0_f3b4_614f_1e30, 0x756c_1b25_809f_1081)
expect drawn_by(1, places: 2) == (0x1b15_ad3c_25ab_0247, 0x89f2_64c2_1155_8525)
