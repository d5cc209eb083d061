import ./tests/answers { message_of }
import ./tests/maps { wild }
import ./tests/shapes { point, rectangle, ring }

type Terrain = land | sea

fn only_coasts(kind: Terrain, other: Terrain?) -> F64 {
  if other is some(across) and across != kind { 0.8 } else { 0.0 }
}

fn land(take outline: List<Point>) -> Region<Terrain> { Region { kind: :land, outline } }

fn land_and_sea() -> List<Region<Terrain>> {
  [land(rectangle(0, 0, 10, 10)), Region { kind: :sea, outline: rectangle(10, 0, 20, 10) }]
}

test "depth 0 gives the polygons back" {
  island = rectangle(3, 3, 6, 6).reversed()
  sea = Region { kind: Terrain.sea, outline: rectangle(0, 0, 9, 9), holes: [island] }
  expect roughen([sea, land(island)], wild).polygons(0)
    == [Polygon { outline: sea.outline, holes: [island] }, Polygon { outline: island }]
}

test "each kind of border has its own roughness, and neighbors share its points" {
  [west, east] =
    roughen(land_and_sea(), only_coasts).polygons(3) else panic("there are two regions")
  expect west.outline.size == 4 + 7 and east.outline.size == 4 + 7
  expect west.outline[2..9] == east.outline[4..].reversed()
  expect west.outline[2..9].all(bend => bend.x != 10.0)
}

test "one region can be drawn by itself" {
  var regions = land_and_sea()
  regions[1].holes.push(rectangle(13, 3, 16, 6))
  map = roughen(regions, wild)
  expect map.region_count() == 2 and map.polygons(4) == [map.polygon(0, 4), map.polygon(1, 4)]
}

test "each border is listed once, with its regions and the points of their outlines" {
  map = roughen(land_and_sea(), only_coasts)
  borders = map.borders(3)
  expect borders.map(border => (border.region, border.neighbor))
    == [(0, none), (0, 1), (0, none), (0, none), (1, none), (1, none), (1, none)]
  expect borders[1].points == map.polygon(0, 3).outline[1..10]
}

test "the seed chooses the bends" {
  expect roughen(land_and_sea(), wild, seed: 1).polygons(3)
    == roughen(land_and_sea(), wild, seed: 1).polygons(3)
  expect roughen(land_and_sea(), wild, seed: 1).polygons(3)
    != roughen(land_and_sea(), wild, seed: 2).polygons(3)
}

test "a map may be empty" {
  expect roughen(List<Region<Terrain>>(), wild).polygons(9).is_empty()
}

test "a coordinate that's out of range is refused, wherever it is" {
  number = each(F64.nan(), F64.infinity(), -1e301)
  bad = each(Point { x: number, y: 1.0 }, Point { x: 1.0, y: number })
  var regions = land_and_sea()
  match each(0, 1, 2) {
    0 => regions[1].outline.push(bad)
    1 => regions[1].holes.push([bad])
    else => regions[1].landmarks.push(bad)
  }

  expect roughen(regions, wild) fails :bad_coordinate(1)
}

test "a landmark that isn't strictly inside its own region is refused" {
  var regions = land_and_sea()
  regions[0].holes.push(rectangle(4, 4, 6, 6))
  regions[0].landmarks.push(
    each(point(15, 5), point(-1, 5), point(10, 5), point(0, 0), point(5, 5))
  )
  expect roughen(regions, wild) fails :stray_landmark(0, _)
}

test "a roughness has to be from 0 to 1, and the same from both sides" {
  number = each(-0.1, 1.1, F64.nan())
  expect roughen(land_and_sea(), (_, _) => number) fails :bad_roughness(0, none)
  expect roughen(land_and_sea(), (kind, _) => if kind is :land {
    0.5
  } else {
    0.2
  }) fails :one_sided_roughness(0, 1)
}

test "a tolerance closes a gap that's wider than a rounding error" {
  regions = [land(rectangle(0, 0, 1000, 1000)), land(rectangle(1001, 0, 2000, 1000))]
  expect roughen(regions, wild).polygons(0)[1].outline == regions[1].outline
  expect roughen(regions, wild, tolerance: 2.0).polygons(0)[1].outline
    == rectangle(1000, 0, 2000, 1000)
  expect roughen(
    regions,
    wild,
    tolerance: each(-1.0, F64.nan(), F64.infinity()),
  ) fails :bad_tolerance
}

test "a gap that's exactly the tolerance is closed partway along an edge too" {
  regions = [land(rectangle(0, 0, 100, 100)), land(rectangle(101, 0, 200, 60))]
  expect roughen(regions, wild, tolerance: 1.0).borders(0).any(border => border.neighbor == 1)
}

test "the default tolerance is 1e-12 of the largest coordinate" {
  (gap, is_closed) = each((0.9e-9, true), (1.1e-9, false))
  west = rectangle(0, 0, 1, 1)
  east = rectangle(1, 0, 2, 1).map(corner => corner + Point { x: gap, y: 0.0 })
  far = each(rectangle(-1000, 0, -999, 1), rectangle(0, -1000, 1, -999))
  map = roughen([land(west), land(far), land(east)], wild)
  expect map.polygon(2, 0).outline[0] == if is_closed { west[1] } else { east[0] }
}

test "a refusal says which regions are at fault, and where" {
  regions = [land(rectangle(0, 0, 9, 9)), land(ring([(2, 3), (5, 3), (5, 6)]))]
  expect message_of(() => roughen(regions, wild)) == "regions 0 and 1 overlap near (2, 3)"
}
