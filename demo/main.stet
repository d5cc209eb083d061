// Prints an SVG picture of an island, with a town in each of its provinces.
//
//     demo [DEPTH [SEED]] > island.svg

import markup
import rugged { Border, Point, Region }
import ./voronoi

const columns = 12
const rows = 8

table Terrain | color: Str {
  sea         | "#9cc3dc"
  meadow      | "#cfdd9f"
  forest      | "#9fc28b"
  mountain    | "#d6c3a1"
}

fn roughness(kind: Terrain, other: Terrain?) -> F64 {
  across = other else return 0.0  // The picture's frame stays straight.
  match (kind, across) {
    (:sea, :sea) => 0.0
    (:sea, _) | (_, :sea) => 0.9
    else => if kind == across { 0.35 } else { 0.6 }
  }
}

fn island(seed: Int) -> List<Region<Terrain>> {
  voronoi.cells(columns, rows, seed).map(cell => {
    kind = terrain_at(cell.site)
    Region { kind, outline: cell.outline, landmarks: if kind is :sea { [] } else { [cell.site] } }
  })
}

fn terrain_at(site: Point) -> Terrain {
  offset = Point { x: site.x / F64(columns) - 0.5, y: site.y / F64(rows) - 0.5 }
  height = 0.36 - offset.length() + 0.06 * (site.x * 1.3).sin() * (site.y * 1.7).cos()
  if height < 0.0 {
    :sea
  } else if height < 0.1 {
    :meadow
  } else if height < 0.22 {
    :forest
  } else {
    :mountain
  }
}

fn picture(depth: Size, seed: Int) -> Html {
  regions = island(seed)
  map = rugged.roughen(regions, roughness, seed)

  var shapes = List<Html>()
  for i, polygon in map.polygons(depth) {
    color = regions[i].kind.color
    shapes.push(
      "<polygon points='{listed(polygon.outline)}' fill='{color}' stroke='{color}' stroke-width='1'/>\n"
    )
  }

  for border in map.borders(depth) {
    (color, width) = pen_for(border, regions) else continue
    shapes.push(
      "<polyline points='{listed(border.points)}' fill='none' stroke='{color}' stroke-width='{width}'/>\n"
    )
  }

  for town in regions.flat_map(region => region.landmarks) {
    shapes.push("<circle cx='{pixels(town.x)}' cy='{pixels(town.y)}' r='3' fill='#8c2f22'/>\n")
  }

  size = "0 0 {pixels(F64(columns))} {pixels(F64(rows))}"
  "<svg xmlns='http://www.w3.org/2000/svg' viewBox='{size}' stroke-linejoin='round'>\n{shapes}</svg>"
}

// Returns a line's color and width, or none for a border that isn't drawn.
fn pen_for(border: Border, regions: [Region<Terrain>]) -> (Str, F64)? {
  match [border.region, try border.neighbor].count(region => regions[region].kind is :sea) {
    0 => ("#6f6a4e", 1.0)
    1 => ("#27445c", 1.8)
    else => none
  }
}

fn listed(points: [Point]) -> Text {
  points.map(point => "{pixels(point.x)},{pixels(point.y)}").join(" ")
}

fn pixels(coordinate: F64) -> Text { (coordinate * 100.0).to_fixed(2) }

// Returns the depth and the seed.
fn read_arguments() -> (Size, Int)? {
  match Env.args() {
    [] => (5, 1)
    [depth] => (try Size.of(try depth.to_int()), 1)
    [depth, seed] => (try Size.of(try depth.to_int()), try seed.to_int())
    else => none
  }
}

fn main() -> u8 {
  (depth, seed) = read_arguments() else {
    Log.line("usage: demo [DEPTH [SEED]] > island.svg")
    return 2
  }

  Console.print(picture(depth, seed).text())
  0
}
