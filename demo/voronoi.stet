// Makes a map of plain polygons to roughen. Each cell is cut out by itself, so neighbors' corners
// differ by rounding errors, as they do in most computed maps.

import random
import rugged { Point }

// `site` is inside the cell.
pub data Cell { site: Point, outline: List<Point> }

// Fills the rectangle from the origin to (columns, rows), with one site in each unit square.
pub fn cells(columns: Size, rows: Size, seed: Int) -> List<Cell> {
  var rng = random.new(seed)
  sites = List.filled_by(columns * rows, i => {
    Point {
      x: F64(i % columns) + 0.05 + 0.9 * rng.float(),
      y: F64(i / columns) + 0.05 + 0.9 * rng.float(),
    }
  })

  frame = [(0, 0), (columns, 0), (columns, rows), (0, rows)].map(((x, y)) => Point {
    x: F64(x),
    y: F64(y),
  })

  List.filled_by(sites.size, i => {
    (column, row) = (i % columns, i / columns)
    var outline = copy frame

    // Every point is within √2 of its own square's site, so no site further off can be a neighbor.
    for y in max(row - 3, 0)..min(row + 4, rows) {
      for x in max(column - 3, 0)..min(column + 4, columns) {
        if (x, y) != (column, row) {
          outline = nearer_part(outline, sites[i], sites[y * columns + x])
        }
      }
    }

    Cell { site: sites[i], outline }
  })
}

// Returns the part of a convex polygon that's nearer to the site than to its rival.
pub fn nearer_part(outline: [Point], site: Point, rival: Point) -> List<Point> {
  middle = (site + rival) * 0.5
  var kept = List<Point>()
  for i, from in outline {
    to = outline[(i + 1) % outline.size]
    (start, end) = ((from - middle).dot(rival - site), (to - middle).dot(rival - site))
    if start <= 0.0 { kept.push(from) }
    if start * end < 0.0 { kept.push(from + (to - from) * (start / (start - end))) }
  }

  kept
}
