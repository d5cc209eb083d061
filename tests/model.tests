// A plain model of drawing at a detail or in a window, which only knows what each depth draws.

import rugged { Point, RoughMap }

// The model panics if a detail needs more depth than this.
const model_depth = 9

// For each border, returns its line at each depth.
pub fn lines_by_depth(map: RoughMap) -> List<List<List<Point>>> {
  drawn = List.filled_by(model_depth + 1, depth => map.borders(depth))
  List.filled_by(drawn[0].size, i => drawn.map(borders => borders[i].points))
}

// Returns the points after `from`, up to `to`. The two are next to each other in the first line.
pub fn points_after(
  lines: [List<Point>],
  from: Point,
  to: Point,
  is_bent: fn(Point, Point) -> Bool,
) -> List<Point> {
  if not is_bent(from, to) { return [to] }
  bend = lines[1][(lines[1].find(from) else panic("depth keeps its points")) + 1]
  if bend == to { return [to] }
  points_after(lines[1..], from, bend, is_bent) + points_after(lines[1..], bend, to, is_bent)
}
