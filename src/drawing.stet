// Puts the edges' bends together into borders and polygons.

part of rugged

fn RoughMap.finder(self) -> Finder { Finder { locator: @locator, survey: @survey } }

fn positions(count: Size) -> List<Size> { List.filled_by(count, i => Size(i)) }

fn RoughMap.border(self, position: Size, view: View) -> Border {
  claim identical(result.points, @line(position, view))

  edge = @network.edges[position]
  points = [edge.span.from] + @survey.bends(position, view) + [edge.span.to]
  Border { region: edge.region(), neighbor: edge.neighbor(), points }
}

// Most edges are in two rings, and this saves bending them twice.
fn RoughMap.all_bends(self, view: View) -> List<List<Point>> {
  claim @is_cache(result, view)

  List.filled_by(@network.edges.size, edge => @survey.bends(edge, view))
}

// `cache` has every edge's bends, or else is empty.
fn RoughMap.trace(self, boundary: Boundary, view: View, cache: [List<Point>]) -> Polygon {
  proved require @is_cache(cache, view)

  claim @is_drawn(result, boundary, view)

  Polygon {
    outline: @walk(boundary.outline, view, cache),
    holes: boundary.holes.map(hole => @walk(hole, view, cache)),
  }
}

fn RoughMap.walk(self, steps: [Step], view: View, cache: [List<Point>]) -> List<Point> {
  proved require @is_cache(cache, view)

  claim identical(result, @ring(steps, view))

  var points = List<Point>()
  for step in steps {
    span = @network.edges[step.edge].span
    bends = if cache.is_empty() { @survey.bends(step.edge, view) } else { cache[step.edge] }
    points.push(if step.is_forward { span.from } else { span.to })
    points.append(if step.is_forward { bends } else { bends.reversed() })
  }

  points
}
