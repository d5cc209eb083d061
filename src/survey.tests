import ../tests/shapes { segment }

fn rough_edge(x1: F64, y1: F64, x2: F64, y2: F64) -> RoughEdge {
  RoughEdge { span: segment(x1, y1, x2, y2), roughness: 1.0 }
}

test "two edges get the same fence, each from its own side" {
  a = segment(0.1, 0.2, 7.3, 0.9)
  b = each(
    rough_edge(0.1, 0.2, 3.3, 5.1),
    rough_edge(1.7, 2.2, 9.1, 1.3),
    rough_edge(7.3, 0.9, 8.0, 0.0),
  ).span
  places: Places? = each(none, 1)
  line = line_between(a, b, places) else panic("no fence")
  expect line_between(b, a, places) == line.reversed()
}

test "two banks bend within their own halves of a channel" (seed: Int) {
  survey = Survey(
    [rough_edge(0.0, 1.0, 100.0, 1.0), rough_edge(0.0, -1.0, 100.0, -1.0)],
    [],
    seed,
    places: none,
  )
  north = survey.bends(0, View { depth: 1 })
  south = survey.bends(1, View { depth: 1 })
  expect north[0].y > 0.0 and south[0].y < 0.0
}

test "a landmark narrows an edge only if it's within reach" {
  edges = [rough_edge(0.0, 0.0, 100.0, 0.0)]
  free = Survey(edges, [], 1, places: none).bends(0, View { depth: 4 })
  expect Survey(edges, [Point { x: 50.0, y: 51.0 }], 1, places: none).bends(0, View { depth: 4 })
    == free
  gate = [Point { x: 50.0, y: 0.1 }, Point { x: 50.0, y: -0.1 }]
  expect Survey(edges, gate, 1, places: none).bends(0, View { depth: 1 })[0].y.abs()
    < 0.1
    < free[7].y.abs()
}

test "edges with no room for a fence both stay straight" {
  next = 1.0 + F64.epsilon()
  survey =
    Survey([rough_edge(1.0, 1.0, 2.0, 1.0), rough_edge(1.0, next, 2.0, next)], [], 1, places: none)
  expect survey.bends(each(0, 1), View { depth: 3 }).is_empty()
}

test "an edge whose roughness is 0 is straight" (seed: Int) {
  edge = RoughEdge { ..rough_edge(0.0, 0.0, 100.0, 0.0), roughness: 0.0 }
  expect Survey([edge], [], seed, places: none).bends(0, View { depth: 5 }).is_empty()
}
