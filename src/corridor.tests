import random
import ./survey { RoughEdge, Survey }

const span = Segment { from: Point { x: 0.0, y: 0.0 }, to: Point { x: 100.0, y: 0.0 } }

fn fence_for(landmark: Point) -> Fence {
  line = divider.before_landmark(span, landmark) else panic("no divider")
  Fence { line, obstacle: Bounds.of_point(landmark) }
}

fn widest(points: [Point]) -> F64 { points.map(point => point.y.abs()).max() else 0.0 }

test "each depth adds one point between each two of the last" (seed: Int) {
  corridor = Corridor(span, 1.0, seed, [], places: none)
  expect corridor.bends(View { depth: 0 }).is_empty()
  for depth in 0..5 {
    (coarse, fine) = (corridor.bends(View { depth }), corridor.bends(View { depth: depth + 1 }))
    expect fine.size == 2 * coarse.size + 1
    for i, point in coarse { expect fine[2 * i + 1] == point }
  }
}

test "an edge stays within its reach, and never touches itself" (seed: Int) {
  path =
    [span.from] + Corridor(span, 1.0, seed, [], places: none).bends(View { depth: 6 }) + [span.to]
  expect path.all(point => reach(span, 1.0).has(point))
  pieces = List.filled_by(path.size - 1, i => Segment { from: path[i], to: path[i + 1] })
  for i, piece in pieces {
    expect not pieces[..i].any(other => piece.collides_with(other))
  }
}

test "a rougher edge wanders further" (seed: Int) {
  rough = Corridor(span, 0.8, seed, [], places: none).bends(View { depth: 5 })
  expect widest(rough)
    > 2.0 * widest(Corridor(span, 0.1, seed, [], places: none).bends(View { depth: 5 }))
}

test "an edge narrows to pass between two landmarks, and wanders freely away from them" {
  fences = [fence_for(Point { x: 30.0, y: 0.01 }), fence_for(Point { x: 30.0, y: -0.01 })]
  for seed in 0..20 {
    points = Corridor(span, 1.0, seed, fences, places: none).bends(View { depth: 8 })
    expect points.size == 255
    after = points.find_where(point => point.x > 30.0) else panic("the edge ends at 100")
    expect widest(points[after - 1..after + 1]) < 0.01
    expect widest(points) > 1.0
  }
}

test "bending stops when the floats run out, whatever the depth" {
  far = 1e15  // Floats are an eighth apart here.
  short = Segment { from: Point { x: far, y: far }, to: Point { x: far + 8.0, y: far + 3.0 } }
  corridor = Corridor(short, 1.0, 1, [], places: none)
  expect corridor.bends(View { depth: 1_000_000 }) == corridor.bends(View { depth: 30 })
    and corridor.bends(View { depth: 30 }).size > 10
}

fn Corridor.is_open_to(self, point: Point) -> Bool {
  @bounds.has(point)
    and @fences.all(fence => fence.line.side_of(point) is :left or not fence.obstacle.has(point))
}

// Bends seldom reach the rim of a corridor, so a small overlap could go unseen in the outlines.
test "no point is in two edges' corridors, or in both halves of one" {
  seed = each(0..20)
  var rng = random.new(seed), spans = List<Segment>()
  for _ in 0..30 {
    from = random_point(edit rng)
    new = Segment { from, to: from + random_point(edit rng) * 0.4 }
    if not spans.any(other => other.collides_with(new)) { spans.push(new) }
  }

  map = Survey(spans.map(edge => RoughEdge { span: edge, roughness: 1.0 }), [], seed, places: none)
  corridors = List.filled_by(spans.size, i => map.corridor(i) else panic("there's room for fences"))
  halves = corridors.flat_map(corridor => {
    (first, second) = corridor.halves() else panic("there's room to bend")
    [first, second]
  })

  for _ in 0..1000 {
    point = random_point(edit rng)
    expect corridors.count(corridor => corridor.is_open_to(point)) <= 1
    expect halves.count(half => half.is_open_to(point)) <= 1
  }
}

fn random_point(edit rng: random.Rng) -> Point {
  Point { x: rng.float() - 0.5, y: rng.float() - 0.5 }
}

// A fence cuts the room down to a sliver on one side, and two more leave a triangle on the other.
// `room` is the triangle's height, in last places.
fn tight_corridor(room: F64, places: Places, edit rng: random.Rng) -> Corridor {
  last_place = F64.from_decimal(1, -places)
  slant = random_point(edit rng).normalize_or_zero()
  heading = if rng.chance(0.3) { Point { x: 1.0, y: 0.0 } } else { slant }
  corner = random_point(edit rng) * (999.0 * last_place)
  from = if rng.chance(0.5) { rounded(corner, places) } else { corner }
  to = from + heading * (last_place * room * 2.1 * F64(10).pow(4.0 * rng.float().powi(3)))
  (start, end) = if rng.chance(0.5) { (from, to) } else { (to, from) }
  aside = turned_right(plane.direction(start, end)) * last_place
  (apex, behind) = ((from + to) * 0.5 + aside * room, aside * (-0.01 - rng.float().powi(4)))
  lines = [(start, apex), (apex, end), (end + behind, start + behind)]
  piece = Segment { from, to }
  fences =
    lines.map(((a, b)) => Fence { line: Segment { from: a, to: b }, obstacle: reach(piece, 1.0) })
  Corridor(piece, 1.0, rng.below(1 << 40), fences, places)
}

test "a piece with two last places of room on either side has a bend" {
  (places, room) = (each(0, 1, 3, 9), each(2.0, 5.0, 100.0))
  var rng = random.new(places)
  for _ in 0..2000 {
    expect tight_corridor(room, places, edit rng).bends(View { depth: 1 }).size == 1
  }
}

test "a piece with four last places of room on either side is off its line by the second depth" {
  (places, room) = (each(0, 1, 3, 9), each(4.0, 10.0))
  var rng = random.new(places)
  for _ in 0..2000 {
    corridor = tight_corridor(room, places, edit rng)
    expect corridor.bends(View { depth: 2 }).any(bend => {
      plane.distance(bend, corridor.span.nearest_to(bend)) > F64.from_decimal(1, -places - 8)
    })
  }
}
