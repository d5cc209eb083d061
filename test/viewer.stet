// Checks that a window and a click cost about the same on a large map as on a small one, and that a
// deep zoom is quick. It prints how long each took.

import random
import rugged { Point, Region, RoughMap, Window }

const detail = 0.002
const window = Window { low: Point { x: 4.0, y: 4.0 }, high: Point { x: 6.0, y: 6.0 } }

// The larger map may take this many times as long.
const allowance = 4

fn point(x: Int, y: Int) -> Point { Point { x: F64(x), y: F64(y) } }

fn square(low: Point, side: Int) -> List<Point> {
  [low, low + point(side, 0), low + point(side, side), low + point(0, side)]
}

fn rough(regions: [Region<Bool>]) -> RoughMap { rugged.roughen(regions, (_, _) => 0.9, seed: 7) }

fn grid(side: Size) -> List<Region<Bool>> {
  List.filled_by(side * side, i => Region {
    kind: true,
    outline: square(point(i % side, i / side), 1),
  })
}

// The sea's long outer edges reach much of the grid, and have a fence for each edge there.
fn grid_at_sea(side: Size) -> List<Region<Bool>> {
  outline = square(point(-20, -20), side + 40)
  grid(side) + [Region { kind: false, outline, holes: [square(point(0, 0), side)] }]
}

// Taking the best of several runs leaves out the time that other programs had the machine.
fn time_of<E>(work: fn() fails E) -> Duration {
  var best = 24h
  for _ in 0..5 {
    start = Clock.monotonic()
    work()
    best = min(best, Clock.monotonic() - start)
  }

  best
}

fn draw(map: RoughMap) {
  if map.polygons_at_detail(detail, window).size > 16 { panic("the window gave over 16 regions") }
  if map.borders_at_detail(detail, window).is_empty() { panic("the window gave no borders") }
}

fn click(map: RoughMap) {
  var rng = random.new(1)
  for _ in 0..10_000 {
    spot = window.low + Point { x: rng.float(), y: rng.float() } * 2.0
    if map.region_at_detail(spot, detail) is none { panic("a click in the grid missed it") }
  }
}

fn compare(job: Str, small: Duration, large: Duration) {
  Console.print("{job} took {small} on 10 by 10, and {large} on 300 by 300")
  if large > small * allowance { panic("the larger map is too slow") }
}

fn expect_quick(job: Str, time: Duration) {
  Console.print("{job} took {time}")
  if time > 200ms { panic("that's too slow") }
}

fn zoom_deep() {
  map = rough([Region { kind: true, outline: [point(0, 0), point(8, 0), point(4, 6)] }])
  (center, margin) = (Point { x: 4.86794737570786, y: 1.0409166898554363 }, point(1, 1) * 0.5e-6)
  expect_quick("A deep zoom and a click in it", time_of(() => {
    shown = map.polygons_at_detail(1e-9, Window { low: center - margin, high: center + margin })
    if shown.size != 1 or map.region_at_detail(center, 1e-9) != 0 { panic("the triangle is lost") }
  }))
}

// Every one of these edges is within reach of all the others.
fn click_between_stripes() {
  map = rough(List.filled_by(1000, i => Region {
    kind: true,
    outline: [point(2 * i, 0), point(2 * i + 1, 0), point(2 * i + 1, 9000), point(2 * i, 9000)],
  }))

  expect_quick("A click between stripes", time_of(() => {
    if map.region_at_detail(Point { x: 999.5, y: 4000.0 }, detail) is not none { panic("no gap") }
  }))
}

fn main() {
  small = rough(grid(10))
  for (name, regions) in [("a grid", grid(300)), ("a grid at sea", grid_at_sea(300))] {
    large = rough(regions)
    compare("A window on {name}", time_of(() => draw(small)), time_of(() => draw(large)))
    compare("10,000 clicks on {name}", time_of(() => click(small)), time_of(() => click(large)))
  }

  zoom_deep()
  click_between_stripes()
}
