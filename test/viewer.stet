// Checks that a window and a click cost about the same on a large map as on a small one, and that a
// deep zoom is quick. It prints how long each took.

import random
import rugged { Point, Region, RoughMap, Window }
import ../tests/maps { first_bend, grid, triangle }
import ../tests/shapes { point, rectangle }
import ../tests/timing { best_time }

const detail = 0.002
const window = Window { low: Point { x: 4.0, y: 4.0 }, high: Point { x: 6.0, y: 6.0 } }

// The larger map may take this many times as long.
const allowance = 4

const runs = 5

fn rough(regions: [Region<Int>]) -> RoughMap { rugged.roughen(regions, (_, _) => 0.9, seed: 7) }

// The sea's long outer edges reach much of the grid, and have a fence for each edge there.
fn grid_at_sea(side: Size) -> List<Region<Int>> {
  outline = rectangle(-20, -20, side + 20, side + 20)
  grid(side, side) + [Region { kind: 1, outline, holes: [rectangle(0, 0, side, side)] }]
}

fn draw(map: RoughMap) {
  if map.polygons_at_detail(detail, window).size > 16 { panic("the window gave over 16 regions") }
  if map.borders_at_detail(detail, window).is_empty() { panic("the window gave no borders") }
}

fn click(map: RoughMap) {
  var rng = random.new(1)
  for _ in 0..10_000 {
    place = window.low + Point { x: rng.float(), y: rng.float() } * 2.0
    if map.region_at_detail(place, detail) is none { panic("a click in the grid missed it") }
  }
}

fn compare(job: Str, small: Duration, large: Duration) {
  Console.print("{job} took {small} on 10 by 10, and {large} on 300 by 300")
  if large > small * allowance { panic("the larger map is too slow") }
}

fn expect_quick(job: Str, time: Duration) {
  Console.print("{job} took {time}")
  if time > 200ms { panic("that's too slow") }
}

fn zoom_deep() {
  (map, margin) = (triangle(), point(1, 1) * 0.5e-6)
  close_up = Window { low: first_bend - margin, high: first_bend + margin }
  expect_quick("A deep zoom and a click in it", best_time(runs, () => {
    shown = map.polygons_at_detail(1e-9, close_up)
    if shown.size != 1 or map.region_at_detail(first_bend, 1e-9) != 0 {
      panic("the triangle is lost")
    }
  }))
}

// Every one of these edges is within reach of all the others.
fn click_between_stripes() {
  map = rough(List.filled_by(1000, i => Region {
    kind: 0,
    outline: rectangle(2 * i, 0, 2 * i + 1, 9000),
  }))

  expect_quick("A click between stripes", best_time(runs, () => {
    if map.region_at_detail(Point { x: 999.5, y: 4000.0 }, detail) is not none { panic("no gap") }
  }))
}

fn main() {
  small = rough(grid(10, 10))
  for (name, regions) in [("a grid", grid(300, 300)), ("a grid at sea", grid_at_sea(300))] {
    large = rough(regions)
    compare(
      "A window on {name}",
      best_time(runs, () => draw(small)),
      best_time(runs, () => draw(large)),
    )
    compare(
      "10,000 clicks on {name}",
      best_time(runs, () => click(small)),
      best_time(runs, () => click(large)),
    )
  }

  zoom_deep()
  click_between_stripes()
}
