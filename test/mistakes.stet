// Checks that a mistake is refused about as fast as the good map is accepted, and prints how long
// each took.

import math { tau }
import random
import rugged { Point, Region }
import ../demo/voronoi

// A refusal may take this many times as long.
const allowance = 5

// A tolerance that's about as long as the edges has them all welded several times over.
const allowance_for_any_tolerance = 20

// The rectangles fill a square, from the origin.
fn grid(columns: Size, rows: Size, side: F64) -> List<Region<Bool>> {
  List.filled_by(columns * rows, i => {
    corners = [(0, 0), (1, 0), (1, 1), (0, 1)]
    outline = corners[..].map(((x, y)) => Point {
      x: F64(i % columns + x) * side / F64(columns),
      y: F64(i / columns + y) * side / F64(rows),
    })

    Region { kind: true, outline }
  })
}

// Returns the reason for any refusal. Taking the best of several runs leaves out the time that
// other programs had the machine.
fn check(regions: [Region<Bool>], tolerance: F64?) -> (Text?, Duration) {
  var reason: Text? = none, best = 24h
  for _ in 0..3 {
    start = Clock.monotonic()
    _ = rugged.roughen(regions, (_, _) => 0.5, 0, tolerance) catch e { reason = "{e}" }
    best = min(best, Clock.monotonic() - start)
  }

  (reason, best)
}

fn time_to_accept(regions: [Region<Bool>]) -> Duration {
  (refusal, time) = check(regions, none)
  if refusal is some(reason) { panic("a good map was refused: {reason}") }
  Console.print("{regions.size} regions were accepted in {time}")
  time
}

fn expect_refusal(regions: [Region<Bool>], tolerance: F64?, expected: Str, usual: Duration) {
  (refusal, time) = check(regions, tolerance)
  reason = refusal else panic("a mistake was accepted")
  Console.print("  It took {time} to say that {reason}")
  if not reason.contains(expected) { panic("that's the wrong reason") }
  if time > usual * allowance { panic("that's too slow") }
}

fn check_grids(side: Size) {
  fractions = grid(side, side, 1.0)
  usual = time_to_accept(fractions)
  expect_refusal(fractions, 1.0, "a tolerance of 1 distorts", usual)

  var units = grid(side, side, F64(side))
  last = units.size - 1
  units[last].landmarks.push(Point { x: 3.4e38, y: 5.0 })
  expect_refusal(units, none, "the landmark at (3.4e+38, 5) isn't inside region {last}", usual)
}

fn shuffled_cells() -> List<Region<Bool>> {
  var regions = voronoi.cells(100, 100, 1)
    .map(cell => Region { kind: true, outline: cell.outline.map(p => p / 100.0) })
  var rng = random.new(1)
  rng.shuffle(edit regions)
  regions
}

fn winding_islands() -> List<Region<Bool>> {
  List.filled_by(4, island => {
    center = Point { x: F64(island % 2), y: F64(island / 2) } * 0.5
    outline = List.filled_by(10_000, i => {
      angle = tau * F64(i) / 10_000.0
      center + Point { x: angle.cos(), y: angle.sin() } * (0.2 + 0.04 * (angle * 50.0).sin())
    })

    Region { kind: true, outline }
  })
}

// The map is about 1 wide. Some of these tolerances leave it sound, and some just barely spoil it.
fn check_tolerances(regions: [Region<Bool>]) {
  usual = time_to_accept(regions)
  for tolerance in [3.0, 1.0, 0.3, 0.1, 0.03, 0.01, 0.003, 0.001, 0.0003] {
    (_, time) = check(regions, tolerance)
    Console.print("  A tolerance of {tolerance} took {time}")
    if time > usual * allowance_for_any_tolerance { panic("that's too slow") }
  }
}

fn main() {
  // The smaller size goes first, so that a slow refusal fails in seconds.
  for side in [50, 200] { check_grids(side) }
  for regions in [grid(100, 100, 1.0), grid(10_000, 1, 1.0), shuffled_cells(), winding_islands()] {
    check_tolerances(regions)
  }
}
