// Checks that a mistake is refused about as fast as the good map is accepted, and prints how long
// each took.

import math { tau }
import random
import rugged { Point, Region }
import ../demo/voronoi
import ../tests/maps { grid, moved }
import ../tests/timing { best_time }

// A refusal may take this many times as long.
const allowance = 5

// A tolerance that's about as long as the edges has them all welded several times over.
const allowance_for_any_tolerance = 20

// The rectangles fill the square from (0, 0) to (1, 1).
fn shrunken_grid(columns: Size, rows: Size) -> List<Region<Int>> {
  moved(grid(columns, rows), p => Point { x: p.x / F64(columns), y: p.y / F64(rows) })
}

// Returns the reason for any refusal, and how long the map took to check.
fn time_to_check(regions: [Region<Int>], tolerance: F64?) -> (Text?, Duration) {
  var reason: Text? = none
  time = best_time(runs: 3, work: () => {
    _ = rugged.roughen(regions, (_, _) => 0.5, 0, tolerance) catch e { reason = "{e}" }
  })

  (reason, time)
}

fn time_to_accept(regions: [Region<Int>]) -> Duration {
  (refusal, time) = time_to_check(regions, none)
  if refusal is some(reason) { panic("a good map was refused: {reason}") }
  Console.print("{regions.size} regions were accepted in {time}")
  time
}

fn expect_refusal(regions: [Region<Int>], tolerance: F64?, expected: Str, usual: Duration) {
  (refusal, time) = time_to_check(regions, tolerance)
  reason = refusal else panic("a mistake was accepted")
  Console.print("  It took {time} to say that {reason}")
  if not reason.contains(expected) { panic("that's the wrong reason") }
  if time > usual * allowance { panic("that's too slow") }
}

fn check_grids(side: Size) {
  fractions = shrunken_grid(side, side)
  usual = time_to_accept(fractions)
  expect_refusal(fractions, 1.0, "a tolerance of 1 distorts", usual)

  var units = grid(side, side)
  last = units.size - 1
  units[last].landmarks.push(Point { x: 3.4e38, y: 5.0 })
  expect_refusal(units, none, "the landmark at (3.4e+38, 5) isn't inside region {last}", usual)
}

fn shuffled_cells() -> List<Region<Int>> {
  var regions = voronoi.cells(100, 100, 1)
    .map(cell => Region { kind: 0, outline: cell.outline.map(p => p / 100.0) })
  var rng = random.new(1)
  rng.shuffle(edit regions)
  regions
}

fn winding_islands() -> List<Region<Int>> {
  List.filled_by(4, island => {
    center = Point { x: F64(island % 2), y: F64(island / 2) } * 0.5
    outline = List.filled_by(10_000, i => {
      angle = tau * F64(i) / 10_000.0
      center + Point { x: angle.cos(), y: angle.sin() } * (0.2 + 0.04 * (angle * 50.0).sin())
    })

    Region { kind: 0, outline }
  })
}

// The map is about 1 wide. Some of these tolerances leave it sound, and some just barely spoil it.
fn check_tolerances(regions: [Region<Int>]) {
  usual = time_to_accept(regions)
  for tolerance in [3.0, 1.0, 0.3, 0.1, 0.03, 0.01, 0.003, 0.001, 0.0003] {
    (_, time) = time_to_check(regions, tolerance)
    Console.print("  A tolerance of {tolerance} took {time}")
    if time > usual * allowance_for_any_tolerance { panic("that's too slow") }
  }
}

fn main() {
  // The smaller size goes first, so that a slow refusal fails in seconds.
  for side in [50, 200] { check_grids(side) }
  for regions in [
    shrunken_grid(100, 100),
    shrunken_grid(10_000, 1),
    shuffled_cells(),
    winding_islands(),
  ] {
    check_tolerances(regions)
  }
}
