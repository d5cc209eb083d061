// Checks that a mistake is refused about as fast as the good map is accepted, and prints how long
// each took.

import rugged { Point, Region }

// A refusal may take this many times as long.
const allowance = 5

// The rectangles fill a square, from the origin.
fn grid(columns: Size, rows: Size, side: F64) -> List<Region<Bool>> {
  List.filled_by(columns * rows, i => {
    corners = [(0, 0), (1, 0), (1, 1), (0, 1)]
    outline = corners[..].map(((x, y)) => Point {
      x: F64(i % columns + x) * side / F64(columns),
      y: F64(i / columns + y) * side / F64(rows),
    })

    Region { kind: true, outline }
  })
}

// Returns the reason for any refusal. Taking the best of several runs leaves out the time that
// other programs had the machine.
fn check(regions: [Region<Bool>], tolerance: F64?) -> (Text?, Duration) {
  var reason: Text? = none, best = 24h
  for _ in 0..2 {
    start = Clock.monotonic()
    _ = rugged.roughen(regions, (_, _) => 0.5, 0, tolerance) catch e { reason = "{e}" }
    best = min(best, Clock.monotonic() - start)
  }

  (reason, best)
}

fn time_to_accept(regions: [Region<Bool>]) -> Duration {
  (refusal, time) = check(regions, none)
  if refusal is some(reason) { panic("a good map was refused: {reason}") }
  Console.print("{regions.size} regions were accepted in {time}")
  time
}

fn expect_refusal(regions: [Region<Bool>], tolerance: F64?, expected: Str, usual: Duration) {
  (refusal, time) = check(regions, tolerance)
  reason = refusal else panic("a mistake was accepted")
  Console.print("  It took {time} to say that {reason}")
  if not reason.contains(expected) { panic("that's the wrong reason") }
  if time > usual * allowance { panic("that's too slow") }
}

fn check_grids(side: Size) {
  fractions = grid(side, side, 1.0)
  usual = time_to_accept(fractions)
  expect_refusal(fractions, 1.0, "a tolerance of 1 distorts", usual)

  var units = grid(side, side, F64(side))
  last = units.size - 1
  units[last].landmarks.push(Point { x: 3.4e38, y: 5.0 })
  expect_refusal(units, none, "the landmark at (3.4e+38, 5) isn't inside region {last}", usual)
}

fn main() {
  // The smaller size goes first, so that a slow refusal fails in seconds.
  for side in [50, 200] { check_grids(side) }
}
