// Times work for the scripts in test/.

// Taking the best of several runs leaves out the time that other programs had the machine.
pub fn best_time<E>(runs: Size, work: fn() fails E) -> Duration fails E {
  var best = 24h
  for _ in 0..runs {
    start = Clock.monotonic()
    work()
    best = min(best, Clock.monotonic() - start)
  }

  best
}
