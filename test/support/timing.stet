// Times work for the scripts and the benchmarks.

pub fn time_of<T>(work: fn() -> T) -> (T, Duration) {
  before = Clock.monotonic()
  answer = work()
  (answer, Clock.monotonic() - before)
}

// Returns the answer of the first try that's in time, and panics if none is. There are several
// tries because the machine may be busy. The limit is asked for after each, so it can be a measured
// one.
pub fn expect_within<T: Shown>(
  name: Str,
  tries: Int,
  limit: fn() -> Duration,
  work: fn() -> T,
) -> T {
  for _ in 0..tries {
    (answer, elapsed) = time_of(() => work())
    allowed = limit()
    Console.print("{name}: {answer} in {elapsed}, of {allowed}")
    if elapsed <= allowed { return answer }
  }

  panic("{name} took too long")
}
