// The harness for the checks that have a limit on time: backdrop.stet and behind_windows.stet here,
// and test/crowds.stet. Each says how it's built, since a limit only suits one kind of build.

pub fn time_of<E>(work: fn() fails E) -> Duration {
  start = Clock.monotonic()
  work()
  Clock.monotonic() - start
}

// Calls `step` with each number below `count`, but gives up once that has taken longer than
// `limit`.
pub fn time_of_steps<E>(count: Int, limit: Duration, step: fn(Int) fails E) -> Duration {
  start = Clock.monotonic()
  for number in 0..count {
    step(number)
    if Clock.monotonic() - start > limit { break }
  }

  Clock.monotonic() - start
}

// Whether `measure` returns a time that's within the limit, which it's given, on any of several
// tries. A busy machine can slow any one try, and may have become busier since the last, so the
// limit is found again for each.
pub fn is_within<E>(
  tries: Int,
  find_limit: fn() -> Duration fails E,
  measure: fn(Duration) -> Duration fails E,
) -> Bool {
  for _ in 0..tries {
    limit = find_limit()
    if measure(limit) <= limit { return true }
  }

  false
}

// Logs each fault, and returns the exit code.
pub fn report(faults: [Text]) -> u8 {
  for fault in faults { Log.line("{fault}") }
  if faults.is_empty() { 0 } else { 1 }
}
