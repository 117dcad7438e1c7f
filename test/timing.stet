// The checks that the timing scripts share. This has no `main`, so it isn't run as a script.

pub data TooSlow { what: Text, time: Duration, limit: Duration }

pub fn check_time<E>(what: Str, limit: Duration, job: fn() fails E) fails E | TooSlow {
  start = Clock.monotonic()
  job()
  time = Clock.monotonic() - start
  if time > limit { fail TooSlow { what, time, limit } }
}

// Scripts run side by side and can slow each other, so one good try out of these will do.
const max_tries = 5

// Checks that a job takes at most `max_ratio` times as long with `many` channels as with `few`.
pub fn check_slowdown<E>(
  what: Str,
  few: Size,
  many: Size,
  max_ratio: Int,
  time_with: fn(Size) -> Duration fails E,
) fails E | TooSlow {
  for attempt in 1..=max_tries {
    baseline = time_with(few)
    time = time_with(many)
    Console.print("{what}: {baseline.ms()} ms with {few} channels, and {time.ms()} ms with {many}")

    limit = baseline * max_ratio
    if time <= limit { return }
    if attempt == max_tries { fail TooSlow { what, time, limit } }
  }
}
