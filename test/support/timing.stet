// Times jobs for the scripts in test/, and prints a line for each check.

pub fn time_once<E>(job: fn() fails E) -> Duration fails E {
  start = Clock.monotonic()
  job()
  Clock.monotonic() - start
}

// Returns the best of several runs, since the machine may be busy.
pub fn best_time<E>(job: fn() fails E) -> Duration fails E {
  var best = 1h
  for _ in 0..5 {
    best = min(best, time_once(job))
    if best > 1s { break }
  }

  best
}

// Whether a job took at most `max_ratio` times as long as a plain one.
pub fn keeps_pace(title: Str, time: Duration, plain_time: Duration, max_ratio: Int) -> Bool {
  report(time <= plain_time * max_ratio, "{title}: {time} against {plain_time}")
}

pub fn keeps_limit(title: Str, time: Duration, limit: Duration) -> Bool {
  report(time <= limit, "{title}: {time}")
}

fn report(is_in_time: Bool, details: Str) -> Bool {
  Console.print("{if is_in_time { "ok" } else { "TOO SLOW" }}: {details}")
  is_in_time
}

pub fn exit_code(results: [Bool]) -> u8 {
  if results.has(false) { 1 } else { 0 }
}
