// What the full-size programs share: how they fail, and how they time a job.

// The rules allow a job "seconds at most".
const time_limit = 5s

pub data Broken { why: Text }

pub Broken is Shown {
  fn text(self) -> Text { @why }
}

// Returns the work's answer, and how long it took.
pub fn timed<T, E>(work: fn() -> T fails E) -> (T, Duration) {
  start = Clock.monotonic()
  answer = work()
  (answer, Clock.monotonic() - start)
}

pub fn check_time(job: Str, elapsed: Duration) {
  if elapsed > time_limit {
    fail Broken { why: "{job} took {elapsed}, which is too long" }
  }
}
