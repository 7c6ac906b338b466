// How long work that has failed stands back for other work.

pub type Pause {
  pub readonly start: MonotonicTime,
  pub readonly failures: Int,  // How many in a row have led to a pause.
  pub readonly length: Duration,
  time_lost: Duration,  // How long all of the work's failures have taken.
}

// The pause after a try that ran from `began` until `now`, and failed. It's as long as the earlier
// failures took, and at least `shortest`. A fixed one could run out during some other work's
// failure, and then the two would take turns forever.
pub fn Pause.after(
  earlier: Pause?,
  began: MonotonicTime,
  now: MonotonicTime,
  shortest: Duration,
) -> Pause {
  lost_before = earlier?.time_lost else 0s
  Pause {
    start: now,
    failures: (earlier?.failures else 0) + 1,
    length: max(lost_before, shortest),
    time_lost: lost_before + (now - began),
  }
}

pub fn Pause.is_on(self, now: MonotonicTime) -> Bool { now < @start + @length }

// A new request doesn't wait for a pause that grew before it came, since the fault may be mended.
pub fn Pause.shorten(edit self, shortest: Duration) { @length = shortest }

pub fn Pause.restarted(self, now: MonotonicTime) -> Pause { Pause { ..self, start: now } }

pub fn Pause.end_by(edit self, time: MonotonicTime) { @length = min(@length, time - @start) }
