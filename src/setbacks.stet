// What a scanner does about a volume that it has failed on. Nobody knows whether the scanner or the
// volume is at fault, so each gets time without the other.

const shortest_pause = 1m

// The scanner leaves the volume alone for a pause, and then begins after the page at `position`. So
// a broken scanner can't keep a volume from the others, and one awkward volume or page can't stop
// the rest.
pub type Setback {
  pub readonly position: Int,
  failed_at: MonotonicTime,
  pause: Duration,
  time_lost: Duration,  // How long this scanner's failures in a row on the volume have taken.
}

// The pause grows with the time that earlier failures took. A fixed one could run out during
// another failure, and then the two would take turns forever.
pub fn Setback.new(
  earlier: Setback?,
  position: Int,
  began: MonotonicTime,
  now: MonotonicTime,
) -> Setback {
  lost_before = earlier?.time_lost else 0s
  Setback {
    position,
    failed_at: now,
    pause: max(lost_before, shortest_pause),
    time_lost: lost_before + (now - began),
  }
}

pub fn Setback.retry_at(self) -> MonotonicTime { @failed_at + @pause }

// A new request doesn't wait for a pause that grew before it came, since the fault may be mended.
pub fn Setback.shorten(edit self) { @pause = shortest_pause }
