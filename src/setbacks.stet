// What a scanner does about a volume that it has failed on. Nobody knows whether the scanner, the
// volume or the page is at fault, so each gets time without the others.
import ./pauses { Pause }

// The scanner leaves the volume alone for a pause, and then begins after the page at `position`. So
// a broken scanner can't keep a volume from the others, and one awkward volume or page can't stop
// the rest.
pub type Setback {
  pub readonly position: Int,
  pub pause: Pause,
  tried: Set<Int>,  // The pages that have failed. It starts again once every wanted page has.
  is_repeat: Bool,  // A page has failed twice while others haven't been tried.
}

// `wanted` has the positions that requests are waiting for in the volume.
pub fn Setback.new(
  earlier: Setback?,
  position: Int,
  wanted: [Int],
  began: MonotonicTime,
  now: MonotonicTime,
  retry_delay: Duration,
) -> Setback {
  var tried = earlier?.tried else Set<Int>()
  is_new = tried.add(position)
  has_untried = wanted.any(each => not tried.has(each))

  // An early try took no time from other work. If it counted, a night of them would put the volume
  // behind all of the next day's work.
  pause = match earlier?.pause {
    some(running) if running.is_on(began) => running.restarted(now)
    else => Pause.after(earlier?.pause, began, now, retry_delay)
  }

  Setback {
    position,
    pause,
    tried: if has_untried { tried } else { Set() },
    is_repeat: has_untried and not is_new,
  }
}

pub fn Setback.keeps_from(self, position: Int, now: MonotonicTime) -> Bool {
  @pause.is_on(now) or @holds_back(position, now)
}

pub fn Setback.holds_back(self, position: Int, now: MonotonicTime) -> Bool {
  @is_giving_head_start(now) and @tried.has(position)
}

// After a repeat, the untried pages go ahead of those that failed, even if those are urgent. That
// lasts as long as the pause did, so that it too can't always be lost to another failure.
pub fn Setback.is_giving_head_start(self, now: MonotonicTime) -> Bool {
  @is_repeat and @pause.is_recent(now)
}
