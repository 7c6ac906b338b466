// What a scanner does about a volume that it has failed on. Nobody knows whether the scanner, the
// volume or the page is at fault, so each gets time without the others.
import ./pauses { Pause }

// The scanner leaves the volume alone for a pause, and then begins after the page at `position`. So
// a broken scanner can't keep a volume from the others, and one awkward volume or page can't stop
// the rest.
pub type Setback {
  pub readonly position: Int,
  pub pause: Pause,
  tried: Set<Int>,  // The pages that have failed. It starts again once every wanted page has.
  head_start: HeadStart?,  // If a page has failed twice while others haven't been tried.
}

// The untried pages go ahead of those that failed, even if those are urgent. A `timed` head start
// lasts as long as the pause did. But any length of time can be lost to other failures, or while
// another scanner has the volume, so one that's still `owed` doesn't run out.
type HeadStart = owed | timed

// `wanted` has the positions that requests are waiting for in the volume.
pub fn Setback.new(
  earlier: Setback?,
  position: Int,
  wanted: [Int],
  began: MonotonicTime,
  now: MonotonicTime,
  retry_delay: Duration,
) -> Setback {
  var tried = earlier?.tried else Set<Int>()
  is_new = tried.add(position)
  has_untried = wanted.any(each => not tried.has(each))

  // An early try took no time from other work. If it counted, a night of them would put the volume
  // behind all of the next day's work.
  pause = match earlier?.pause {
    some(running) if running.is_on(began) => running.restarted(now)
    else => Pause.after(earlier?.pause, began, now, retry_delay)
  }

  Setback {
    position,
    pause,
    tried: if has_untried { tried } else { Set() },
    head_start: if has_untried and not is_new { :owed } else { none },
  }
}

pub fn Setback.keeps_from(self, position: Int, now: MonotonicTime) -> Bool {
  @pause.is_on(now) or @holds_back(position, now)
}

pub fn Setback.holds_back(self, position: Int, now: MonotonicTime) -> Bool {
  @is_giving_head_start(now) and @tried.has(position)
}

pub fn Setback.has_tried(self, position: Int) -> Bool { @tried.has(position) }

pub fn Setback.is_giving_head_start(self, now: MonotonicTime) -> Bool {
  @owes_head_start() or (@head_start is not none and @pause.is_recent(now))
}

pub fn Setback.owes_head_start(self) -> Bool { @head_start is some(:owed) }

// The head start's time has passed, and nothing has come of it.
pub fn Setback.is_overdue(self, now: MonotonicTime) -> Bool {
  @owes_head_start() and not @pause.is_recent(now)
}

pub fn Setback.let_head_start_run_out(edit self) {
  if @owes_head_start() { @head_start = :timed }
}
