// What a scanner does about a volume that it has failed on. Nobody knows whether the scanner, the
// volume or the page is at fault, so each gets time without the others.
//
// The scanner leaves the volume alone for a pause, and then begins after the page that it failed
// on. So a broken scanner can't keep a volume from the others, and one awkward volume or page can't
// stop the rest.
//
// That isn't enough when the awkward page is the most pressing, since it would always go first. So
// the volume's untried pages may get a *head start*, which holds back the pages that have failed.
// Only this module begins or ends one:
//
// 1. It begins when the scanner fails on a page again, while a wanted page is still untried. Each
//    failure in the volume decides that afresh (`record_failure`).
// 2. At first it's `owed`, and doesn't run out. Any length of time can be lost to other failures,
//    or while another scanner has the volume.
// 3. It becomes `timed` once the scanner has settled a page in this volume, or one elsewhere that
//    it began after the pause (`record_settled`), or once nobody wants the untried pages
//    (`review`). To settle a page is to scan it well, find it unscannable or use up its redos.
// 4. A timed one ends when the pause has been over for as long as it lasted (`is_in_time`), or when
//    the scanner settles a page that was held back (`record_settled`).
import ./demand { Demand, Want }
import ./pages { Page }
import ./pauses { Pause }

pub type Setback {
  pub readonly position: Int,  // Of the page that failed last.
  pub readonly pause: Pause,
  tried: Set<Int>,  // The pages that have failed. It starts again once every wanted page has.
  head_start: HeadStart?,
}

type HeadStart = owed | timed

pub fn Setback.keeps_from(self, position: Int, now: MonotonicTime) -> Bool {
  @pause.is_on(now) or @holds_back(position, now)
}

pub fn Setback.holds_back(self, position: Int, now: MonotonicTime) -> Bool {
  @is_giving_head_start(now) and @tried.has(position)
}

pub fn Setback.is_giving_head_start(self, now: MonotonicTime) -> Bool {
  match @head_start {
    some(:owed) => true
    some(:timed) => @is_in_time(now)
    none => false
  }
}

// A head start's time is the pause, and then as long again.
fn Setback.is_in_time(self, now: MonotonicTime) -> Bool { now < @pause.start + @pause.length * 2 }

fn Setback.owes_head_start(self) -> Bool { @head_start is some(:owed) }

fn Setback.let_head_start_run_out(edit self) {
  if @owes_head_start() { @head_start = :timed }
}

// One scanner's setbacks.
pub type Setbacks { pub readonly by_volume: Map<Text, Setback> }

pub fn Setbacks.new() -> Setbacks { Setbacks { by_volume: Map() } }

// The scanner tried this page from `began` until `now`, and failed.
pub fn Setbacks.record_failure(
  edit self,
  page: Page,
  wants: [Want],
  began: MonotonicTime,
  now: MonotonicTime,
  retry_delay: Duration,
) {
  earlier = @by_volume.swap_remove(page.volume)
  var tried = earlier?.tried else Set<Int>()
  is_repeat = not tried.add(page.position)
  has_untried =
    wants.any(want => want.page.volume == page.volume and not tried.has(want.page.position))

  // An early try took no time from other work. If it counted, a night of them would put the volume
  // behind all of the next day's work.
  pause = match earlier?.pause {
    some(running) if running.is_on(began) => running.restarted(now)
    else => Pause.after(earlier?.pause, began, now, retry_delay)
  }

  @by_volume[page.volume] = Setback {
    position: page.position,
    pause,
    tried: if has_untried { tried } else { Set() },
    head_start: if has_untried and is_repeat { :owed } else { none },
  }
}

// The scanner has settled this page, which it started at `began`. That ends its setback in the
// page's volume, unless the page was part of a head start that's still running.
pub fn Setbacks.record_settled(edit self, page: Page, began: MonotonicTime, now: MonotonicTime) {
  if edit @by_volume.get(page.volume) is some(setback) { setback.pause.end_by(began) }

  // The work has moved on, so no head start that the scanner could have used instead is still owed.
  for _, edit setback in @by_volume {
    if not setback.pause.is_on(began) { setback.let_head_start_run_out() }
  }

  if @by_volume.get(page.volume) is some(setback)
      and (setback.holds_back(page.position, now) or not setback.is_giving_head_start(now)) {
    _ = @by_volume.swap_remove(page.volume)
  }
}

// A head start isn't owed once its pages have been canceled, or done by another scanner.
pub fn Setbacks.review(edit self, work: Demand) {
  if not @by_volume.any((_, setback) => setback.owes_head_start()) { return }
  untried = demand.volumes_of(work.wants().filter(want => {
    @by_volume.get(want.page.volume) is some(setback) and not setback.tried.has(want.page.position)
  }))

  for volume, edit setback in @by_volume {
    if not untried.has(volume) { setback.let_head_start_run_out() }
  }
}

pub fn Setbacks.shorten(edit self, volumes: Set<Text>, retry_delay: Duration) {
  for volume, edit setback in @by_volume {
    if volumes.has(volume) { setback.pause.shorten(retry_delay) }
  }
}

// The time for the volume's head start has passed, and nothing has come of it.
pub fn Setbacks.is_overdue(self, volume: Str, now: MonotonicTime) -> Bool {
  @by_volume.get(volume) is some(setback)
    and setback.owes_head_start()
    and not setback.is_in_time(now)
}
