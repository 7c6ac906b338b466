// Counts failures, and says when they make a page a gap or a volume stuck.
//
// Failures are kept in four places, since each rule forgets them at a different time. A restart
// forgets them all.
//
// - `Scanner.failures` has one scanner's on each page, until no request waits for the page. It says
//   when the page is a gap (`is_to_blame`), and keeps it from interrupting a redo (`redoes_first`).
// - `Room.failed_scans` has all scanners' on each volume, until a trip of the volume's ends, or a
//   page of it is scanned well or found unscannable. It says when scans make it stuck (`is_stuck`).
// - `Pause.failures`, in `Room.trip_pauses`, has each volume's failed trips, until one doesn't
//   fail. It says when trips make it stuck (`is_stuck`). A scanner's pauses make no use of it.
// - `Setback.tried` has the pages of a volume that one scanner has failed on, until its setback
//   ends or it has failed on every wanted one. A head start holds those back (setbacks.stet).
part of room

// A page isn't given up for its failures until one scanner has had this many on it.
const failures_for_gap = 3

// A volume isn't taken to be stuck until this many of its trips, or its scans, have failed in a
// row.
const failures_for_stuck = 3

fn Room.count_failures(edit self, index: Size, page: Page, end: PageEnd) {
  match end {
    :sharp => {
      @scanners[index].note_good_scan()
      _ = @failed_scans.swap_remove(page.volume)
    }
    :blurred => {}
    :unscannable => _ = @failed_scans.swap_remove(page.volume)
    :failed => {
      @scanners[index].failures.get_or_insert(page, Failures {}).count += 1
      @failed_scans.increment(page.volume)
    }
  }
}

// Forgets the failures of the pages that nobody is waiting for. They can't make a gap until a new
// request cites them, so it's enough to do this before each one opens.
fn Room.forget_failures(edit self) {
  if @scanners.all(scanner => scanner.failures.is_empty()) { return }
  wanted = Set.of(@demand.wants().map(want => want.page))
  for edit scanner in @scanners { scanner.failures.retain((page, _) => wanted.has(page)) }
}

// The page keeps failing on a scanner that can scan others, and not only on that one.
fn Room.is_to_blame(self, page: Page, index: Size) -> Bool {
  failures = @scanners[index].failures[page]
  failures.count >= failures_for_gap
    and failures.has_scanned_since
    and (@scanners.size == 1 or @scanners.count(each => each.failures.has(page)) > 1)
}

// A scanner that hasn't failed on the volume may yet scan it, however often the others have.
fn Room.is_stuck(self, volume: Str, role: Role) -> Bool {
  if @trip_pauses.get(volume) is some(pause) { return pause.failures >= failures_for_stuck }
  role is :needed(_)
    and @failed_scans.get(volume) is some(count)
    and count >= failures_for_stuck
    and @scanners.all(scanner => scanner.setbacks.by_volume.has(volume))
}
