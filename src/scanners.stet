// What the room knows of one scanner: the session that it's in, and what it has failed on.
import ./demand { Demand, Want }
import ./pages { Page, PageEnd }
import ./sessions { Session }
import ./setbacks { Setbacks }

// One scanner's failures on one page, and whether it has scanned a page well since the first.
pub data Failures { count: Int = 0, has_scanned_since: Bool = false }

pub data Scanner {
  session: Session? = none,
  began: MonotonicTime,  // When it began the page that it's on, before any blurs of it.
  setbacks: Setbacks = Setbacks.new(),
  failures: Map<Page, Failures> = Map(),  // room/failures.stet says what these are for.
}

// The session is the scanner's redo, or is more pressing and at a page that it has never failed on.
pub spec fn Scanner.may_follow_blur(self, next: Session) -> Bool {
  @session is some(redo)
    and (next == redo or (next.priority.outranks(redo.priority) and not @failures.has(next.page)))
}

pub fn Scanner.holds(self, volume: Str) -> Bool {
  @session is some(session) and session.page.volume == volume
}

// An interruption starts the count of blurs again. If a page that keeps failing could do that, a
// page that always blurs would never be given up, and would hold up the rest of its volume.
pub fn Scanner.redoes_first(self, next: Session, want: Want) -> Bool {
  next.is_redo() and @failures.has(want.page)
}

// No setback keeps a scanner from its own redo, since a blur and its redos are one try.
pub fn Scanner.stays_away_from(self, page: Page, now: MonotonicTime) -> Bool {
  setback = @setbacks.by_volume.get(page.volume) else return false
  setback.keeps_from(page.position, now)
    and not (@session is some(session) and session.is_redo() and session.page == page)
}

// Pages whose head start is overdue go before older ones, so that those which they hold back
// needn't wait while all of the older work fails too.
pub fn Scanner.new_session(self, wants: [Want], now: MonotonicTime) -> Session? {
  claim (result is none) == wants.is_empty()
  claim if result is some(session) {
    not session.was_blurred()
      and session.is_for_one_of(wants)
      and every want in wants { not want.priority.outranks(session.priority) }
  }

  usual = try sessions.begin(wants)
  overdue = wants.filter(want => {
    @setbacks.is_overdue(want.page.volume, now) and want.priority == usual.priority
  })

  session = sessions.begin(overdue) else usual
  setback = @setbacks.by_volume.get(session.page.volume) else return session
  session.beyond(setback.position, wants)
}

// With no session, the scanner is free.
pub fn Scanner.begin_page(edit self, take next: Session?, now: MonotonicTime) {
  if next?.is_redo() != true { @began = now }
  @session = next
}

// A failure ends the session, a blur may call for a redo, and anything else settles the page.
pub fn Scanner.end_page(
  edit self,
  end: PageEnd,
  work: Demand,
  now: MonotonicTime,
  retry_delay: Duration,
) {
  edit session = @session else panic("only a page that was started can end")
  match end {
    :failed => {
      @setbacks.record_failure(session.page, work.wants(), @began, now, retry_delay)
      @session = none
    }
    :blurred if session.may_redo() => session.blurs += 1
    :sharp | :blurred | :unscannable => {
      @setbacks.record_settled(session.page, @began, now)
      session.blurs = 0
    }
  }
}

pub fn Scanner.note_good_scan(edit self) {
  claim every page: Page {
    @failures.get(page)
      == (old @failures).get(page).map(so_far => Failures { ..so_far, has_scanned_since: true })
  }

  for _, edit failures in @failures { failures.has_scanned_since = true }
}
