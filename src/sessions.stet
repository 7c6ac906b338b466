// Plans a scanner's sessions.
//
// A session is one forward pass through one volume. It takes in every wanted page that it hasn't
// passed yet, whenever that was asked for. It never turns back, so new requests can't keep it going
// forever while other volumes wait.
//
// A page that comes out blurred is scanned again before the session moves on. That's a *redo*.
import ./demand { Priority, Want }
import ./pages { Page }

// A page that comes out blurred this many times in a row is given up.
const max_blurs = 3

pub data Session {
  page: Page,          // The page that the session has reached.
  priority: Priority,  // Unless it's routine, it scans only the pages of this priority.
  blurs: Int = 0,      // How many times in a row that page has come out blurred.
}

pub spec fn Session.is_for_one_of(self, wants: [Want]) -> Bool {
  any want in wants {
    want.page == @page and (want.priority == @priority or @priority is :routine)
  }
}

// How claims say `is_redo`, so that they don't rest on the code that they check.
pub spec fn Session.was_blurred(self) -> Bool { @blurs != 0 }

pub fn Session.is_redo(self) -> Bool { @blurs != 0 }

// Whether its page gets a redo if it comes out blurred now.
pub fn Session.may_redo(self) -> Bool { @blurs + 1 < max_blurs }

// Returns a session on the volume that's most pressing, from the first page that's wanted in it.
pub fn begin(wants: [Want]) -> Session? {
  claim (result is none) == wants.is_empty()
  claim if result is some(session) {
    session.is_for_one_of(wants)
      and every want in wants { not want.priority.outranks(session.priority) }
  }

  claim if result is some(session) { not session.was_blurred() }

  first = try demand.most_pressing(wants)
  start = Page { volume: first.page.volume, position: Int.min_value() }  // Before any page.
  Session { page: start, priority: first.priority }.advanced(wants)
}

// Returns the session at its next wanted page, or none if it's over. For a redo, that's the same
// page again.
pub fn Session.advanced(self, wants: [Want]) -> Session? {
  claim (result is none) == not any want in wants { @covers(want) }
  claim if result is some(next) { next.is_for_one_of(wants) and next.priority == @priority }
  claim if result is some(next) and next.was_blurred() { next == self }
  claim if @is_for_one_of(wants) { result == self }

  next = try wants.filter(want => @covers(want)).min_by(want => want.page.position)
  if next.page == @page { self } else { Session { page: next.page, priority: @priority } }
}

// Moves a new session past a position, unless that would leave it nothing to do.
pub fn Session.beyond(self, position: Int, wants: [Want]) -> Session {
  claim result.priority == @priority
  claim if @is_for_one_of(wants) { result.is_for_one_of(wants) }
  claim if not @was_blurred() { not result.was_blurred() }

  moved = Session { ..self, page: Page { ..@page, position: position + 1 } }
  moved.advanced(wants) else self
}

fn Session.covers(self, want: Want) -> Bool {
  if @priority is not :routine and want.priority != @priority { return false }
  want.page.volume == @page.volume and want.page.position >= @page.position
}
