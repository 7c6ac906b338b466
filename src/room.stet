// The scanning room: which volumes are in it, and what each scanner does next. It makes every
// decision and does no I/O. Its callers do the work, and report how that ended.
part room/trips, room/places, room/trip_terms

import ./demand { Demand, Priority, Request, RequestId, Want }
import ./pages { Item, Page, PageEnd }
import ./pauses { Pause }
import ./scanners { Failures, Scanner }
import ./sessions { Session }
import ./shelf { Holder, Role, Shelf, ShelfSize }

// A page that comes out blurred this many times in a row is given up.
const max_blurs = 3

// A page isn't given up for its failures until one scanner has had this many on it.
const failures_for_gap = 3

// Where a volume is. One that has no Place is in the stacks, and every other counts against the
// shelf's size.
pub type Place =
  | on_order(since: MonotonicTime)
  | here(last_used: MonotonicTime)
  | going_back(since: MonotonicTime)
  // A trip failed or the worker restarted, so it may be anywhere.
  | unsure(retry_at: MonotonicTime)

pub type Room {
  pub readonly demand: Demand,
  pub readonly places: Map<Text, Place>,
  pub readonly scanners: List<Scanner>,
  shelf_size: ShelfSize?,
  idle_limit: Duration,
  retry_delay: Duration,  // The shortest wait before a scan or a trip that failed is tried again.
  lead: Duration,  // How long before its time a request becomes due.
  trip_pauses: Map<Text, Pause> = Map(),  // For each volume whose latest trip failed.
  failed_scans: Map<Text, Int> = Map(),  // For each volume, since it came or a page was settled.
}
  // A volume that's on a scanner is in the room, and is on no other scanner.
  claim every scanner in @scanners {
    if scanner.session is some(session) { @places.get(session.page.volume) is some(:here(_)) }
  }
  claim every i, first in @scanners {
    every j, second in @scanners {
      if i != j and first.session is some(a) and second.session is some(b) {
        a.page.volume != b.page.volume
      }
    }
  }
  // A good scan is never forgotten.
  claim every method {
    every page in (old self).demand.scanned { @demand.scanned.has(page) }
  }

// The volume is in the room, and no other scanner has it.
spec fn Room.is_at_hand(self, index: Int, volume: Text) -> Bool {
  @places.get(volume) is some(:here(_)) and every other, scanner in @scanners {
    if other != index and scanner.session is some(session) { session.page.volume != volume }
  }
}

// The page's volume is at hand, and no failure of this scanner's still keeps it from the page. None
// keeps it from a page that it has just blurred.
spec fn Room.is_within_reach(self, index: Int, page: Page, now: MonotonicTime) -> Bool {
  0 <= index < @scanners.size
    and @is_at_hand(index, page.volume)
    and if @scanners[index].setbacks.get(page.volume) is some(setback) {
      not setback.keeps_from(page.position, now)
        or (@scanners[index].session is some(redo) and redo.blurs != 0 and redo.page == page)
    }
}

// Every scanner is staying away from all that's wanted in the volume.
spec fn Room.is_unattended(self, volume: Text, now: MonotonicTime) -> Bool {
  every page: Page {
    if page.volume == volume and @demand.waits_for(page) {
      every scanner in @scanners {
        scanner.setbacks.get(volume) is some(setback) and setback.keeps_from(page.position, now)
      }
    }
  }
}

// This scanner has been away for the retry delay, and no free scanner has been away for longer.
spec fn Room.is_next_in_turn(self, index: Int, volume: Text, now: MonotonicTime) -> Bool {
  0 <= index < @scanners.size
    and @is_at_hand(index, volume)
    and @scanners[index].setbacks.get(volume) is some(own)
    and now >= own.pause.start + @retry_delay
    and every scanner in @scanners {
      if scanner.session is none and scanner.setbacks.get(volume) is some(setback) {
        setback.pause.start >= own.pause.start
      }
    }
}

spec fn Room.may_try_early(self, index: Int, volume: Text, now: MonotonicTime) -> Bool {
  @is_unattended(volume, now) and @is_next_in_turn(index, volume, now)
}

spec fn Room.has_free_scanner_for(self, page: Page, now: MonotonicTime) -> Bool {
  any index, scanner in @scanners {
    scanner.session is none and @is_within_reach(index, page, now)
  }
}

spec fn Room.keeps_other_scanners(self, index: Int, before: Room) -> Bool {
  @scanners.size == before.scanners.size and every other, scanner in @scanners {
    other == index or identical(scanner, before.scanners[other])
  }
}

// One more failure of this scanner's would be at least its third on the page. It has scanned well
// since the first, and unless it's the only scanner, another has failed on the page too.
spec fn Room.is_last_chance(self, index: Int, page: Page) -> Bool {
  0 <= index < @scanners.size
    and @scanners[index].failures.get(page) is some(earlier)
    and earlier.count >= 2
    and earlier.has_scanned_since
    and (@scanners.size == 1
      or any other, scanner in @scanners { other != index and scanner.failures.has(page) })
}

// Its last scan was a blur, and that page is still wanted in its session.
spec fn Room.has_redo(self, scanner: Scanner) -> Bool {
  scanner.session is some(session)
    and session.blurs != 0
    and @demand.waits_for(session.page)
    and (session.priority is :routine or @demand.waits_at(session.priority, session.page))
}

// The scanner has a blur to redo, and has itself failed on this page.
spec fn Room.may_put_off(self, scanner: Scanner, page: Page) -> Bool {
  @has_redo(scanner) and scanner.failures.has(page)
}

// How the worker's tasks share one Room.
pub shared port Planner = Room {
  open,
  close,
  pass_time,
  in_order,
  ready,
  record_delivery,
  is_idle,
  start_trip,
  end_trip,
  start_page,
  end_page,
}

// `left_out` has the volumes that an earlier run ordered and didn't send back.
pub fn Room.new(
  scanner_count: Size,
  idle_limit: Duration,
  retry_delay: Duration,
  lead: Duration,
  take scanned: Set<Page>,
  left_out: [Text],
  now: MonotonicTime,
  shelf_size: ShelfSize? = none,
) -> Room {
  // What an earlier run scanned or left out is known to this one.
  claim identical(result.demand.scanned, old scanned)
  claim every volume in left_out { result.places.get(volume) == :unsure(now) }
  claim result.shelf_size == shelf_size
  claim every scanner in result.scanners { scanner.session is none and scanner.failures.is_empty() }

  places = Map.of(left_out, volume => (volume, Place.unsure(now)))
  scanners = List.filled(scanner_count, Scanner { began: now })
  Room { demand: Demand.new(scanned), places, scanners, shelf_size, idle_limit, retry_delay, lead }
}

pub fn Room.open(edit self, id: RequestId, take request: Request) {
  claim @demand.requests.get(id) == old request and @demand.differs_only_in(id, old @demand)
  claim identical(@places, old @places)
  claim @scanners.size == (old @scanners).size
    and every index, scanner in @scanners { scanner.session == (old @scanners)[index].session }

  // A page that nobody was waiting for starts with no failures, and the others keep theirs.
  claim every index, scanner in @scanners {
    every page: Page {
      scanner.failures.get(page)
        == if (old @demand).waits_for(page) {
          (old @scanners)[index].failures.get(page)
        } else {
          none
        }
    }
  }

  @forget_failures()
  volumes = request.volumes()
  for edit scanner in @scanners { scanner.shorten_setbacks(volumes, @retry_delay) }
  for volume, edit pause in @trip_pauses {
    if volumes.has(volume) { pause.shorten(@retry_delay) }
  }

  @demand.open(id, request)
}

// Forgets the failures of the pages that nobody is waiting for. They can't make a gap until a new
// request cites them, so it's enough to do this before each one opens.
fn Room.forget_failures(edit self) {
  if @scanners.all(scanner => scanner.failures.is_empty()) { return }
  wanted = Set.of(@demand.wants().map(want => want.page))
  for edit scanner in @scanners { scanner.failures.retain((page, _) => wanted.has(page)) }
}

pub fn Room.close(edit self, id: RequestId) {
  // Whatever another request was waiting for is still waited for, and no session or trip stops.
  claim every other, request in (old self).demand.requests {
    every page: Page {
      if other != id and request.cites(page) and not (old self).demand.scanned.has(page) {
        @demand.waits_for(page)
      }
    }
  }

  claim not @demand.requests.has(id) and @demand.differs_only_in(id, old @demand)
  claim identical(@scanners, old @scanners) and identical(@places, old @places)

  @demand.close(id)
}

// Requests' times are on the wall clock, which the other steps don't see. So this comes before each
// of them that a request's time could change.
pub fn Room.pass_time(edit self, now: Moment) {
  claim @demand.has_reached(old @demand, now, @lead)
  claim identical(@scanners, old @scanners) and identical(@places, old @places)

  @demand.pass_time(now, @lead)
}

pub fn Room.in_order(self) -> List<RequestId> { @demand.in_order() }

pub fn Room.ready(self, id: RequestId) -> List<Item> {
  // The Room adds nothing to what's proved of Demand.ready.
  claim result == @demand.ready(id)

  @demand.ready(id)
}

pub fn Room.record_delivery(edit self, id: RequestId, count: Size) {
  // The request keeps its urgency, its turn and the rest of its items.
  claim (old @demand).requests.get(id) is some(before)
    and @demand.requests.get(id) == Request { ..before, items: before.items[count..] }
  claim @demand.differs_only_in(id, old @demand)
  claim identical(@scanners, old @scanners) and identical(@places, old @places)

  @demand.record_delivery(id, count)
}

pub fn Room.is_idle(self) -> Bool { @demand.requests.is_empty() and @places.is_empty() }

fn Room.is_on_scanner(self, volume: Str) -> Bool { @scanners.any(each => each.holds(volume)) }

fn Room.can_use(self, scanner: Scanner, page: Page, now: MonotonicTime) -> Bool {
  not scanner.stays_away_from(page, now) and @can_take(scanner, page.volume)
}

fn Room.can_take(self, scanner: Scanner, volume: Str) -> Bool {
  @places.get(volume) is some(:here(_)) and (scanner.holds(volume) or not @is_on_scanner(volume))
}

// Chooses a scanner's next page. The caller scans it, and then calls `end_page`.
pub fn Room.start_page(edit self, index: Size, now: MonotonicTime) -> Page? {
  // The page hasn't been scanned well before, and an open request is waiting for it.
  claim if result is some(page) { not @demand.scanned.has(page) and @demand.waits_for(page) }

  // It's recorded as this scanner's, so no other scanner has its volume.
  claim result == @scanners[index].session?.page

  // A scanner is idle only if there's no page that it could scan.
  claim every page: Page {
    if @demand.waits_for(page) and (old self).is_within_reach(index, page, now) {
      result is some(chosen) and (old self).is_within_reach(index, chosen, now)
    }
  }

  // With nothing within reach, it tries a volume early if it may, and otherwise takes nothing.
  claim every page: Page {
    if @demand.waits_for(page) and (old self).may_try_early(index, page.volume, now) {
      result is not none
    }
  }

  claim if result is some(page) {
    (old self).is_within_reach(index, page, now)
      or (old self).may_try_early(index, page.volume, now)
  }

  // No other page is started in place of an urgent one that no free scanner can take, unless this
  // scanner has failed on it and has a blur to redo.
  claim every page: Page {
    if @demand.waits_urgently_for(page)
        and (old self).is_within_reach(index, page, now)
        and not (old self).may_put_off((old @scanners)[index], page)
        and ((old self).scanners[index].session is none
          or not (old self).has_free_scanner_for(page, now)) {
      result is some(chosen) and @demand.waits_urgently_for(chosen)
    }
  }

  // Nor is one that's routine, or due later, started in place of such a page that's due.
  claim every page: Page {
    every time: Moment {
      if @demand.waits_at(:due(time), page)
          and (old self).is_within_reach(index, page, now)
          and not (old self).may_put_off((old @scanners)[index], page)
          and ((old self).scanners[index].session is none
            or not (old self).has_free_scanner_for(page, now)) {
        @scanners[index].session is some(next) and not Priority.due(time).outranks(next.priority)
      }
    }
  }

  // A blur is redone unless the scanner turns to a more pressing page that it has never failed on.
  // So no page that keeps failing can start the count of blurs again.
  claim if (old self).has_redo((old @scanners)[index]) {
    @scanners[index].session is some(next) and (old @scanners)[index].may_follow_blur(next)
  }

  // An urgent or a due session scans only the pages that are wanted at its own priority.
  claim if @scanners[index].session is some(next) and next.priority is not :routine {
    @demand.waits_at(next.priority, next.page)
  }

  claim identical(@demand, old @demand) and identical(@places, old @places)
  claim @keeps_other_scanners(index, old self)
  claim identical(@scanners[index].failures, (old @scanners)[index].failures)

  // One page's blurs never count against another.
  claim if @scanners[index].session is some(session) and session.blurs != 0 {
    (old self).scanners[index].session == session
  }

  session = @next_session(@scanners[index], now) else @early_session(index, now)
  @scanners[index].session = session
  if not @scanners[index].is_redoing() { @scanners[index].began = now }
  @scanners[index].review_head_starts(@demand)
  session?.page
}

fn Room.next_session(self, scanner: Scanner, now: MonotonicTime) -> Session? {
  claim if result is some(next) and next.priority is not :routine {
    @demand.waits_at(next.priority, next.page)
  }

  claim every page: Page {
    if @demand.waits_urgently_for(page)
        and @can_use(scanner, page, now)
        and (scanner.session is none
          or not any each in @scanners { each.session is none and @can_use(each, page, now) }) {
      result is some(next) and (next.priority is :urgent or @may_put_off(scanner, page))
    }
  }

  claim every page: Page {
    every time: Moment {
      if @demand.waits_at(:due(time), page)
          and @can_use(scanner, page, now)
          and (scanner.session is none
            or not any each in @scanners { each.session is none and @can_use(each, page, now) }) {
        result is some(next)
          and (not Priority.due(time).outranks(next.priority) or @may_put_off(scanner, page))
      }
    }
  }

  claim if result is some(next) {
    @demand.waits_for(next.page) and @can_use(scanner, next.page, now)
  }

  claim if result is some(next) and next.blurs != 0 { scanner.session == next }
  claim every page: Page {
    if @demand.waits_for(page) and @can_use(scanner, page, now) { result is not none }
  }

  claim if @has_redo(scanner)
      and scanner.session is some(redo)
      and @can_use(scanner, redo.page, now) {
    result is some(next) and scanner.may_follow_blur(next)
  }

  wants = @demand.wants().filter(want => @can_use(scanner, want.page, now))
  session = scanner.session else return scanner.new_session(wants, now)
  next = session.advanced(wants) else return scanner.new_session(wants, now)
  prove if next.blurs != 0 { @has_redo(scanner) }
  rivals = wants.filter(want => not scanner.redoes_first(next, want))
  if rivals.any(want => @interrupts(want, session, now)) { return scanner.new_session(rivals, now) }

  prove every want in wants {
    if @interrupts(want, session, now) { @may_put_off(scanner, want.page) }
  }

  next
}

// A pause is there to leave time for other work and other scanners. So a scanner that has nothing
// else to do may try a volume that all of them are staying away from.
fn Room.early_session(self, index: Size, now: MonotonicTime) -> Session? {
  claim if result is some(next) {
    next.blurs == 0
      and @demand.waits_for(next.page)
      and (next.priority is :routine or @demand.waits_at(next.priority, next.page))
      and @may_try_early(index, next.page.volume, now)
  }

  claim every page: Page {
    if @demand.waits_for(page) and @may_try_early(index, page.volume, now) { result is not none }
  }

  scanner = @scanners[index]
  in_turn = scanner.setbacks.keys().filter(volume => @has_turn(index, volume, now))
  if in_turn.is_empty() { return none }

  all_wants = @demand.wants()
  volumes = Set.of(in_turn.filter(volume => @all_stay_away(volume, all_wants, now)))
  wants = all_wants.filter(want => volumes.has(want.page.volume))
  prove every page: Page {
    if @demand.waits_for(page) {
      @all_stay_away(page.volume, all_wants, now) == @is_unattended(page.volume, now)
    }
  }

  prove every want in wants { @may_try_early(index, want.page.volume, now) }

  // A head start still puts its pages first, but the others needn't wait once those are done.
  ahead = wants.filter(want => {
    not scanner.setbacks[want.page.volume].holds_back(want.page.position, now)
  })

  scanner.new_session(ahead, now) else scanner.new_session(wants, now)
}

// The free scanner that has been away longest goes first, or two broken ones could take turns.
fn Room.has_turn(self, index: Size, volume: Str, now: MonotonicTime) -> Bool {
  claim result == @is_next_in_turn(index, volume, now)

  scanner = @scanners[index]
  since = scanner.setbacks.get(volume)?.pause.start else return false
  @can_take(scanner, volume) and now >= since + @retry_delay and not @scanners.any(each => {
    each.session is none and each.setbacks.get(volume) is some(other) and other.pause.start < since
  })
}

fn Room.all_stay_away(self, volume: Str, wants: [Want], now: MonotonicTime) -> Bool {
  @scanners.all(scanner => {
    setback = scanner.setbacks.get(volume) else return false
    setback.pause.is_on(now)
      or wants.all(
        want => want.page.volume != volume or setback.holds_back(want.page.position, now)
      )
  })
}

// Changing volumes takes time, so more pressing work is left to a free scanner if there's one that
// can take it.
fn Room.interrupts(self, want: Want, session: Session, now: MonotonicTime) -> Bool {
  want.priority.rank() < session.priority.rank()
    and not @scanners.any(each => each.session is none and @can_use(each, want.page, now))
}

pub fn Room.end_page(edit self, index: Size, end: PageEnd, now: MonotonicTime) {
  // A page counts as scanned exactly when it has come out sharp.
  claim every page: Page {
    @demand.scanned.has(page)
      == ((old self).demand.scanned.has(page)
        or (end is :sharp and (old self).scanners[index].session?.page == page))
  }

  // Only the page that was on the scanner can become a gap, and only if it can't be scanned, has
  // come out blurred for the third time or has failed on its last chance.
  claim (old self).scanners[index].session is some(ended) and match end {
    :unscannable => @demand.has_given_up(old @demand, :unscannable, page => page == ended.page)
    :blurred if ended.blurs >= 2 =>
      @demand.has_given_up(old @demand, :blurred, page => page == ended.page)
    :failed if (old self).is_last_chance(index, ended.page) =>
      @demand.has_given_up(old @demand, :kept_failing, page => page == ended.page)
    else => identical(@demand.requests, (old @demand).requests)
  }

  // A failure counts once, against this scanner and page. Only a sharp scan shows that it works.
  claim (old self).scanners[index].session is some(ended) and every page: Page {
    earlier = (old self).scanners[index].failures.get(page)
    @scanners[index].failures.get(page) == match (end, earlier) {
      (:failed, none) if page == ended.page => Failures { count: 1, has_scanned_since: false }
      (:failed, some(so_far)) if page == ended.page => Failures {
        ..so_far,
        count: so_far.count + 1,
      }
      (:sharp, some(so_far)) => Failures { ..so_far, has_scanned_since: true }
      else => earlier
    }
  }

  // The count of blurs goes up by one with each blur, and anything else starts it again.
  claim if @scanners[index].session is some(session) and session.blurs != 0 {
    end is :blurred
      and (old self).scanners[index].session is some(ended)
      and session == Session { ..ended, blurs: ended.blurs + 1 }
  }

  // A blur that's to be redone shows nothing yet, so the scanner's setbacks stand. Any other scan
  // that doesn't fail ends the one on its volume, apart from a head start on others.
  claim if end is not :failed and (old self).scanners[index].session is some(ended) {
    if end is :blurred and ended.blurs < 2 {
      identical(@scanners[index].setbacks, (old @scanners)[index].setbacks)
    } else if @scanners[index].setbacks.get(ended.page.volume) is some(setback) {
      setback.is_giving_head_start(now)
        and not setback.holds_back(ended.page.position, now)
        and not setback.pause.is_on(@scanners[index].began)
    }
  }

  claim every volume: Text { @places.has(volume) == (old @places).has(volume) }
  claim @keeps_other_scanners(index, old self)

  session = @scanners[index].session else panic("only a page that was started can end")
  page = session.page
  @places[page.volume] = :here(now)
  @scanners[index].session = Session { ..session, blurs: 0 }
  is_redone = end is :blurred and session.blurs + 1 < max_blurs
  if end is not :failed and not is_redone { @scanners[index].recover(page, now) }
  if end is :sharp | :unscannable { _ = @failed_scans.swap_remove(page.volume) }
  match end {
    :sharp => {
      @demand.record_scan(page)
      @scanners[index].note_good_scan()
    }
    :blurred if is_redone => {
      @scanners[index].session = Session { ..session, blurs: session.blurs + 1 }
    }
    :blurred => @demand.give_up(:blurred, each => each == page)
    :unscannable => @demand.give_up(:unscannable, each => each == page)
    :failed => {
      @scanners[index].failures.get_or_insert(page, Failures {}).count += 1
      @failed_scans.increment(page.volume)
      if @is_to_blame(page, index) { @demand.give_up(:kept_failing, each => each == page) }
      @scanners[index].set_back(page, @demand.wants(), now, @retry_delay)
    }
  }
}

// The page keeps failing on a scanner that can scan others, and not only on that one.
fn Room.is_to_blame(self, page: Page, index: Size) -> Bool {
  failures = @scanners[index].failures[page]
  failures.count >= failures_for_gap
    and failures.has_scanned_since
    and (@scanners.size == 1 or @scanners.count(each => each.failures.has(page)) > 1)
}
