// The scanning room: which volumes are in it, and what each scanner does next. It makes every
// decision and does no I/O. Its callers do the work, and report how that ended.
import ./demand { Demand, Priority, Request, RequestId, Want }
import ./pages { Item, Page, PageEnd }
import ./pauses { Pause }
import ./scanners { Failures, Scanner }
import ./sessions { Session }
import ./shelf { Holder, Role, Shelf, ShelfSize }

// The trips beyond the first limit are kept for urgent requests.
const max_routine_trips = 8
pub const max_trips = 16

// A page that comes out blurred this many times in a row is given up.
const max_blurs = 3

// A page isn't given up for its failures until one scanner has had this many on it.
const failures_for_gap = 3

// A volume isn't taken to be stuck until this many of its trips, or its scans, have failed in a
// row.
const failures_for_stuck = 3

// Where a volume is. One that has no Place is in the stacks, and every other counts against the
// shelf's size.
pub type Place =
  | on_order(since: MonotonicTime)
  | here(last_used: MonotonicTime)
  | going_back(since: MonotonicTime)
  // A trip failed or the worker restarted, so it may be anywhere.
  | unsure(retry_at: MonotonicTime)

pub type Errand = fetch | send_back
pub data Trip { errand: Errand, volume: Text }
pub type TripEnd = done | unavailable | failed

pub type Room {
  pub readonly demand: Demand,
  pub readonly places: Map<Text, Place>,
  pub readonly scanners: List<Scanner>,
  shelf_size: ShelfSize?,
  idle_limit: Duration,
  retry_delay: Duration,  // The shortest wait before a scan or a trip that failed is tried again.
  lead: Duration,  // How long before its time a request becomes due.
  trip_pauses: Map<Text, Pause> = Map(),  // For each volume whose latest trip failed.
  failed_scans: Map<Text, Int> = Map(),  // For each volume, since it came or a page was settled.
}
  // A volume that's on a scanner is in the room, and is on no other scanner.
  claim every scanner in @scanners {
    if scanner.session is some(session) { @places.get(session.page.volume) is some(:here(_)) }
  }
  claim every i, first in @scanners {
    every j, second in @scanners {
      if i != j and first.session is some(a) and second.session is some(b) {
        a.page.volume != b.page.volume
      }
    }
  }
  // A good scan is never forgotten.
  claim every method {
    every page in (old self).demand.scanned { @demand.scanned.has(page) }
  }

// The volume is in the room, and no other scanner has it.
spec fn Room.is_at_hand(self, index: Int, volume: Text) -> Bool {
  @places.get(volume) is some(:here(_)) and every other, scanner in @scanners {
    if other != index and scanner.session is some(session) { session.page.volume != volume }
  }
}

// The page's volume is at hand, and no failure of this scanner's still keeps it from the page. None
// keeps it from a page that it has just blurred.
spec fn Room.is_within_reach(self, index: Int, page: Page, now: MonotonicTime) -> Bool {
  0 <= index < @scanners.size
    and @is_at_hand(index, page.volume)
    and if @scanners[index].setbacks.get(page.volume) is some(setback) {
      not setback.keeps_from(page.position, now)
        or (@scanners[index].session is some(redo) and redo.blurs != 0 and redo.page == page)
    }
}

// Every scanner is staying away from all that's wanted in the volume.
spec fn Room.is_unattended(self, volume: Text, now: MonotonicTime) -> Bool {
  every page: Page {
    if page.volume == volume and @demand.waits_for(page) {
      every scanner in @scanners {
        scanner.setbacks.get(volume) is some(setback) and setback.keeps_from(page.position, now)
      }
    }
  }
}

// This scanner has been away for the retry delay, and no free scanner has been away for longer.
spec fn Room.is_next_in_turn(self, index: Int, volume: Text, now: MonotonicTime) -> Bool {
  0 <= index < @scanners.size
    and @is_at_hand(index, volume)
    and @scanners[index].setbacks.get(volume) is some(own)
    and now >= own.pause.start + @retry_delay
    and every scanner in @scanners {
      if scanner.session is none and scanner.setbacks.get(volume) is some(setback) {
        setback.pause.start >= own.pause.start
      }
    }
}

spec fn Room.may_try_early(self, index: Int, volume: Text, now: MonotonicTime) -> Bool {
  @is_unattended(volume, now) and @is_next_in_turn(index, volume, now)
}

spec fn Room.has_free_scanner_for(self, page: Page, now: MonotonicTime) -> Bool {
  any index, scanner in @scanners {
    scanner.session is none and @is_within_reach(index, page, now)
  }
}

spec fn Room.keeps_other_scanners(self, index: Int, before: Room) -> Bool {
  @scanners.size == before.scanners.size and every other, scanner in @scanners {
    other == index or identical(scanner, before.scanners[other])
  }
}

// One more failure of this scanner's would be at least its third on the page. It has scanned well
// since the first, and unless it's the only scanner, another has failed on the page too.
spec fn Room.is_last_chance(self, index: Int, page: Page) -> Bool {
  0 <= index < @scanners.size
    and @scanners[index].failures.get(page) is some(earlier)
    and earlier.count >= 2
    and earlier.has_scanned_since
    and (@scanners.size == 1
      or any other, scanner in @scanners { other != index and scanner.failures.has(page) })
}

spec fn Room.is_urgent(self, trip: Trip) -> Bool {
  trip.errand is :fetch and any page: Page {
    page.volume == trip.volume and @demand.waits_urgently_for(page)
  }
}

spec fn Room.is_due(self, trip: Trip) -> Bool {
  trip.errand is :fetch and @demand.needs_by_a_time(trip.volume)
}

spec fn Room.is_as_pressing(self, trip: Trip, priority: Priority) -> Bool {
  trip.errand is :fetch and any _, request in @demand.requests {
    not priority.outranks(request.priority) and any page: Page {
      page.volume == trip.volume and request.cites(page) and not @demand.scanned.has(page)
    }
  }
}

spec fn Room.is_full(self) -> Bool { @shelf_size is some(size) and @places.size >= size }

// Three of its trips have failed in a row, or it's needed and three of its scans have failed, and
// every scanner has failed on it.
spec fn Room.keeps_failing(self, volume: Text) -> Bool {
  if @trip_pauses.get(volume) is some(pause) { return pause.failures >= 3 }
  @places.get(volume) is not some(:going_back(_))
    and @demand.needs(volume)
    and @failed_scans.get(volume) is some(count)
    and count >= 3
    and every scanner in @scanners { scanner.setbacks.has(volume) }
}

// A place is free, or all of them are taken by work that keeps failing.
spec fn Room.has_room(self) -> Bool {
  not @is_full() or every volume, _ in @places { @keeps_failing(volume) }
}

// Only routine or due work keeps the volume in its place.
spec fn Room.is_held_for_less_urgent(self, volume: Text) -> Bool {
  @places.get(volume) is not some(:going_back(_))
    and @demand.needs(volume)
    and not @demand.needs_urgently(volume)
}

spec fn Room.holds_less_urgent_work(self) -> Bool {
  any volume, _ in @places { @is_held_for_less_urgent(volume) }
}

// Only routine work keeps the volume in its place.
spec fn Room.is_held_for_routine(self, volume: Text) -> Bool {
  @is_held_for_less_urgent(volume) and not @demand.needs_by_a_time(volume)
}

spec fn Room.holds_routine_work(self) -> Bool {
  any volume, _ in @places { @is_held_for_routine(volume) }
}

// There's room, or the trip is for a more pressing kind of work than some place is held for.
spec fn Room.may_order(self, trip: Trip) -> Bool {
  @has_room()
    or (@is_urgent(trip) and @holds_less_urgent_work())
    or (@is_due(trip) and @holds_routine_work())
}

spec fn Room.is_early(self, volume: Text, now: MonotonicTime) -> Bool {
  @places.get(volume) is some(:here(last_used)) and now - last_used < @idle_limit
}

// Of the volumes in the room that nobody needs and that are on no scanner.
spec fn Room.is_longest_unused(self, volume: Text) -> Bool {
  @places.get(volume) is some(:here(last_used)) and every other, place in @places {
    if place is :here(used) and not @demand.needs(other) and not @is_on_scanner(other) {
      last_used <= used
    }
  }
}

spec fn Room.has_urgent_room(self) -> Bool {
  not @is_full()
    or every volume, _ in @places { @is_held_for_less_urgent(volume) or @keeps_failing(volume) }
}

// There's room, or the work isn't routine and every place is held by routine or failing work.
spec fn Room.has_room_at(self, priority: Priority) -> Bool {
  @has_room()
    or (priority is not :routine
      and every volume, _ in @places { @is_held_for_routine(volume) or @keeps_failing(volume) })
}

spec fn Room.has_waiting(self) -> Bool {
  any page: Page { @demand.waits_for(page) and not @places.has(page.volume) }
}

spec fn Room.has_urgent_waiting(self) -> Bool {
  any page: Page {
    @demand.waits_urgently_for(page) and not @places.has(page.volume)
  }
}

spec fn Room.describes(self, holder: Holder) -> Bool {
  @places.get(holder.volume) is some(place)
    and holder.is_stuck == @keeps_failing(holder.volume)
    and (holder.role is :due | :routine) == @is_held_for_less_urgent(holder.volume)
    and (holder.role is :routine) == @is_held_for_routine(holder.volume)
    and (holder.role is :spare)
      == (place is not :going_back(_) and not @demand.needs(holder.volume))
}

// Its last scan was a blur, and that page is still wanted in its session.
spec fn Room.has_redo(self, scanner: Scanner) -> Bool {
  scanner.session is some(session)
    and session.blurs != 0
    and @demand.waits_for(session.page)
    and (session.priority is :routine or @demand.waits_at(session.priority, session.page))
}

// The scanner has a blur to redo, and has itself failed on this page.
spec fn Room.may_put_off(self, scanner: Scanner, page: Page) -> Bool {
  @has_redo(scanner) and scanner.failures.has(page)
}

// How the worker's tasks share one Room.
pub shared port Planner = Room {
  open,
  close,
  pass_time,
  in_order,
  ready,
  record_delivery,
  is_idle,
  start_trip,
  end_trip,
  start_page,
  end_page,
}

// `left_out` has the volumes that an earlier run ordered and didn't send back.
pub fn Room.new(
  scanner_count: Size,
  idle_limit: Duration,
  retry_delay: Duration,
  lead: Duration,
  take scanned: Set<Page>,
  left_out: [Text],
  now: MonotonicTime,
  shelf_size: ShelfSize? = none,
) -> Room {
  // What an earlier run scanned or left out is known to this one.
  claim identical(result.demand.scanned, old scanned)
  claim every volume in left_out { result.places.get(volume) == :unsure(now) }
  claim result.shelf_size == shelf_size
  claim every scanner in result.scanners { scanner.session is none and scanner.failures.is_empty() }

  places = Map.of(left_out, volume => (volume, Place.unsure(now)))
  scanners = List.filled(scanner_count, Scanner { began: now })
  Room { demand: Demand.new(scanned), places, scanners, shelf_size, idle_limit, retry_delay, lead }
}

pub fn Room.open(edit self, id: RequestId, take request: Request) {
  claim @demand.requests.get(id) == old request and @demand.differs_only_in(id, old @demand)
  claim identical(@places, old @places)
  claim @scanners.size == (old @scanners).size
    and every index, scanner in @scanners { scanner.session == (old @scanners)[index].session }

  // A page that nobody was waiting for starts with no failures, and the others keep theirs.
  claim every index, scanner in @scanners {
    every page: Page {
      scanner.failures.get(page)
        == if (old @demand).waits_for(page) {
          (old @scanners)[index].failures.get(page)
        } else {
          none
        }
    }
  }

  @forget_failures()
  volumes = request.volumes()
  for edit scanner in @scanners { scanner.shorten_setbacks(volumes, @retry_delay) }
  for volume, edit pause in @trip_pauses {
    if volumes.has(volume) { pause.shorten(@retry_delay) }
  }

  @demand.open(id, request)
}

// Forgets the failures of the pages that nobody is waiting for. They can't make a gap until a new
// request cites them, so it's enough to do this before each one opens.
fn Room.forget_failures(edit self) {
  if @scanners.all(scanner => scanner.failures.is_empty()) { return }
  wanted = Set.of(@demand.wants().map(want => want.page))
  for edit scanner in @scanners { scanner.failures.retain((page, _) => wanted.has(page)) }
}

pub fn Room.close(edit self, id: RequestId) {
  // Whatever another request was waiting for is still waited for, and no session or trip stops.
  claim every other, request in (old self).demand.requests {
    every page: Page {
      if other != id and request.cites(page) and not (old self).demand.scanned.has(page) {
        @demand.waits_for(page)
      }
    }
  }

  claim not @demand.requests.has(id) and @demand.differs_only_in(id, old @demand)
  claim identical(@scanners, old @scanners) and identical(@places, old @places)

  @demand.close(id)
}

// Requests' times are on the wall clock, which the other steps don't see. So this comes before each
// of them that a request's time could change.
pub fn Room.pass_time(edit self, now: Moment) {
  claim @demand.has_reached(old @demand, now, @lead)
  claim identical(@scanners, old @scanners) and identical(@places, old @places)

  @demand.pass_time(now, @lead)
}

pub fn Room.in_order(self) -> List<RequestId> { @demand.in_order() }

pub fn Room.ready(self, id: RequestId) -> List<Item> {
  // The Room adds nothing to what's proved of Demand.ready.
  claim result == @demand.ready(id)

  @demand.ready(id)
}

pub fn Room.record_delivery(edit self, id: RequestId, count: Size) {
  // The request keeps its urgency, its turn and the rest of its items.
  claim (old @demand).requests.get(id) is some(before)
    and @demand.requests.get(id) == Request { ..before, items: before.items[count..] }
  claim @demand.differs_only_in(id, old @demand)
  claim identical(@scanners, old @scanners) and identical(@places, old @places)

  @demand.record_delivery(id, count)
}

pub fn Room.is_idle(self) -> Bool { @demand.requests.is_empty() and @places.is_empty() }

// Chooses a trip to the stacks. The caller makes it, and then calls `end_trip`.
pub fn Room.start_trip(edit self, now: MonotonicTime) -> Trip? {
  // A volume goes back only if it's on no scanner, and nobody is waiting for any of its pages.
  claim if result is some(trip) and trip.errand is :send_back {
    (every page: Page {
      if page.volume == trip.volume { not @demand.waits_for(page) }
    })
      and every scanner in @scanners {
        if scanner.session is some(session) { session.page.volume != trip.volume }
      }
  }

  // The trip's volume is recorded as on its way, and nothing else changes.
  claim identical(@demand, old @demand) and identical(@scanners, old @scanners)
  claim every volume: Text {
    @places.get(volume)
      == if result is some(trip) and trip.volume == volume {
        if trip.errand is :fetch { :on_order(now) } else { :going_back(now) }
      } else {
        (old @places).get(volume)
      }
  }

  // A volume goes over the limit only past work that keeps failing, or if it's urgent and less
  // urgent work has a place, or if it's due and routine work has one.
  claim if result is some(trip) and not (old @places).has(trip.volume) {
    (old self).may_order(trip)
  }

  // A volume goes back early only while the shelf is full and another is waiting for a place.
  claim if result is some(trip) and (old self).is_early(trip.volume, now) {
    (old self).is_full() and (old self).has_waiting() and (old self).is_longest_unused(trip.volume)
  }

  // While a volume in the stacks is wanted urgently, one like it is ordered, unless 16 trips are
  // under way. A shelf that's full of less urgent or failing work doesn't stop that.
  spec trips = (old @places).count((_, place) => place is :on_order(_) | :going_back(_))
  claim if (old self).has_urgent_waiting() and (old self).has_urgent_room() and trips < 16 {
    result is some(trip) and @is_urgent(trip)
  }

  // Other trips stop at 8, so they can't take up all 16, unless they make room for an urgent one.
  claim if result is some(trip) and trips >= 8 and not @is_urgent(trip) {
    trip.errand is :send_back and (old self).is_full() and (old self).has_urgent_waiting()
  }

  // A volume is fetched only for a request that's waiting for it, and not ahead of a more pressing
  // one in the stacks that there's room for. A shelf that's full of routine work has room for any
  // other.
  claim if result is some(trip) and trip.errand is :fetch {
    any page: Page { page.volume == trip.volume and @demand.waits_for(page) }
  }

  claim every page: Page {
    every priority: Priority {
      if @demand.waits_at(priority, page)
          and not (old @places).has(page.volume)
          and trips < 8
          and (old self).has_room_at(priority) {
        result is some(trip) and @is_as_pressing(trip, priority)
      }
    }
  }

  under_way = @places.count((_, place) => place is :on_order(_) | :going_back(_))
  if under_way >= max_trips { return none }

  // A trip that's pausing is made only when no other is waiting for its place.
  wants = @demand.wants()
  (trip, is_urgent) = try (@next_trip(wants, now, waits_out_pauses: true)
    else @next_trip(wants, now, waits_out_pauses: false))
  if under_way >= max_routine_trips and not is_urgent { return none }
  @places[trip.volume] = if trip.errand is :fetch { :on_order(now) } else { :going_back(now) }
  trip
}

// Returns the most pressing trip that can be made, and whether it's urgent.
fn Room.next_trip(
  self,
  wants: [Want],
  now: MonotonicTime,
  waits_out_pauses: Bool,
) -> (Trip, Bool)? {
  proved require @demand.is_listed_in(wants)
  claim if result is some((trip, _)) {
    match trip.errand {
      :fetch => @demand.needs(trip.volume) and @places.get(trip.volume) is none | some(:unsure(_))
      :send_back => @places.has(trip.volume)
        and not @demand.needs(trip.volume)
        and not @is_on_scanner(trip.volume)
    }
  }

  claim if result is some((trip, _)) and not @places.has(trip.volume) { @may_order(trip) }

  claim if result is some((trip, _)) and @is_early(trip.volume, now) {
    @is_full() and @has_waiting() and @is_longest_unused(trip.volume)
  }

  claim if @has_urgent_waiting() and @has_urgent_room() {
    result is some((trip, true)) and @is_urgent(trip)
  }

  claim if result is some((trip, true)) and not @is_urgent(trip) {
    trip.errand is :send_back and @is_full() and @has_urgent_waiting()
  }

  claim every page: Page {
    every priority: Priority {
      if @demand.waits_at(priority, page)
          and not @places.has(page.volume)
          and @has_room_at(priority) {
        result is some((trip, _)) and @is_as_pressing(trip, priority)
      }
    }
  }

  limit = @shelf_for(wants)
  has_room = limit?.admits() else true
  has_due_room = limit?.admits_due() else true
  has_urgent_room = limit?.admits_urgent() else true
  to_order = wants.filter(want => {
    if @places.has(want.page.volume) { return @can_retry(want.page.volume, now, waits_out_pauses) }
    match want.priority {
      :urgent => has_urgent_room
      :due(_) => has_due_room
      :routine => has_room
    }
  })

  // A return that makes room for an urgent volume is urgent too, so it goes before other fetches.
  lead = demand.most_pressing(to_order)
  if limit is some(full) and lead?.priority != :urgent {
    is_urgent = full.is_short_for(full.waiting_urgently)
    if (is_urgent or (lead is none and full.is_short_for(full.waiting)))
        and @first_to_go(full.spares(), now, waits_out_pauses) is some(volume) {
      return (Trip { errand: :send_back, volume }, is_urgent)
    }
  }

  if lead is some(want) {
    return (Trip { errand: :fetch, volume: want.page.volume }, want.priority is :urgent)
  }

  needed = demand.volumes_of(wants)
  for volume, _ in @places {
    if needed.has(volume) { continue }
    if @has_been_idle(volume, now) or @can_retry(volume, now, waits_out_pauses) {
      return (Trip { errand: :send_back, volume }, false)
    }
  }

  none
}

// Returns none if there's no limit.
fn Room.shelf_for(self, wants: [Want]) -> Shelf? {
  proved require @demand.is_listed_in(wants)
  claim (result is none) == (@shelf_size is none)
  claim if result is some(limit) { limit.admits() == @has_room() }
  claim if result is some(limit) and limit.admits_urgent() {
    @has_room() or @holds_less_urgent_work()
  }

  claim if result is some(limit) and @has_urgent_waiting() and @has_urgent_room() {
    limit.admits_urgent()
  }

  claim if result is some(limit) and limit.admits_due() { @has_room() or @holds_routine_work() }
  claim every page: Page {
    every time: Moment {
      if result is some(limit)
          and @demand.waits_at(:due(time), page)
          and not @places.has(page.volume)
          and @has_room_at(:due(time)) {
        limit.admits_due()
      }
    }
  }

  claim if result is some(limit) and limit.waiting > 0 { @has_waiting() }
  claim if result is some(limit) and limit.waiting_urgently > 0 { @has_urgent_waiting() }
  claim if result is some(limit) {
    every volume in limit.spares() { @places.has(volume) and not @demand.needs(volume) }
  }

  claim if result is some(limit) {
    every volume, place in @places {
      if place is :here(_) and not @demand.needs(volume) { limit.spares().has(volume) }
    }
  }

  size = try @shelf_size
  needed = demand.volumes_of(wants)
  urgent = demand.volumes_of(wants.filter(want => want.priority is :urgent))
  due = demand.volumes_of(wants.filter(want => want.priority is :due(_)))
  prove every volume: Text { due.has(volume) == @demand.needs_by_a_time(volume) }
  prove every volume: Text { needed.has(volume) == @demand.needs(volume) }
  prove every volume: Text { urgent.has(volume) == @demand.needs_urgently(volume) }
  holders = @holders(needed, due, urgent)
  waiting = @count_waiting(needed)
  waiting_urgently = @count_waiting(urgent)
  waiting_due = @count_waiting(due.difference(urgent))
  prove every volume in due { @places.has(volume) or waiting_urgently + waiting_due > 0 }
  prove if waiting > 0 {
    any volume in needed { not @places.has(volume) and @demand.needs(volume) }
  }

  prove if waiting_urgently > 0 {
    any volume in urgent { not @places.has(volume) and @demand.needs_urgently(volume) }
  }

  Shelf { size, holders, waiting, waiting_urgently, waiting_due }
}

fn Room.count_waiting(self, volumes: Set<Text>) -> Size {
  claim (result > 0) == any volume in volumes { not @places.has(volume) }

  volumes.count(volume => not @places.has(volume))
}

fn Room.holders(self, needed: Set<Text>, due: Set<Text>, urgent: Set<Text>) -> List<Holder> {
  proved require every volume: Text {
    needed.has(volume) == @demand.needs(volume)
      and due.has(volume) == @demand.needs_by_a_time(volume)
      and urgent.has(volume) == @demand.needs_urgently(volume)
  }

  claim result.size == @places.size
  claim every holder in result { @describes(holder) }
  claim every volume, _ in @places {
    any holder in result { holder.volume == volume }
  }

  @places.map((volume, place) => {
    role: Role = match place {
      :going_back(_) => :going_back
      _ if urgent.has(volume) => :urgent
      _ if due.has(volume) => :due
      _ if needed.has(volume) => :routine
      else => :spare
    }

    Holder { volume, role, is_stuck: @is_stuck(volume, role) }
  })
}

// A scanner that hasn't failed on the volume may yet scan it, however often the others have.
fn Room.is_stuck(self, volume: Str, role: Role) -> Bool {
  if @trip_pauses.get(volume) is some(pause) { return pause.failures >= failures_for_stuck }
  role is :urgent | :due | :routine
    and @failed_scans.get(volume) is some(count)
    and count >= failures_for_stuck
    and @scanners.all(scanner => scanner.setbacks.has(volume))
}

// Chooses the volume that makes room. One that may be anywhere is about to go back in any case, so
// it's ahead of the one that has been unused longest.
fn Room.first_to_go(self, spares: [Text], now: MonotonicTime, waits_out_pauses: Bool) -> Text? {
  claim if result is some(volume) { spares.has(volume) and not @is_on_scanner(volume) }
  claim if result is some(volume) and @places.get(volume) is some(:here(last_used)) {
    every other in spares {
      if @places.get(other) is some(:here(used)) and not @is_on_scanner(other) { last_used <= used }
    }
  }

  if spares.first_where(volume => @can_retry(volume, now, waits_out_pauses)) is some(volume) {
    return volume
  }

  unused = spares.filter_map(volume => @unused_for(volume, now).map(time => (volume, time)))
  unused.max_by(((_, time)) => time)?.0
}

fn Room.can_retry(self, volume: Str, now: MonotonicTime, waits_out_pauses: Bool) -> Bool {
  if waits_out_pauses and @trip_pauses.get(volume) is some(pause) and pause.is_on(now) {
    return false
  }

  @places.get(volume) is some(:unsure(retry_at)) and now >= retry_at
}

fn Room.has_been_idle(self, volume: Str, now: MonotonicTime) -> Bool {
  @unused_for(volume, now) is some(time) and time >= @idle_limit
}

// Returns none unless the volume is in the room and on no scanner.
fn Room.unused_for(self, volume: Str, now: MonotonicTime) -> Duration? {
  some(:here(last_used)) = @places.get(volume) else return none
  if @is_on_scanner(volume) { none } else { now - last_used }
}

pub fn Room.end_trip(edit self, volume: Str, end: TripEnd, now: MonotonicTime) {
  // A trip makes gaps only if the stacks can't supply its volume, and only in that volume.
  claim if (old @places).get(volume) is some(:on_order(_)) and end is :unavailable {
    @demand.has_given_up(old @demand, :unavailable, page => page.volume == volume)
  } else {
    identical(@demand, old @demand)
  }

  // A volume is forgotten only when it's known to be in the stacks, and is here only once it's
  // come.
  claim match ((old @places).get(volume), end) {
    (some(:on_order(_)), :done) => @places.get(volume) is some(:here(_))
    (some(:on_order(_)), :unavailable) | (some(:going_back(_)), :done) => not @places.has(volume)
    else => @places.get(volume) is some(:unsure(_))
  }

  claim every other: Text {
    other == volume or @places.get(other) == (old @places).get(other)
  }

  // A trip that doesn't fail puts its volume's earlier failures behind it.
  claim @trip_pauses.has(volume) == (@places.get(volume) is some(:unsure(_)))

  _ = @failed_scans.swap_remove(volume)
  earlier = @trip_pauses.swap_remove(volume)
  match (@places.get(volume), end) {
    (some(:on_order(_)), :done) => @places[volume] = :here(now)
    (some(:on_order(_)), :unavailable) => {
      _ = @places.swap_remove(volume)
      @demand.give_up(:unavailable, page => page.volume == volume)
    }
    (some(:going_back(_)), :done) => _ = @places.swap_remove(volume)
    (some(:on_order(since) | :going_back(since)), _) => {
      @trip_pauses[volume] = Pause.after(earlier, since, now, @retry_delay)
      @places[volume] = :unsure(now + @retry_delay)
    }
    else => panic("only a trip that's under way can end")
  }
}

fn Room.is_on_scanner(self, volume: Str) -> Bool { @scanners.any(each => each.holds(volume)) }

fn Room.can_use(self, scanner: Scanner, page: Page, now: MonotonicTime) -> Bool {
  not scanner.stays_away_from(page, now) and @can_take(scanner, page.volume)
}

fn Room.can_take(self, scanner: Scanner, volume: Str) -> Bool {
  @places.get(volume) is some(:here(_)) and (scanner.holds(volume) or not @is_on_scanner(volume))
}

// Chooses a scanner's next page. The caller scans it, and then calls `end_page`.
pub fn Room.start_page(edit self, index: Size, now: MonotonicTime) -> Page? {
  // The page hasn't been scanned well before, and an open request is waiting for it.
  claim if result is some(page) { not @demand.scanned.has(page) and @demand.waits_for(page) }

  // It's recorded as this scanner's, so no other scanner has its volume.
  claim result == @scanners[index].session?.page

  // A scanner is idle only if there's no page that it could scan.
  claim every page: Page {
    if @demand.waits_for(page) and (old self).is_within_reach(index, page, now) {
      result is some(chosen) and (old self).is_within_reach(index, chosen, now)
    }
  }

  // With nothing within reach, it tries a volume early if it may, and otherwise takes nothing.
  claim every page: Page {
    if @demand.waits_for(page) and (old self).may_try_early(index, page.volume, now) {
      result is not none
    }
  }

  claim if result is some(page) {
    (old self).is_within_reach(index, page, now)
      or (old self).may_try_early(index, page.volume, now)
  }

  // No other page is started in place of an urgent one that no free scanner can take, unless this
  // scanner has failed on it and has a blur to redo.
  claim every page: Page {
    if @demand.waits_urgently_for(page)
        and (old self).is_within_reach(index, page, now)
        and not (old self).may_put_off((old @scanners)[index], page)
        and ((old self).scanners[index].session is none
          or not (old self).has_free_scanner_for(page, now)) {
      result is some(chosen) and @demand.waits_urgently_for(chosen)
    }
  }

  // Nor is one that's routine, or due later, started in place of such a page that's due.
  claim every page: Page {
    every time: Moment {
      if @demand.waits_at(:due(time), page)
          and (old self).is_within_reach(index, page, now)
          and not (old self).may_put_off((old @scanners)[index], page)
          and ((old self).scanners[index].session is none
            or not (old self).has_free_scanner_for(page, now)) {
        @scanners[index].session is some(next) and not Priority.due(time).outranks(next.priority)
      }
    }
  }

  // A blur is redone unless the scanner turns to a more pressing page that it has never failed on.
  // So no page that keeps failing can start the count of blurs again.
  claim if (old self).has_redo((old @scanners)[index]) {
    @scanners[index].session is some(next) and (old @scanners)[index].may_follow_blur(next)
  }

  // An urgent or a due session scans only the pages that are wanted at its own priority.
  claim if @scanners[index].session is some(next) and next.priority is not :routine {
    @demand.waits_at(next.priority, next.page)
  }

  claim identical(@demand, old @demand) and identical(@places, old @places)
  claim @keeps_other_scanners(index, old self)
  claim identical(@scanners[index].failures, (old @scanners)[index].failures)

  // One page's blurs never count against another.
  claim if @scanners[index].session is some(session) and session.blurs != 0 {
    (old self).scanners[index].session == session
  }

  session = @next_session(@scanners[index], now) else @early_session(index, now)
  @scanners[index].session = session
  if not @scanners[index].is_redoing() { @scanners[index].began = now }
  @scanners[index].review_head_starts(@demand)
  session?.page
}

fn Room.next_session(self, scanner: Scanner, now: MonotonicTime) -> Session? {
  claim if result is some(next) and next.priority is not :routine {
    @demand.waits_at(next.priority, next.page)
  }

  claim every page: Page {
    if @demand.waits_urgently_for(page)
        and @can_use(scanner, page, now)
        and (scanner.session is none
          or not any each in @scanners { each.session is none and @can_use(each, page, now) }) {
      result is some(next) and (next.priority is :urgent or @may_put_off(scanner, page))
    }
  }

  claim every page: Page {
    every time: Moment {
      if @demand.waits_at(:due(time), page)
          and @can_use(scanner, page, now)
          and (scanner.session is none
            or not any each in @scanners { each.session is none and @can_use(each, page, now) }) {
        result is some(next)
          and (not Priority.due(time).outranks(next.priority) or @may_put_off(scanner, page))
      }
    }
  }

  claim if result is some(next) {
    @demand.waits_for(next.page) and @can_use(scanner, next.page, now)
  }

  claim if result is some(next) and next.blurs != 0 { scanner.session == next }
  claim every page: Page {
    if @demand.waits_for(page) and @can_use(scanner, page, now) { result is not none }
  }

  claim if @has_redo(scanner)
      and scanner.session is some(redo)
      and @can_use(scanner, redo.page, now) {
    result is some(next) and scanner.may_follow_blur(next)
  }

  wants = @demand.wants().filter(want => @can_use(scanner, want.page, now))
  session = scanner.session else return scanner.new_session(wants, now)
  next = session.advanced(wants) else return scanner.new_session(wants, now)
  prove if next.blurs != 0 { @has_redo(scanner) }
  rivals = wants.filter(want => not scanner.redoes_first(next, want))
  if rivals.any(want => @interrupts(want, session, now)) { return scanner.new_session(rivals, now) }

  prove every want in wants {
    if @interrupts(want, session, now) { @may_put_off(scanner, want.page) }
  }

  next
}

// A pause is there to leave time for other work and other scanners. So a scanner that has nothing
// else to do may try a volume that all of them are staying away from.
fn Room.early_session(self, index: Size, now: MonotonicTime) -> Session? {
  claim if result is some(next) {
    next.blurs == 0
      and @demand.waits_for(next.page)
      and (next.priority is :routine or @demand.waits_at(next.priority, next.page))
      and @may_try_early(index, next.page.volume, now)
  }

  claim every page: Page {
    if @demand.waits_for(page) and @may_try_early(index, page.volume, now) { result is not none }
  }

  scanner = @scanners[index]
  in_turn = scanner.setbacks.keys().filter(volume => @has_turn(index, volume, now))
  if in_turn.is_empty() { return none }

  all_wants = @demand.wants()
  volumes = Set.of(in_turn.filter(volume => @all_stay_away(volume, all_wants, now)))
  wants = all_wants.filter(want => volumes.has(want.page.volume))
  prove every page: Page {
    if @demand.waits_for(page) {
      @all_stay_away(page.volume, all_wants, now) == @is_unattended(page.volume, now)
    }
  }

  prove every want in wants { @may_try_early(index, want.page.volume, now) }

  // A head start still puts its pages first, but the others needn't wait once those are done.
  ahead = wants.filter(want => {
    not scanner.setbacks[want.page.volume].holds_back(want.page.position, now)
  })

  scanner.new_session(ahead, now) else scanner.new_session(wants, now)
}

// The free scanner that has been away longest goes first, or two broken ones could take turns.
fn Room.has_turn(self, index: Size, volume: Str, now: MonotonicTime) -> Bool {
  claim result == @is_next_in_turn(index, volume, now)

  scanner = @scanners[index]
  since = scanner.setbacks.get(volume)?.pause.start else return false
  @can_take(scanner, volume) and now >= since + @retry_delay and not @scanners.any(each => {
    each.session is none and each.setbacks.get(volume) is some(other) and other.pause.start < since
  })
}

fn Room.all_stay_away(self, volume: Str, wants: [Want], now: MonotonicTime) -> Bool {
  @scanners.all(scanner => {
    setback = scanner.setbacks.get(volume) else return false
    setback.pause.is_on(now)
      or wants.all(
        want => want.page.volume != volume or setback.holds_back(want.page.position, now)
      )
  })
}

// Changing volumes takes time, so more pressing work is left to a free scanner if there's one that
// can take it.
fn Room.interrupts(self, want: Want, session: Session, now: MonotonicTime) -> Bool {
  want.priority.rank() < session.priority.rank()
    and not @scanners.any(each => each.session is none and @can_use(each, want.page, now))
}

pub fn Room.end_page(edit self, index: Size, end: PageEnd, now: MonotonicTime) {
  // A page counts as scanned exactly when it has come out sharp.
  claim every page: Page {
    @demand.scanned.has(page)
      == ((old self).demand.scanned.has(page)
        or (end is :sharp and (old self).scanners[index].session?.page == page))
  }

  // Only the page that was on the scanner can become a gap, and only if it can't be scanned, has
  // come out blurred for the third time or has failed on its last chance.
  claim (old self).scanners[index].session is some(ended) and match end {
    :unscannable => @demand.has_given_up(old @demand, :unscannable, page => page == ended.page)
    :blurred if ended.blurs >= 2 =>
      @demand.has_given_up(old @demand, :blurred, page => page == ended.page)
    :failed if (old self).is_last_chance(index, ended.page) =>
      @demand.has_given_up(old @demand, :kept_failing, page => page == ended.page)
    else => identical(@demand.requests, (old @demand).requests)
  }

  // A failure counts once, against this scanner and page. Only a sharp scan shows that it works.
  claim (old self).scanners[index].session is some(ended) and every page: Page {
    earlier = (old self).scanners[index].failures.get(page)
    @scanners[index].failures.get(page) == match (end, earlier) {
      (:failed, none) if page == ended.page => Failures { count: 1, has_scanned_since: false }
      (:failed, some(so_far)) if page == ended.page => Failures {
        ..so_far,
        count: so_far.count + 1,
      }
      (:sharp, some(so_far)) => Failures { ..so_far, has_scanned_since: true }
      else => earlier
    }
  }

  // The count of blurs goes up by one with each blur, and anything else starts it again.
  claim if @scanners[index].session is some(session) and session.blurs != 0 {
    end is :blurred
      and (old self).scanners[index].session is some(ended)
      and session == Session { ..ended, blurs: ended.blurs + 1 }
  }

  // A blur that's to be redone shows nothing yet, so the scanner's setbacks stand. Any other scan
  // that doesn't fail ends the one on its volume, apart from a head start on others.
  claim if end is not :failed and (old self).scanners[index].session is some(ended) {
    if end is :blurred and ended.blurs < 2 {
      identical(@scanners[index].setbacks, (old @scanners)[index].setbacks)
    } else if @scanners[index].setbacks.get(ended.page.volume) is some(setback) {
      setback.is_giving_head_start(now)
        and not setback.holds_back(ended.page.position, now)
        and not setback.pause.is_on(@scanners[index].began)
    }
  }

  claim every volume: Text { @places.has(volume) == (old @places).has(volume) }
  claim @keeps_other_scanners(index, old self)

  session = @scanners[index].session else panic("only a page that was started can end")
  page = session.page
  @places[page.volume] = :here(now)
  @scanners[index].session = Session { ..session, blurs: 0 }
  is_redone = end is :blurred and session.blurs + 1 < max_blurs
  if end is not :failed and not is_redone { @scanners[index].recover(page, now) }
  if end is :sharp | :unscannable { _ = @failed_scans.swap_remove(page.volume) }
  match end {
    :sharp => {
      @demand.record_scan(page)
      @scanners[index].note_good_scan()
    }
    :blurred if is_redone => {
      @scanners[index].session = Session { ..session, blurs: session.blurs + 1 }
    }
    :blurred => @demand.give_up(:blurred, each => each == page)
    :unscannable => @demand.give_up(:unscannable, each => each == page)
    :failed => {
      @scanners[index].failures.get_or_insert(page, Failures {}).count += 1
      @failed_scans.increment(page.volume)
      if @is_to_blame(page, index) { @demand.give_up(:kept_failing, each => each == page) }
      @scanners[index].set_back(page, @demand.wants(), now, @retry_delay)
    }
  }
}

// The page keeps failing on a scanner that can scan others, and not only on that one.
fn Room.is_to_blame(self, page: Page, index: Size) -> Bool {
  failures = @scanners[index].failures[page]
  failures.count >= failures_for_gap
    and failures.has_scanned_since
    and (@scanners.size == 1 or @scanners.count(each => each.failures.has(page)) > 1)
}
