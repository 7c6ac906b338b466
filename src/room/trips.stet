// Which volume is fetched from the stacks or sent back next, and how that trip ends.
part of room

// The trips beyond the first limit are kept for urgent requests.
const max_routine_trips = 8
pub const max_trips = 16

pub type Errand = fetch | send_back
pub data Trip { errand: Errand, volume: Text }
pub type TripEnd = done | unavailable | failed

// A trip that could be made next. Only an urgent one may go beyond `max_routine_trips`.
data Choice { trip: Trip, is_urgent: Bool }

// Chooses a trip to the stacks. The caller makes it, and then calls `end_trip`.
pub fn Room.start_trip(edit self, now: MonotonicTime) -> Trip? {
  // A volume goes back only if it's on no scanner, and nobody is waiting for any of its pages.
  claim if result is some(trip) and trip.errand is :send_back {
    (every page: Page {
      if page.volume == trip.volume { not @demand.waits_for(page) }
    })
      and every scanner in @scanners {
        if scanner.session is some(session) { session.page.volume != trip.volume }
      }
  }

  // The trip's volume is recorded as on its way, and nothing else changes.
  claim identical(@demand, old @demand) and identical(@scanners, old @scanners)
  claim every volume: Text {
    @places.get(volume)
      == if result is some(trip) and trip.volume == volume {
        if trip.errand is :fetch { :on_order(now) } else { :going_back(now) }
      } else {
        (old @places).get(volume)
      }
  }

  // A volume goes over the limit only past work that keeps failing, or if it's urgent and less
  // urgent work has a place, or if it's due and routine work has one.
  claim if result is some(trip) and not (old @places).has(trip.volume) {
    (old self).may_order(trip)
  }

  // A volume goes back early only while the shelf is full and another is waiting for a place.
  claim if result is some(trip) and (old self).is_early(trip.volume, now) {
    (old self).is_full() and (old self).has_waiting() and (old self).is_longest_unused(trip.volume)
  }

  // While a volume in the stacks is wanted urgently, one like it is ordered, unless 16 trips are
  // under way. A shelf that's full of less urgent or failing work doesn't stop that.
  spec trips = (old @places).count((_, place) => place is :on_order(_) | :going_back(_))
  claim if (old self).has_urgent_waiting() and (old self).has_urgent_room() and trips < 16 {
    result is some(trip) and @is_urgent(trip)
  }

  // Other trips stop at 8, so they can't take up all 16, unless they make room for an urgent one.
  claim if result is some(trip) and trips >= 8 and not @is_urgent(trip) {
    trip.errand is :send_back and (old self).is_full() and (old self).has_urgent_waiting()
  }

  // A volume is fetched only for a request that's waiting for it, and not ahead of a more pressing
  // one in the stacks that there's room for. A shelf that's full of routine work has room for any
  // other.
  claim if result is some(trip) and trip.errand is :fetch {
    any page: Page { page.volume == trip.volume and @demand.waits_for(page) }
  }

  claim every page: Page {
    every priority: Priority {
      if @demand.waits_at(priority, page)
          and not (old @places).has(page.volume)
          and trips < 8
          and (old self).has_room_at(priority) {
        result is some(trip) and @is_as_pressing(trip, priority)
      }
    }
  }

  under_way = @places.count((_, place) => place is :on_order(_) | :going_back(_))
  if under_way >= max_trips { return none }

  // A trip that's pausing is made only when no other is waiting for its place.
  wants = @demand.wants()
  Choice { trip, is_urgent } = try (@next_trip(wants, now, waits_out_pauses: true)
    else @next_trip(wants, now, waits_out_pauses: false))
  if under_way >= max_routine_trips and not is_urgent { return none }
  @places[trip.volume] = if trip.errand is :fetch { :on_order(now) } else { :going_back(now) }
  trip
}

// Returns the most pressing trip that can be made. With `waits_out_pauses`, that leaves out the
// volumes whose trips have failed and are still giving way to others.
fn Room.next_trip(self, wants: [Want], now: MonotonicTime, waits_out_pauses: Bool) -> Choice? {
  proved require @demand.is_listed_in(wants)
  claim if result?.trip is some(trip) {
    match trip.errand {
      :fetch => @demand.needs(trip.volume) and @places.get(trip.volume) is none | some(:unsure(_))
      :send_back => @places.has(trip.volume)
        and not @demand.needs(trip.volume)
        and not @is_on_scanner(trip.volume)
    }
  }

  claim if result?.trip is some(trip) and not @places.has(trip.volume) { @may_order(trip) }

  claim if result?.trip is some(trip) and @is_early(trip.volume, now) {
    @is_full() and @has_waiting() and @is_longest_unused(trip.volume)
  }

  claim if @has_urgent_waiting() and @has_urgent_room() {
    result is some(choice) and choice.is_urgent and @is_urgent(choice.trip)
  }

  claim if result is some(choice) and choice.is_urgent and not @is_urgent(choice.trip) {
    choice.trip.errand is :send_back and @is_full() and @has_urgent_waiting()
  }

  claim every page: Page {
    every priority: Priority {
      if @demand.waits_at(priority, page)
          and not @places.has(page.volume)
          and @has_room_at(priority) {
        result?.trip is some(trip) and @is_as_pressing(trip, priority)
      }
    }
  }

  limit = @shelf_for(wants)
  fetch = @next_fetch(wants, limit, now, waits_out_pauses)
  if fetch is some(choice) and choice.is_urgent { return choice }
  @return_for_room(limit, :urgent, now, waits_out_pauses)
    else fetch
    else @return_for_room(limit, :routine, now, waits_out_pauses)
    else @idle_return(wants, now, waits_out_pauses)
}

// Fetches the most pressing volume that the shelf admits, or that has a place and may be anywhere.
fn Room.next_fetch(
  self,
  wants: [Want],
  limit: Shelf?,
  now: MonotonicTime,
  waits_out_pauses: Bool,
) -> Choice? {
  admitted = Urgency.all.filter(urgency => limit?.admits(urgency) else true)
  to_order = wants.filter(want => {
    if @places.has(want.page.volume) { return @can_retry(want.page.volume, now, waits_out_pauses) }
    admitted.has(want.priority.urgency())
  })

  first = try demand.most_pressing(to_order)
  trip = Trip { errand: :fetch, volume: first.page.volume }
  Choice { trip, is_urgent: first.priority is :urgent }
}

// Sends back a spare volume, if one that's at least this urgent needs its place. A return that
// makes room for an urgent volume is urgent too.
fn Room.return_for_room(
  self,
  limit: Shelf?,
  urgency: Urgency,
  now: MonotonicTime,
  waits_out_pauses: Bool,
) -> Choice? {
  full = try limit
  if not full.is_short_for(urgency) { return none }
  volume = try @first_to_go(full.spares(), now, waits_out_pauses)
  Choice { trip: Trip { errand: :send_back, volume }, is_urgent: urgency is :urgent }
}

// Chooses the volume that makes room. One that may be anywhere is about to go back in any case, so
// it's ahead of the one that has been unused longest.
fn Room.first_to_go(self, spares: [Text], now: MonotonicTime, waits_out_pauses: Bool) -> Text? {
  claim if result is some(volume) { spares.has(volume) and not @is_on_scanner(volume) }
  claim if result is some(volume) and @places.get(volume) is some(:here(last_used)) {
    every other in spares {
      if @places.get(other) is some(:here(used)) and not @is_on_scanner(other) { last_used <= used }
    }
  }

  if spares.first_where(volume => @can_retry(volume, now, waits_out_pauses)) is some(volume) {
    return volume
  }

  unused = spares.filter_map(volume => @unused_for(volume, now).map(time => (volume, time)))
  unused.max_by(((_, time)) => time)?.0
}

// Sends back a volume that nobody needs, if it has reached the idle limit or may be anywhere.
fn Room.idle_return(self, wants: [Want], now: MonotonicTime, waits_out_pauses: Bool) -> Choice? {
  proved require @demand.is_listed_in(wants)
  claim if result is some(Choice { trip, is_urgent }) {
    trip.errand is :send_back
      and not is_urgent
      and @places.has(trip.volume)
      and not @demand.needs(trip.volume)
      and not @is_on_scanner(trip.volume)
      and not @is_early(trip.volume, now)
  }

  needed = demand.volumes_of(wants)
  for volume, _ in @places {
    if needed.has(volume) { continue }
    if @has_been_idle(volume, now) or @can_retry(volume, now, waits_out_pauses) {
      return Choice { trip: Trip { errand: :send_back, volume }, is_urgent: false }
    }
  }

  none
}

fn Room.can_retry(self, volume: Str, now: MonotonicTime, waits_out_pauses: Bool) -> Bool {
  if waits_out_pauses and @trip_pauses.get(volume) is some(pause) and pause.is_on(now) {
    return false
  }

  @places.get(volume) is some(:unsure(retry_at)) and now >= retry_at
}

fn Room.has_been_idle(self, volume: Str, now: MonotonicTime) -> Bool {
  @unused_for(volume, now) is some(time) and time >= @idle_limit
}

// Returns none unless the volume is in the room and on no scanner.
fn Room.unused_for(self, volume: Str, now: MonotonicTime) -> Duration? {
  some(:here(last_used)) = @places.get(volume) else return none
  if @is_on_scanner(volume) { none } else { now - last_used }
}

pub fn Room.end_trip(edit self, volume: Str, end: TripEnd, now: MonotonicTime) {
  // A trip makes gaps only if the stacks can't supply its volume, and only in that volume.
  claim if (old @places).get(volume) is some(:on_order(_)) and end is :unavailable {
    @demand.has_given_up(old @demand, :unavailable, page => page.volume == volume)
  } else {
    identical(@demand, old @demand)
  }

  // A volume is forgotten only when it's known to be in the stacks, and is here only once it's
  // come.
  claim match ((old @places).get(volume), end) {
    (some(:on_order(_)), :done) => @places.get(volume) is some(:here(_))
    (some(:on_order(_)), :unavailable) | (some(:going_back(_)), :done) => not @places.has(volume)
    else => @places.get(volume) is some(:unsure(_))
  }

  claim every other: Text {
    other == volume or @places.get(other) == (old @places).get(other)
  }

  // A trip that doesn't fail puts its volume's earlier failures behind it.
  claim @trip_pauses.has(volume) == (@places.get(volume) is some(:unsure(_)))

  _ = @failed_scans.swap_remove(volume)
  earlier = @trip_pauses.swap_remove(volume)
  match (@places.get(volume), end) {
    (some(:on_order(_)), :done) => @places[volume] = :here(now)
    (some(:on_order(_)), :unavailable) => {
      _ = @places.swap_remove(volume)
      @demand.give_up(:unavailable, page => page.volume == volume)
    }
    (some(:going_back(_)), :done) => _ = @places.swap_remove(volume)
    (some(:on_order(since) | :going_back(since)), _) => {
      @trip_pauses[volume] = Pause.after(earlier, since, now, @retry_delay)
      @places[volume] = :unsure(now + @retry_delay)
    }
    else => panic("only a trip that's under way can end")
  }
}
