// Generated histories of a small shelf, compared with a plain reading of its rules. No work fails
// here, and no volume reaches the idle limit, so every return is an early one.
import ./helpers { id_of, request_for }
import ./room { Room }

type Volume = a | b | c | d | e | f
type Few = Int where 1 <= it <= 4

type Step =
  | ask(Volume)
  | ask_urgently(Volume)
  | cancel(Volume)
  | end_trip(which: Few)
  | cannot_supply(which: Few)
  | end_trips
  | scan

type Steps = List<Step> where it.size <= 40

type Whereabouts = coming | here(last_used: MonotonicTime) | leaving

// Each wanted volume has one request, for a page that has never been scanned.
data Trial {
  room: Room,
  size: Int,
  now: MonotonicTime,
  turn: Int = 0,
  is_urgent: Map<Text, Bool> = Map(),  // For each wanted volume, oldest first.
  out: Map<Text, Whereabouts> = Map(),
}

// The volumes that are waiting for places, in their order.
fn Trial.waiting(self) -> List<Text> {
  @is_urgent.keys().filter(each => not @out.has(each)).sorted_by(each => not @is_urgent[each])
}

fn Trial.is_short(self) -> Bool {
  free = @size - @out.size + @out.count((_, state) => state is :leaving)
  not @waiting().is_empty() and @waiting().size > free
}

// When each volume that's in the room, and that nobody needs, was last used.
fn Trial.unneeded(self) -> List<MonotonicTime> {
  @out.filter_map((volume, state) => {
    if state is :here(last_used) and not @is_urgent.has(volume) { last_used } else { none }
  })
}

// An urgent volume would have a place but for the routine work, and returns can't make room.
fn Trial.may_go_over(self, volume: Str) -> Bool {
  needed = @out.keys().filter(each => @out[each] is not :leaving and @is_urgent.has(each))
  @is_urgent[volume]
    and @out.size - needed.count(each => not @is_urgent[each]) < @size
    and needed.size + @waiting().count(each => @is_urgent[each]) > @size
}

fn Trial.check_trips(edit self) {
  while @room.start_trip(@now) is some(trip) {
    if trip.errand is :fetch {
      expect @waiting().first() == trip.volume
      expect @out.size < @size or @may_go_over(trip.volume)
      @out[trip.volume] = :coming
    } else {
      expect @is_short() and not @is_urgent.has(trip.volume)
      expect @out[trip.volume] is :here(last_used) and last_used == @unneeded().min()
      @out[trip.volume] = :leaving
    }
  }

  next = @waiting().first() else return
  expect @out.size >= @size and not @may_go_over(next)
  expect not @is_short() or @unneeded().is_empty()
}

fn Trial.close(edit self, volume: Str) {
  @room.close(id_of(volume))
  @is_urgent.retain((each, _) => each != volume)
}

fn Trial.ask(edit self, volume: Str, is_urgent: Bool) {
  @close(volume)
  @room.open(id_of(volume), request_for("{volume}{@turn}", @turn, is_urgent))
  @is_urgent[volume] = is_urgent
}

fn Trial.under_way(self) -> List<Text> { @out.keys().filter(each => @out[each] is not :here(_)) }

fn Trial.end_trip(edit self, volume: Str, can_supply: Bool = true) {
  is_coming = @out[volume] is :coming
  @room.end_trip(volume, if is_coming and not can_supply { :unavailable } else { :done }, @now)
  if is_coming and can_supply { @out[volume] = :here(@now) } else { _ = @out.swap_remove(volume) }
  if is_coming and not can_supply { @close(volume) }
}

fn Trial.take_step(edit self, step: Step) {
  @turn += 1
  @now += 1s
  match step {
    :ask(volume) | :ask_urgently(volume) => @ask(volume.name, step is :ask_urgently(_))
    :cancel(volume) => @close(volume.name)
    :end_trip(which) | :cannot_supply(which) => {
      trips = @under_way()
      if not trips.is_empty() { @end_trip(trips[which % trips.size], step is :end_trip(_)) }
    }
    :end_trips => for volume in @under_way() { @end_trip(volume) }
    :scan => while @room.start_page(0, @now) is some(page) {
      @now += 1s
      @room.end_page(0, :sharp, @now)
      @out[page.volume] = :here(@now)
      @close(page.volume)
    }
  }
}

test "volumes are fetched and sent back just as the shelf's rules say" (size: Few, steps: Steps) {
  now = Clock.monotonic()
  var trial = Trial { room: Room.new(1, 1h, 1m, 4h, Set(), [], now, size), size, now }
  for step in steps {
    trial.take_step(step)
    trial.check_trips()
  }
}
