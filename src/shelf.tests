// Generated histories of a small shelf, compared with a plain reading of its rules. No work fails
// here, and no volume reaches the idle limit, so every return is an early one.
import ./helpers { at_hour, id_of, new_room, request_by }
import ./room { Room }

type Volume = a | b | c | d | e | f
type Few = Int where 1 <= it <= 4

type Step =
  | ask(Volume)
  | ask_by(Volume, hour: Few)
  | ask_urgently(Volume)
  | cancel(Volume)
  | end_trip(which: Few)
  | cannot_supply(which: Few)
  | end_trips
  | scan

type Steps = List<Step> where it.size <= 40

type Whereabouts = coming | here(last_used: MonotonicTime) | leaving

// A need is the hour that a request is due at, or else one of these. A lower one goes first.
const urgent = 0
const routine = 99

// Each wanted volume has one request, for a page that has never been scanned.
data Trial {
  room: Room,
  size: Int,
  now: MonotonicTime,
  turn: Int = 0,
  needs: Map<Text, Int> = Map(),  // For each wanted volume, oldest first.
  out: Map<Text, Whereabouts> = Map(),
}

fn Trial.new(size: Few) -> Trial {
  Trial { room: new_room(shelf_size: size, keep: 1h), size, now: Clock.monotonic() }
}

// The volumes that are waiting for places, in their order.
fn Trial.waiting(self) -> List<Text> {
  @needs.keys().filter(each => not @out.has(each)).sorted_by(each => @needs[each])
}

fn Trial.is_short(self) -> Bool {
  free = @size - @out.size + @out.count((_, state) => state is :leaving)
  not @waiting().is_empty() and @waiting().size > free
}

// When each volume that's in the room, and that nobody needs, was last used.
fn Trial.unneeded(self) -> List<MonotonicTime> {
  @out.filter_map((volume, state) => {
    if state is :here(last_used) and not @needs.has(volume) { last_used } else { none }
  })
}

// It would be fetched but for the volumes that it needn't wait for, and returns can't make room for
// all of the others. An urgent one needn't wait for due or routine work, and a due one for routine.
fn Trial.may_go_over(self, volume: Str) -> Bool {
  if @needs[volume] == routine { return false }
  lesser = if @needs[volume] == urgent { urgent + 1 } else { routine }
  needed = @out.keys().filter(each => @out[each] is not :leaving and @needs.has(each))
  ahead = @waiting().find(volume) else panic("it's waiting")
  @out.size - needed.count(each => @needs[each] >= lesser) + ahead < @size
    and needed.size + @waiting().count(each => @needs[each] < lesser) > @size
}

// Volumes come in their order, so the first goes over the limit if one behind it may.
fn Trial.has_fetch(self) -> Bool {
  @waiting().any(each => @out.size < @size or @may_go_over(each))
}

fn Trial.check_trips(edit self) {
  while @room.start_trip(@now) is some(trip) {
    if trip.errand is :fetch {
      expect @has_fetch() and @waiting().first() == trip.volume
      @out[trip.volume] = :coming
    } else {
      expect @is_short() and not @needs.has(trip.volume)
      expect @out[trip.volume] is :here(last_used) and last_used == @unneeded().min()
      @out[trip.volume] = :leaving
    }
  }

  expect not @has_fetch()
  expect not @is_short() or @unneeded().is_empty()
}

fn Trial.close(edit self, volume: Str) {
  @room.close(id_of(volume))
  @needs.retain((each, _) => each != volume)
}

fn Trial.ask(edit self, volume: Str, need: Int) {
  @close(volume)
  hour = if urgent < need < routine { need } else { none }
  @room.open(id_of(volume), request_by(hour, "{volume}{@turn}", @turn, need == urgent))
  @room.pass_time(at_hour(0))
  @needs[volume] = need
}

fn Trial.under_way(self) -> List<Text> { @out.keys().filter(each => @out[each] is not :here(_)) }

fn Trial.end_trip(edit self, volume: Str, can_supply: Bool = true) {
  is_coming = @out[volume] is :coming
  @room.end_trip(volume, if is_coming and not can_supply { :unavailable } else { :done }, @now)
  if is_coming and can_supply { @out[volume] = :here(@now) } else { _ = @out.swap_remove(volume) }
  if is_coming and not can_supply { @close(volume) }
}

fn Trial.take_step(edit self, step: Step) {
  @turn += 1
  @now += 1s
  match step {
    :ask(volume) => @ask(volume.name, routine)
    :ask_by(volume, hour) => @ask(volume.name, hour)
    :ask_urgently(volume) => @ask(volume.name, urgent)
    :cancel(volume) => @close(volume.name)
    :end_trip(which) | :cannot_supply(which) => {
      trips = @under_way()
      if not trips.is_empty() { @end_trip(trips[which % trips.size], step is :end_trip(_)) }
    }
    :end_trips => for volume in @under_way() { @end_trip(volume) }
    :scan => while @room.start_page(0, @now) is some(page) {
      @now += 1s
      @room.end_page(0, :sharp, @now)
      @out[page.volume] = :here(@now)
      @close(page.volume)
    }
  }
}

test "volumes are fetched and sent back just as the shelf's rules say" (size: Few, steps: Steps) {
  var trial = Trial.new(size)
  for step in steps {
    trial.take_step(step)
    trial.check_trips()
  }
}

test "due work at most doubles the volumes that are out, and urgent work adds as many again" (
  size: Few,
  steps: Steps,
) {
  var trial = Trial.new(size), kinds = 2
  for step in steps {
    // README.md gives no bound once less pressing work needs a volume that's out.
    if step is :ask(volume) | :ask_by(volume, _) and trial.out.has(volume.name) { continue }
    if step is :ask_urgently(_) { kinds = 3 }
    trial.take_step(step)
    trial.check_trips()
    expect trial.room.places.size <= kinds * size
  }
}
