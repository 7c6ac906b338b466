// Generated rooms in which some things never stop failing. Whatever can be done still has to be.
//
// These are about long stretches: outages, endless routine work and trips that hang. So they run
// for days, in even steps, and a scan that's going to fail just fails. mixes.tests looks closely at
// how failures interleave, which needs a finer clock and more to be said of each cited page.
import ./demand { Request }
import ./helpers { at_hour, finish_trips, id_of, new_room, request_by, request_for }
import ./pages { Item, Page, PageEnd }
import ./room { Room }

// A volume by its number, where 0 is a.
type Volume = Int where 0 <= it <= 7
type Position = Int where 1 <= it <= 4

// The time of day stays at hour 0, so a request that has an hour is due, and its time never comes.
type Hour = Int where 1 <= it <= 3

data Cited {
  volume: Volume,
  position: Position,
  is_urgent: Bool,
  is_awkward: Bool,
  hour: Hour? = none,
}

type Citations = List<Cited> where it.size <= 10
type Volumes = List<Volume> where it.size <= 8

// A failure comes as quickly as a page does, or when the time limit runs out.
table Condition | is_broken: Bool | failure_time: Duration {
  sound         | false           | 10s
  slow          | false           | 5m
  jammed        | true            | 10s
  unreachable   | true            | 5m
}

type Conditions = List<Condition> where 1 <= it.size <= 4

type Places = Int where 1 <= it <= 3

type Outage = Int where 0 <= it <= 12

// Every scanner fails on the awkward volumes and pages, and a broken one fails on everything. The
// first `outage` scans fail too, whatever they're of.
data Breakdown { scanners: Conditions, awkward: Volumes, outage: Outage, cited: Citations }

data UnderWay { until: MonotonicTime, end: PageEnd }

const page_time = 10s

fn Cited.page(self) -> Page {
  Page { volume: "abcdefgh"[@volume..@volume + 1], position: @position }
}

fn Breakdown.is_awkward(self, page: Page) -> Bool {
  @cited.any(each => each.page() == page and (each.is_awkward or @awkward.has(each.volume)))
}

fn Breakdown.scannable(self) -> List<Cited> {
  if @scanners.all(scanner => scanner.is_broken) { return [] }
  @cited.filter(each => not @is_awkward(each.page()))
}

fn Breakdown.begin(self, index: Int, page: Page, number: Int, now: MonotonicTime) -> UnderWay {
  scanner = @scanners[index]
  if scanner.is_broken or @is_awkward(page) or number <= @outage {
    return UnderWay { until: now + scanner.failure_time, end: :failed }
  }

  UnderWay { until: now + page_time, end: :sharp }
}

// Runs the scanners until `is_over`, or for two days. If the room is busy, the volume z always has
// another routine page to scan. Any scan at the `blurry` position that doesn't fail is blurred.
fn Breakdown.run(
  self,
  is_busy: Bool,
  blurry: Position? = none,
  places: Places? = none,
  is_over: fn(Room, MonotonicTime) -> Bool,
) -> Room {
  var now = Clock.monotonic()
  var room = new_room(@scanners.size, places), backlog = 0, begun = 0
  var scans = List<UnderWay?>.filled(@scanners.size, none)
  for turn, each in @cited {
    name = helpers.name_of(each.page())
    room.open(id_of("{turn}"), request_by(each.hour, name, turn, each.is_urgent))
  }

  room.pass_time(at_hour(0))
  for _ in 0..48 * 360 {
    if is_over(room, now) { break }
    if is_busy and (backlog == 0 or room.demand.scanned.has(helpers.page("z{backlog}"))) {
      backlog += 1
      room.open(id_of("busy"), request_for("z{backlog} z{backlog + 1}", @cited.size))
    }

    finish_trips(edit room, now)
    for index, edit scan in scans {
      if scan is some(under_way) {
        if now < under_way.until { continue }
        room.end_page(index, under_way.end, now)
      }

      scan = room.start_page(index, now).map(page => {
        begun += 1
        next = @begin(index, page, begun, now)
        if next.end is :sharp and blurry == page.position {
          UnderWay { until: now + 1m, end: :blurred }
        } else {
          next
        }
      })
    }

    now += page_time
  }

  room
}

// Returns the pages of `owed` that are never scanned.
fn Breakdown.unscanned(
  self,
  owed: [Page],
  is_busy: Bool,
  blurry: Position? = none,
  places: Places? = none,
) -> List<Page> {
  room =
    @run(is_busy, blurry, places, (so_far, _) => owed.all(page => so_far.demand.scanned.has(page)))
  owed.filter(page => not room.demand.scanned.has(page))
}

test "every page that can be scanned is, whatever keeps failing" (breakdown: Breakdown) {
  owed = breakdown.scannable().map(each => each.page())
  expect breakdown.unscanned(owed, is_busy: false) == []
}

test "an urgent page that can be scanned doesn't wait for the routine work to run out" (
  breakdown: Breakdown,
) {
  owed = breakdown.scannable().filter(each => each.is_urgent).map(each => each.page())
  expect breakdown.unscanned(owed, is_busy: true) == []
}

test "on a small shelf, every page that can be scanned still is" (
  breakdown: Breakdown,
  places: Places,
) {
  owed = breakdown.scannable().map(each => each.page())
  expect breakdown.unscanned(owed, is_busy: false, places: places) == []
}

test "on a small shelf, an urgent page still doesn't wait for the routine work to run out" (
  breakdown: Breakdown,
  places: Places,
) {
  owed = breakdown.scannable().filter(each => each.is_urgent).map(each => each.page())
  expect breakdown.unscanned(owed, is_busy: true, places: places) == []
}

test "broken scanners don't lift the limit while one scanner can do the work" (
  generated: Breakdown,
  places: Places,
  sound: Position,
  is_due: Bool,
) {
  // Due work may go past routine work, so a room has just one of those.
  cited = generated.cited.map(each => {
    hour: Hour? = if is_due { each.hour else 1 } else { none }
    Cited { ..each, is_urgent: false, is_awkward: false, hour }
  })

  var breakdown = Breakdown { ..generated, awkward: [], outage: 0, cited }
  breakdown.scanners[sound % breakdown.scanners.size] = :sound
  _ = breakdown.run(is_busy: false, places: places, (room, _) => {
    expect room.places.size <= places
    room.demand.wants().is_empty()
  })
}

test "a due page that can be scanned doesn't wait for the routine work to run out" (
  breakdown: Breakdown,
) {
  owed = breakdown.scannable().filter(each => each.hour is not none).map(each => each.page())
  expect breakdown.unscanned(owed, is_busy: true) == []
}

test "pressing work that keeps failing can't keep a scanner on pages that always blur" (
  generated: Breakdown,
  blurry: Position,
  is_alone: Bool,
  is_urgent: Bool,
) {
  // Other good scans would soon make a gap of this page, so half of the rooms have no others.
  failing = Cited { volume: 0, position: 1, is_urgent, is_awkward: true, hour: 1 }
  behind =
    [2, 3, 4].map(position => Cited { volume: 0, position, is_urgent: false, is_awkward: false })
  others = generated.cited.first_items(if is_alone { 0 } else { 6 })
  cited = [failing] + behind + others
  breakdown = Breakdown { ..generated, cited }
  owed = breakdown.scannable().filter(each => each.position != blurry).map(each => each.page())
  expect breakdown.unscanned(owed, is_busy: false, blurry) == []
}

// What each office can be given by now.
fn Breakdown.answers(self, room: Room) -> List<Text> {
  List.filled_by(@cited.size, turn => helpers.summary(room.ready(id_of("{turn}"))))
}

test "while a scanner has good work, every urgent page is either scanned or explained" (
  generated: Breakdown,
) {
  cited = generated.cited.map(each => Cited { ..each, is_urgent: true })
  var breakdown = Breakdown { ..generated, cited }
  if breakdown.scanners.all(scanner => scanner.is_broken) { breakdown.scanners[0] = :sound }
  room = breakdown.run(is_busy: true, (so_far, _) => not breakdown.answers(so_far).has(""))
  expect breakdown.answers(room) == cited.map(each => {
    name = helpers.name_of(each.page())
    if breakdown.is_awkward(each.page()) { "({name})" } else { name }
  })
}

test "scanners that produce nothing make no gaps" (generated: Breakdown) {
  breakdown = Breakdown { ..generated, scanners: generated.scanners.map(_ => Condition.jammed) }
  end = Clock.monotonic() + 2h
  room = breakdown.run(is_busy: true, (_, now) => now > end)
  expect breakdown.answers(room).all(answer => answer == "")
}

test "the scanners never all stand idle for over a minute while a page is wanted" (
  breakdown: Breakdown,
) {
  end = Clock.monotonic() + 2h
  var idle = 0s
  _ = breakdown.run(is_busy: false, (room, now) => {
    idle = if room.scanners.all(scanner => scanner.session is none) { idle + page_time } else { 0s }
    expect idle <= 1m
    now > end or room.demand.wants().is_empty()
  })
}

// Every scanner has failed on every page for hours. Then one is mended, and the rest stay broken.
data Repair {
  scanners: Conditions,
  mended: Position,
  hours: Hours,
  minutes: Minutes,
  pages: Position,
}

type Hours = Int where 2 <= it <= 8
type Minutes = Int where 0 <= it <= 59

test "after an outage, a mended scanner waits for at most one hang of each of the others" (
  repair: Repair,
) {
  var now = Clock.monotonic()
  var room = new_room(repair.scanners.size)
  for position in 1..=repair.pages { room.open(id_of("{position}"), request_for("a{position}")) }
  finish_trips(edit room, now)

  mended = repair.mended % repair.scanners.size
  mended_at = now + 1h * repair.hours + 1m * repair.minutes
  var have_hung = Set<Int>(), idle = 0s
  loop {
    // They ask in order, and there's one volume, so just one of them can be given a page.
    var given: Int? = none
    for index in 0..repair.scanners.size {
      if room.start_page(index, now) is not none { given = index }
    }

    index = given else {
      now += page_time
      idle += page_time
      expect idle <= 1m
      continue
    }

    idle = 0s
    time = repair.scanners[index].failure_time
    if now >= mended_at and index == mended { return }
    if now >= mended_at and time > 1m { expect have_hung.add(index) }
    now += time
    room.end_page(index, :failed, now)
  }
}

test "a head start isn't always lost to another volume that hangs" {
  cited = [
    Cited { volume: 1, position: 1, is_urgent: false, is_awkward: false },
    Cited { volume: 0, position: 1, is_urgent: true, is_awkward: true },
    Cited { volume: 0, position: 2, is_urgent: true, is_awkward: false },
    Cited { volume: 2, position: 1, is_urgent: false, is_awkward: true },
    Cited { volume: 0, position: 3, is_urgent: false, is_awkward: false },
  ]
  breakdown = Breakdown { scanners: [:slow], awkward: [], outage: each(0..8), cited }
  expect breakdown.unscanned([helpers.page("a3")], is_busy: false) == []
}

// How the stacks deal with a volume, every time or only at first.
table Service | time: Duration | failures: Int {
  prompt      | 10m            | 0
  late        | 2h             | 3
  refuses     | 10m            | 1_000_000
  hangs       | 2h             | 1_000_000
}

// Several volumes that are treated alike. Either they're wanted, or they're left out and idle.
data Batch { size: BatchSize, service: Service, need: Need }
type BatchSize = Int where 1 <= it <= 12
type Need = urgent | due | routine | idle
type Batches = List<Batch> where it.size <= 4

// Returns the volumes whose trips could succeed, and never do.
fn unmade_trips(batches: Batches, shelf_size: BatchSize?) -> List<Text> {
  var services = Map<Text, Service>(), left_out = List<Text>(), requests = List<(Text, Need)>()
  for batch in batches {
    for _ in 0..batch.size {
      volume = "{services.size}"
      services[volume] = batch.service
      if batch.need is :idle { left_out.push(volume) } else { requests.push((volume, batch.need)) }
    }
  }

  var now = Clock.monotonic()
  var room = new_room(shelf_size: shelf_size, left_out: left_out)
  for turn, (volume, need) in requests {
    items = [Item { citation: volume, source: :page(Page { volume, position: 1 }) }]
    hour = if need is :due { 1 + turn % 3 } else { none }
    room.open(id_of(volume), Request { ..request_by(hour, "", turn, need is :urgent), items })
  }

  room.pass_time(at_hour(0))
  var owed = Set.of(services.keys().filter(volume => services[volume] is :prompt | :late))
  var ends_at = Map<Text, MonotonicTime>(), tries = Map<Text, Int>()
  deadline = now + 24h * 60
  while not owed.is_empty() and now < deadline {
    while room.start_trip(now) is some(trip) {
      ends_at[trip.volume] = now + services[trip.volume].time
      tries.increment(trip.volume)
    }

    now += 10m
    for volume in ends_at.keys().filter(each => ends_at[each] <= now) {
      is_done = tries[volume] > services[volume].failures
      room.end_trip(volume, if is_done { :done } else { :failed }, now)
      _ = ends_at.swap_remove(volume)
      if is_done { _ = owed.swap_remove(volume) }

      // Nothing is scanned here, so this is how a volume comes to give up its place.
      if is_done and shelf_size is not none { room.close(id_of(volume)) }
    }
  }

  owed.keys()
}

test "every trip that can succeed is made, whichever others keep failing" (batches: Batches) {
  expect unmade_trips(batches, none) == []
}

test "trips that keep failing can't keep the shelf from those that can succeed" (
  batches: Batches,
  shelf_size: BatchSize,
) {
  expect unmade_trips(batches, shelf_size) == []
}
