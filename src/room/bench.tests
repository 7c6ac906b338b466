// What the room's tests share. A page is named as in "a7", for its volume and its position.
import ../helpers {
  at_hour, finish_trips, id_of, name_of, new_room, request_by, request_for, summary,
}
import ../pages { PageEnd }
import ../room { Room, TripEnd }
import ../shelf { ShelfSize }

// A room with a clock that the test moves.
pub data Bench { room: Room, now: MonotonicTime, turn: Int = 0 }

pub fn Bench.new(
  scanners: Size = 1,
  left_out: [Text] = [],
  retry: Duration = 1m,
  shelf_size: ShelfSize? = none,
) -> Bench {
  Bench {
    room: new_room(scanners, shelf_size, retry: retry, left_out: left_out),
    now: Clock.monotonic(),
  }
}

pub fn Bench.ask(edit self, office: Str, names: Str, is_urgent: Bool = false) {
  @turn += 1
  @room.open(id_of(office), request_for(names, @turn, is_urgent))
}

// The time of day is 10:00, so a request is due if it's needed by 14:00.
pub fn Bench.ask_by(edit self, hour: Int, office: Str, names: Str, is_urgent: Bool = false) {
  @turn += 1
  @room.open(id_of(office), request_by(hour, names, @turn, is_urgent))
  @room.pass_time(at_hour(10))
}

pub fn Bench.ready_for(self, office: Str) -> Text { summary(@room.ready(id_of(office))) }

// Starts every trip that can be made, and lists them as in "fetch a, send_back b".
pub fn Bench.start_trips(edit self) -> Text {
  var started = List<Text>()
  while @room.start_trip(@now) is some(trip) { started.push("{trip.errand.name} {trip.volume}") }
  started.join(", ")
}

pub fn Bench.end_trip(edit self, volume: Str, end: TripEnd = :done) {
  @room.end_trip(volume, end, @now)
}

pub fn Bench.fetch_all(edit self) { finish_trips(edit @room, @now) }

pub fn Bench.start_page(edit self, scanner: Size = 0) -> Text {
  @room.start_page(scanner, @now).map(page => name_of(page)) else "nothing"
}

pub fn Bench.end_page(edit self, scanner: Size = 0, end: PageEnd = :sharp) {
  @room.end_page(scanner, end, @now)
}

// Runs the first scanner until it has nothing to do, and lists the pages that it scanned.
pub fn Bench.scan_all(edit self) -> Text {
  var scanned = List<Text>()
  loop {
    name = @start_page()
    if name == "nothing" { return scanned.join(" ") }
    scanned.push(name)
    @end_page()
  }
}

// Waits out the scanner's pause, and then has it fail on this page.
pub fn Bench.fail_on(edit self, name: Str, scanner: Size = 0) {
  @now += 2m
  expect @start_page(scanner) == name
  @end_page(scanner, :failed)
}

// Gives the scanner a page of another volume.
pub fn Bench.scan_another(edit self, name: Str, scanner: Size = 0, end: PageEnd = :sharp) {
  @ask("clerk", name, is_urgent: true)
  @fetch_all()
  expect @start_page(scanner) == name
  @end_page(scanner, end)
}

// The scanner hangs on each page that it's given, unless that's `good`. Returns whether it was.
pub fn Bench.hang_unless(edit self, good: Str, scanner: Size = 0) -> Bool {
  name = @start_page(scanner)
  if name == good { return true }
  @now += 5m
  if name != "nothing" { @end_page(scanner, :failed) }
  false
}

// Each scanner in turn hangs on the page for an hour, twice, and so stays away for an hour.
pub fn Bench.hang_twice(edit self, name: Str) {
  for _ in 0..2 {
    @now += 1m
    for scanner in 0..@room.scanners.size {
      expect @start_page(scanner) == name
      @now += 1h
      @end_page(scanner, :failed)
    }
  }
}
