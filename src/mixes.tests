// Generated rooms in which each bad page and each broken scanner fails in its own way, and at its
// own speed. No page that a scanner could do may be left waiting.
//
// These find the patterns in which quick failures, hangs and blurs take turns and shut a page out.
// So the clock jumps to the end of each scan, however short, and a run lasts at most an hour. The
// even steps of breakdowns.tests would hide those patterns, and are there to cover whole days.
import ./helpers { at_hour, finish_trips, id_of, name_of, new_room, request_by }
import ./pages { PageEnd }
import ./room { Room }

table Pace | time: Duration {
  hang     | 30s
  slow     | 3s
  quick    | 1s
  at_once  | 10ms
}

data Scan { end: PageEnd, pace: Pace }

// What happens, over and over, when a bad page is tried or a broken scanner tries any page. There
// are some blurs, and then a failure.
data Fault { blurs: Blurs, failure: Pace }
type Blurs = List<Pace> where it.size <= 2

type Volume = a | b | c | d
type Few = Int where 1 <= it <= 3
type Need = routine | due | urgent

data Cited {
  volume: Volume,
  position: Few,
  need: Need,
  fault: Fault?,
  knack: Few? = none,       // The scanner with this number doesn't have the page's fault.
  is_blurry: Bool = false,  // A scan that has no fault is blurred, so the page has to end as a gap.
}

type Citations = List<Cited> where it.size <= 8
type Scanners = List<Fault?> where 1 <= it.size <= 3

data Mix { scanners: Scanners, cited: Citations, good: Pace, is_retry_long: Bool, places: Few? }

fn Cited.name(self) -> Text { "{@volume.name}{@position}" }

// Where several requests cite a page, the first says what's wrong with it.
fn Mix.page(self, name: Str) -> Cited {
  @cited.first_where(each => each.name() == name) else panic("only cited pages are scanned")
}

fn Mix.fault(self, index: Int, name: Str) -> Fault? {
  page = @page(name)
  @scanners[index] else if page.knack == index + 1 { none } else { page.fault }
}

// `earlier` is how often this scanner has scanned this page before.
fn Mix.scan(self, index: Int, name: Str, earlier: Int) -> Scan {
  fault = @fault(index, name)
    else return Scan { end: if @page(name).is_blurry { :blurred } else { :sharp }, pace: @good }
  match fault.blurs.get(earlier % (fault.blurs.size + 1)) {
    some(pace) => Scan { end: :blurred, pace }
    none => Scan { end: :failed, pace: fault.failure }
  }
}

fn Mix.can_be_done(self, name: Str) -> Bool {
  List.filled_by(@scanners.size, index => @fault(index, name)).has(none)
}

// A scanner's next step is at `until`, when it ends its scan if it's on one.
data Station { until: MonotonicTime, end: PageEnd? = none }

// Runs the scanners until no page that can be done is waited for, which mustn't take an hour.
fn Mix.run(self, check: fn(Room)) -> Room {
  start = Clock.monotonic()
  retry = if @is_retry_long { 4s } else { 1s }
  var room = new_room(@scanners.size, @places, retry: retry)
  for turn, each in @cited {
    hour = if each.need is :due { 1 + turn % 2 } else { none }
    room.open(id_of("{turn}"), request_by(hour, each.name(), turn, each.need is :urgent))
  }

  room.pass_time(at_hour(0))
  var stations = List.filled(@scanners.size, Station { until: start })
  var counts = Map<(Int, Text), Int>()
  loop {
    check(room)
    owed = room.demand.wants().map(want => name_of(want.page)).filter(name => @can_be_done(name))
    index = stations.find_min_by(station => station.until) else panic("there's a scanner")
    now = stations[index].until
    if owed.is_empty() or now > start + 1h {
      expect owed == []
      return room
    }

    if stations[index].end is some(end) { room.end_page(index, end, now) }
    finish_trips(edit room, now)
    stations[index] = Station { until: now + 1s }
    if room.start_page(index, now) is some(page) {
      scan = @scan(index, name_of(page), counts.get((index, name_of(page))) else 0)
      counts.increment((index, name_of(page)))
      stations[index] = Station { until: now + scan.pace.time, end: scan.end }
    }
  }
}

test "no mix of failures starves a page that a scanner could do" (mix: Mix) {
  _ = mix.run(_ => {})
}

// Any other good page would soon make gaps of the bad ones, so in these rooms it's just a2.
test "the only good page is done in a few tries, whichever bad ones are more pressing" (
  generated: Mix,
  beside: Fault,
  elsewhere: Fault,
  need: Need,
  turn: Few,
) {
  var mix = copy generated
  sound = turn % mix.scanners.size
  mix.scanners[sound] = none
  others = generated.cited.first_items(6).filter(each => each.name() != "a2").map(each => {
    fault = if each.is_blurry { each.fault } else { each.fault else elsewhere }
    Cited { ..each, fault, knack: none }
  })

  // The sound scanner may fail on a1 once, once more before each of the volume's other pages, and
  // once after each page that it gives up for its blurs.
  most_failures = 3 + others.count(each => each.fault is none)
  for failure in Pace.all {
    bad = Cited { volume: :a, position: 1, need: :urgent, fault: Fault { ..beside, failure } }
    mix.cited = [bad] + others
    mix.cited.insert(turn % mix.cited.size, Cited { volume: :a, position: 2, need, fault: none })
    room = mix.run(so_far => {
      failures = so_far.scanners[sound].failures.get(helpers.page("a1"))?.count else 0
      expect failures <= most_failures or so_far.demand.scanned.has(helpers.page("a2"))
    })

    expect room.demand.scanned.has(helpers.page("a2"))
  }
}
