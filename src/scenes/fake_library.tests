// The scanners and the stacks, for tests that run the real main. They check the rules as they go.
import tasks
import unix
import server/scenarios { process_with_pid }

pub const catalog_text = """
  \{"volumes": [
    \{"id": "a", "title": "Acts", "runs": [\{"pages": "1-50", "at": 11}]},
    \{"id": "b", "title": "Bills", "runs": [\{"pages": "1-50", "at": 11}]},
    \{"id": "c", "title": "Codes", "runs": [\{"pages": "1-50", "at": 11}]},
    \{"id": "d", "title": "Digests", "runs": [
      \{"pages": "1-2", "at": 11},
      \{"pages": "3-4", "missing": "torn out"},
      \{"pages": "5", "at": 15}
    ]}
  ]}
  """

pub const scan_time = 10s
pub const trip_time = 30s

// The stacks program fails with this code after it has moved the volume.
pub const late_failure: u8 = 2

// In place of this code, the scanner program hangs until it's killed.
pub const hang: u8 = 9

// A scan is named for its volume and its printed number, as in "a7", and that's also its image.
pub data Equipment {
  // The exit codes to give in turn for a scan, for "fetch a" or for "return a". After them, it's 0.
  // Those for "a7 on 2" are for that scanner alone.
  codes: Map<Text, List<u8>> = Map(),
  times: Map<Text, Duration> = Map(),  // For the scans that don't take `scan_time`.
  history: List<Text> = [],
  sharp: List<Text> = [],
  volumes_out: Set<Text> = Set(),
  scanning: List<UnderWay> = [],
  timeline: List<Event> = [],
}

// A call begins, or ends with `code`. A trip has no scanner.
pub data Event { at: Moment, call: Text, volume: Text, scanner: Int?, code: u8? = none }

pub data UnderWay { scanner: Int, volume: Text, pid: Int }

pub shared port Library = Equipment {
  answer,
  set_time,
  time_for,
  begin_scan,
  end_scan,
  end_trip,
  under_way,
  forget,
  scans,
  good_scans,
  trips,
  out,
  note,
  events,
}

fn Equipment.answer(edit self, call: Str, take codes: List<u8>) { @codes[call] = codes }
fn Equipment.set_time(edit self, name: Str, time: Duration) { @times[name] = time }
fn Equipment.time_for(self, name: Str) -> Duration { @times.get(name) else scan_time }

fn Equipment.next_code(edit self, call: Str) -> u8 {
  edit codes = @codes.get(call) else return 0
  if codes.is_empty() { 0 } else { codes.remove(0) }
}

fn Equipment.begin_scan(edit self, scan: UnderWay) {
  expect @volumes_out.has(scan.volume)
  expect @scanning.all(other => other.scanner != scan.scanner and other.volume != scan.volume)
  @scanning.push(scan)
}

fn Equipment.end_scan(edit self, scan: UnderWay, name: Str) -> u8 {
  @forget(scan)
  @history.push(name)
  own = "{name} on {scan.scanner}"
  code = @next_code(if @codes.has(own) { own } else { name })
  if code == 0 { @sharp.push(name) }
  code
}

fn Equipment.end_trip(edit self, errand: Str, volume: Str) -> u8 {
  expect @scanning.all(scan => scan.volume != volume)
  call = "{errand} {volume}"
  @history.push(call)
  code = @next_code(call)
  if code == 0 or code == late_failure {
    _ = if errand == "fetch" { @volumes_out.add(volume) } else { @volumes_out.swap_remove(volume) }
  }

  code
}

fn Equipment.note(edit self, take event: Event) { @timeline.push(event) }
fn Equipment.events(self) -> List<Event> { @timeline }
fn Equipment.forget(edit self, scan: UnderWay) { @scanning.retain(other => other != scan) }
fn Equipment.under_way(self) -> List<UnderWay> { @scanning }
fn Equipment.scans(self) -> List<Text> { @history.filter(call => not call.contains(" ")) }
fn Equipment.good_scans(self) -> List<Text> { @sharp }
fn Equipment.trips(self) -> List<Text> { @history.filter(call => call.contains(" ")) }
fn Equipment.out(self) -> List<Text> { @volumes_out.keys().sorted() }

// Each fetch that took a place, with how many were then taken. A volume takes one from when it's
// ordered until the stacks say that it's back, or that they can't supply it.
pub fn places_taken(events: [Event]) -> List<(Event, Int)> {
  var taken = Set<Text>(), fetches = List<(Event, Int)>()
  for event in events {
    match (event.call.cut(' ').0, event.code) {
      ("fetch", none) => if taken.add(event.volume) { fetches.push((event, taken.size)) }
      ("fetch", some(3)) | ("return", some(0)) => _ = taken.swap_remove(event.volume)
      else => {}
    }
  }

  fetches
}

pub fn play(program: Str) -> u8 {
  // A program that's killed never reports the end of its scan.
  for scan in Library.under_way() {
    if process_with_pid(scan.pid).exit_code() is not none { Library.forget(scan) }
  }

  arguments = Env.args().map(argument => argument.bytes.utf8_lossy())
  match (program, arguments[..]) {
    ("scanner", [number, volume, position]) => {
      scanner = number.to_int() else panic("a scanner has a number")
      name = "{volume}{(position.to_int() else panic("a position is a number")) - 10}"
      scan = UnderWay { scanner, volume, pid: Process.pid() }
      Library.begin_scan(scan)
      time = Library.time_for(name)
      code = take_time(time, name, volume, scanner, () => Library.end_scan(scan, name))
      if code == hang { _ = tasks.sleep(forever) }
      Console.print(if code == 0 { name } else { "a smear" })
      code
    }
    ("stacks", [errand, volume]) => take_time(
      trip_time,
      "{errand} {volume}",
      volume,
      none,
      () => Library.end_trip(errand, volume),
    )
    else => panic("the worker ran something unexpected")
  }
}

fn take_time(time: Duration, call: Str, volume: Str, scanner: Int?, end: fn() -> u8) -> u8 {
  begun = Event { at: Clock.now(), call, volume, scanner }
  Library.note(begun)
  _ = tasks.sleep(time)
  code = end()
  Library.note(Event { ..begun, at: Clock.now(), code })
  code
}
