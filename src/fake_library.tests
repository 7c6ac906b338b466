// The scanners and the stacks, for tests that run the real main. They check the rules as they go.
import tasks

pub const catalog_text = """
  \{"volumes": [
    \{"id": "a", "title": "Acts", "runs": [\{"pages": "1-50", "at": 11}]},
    \{"id": "b", "title": "Bills", "runs": [\{"pages": "1-50", "at": 11}]},
    \{"id": "c", "title": "Codes", "runs": [\{"pages": "1-50", "at": 11}]}
  ]}
  """

pub const scan_time = 10s
pub const trip_time = 30s

// A scan is named for its volume and its printed number, as in "a7", and that's also its image.
pub data Equipment {
  // The exit codes to give in turn for a scan, for "fetch a" or for "return a". After them, it's 0.
  codes: Map<Text, List<u8>> = Map(),
  history: List<Text> = [],
  volumes_out: Set<Text> = Set(),
  scanning: Map<Int, Text> = Map(),
}

pub shared port Library = Equipment {
  answer,
  begin_scan,
  end_scan,
  end_trip,
  forget_scans_under_way,
  scans,
  trips,
  out,
}

fn Equipment.answer(edit self, call: Str, take codes: List<u8>) { @codes[call] = codes }

fn Equipment.next_code(edit self, call: Str) -> u8 {
  @history.push(call)
  edit codes = @codes.get(call) else return 0
  if codes.is_empty() { 0 } else { codes.remove(0) }
}

fn Equipment.begin_scan(edit self, scanner: Int, volume: Str) {
  expect @volumes_out.has(volume)
  expect not @scanning.has(scanner) and not @scanning.values().has(volume)
  @scanning[scanner] = volume
}

fn Equipment.end_scan(edit self, scanner: Int, name: Str) -> u8 {
  _ = @scanning.swap_remove(scanner)
  @next_code(name)
}

fn Equipment.end_trip(edit self, errand: Str, volume: Str) -> u8 {
  expect not @scanning.values().has(volume)
  code = @next_code("{errand} {volume}")
  if code == 0 {
    _ = if errand == "fetch" { @volumes_out.add(volume) } else { @volumes_out.swap_remove(volume) }
  }

  code
}

// A program that's killed never reports the end of its scan.
fn Equipment.forget_scans_under_way(edit self) { @scanning.clear() }

fn Equipment.scans(self) -> List<Text> { @history.filter(call => not call.contains(" ")) }
fn Equipment.trips(self) -> List<Text> { @history.filter(call => call.contains(" ")) }
fn Equipment.out(self) -> List<Text> { @volumes_out.keys().sorted() }

pub fn play(program: Str) -> u8 {
  arguments = Env.args().map(argument => argument.bytes.utf8_lossy())
  match (program, arguments[..]) {
    ("scanner", [number, volume, position]) => {
      scanner = number.to_int() else panic("a scanner has a number")
      name = "{volume}{(position.to_int() else panic("a position is a number")) - 10}"
      Library.begin_scan(scanner, volume)
      _ = tasks.sleep(scan_time)
      code = Library.end_scan(scanner, name)
      Console.print(if code == 0 { name } else { "a smear" })
      code
    }
    ("stacks", [errand, volume]) => {
      _ = tasks.sleep(trip_time)
      Library.end_trip(errand, volume)
    }
    else => panic("the worker ran something unexpected")
  }
}
