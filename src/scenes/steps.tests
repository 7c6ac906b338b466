// What the scenes share: playing the offices, starting and stopping the worker, and reading what
// came of it. A scene runs inside `with_library`, from main.tests.
import io
import json
import server/scenarios {
  HostProcess, main_host, power_loss, read_file, remove_file, start_command, wait, wait_for,
  write_file,
}
import ../offices { Extract }
import ./fake_library { Library }

pub const command = "lib --scanner scanner --stacks stacks"

pub const kept_failing = "the scanners kept failing on this page"
pub const late = "the page wasn't scanned by the time that it was needed"

pub fn ask(office: Str, request: Str, name: Str = "debate") {
  write_file("lib/offices/{office}/requests/{name}.txt", request)
}

pub fn cancel(office: Str, name: Str = "debate") {
  remove_file("lib/offices/{office}/requests/{name}.txt")
}

pub fn always_fail(call: Str) { Library.answer(call, List.filled(999, 1)) }

pub fn always_hang(call: Str) { Library.answer(call, List.filled(999, fake_library.hang)) }

pub fn start_worker(scanners: Int = 1) -> HostProcess {
  start_command("{command} --scanners {scanners} --keep 1m --until-idle")
}

pub fn finish(process: HostProcess) {
  expect process.wait_for_exit(1h) == 0
  expect Library.out().is_empty()
}

pub fn stop(process: HostProcess) {
  process.signal(:term)
  expect process.wait_for_exit(1m) == 143
}

pub type Halt = stop | kill | power_cut

pub fn halt(process: HostProcess, how: Halt) {
  // Scans end on whole seconds, so none ends just as the worker does. restarts.tests tries that.
  wait(500ms)
  match how {
    :stop => stop(process)
    :kill => process.signal(:kill)
    :power_cut => power_loss()
  }

  expect process.wait_for_exit(1s) is not none
}

// Returns in the middle of the scan that follows the first `count`.
pub fn wait_for_scans(count: Int) {
  wait_for(10m, () => Library.scans().size >= count)
  wait(2s)
}

pub fn scans() -> Text { Library.scans().join(" ") }

pub fn delivered(office: Str, file: Str, name: Str = "debate") -> Text? {
  read_file("lib/offices/{office}/extracts/{name}/{file}")
}

pub fn extract_of(office: Str, name: Str = "debate") -> Extract {
  json.decode<Extract>(delivered(office, "extract.json", name) else panic("there's no extract"))
}

// Lists an extract's status, and the contents of its files.
pub fn received(office: Str) -> Text {
  extract = extract_of(office)
  parts = extract.pages.map(entry => match entry.file {
    some(file) => copy (delivered(office, file) else panic("a listed file is missing")).trim()
    none => "gap"
  })

  ([extract.status.name] + parts).join(" ")
}

pub fn gaps_of(office: Str) -> List<Text> {
  extract_of(office).pages.filter_map(entry => entry.gap)
}

pub fn pages_in_folder(office: Str) -> List<Text> {
  names = main_host().run_function(() => io.list_names("lib/offices/{office}/extracts/debate"))
  names.filter(name => name != "extract.json")
}
