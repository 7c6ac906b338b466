// These tests run the real main on a simulated machine. The scripts in test/ use a real one.
import json
import server/scenarios {
  CommandResult, HostProcess, main_host, read_file, remove_file, run_command, set_disk_fault,
  start_command, wait, wait_for, write_file,
}
import ./fake_library { Equipment, Library }
import ./offices { Extract }

with Library = Equipment {}

const command = "lib --scanner scanner --stacks stacks"

fn with_library(scene: fn()) {
  files: [(Str, [u8])] = [
    ("lib/catalog.json", fake_library.catalog_text),
    ("lib/offices/README", ""),
  ]
  scenarios.run(
    main,
    autostart: false,
    files: files,
    other_programs: program => fake_library.play(program),
    scene,
  )
}

fn ask(office: Str, request: Str) {
  write_file("lib/offices/{office}/requests/debate.txt", request)
}

fn cancel(office: Str) { remove_file("lib/offices/{office}/requests/debate.txt") }

fn start_worker(scanners: Int = 1) -> HostProcess {
  start_command("{command} --scanners {scanners} --keep 1m --until-idle")
}

fn finish(process: HostProcess) {
  expect process.wait_for_exit(1h) == 0
  expect Library.out().is_empty()
}

fn scans() -> Text { Library.scans().join(" ") }

// Returns in the middle of the scan that follows the first `count`.
fn wait_for_scans(count: Int) {
  wait_for(10m, () => Library.scans().size >= count)
  wait(2s)
}

fn delivered(office: Str, file: Str) -> Text? {
  read_file("lib/offices/{office}/extracts/debate/{file}")
}

fn extract_of(office: Str) -> Extract {
  json.decode<Extract>(delivered(office, "extract.json") else panic("there's no extract"))
}

// Lists an extract's status, and the contents of its files.
fn received(office: Str) -> Text {
  extract = extract_of(office)
  parts = extract.pages.map(entry => match entry.file {
    some(file) => copy (delivered(office, file) else panic("a listed file is missing")).trim()
    none => "gap"
  })

  ([extract.status.name] + parts).join(" ")
}

test "overlapping requests share their scans, and each gets its own pages" with scenarios {
  with_library(() => {
    ask("ann", "Acts, pp. 2-4\nBills, p. 1")
    ask("bo", "Bills, pp. 1-2\nActs, pp. 4-5\nActs, p. 3")
    finish(start_worker(scanners: 2))
    expect received("ann") == "complete a2 a3 a4 b1" and received("bo") == "complete b1 b2 a4 a5 a3"
    expect Library.scans().sorted().join(" ") == "a2 a3 a4 a5 b1 b2"
    expect Library.trips().sorted() == ["fetch a", "fetch b", "return a", "return b"]
  })
}

test "scanners and trips run at the same time" with scenarios {
  with_library(() => {
    ask("ann", "Acts, pp. 1-3\nBills, pp. 1-3\nCodes, pp. 1-3")
    process = start_worker(scanners: 3)
    wait(fake_library.trip_time + fake_library.scan_time * 3 + 6s)
    expect extract_of("ann").status is :complete
    finish(process)
  })
}

test "a late request extends a session, and an urgent one interrupts it" with scenarios {
  with_library(() => {
    ask("ann", "Acts, pp. 3-9")
    process = start_worker()
    wait_for_scans(1)
    ask("bo", "Acts, p. 1\nActs, p. 3\nActs, p. 5")
    ask("cy", "urgent\nBills, pp. 1-2")
    finish(process)
    expect scans() == "a3 a4 a5 a6 a7 b1 b2 a1 a8 a9"
    expect received("bo") == "complete a1 a3 a5"
  })
}

test "a cancellation leaves the pages that another office needs" with scenarios {
  with_library(() => {
    ask("ann", "Acts, pp. 1-9\nBills, p. 1")
    ask("bo", "Acts, p. 3\nActs, p. 7")
    process = start_worker()
    wait_for_scans(2)
    cancel("ann")
    finish(process)
    expect scans() == "a1 a2 a3 a7"
    expect received("ann") == "canceled a1 a2" and received("bo") == "complete a3 a7"
  })
}

test "blurred pages are redone, and gaps are explained" with scenarios {
  with_library(() => {
    Library.answer("a1", [3, 1, 3])
    Library.answer("a2", [3, 3, 3])
    Library.answer("a3", [4])
    Library.answer("fetch b", [1, 3])
    ask("ann", "Acts, pp. 1-4\nBills, p. 1\nDebates, p. 1")
    finish(start_worker())
    expect scans() == "a1 a1 a1 a1 a2 a2 a2 a3 a4"
    expect received("ann") == "complete a1 gap gap a4 gap gap"
    expect extract_of("ann").pages.filter_map(entry => entry.gap) == [
      "the page came out blurred every time that it was tried",
      "the page can't be scanned in its present condition",
      "the stacks couldn't supply the volume",
      "the catalog has no volume with this title",
    ]
  })
}

test "a page from an earlier run needs neither a scan nor its volume" with scenarios {
  with_library(() => {
    ask("ann", "Acts, p. 1")
    finish(start_worker())
    ask("bo", "Acts, p. 1")
    finish(start_worker())
    expect received("bo") == "complete a1" and scans() == "a1" and Library.trips().size == 2
  })
}

fn stop(process: HostProcess) {
  process.signal(:term)
  expect process.wait_for_exit(1m) == 143
}

test "a stop waits for the page, and the next run carries on in the same order" with scenarios {
  with_library(() => {
    Library.answer("b1", [4])
    ask("bo", "Bills, pp. 1-4")
    process = start_worker()
    wait_for_scans(1)
    ask("ann", "Bills, p. 9\nActs, p. 1")
    wait_for_scans(2)
    stop(process)
    expect scans() == "b1 b2 b3" and received("bo") == "in_progress gap b2"
    before = extract_of("bo")

    finish(start_worker())
    expect scans() == "b1 b2 b3 b4 b9 a1"
    expect received("bo") == "complete gap b2 b3 b4"
      and extract_of("bo").received == before.received
  })
}

test "a cancellation while the worker is stopped counts, and its volume goes back" with scenarios {
  with_library(() => {
    ask("ann", "Acts, pp. 1-9")
    process = start_worker()
    wait_for_scans(1)
    stop(process)
    cancel("ann")
    finish(start_worker())
    expect scans() == "a1 a2" and received("ann") == "canceled a1"
  })
}

test "a complete extract is left as it is" with scenarios {
  with_library(() => {
    Library.answer("a1", [4])
    ask("ann", "Acts, pp. 1-2")
    finish(start_worker())
    before = extract_of("ann")
    finish(start_worker())
    expect extract_of("ann") == before and scans() == "a1 a2"
  })
}

test "a full disk costs time, but no scan" with scenarios {
  with_library(() => {
    ask("ann", "Acts, pp. 1-3")
    process = start_worker()
    wait_for_scans(1)
    set_disk_fault(:full)
    wait(5m)
    set_disk_fault(:ok)
    finish(process)
    expect scans() == "a1 a2 a3" and received("ann") == "complete a1 a2 a3"
  })
}

test "one office's broken folder doesn't hold up another" with scenarios {
  with_library(() => {
    for office in ["ann", "bo"] { ask(office, "Acts, p. 1") }
    write_file("lib/offices/ann/extracts", "not a folder")
    expect run_command("{command} --until-idle").exit_code == 1
    expect received("bo") == "complete a1"
  })
}

test "a folder that can't be read for a while cancels nothing" with scenarios {
  with_library(() => {
    ask("ann", "Acts, pp. 1-3")
    process = start_worker()
    wait_for_scans(1)
    main_host().edit_disk(disk => { disk.denied = ["lib/offices/ann"] })
    wait(5m)
    main_host().edit_disk(disk => { disk.denied = [] })
    expect scans() == "a1 a2 a3" and received("ann") == "in_progress a1"
    finish(process)
    expect received("ann") == "complete a1 a2 a3"
  })
}

test "the worker says why it can't start" with scenarios {
  with_library(() => {
    process = start_command(command)
    wait(1s)
    busy = "scanroom: another worker is using this library\n"
    expect run_command(command) == CommandResult { exit_code: 1, stderr: busy }
    process.signal(:term)
    expect process.wait_for_exit(2s) == 143

    expect run_command("{command} --extension ../x").exit_code == 2
    write_file("lib/catalog.json", "[]")
    refused = run_command(command)
    expect refused.exit_code == 2 and refused.stderr.starts_with("scanroom: catalog.json: ")
  })
}
