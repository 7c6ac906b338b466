// These tests run the real main on a simulated machine. The scripts in test/ use a real one.
import io
import json
import server/scenarios {
  CommandResult, HostProcess, main_host, read_file, run_command, set_disk_fault, start_command,
  wait, wait_for, write_file,
}
import ./helpers { needed_in }
import ./scenes/fake_library { Equipment, Library }
import ./scenes/steps {
  Halt, always_fail, always_hang, ask, cancel, command, delivered, extract_of, finish, gaps_of,
  halt, kept_failing, late, pages_in_folder, received, scans, start_worker, stop, wait_for_scans,
}

with Library = Equipment {}

pub fn with_library(scene: fn()) { in_zone("UTC", scene) }

pub fn in_zone(time_zone: Str, scene: fn()) {
  files: [(Str, [u8])] = [
    ("lib/catalog.json", fake_library.catalog_text),
    ("lib/offices/README", ""),
  ]
  scenarios.run(
    main,
    autostart: false,
    settings: ["TZ={time_zone}"],
    files: files,
    other_programs: program => fake_library.play(program),
    scene,
  )
}

test "blurred pages are redone, and gaps are explained" with scenarios {
  with_library(() => {
    Library.answer("a1", [3, 1, 3])
    Library.answer("a2", [3, 3, 3])
    Library.answer("a3", [4])
    Library.answer("fetch b", [1, 3])
    ask("ann", "Acts, pp. 1-4\nBills, p. 1\nDebates, p. 1")
    finish(start_worker())
    expect scans() == "a1 a1 a2 a2 a2 a3 a4 a1 a1"
    expect received("ann") == "complete a1 gap gap a4 gap gap"
    expect gaps_of("ann") == [
      "the page came out blurred every time that it was tried",
      "the page can't be scanned in its present condition",
      "the stacks couldn't supply the volume",
      "the catalog has no volume with this title",
    ]
  })
}

test "a page that jams both scanners becomes a gap, and the rest arrive" with scenarios {
  with_library(() => {
    always_fail("a2")
    ask("ann", "{each("", "urgent")}\nActs, pp. 1-5\nBills, pp. 1-5")
    process = start_worker(scanners: 2)
    wait(6m)
    expect received("ann") == "complete a1 gap a3 a4 a5 b1 b2 b3 b4 b5"
    expect gaps_of("ann") == [kept_failing]
    finish(process)
  })
}

test "each request that waits for a jamming page gets the gap, and a later one a try"
    with scenarios {
  with_library(() => {
    always_fail("a2")
    ask("ann", "Acts, pp. 1-3")
    ask("bo", "Acts, p. 2\nActs, p. 1")
    finish(start_worker())
    expect scans() == "a1 a2 a3 a2 a2"
    expect received("ann") == "complete a1 gap a3" and received("bo") == "complete gap a1"
    expect gaps_of("ann") == [kept_failing] and gaps_of("bo") == [kept_failing]

    Library.answer("a2", [])
    ask("cy", "Acts, pp. 1-2")
    finish(start_worker())
    expect scans() == "a1 a2 a3 a2 a2 a2"
    expect received("cy") == "complete a1 a2" and received("ann") == "complete a1 gap a3"
  })
}

test "with no other work to scan, a failing page goes on waiting" with scenarios {
  with_library(() => {
    Library.answer("a2", [1, 1, 1])
    ask("ann", "Acts, pp. 1-2")
    finish(start_worker())
    expect scans() == "a1 a2 a2 a2 a2" and received("ann") == "complete a1 a2"
  })
}

test "a blurred page is redone before an urgent one that the scanner has failed on" with scenarios {
  with_library(() => {
    always_fail("a1")
    Library.answer("b1", List.filled(999, 3))
    ask("ann", "urgent\nActs, p. 1")
    ask("bo", "Bills, pp. 1-2")
    finish(start_command("{command} --scanners 1 --retry 15s --keep 0s --until-idle"))
    expect scans() == "a1 b1 b1 b1 a1 b2 a1"
    expect received("ann") == "complete gap" and received("bo") == "complete gap b2"
  })
}

// Ann's urgent page never scans well, and Bo wants the good page after it.
fn ask_past_bad_page(codes: [u8], time: Duration, heading: Str = "") {
  Library.answer("a1", List.filled_by(999, turn => codes[turn % codes.size]))
  Library.set_time("a1", time)
  ask("ann", "urgent\nActs, p. 1")
  ask("bo", "{heading}\nActs, p. 2")
}

// Waits for both extracts, and returns how often Ann's page was scanned before Bo's was done.
fn tries_before_good_page() -> Int {
  wait(5s)
  wait_for(5m, () => ["ann", "bo"].all(office => extract_of(office).status is :complete))
  expect received("bo") == "complete a2" and gaps_of("ann") == [kept_failing]
  done = Library.scans().find_last_where(name => name == "a2") else panic("it was delivered")
  Library.scans()[..done].count(name => name == "a1")
}

test "a jammed page and a slow blur don't take turns ahead of a due page" with scenarios {
  with_library(() => {
    ask_past_bad_page([1], 10ms, needed_in(1h))
    Library.answer("b1", List.filled(999, 3))
    Library.set_time("b1", 3s)
    ask("cy", "Bills, pp. 1-2")
    process = start_command("{command} --scanners 1 --retry 1s --keep 0s --until-idle")
    expect tries_before_good_page() == 1
    finish(process)
    expect received("cy") == "complete gap b2"
  })
}

test "an urgent page that jams doesn't starve its volume, beside pages that hang" with scenarios {
  with_library(() => {
    ask_past_bad_page([1], 10ms)
    Library.set_time("a2", 10ms)
    for name in ["b1", "c1"] {
      always_hang(name)
      Library.set_time(name, 10ms)
    }

    // The first office's request is older than Bo's, and the second's is newer.
    ask(each("al", "cy"), "Bills, p. 1\nCodes, p. 1")
    scanners = each(1, 2)
    process = start_command("{command} --scanners {scanners} --retry 1s --scan-timeout 5s")
    expect tries_before_good_page() <= 2 * scanners
    stop(process)
  })
}

test "an urgent page that jams doesn't starve its volume, beside a scanner that hangs"
    with scenarios {
  with_library(() => {
    ask_past_bad_page([1], 2s)
    for name in ["a1", "a2"] { always_hang("{name} on 2") }
    process = start_command("{command} --retry 4s --scan-timeout 30s --keep 0s --until-idle")
    expect tries_before_good_page() <= 4
    finish(process)
  })
}

test "an urgent page that blurs and then jams doesn't starve its volume" with scenarios {
  with_library(() => {
    ask_past_bad_page([3, 1], 10ms)
    scanners = each(1, 2)
    process = start_command("{command} --scanners {scanners} --retry 1s --keep 0s --until-idle")
    expect tries_before_good_page() <= 4 * scanners
    finish(process)
  })
}

test "a page that jams one scanner waits for the other, which is busy" with scenarios {
  with_library(() => {
    ask("ann", "Acts, pp. 1-3\nBills, pp. 1-30")
    process = start_worker(scanners: 2)
    wait_for(1m, () => Library.under_way().size == 2)
    faulty = Library.under_way().first_where(scan => scan.volume == "a") else panic("a has begun")
    always_fail("a2 on {faulty.scanner}")
    finish(process)
    expect Library.scans().count(name => name == "a2") > 3
    expect received("ann").starts_with("complete a1 a2 a3 b1") and gaps_of("ann") == []
  })
}

test "a restart forgets a page's failures" with scenarios {
  with_library(() => {
    Library.answer("a2", [1, 1, 1])
    ask("ann", "Acts, pp. 2-3")
    process = start_worker()
    wait_for_scans(3)
    stop(process)
    finish(start_worker())
    expect scans() == "a2 a3 a2 a2 a2" and received("ann") == "complete a2 a3"
  })
}

// How long it was from each failure of a call until that call's next try.
fn waits_after_failures(call: Str) -> List<Duration> {
  events = Library.events().filter(event => event.call == call)
  var waits = List<Duration>()
  for index in 1..events.size {
    if events[index].code is none { waits.push(events[index].at - events[index - 1].at) }
  }

  waits
}

test "--retry says how soon a failed scan or trip is tried again" with scenarios {
  with_library(() => {
    (option, retry) = each(("", 1m), ("--retry 1s", 1s), ("--retry 10m", 10m))
    calls = ["fetch a", "a4", "return a"]
    for call in calls { Library.answer(call, [1]) }
    ask("ann", "Acts, p. 4")
    finish(start_command("{command} {option} --scanners 1 --keep 0s --until-idle"))
    expect scans() == "a4 a4" and received("ann") == "complete a4"
    for call in calls {
      expect waits_after_failures(call) is [waited] and retry <= waited <= retry + 1s
    }
  })
}

test "the only scanner tries again a minute after it has hung twice" with scenarios {
  with_library(() => {
    (option, retry) = each(("", 1m), ("--retry 1s", 1s))
    Library.answer("a1", [fake_library.hang, fake_library.hang])
    ask("ann", "urgent\nActs, p. 1")
    finish(start_command("{command} {option} --scanners 1 --scan-timeout 150s --until-idle"))
    expect scans() == "a1 a1 a1" and received("ann") == "complete a1"
    begun = Library.events().filter(event => event.call == "a1" and event.code is none)
    for index in 1..3 {
      idle = begun[index].at - begun[index - 1].at - 150s
      expect retry <= idle <= retry + 1s
    }
  })
}

test "two scanners that hang don't keep a volume from one that's mended" with scenarios {
  with_library(() => {
    for scanner in 1..=3 {
      Library.answer("a1 on {scanner}", List.filled(999, fake_library.hang))
    }

    ask("ann", "Acts, p. 1")
    process = start_command("{command} --scanners 3 --scan-timeout 150s --keep 0s --until-idle")
    wait(1h)
    expect received("ann") == "in_progress"

    Library.answer("a1 on {each(1..4)}", [])
    wait(150s * 3 + 15s)
    expect received("ann") == "complete a1"
    finish(process)
  })
}

test "failures that take longer than --retry don't put off the next try" with scenarios {
  with_library(() => {
    Library.answer("a1", [1, 1])
    ask("ann", "urgent\nActs, p. 1")
    finish(start_command("{command} --scanners 1 --retry 1s --keep 0s --until-idle"))
    expect scans() == "a1 a1 a1" and waits_after_failures("a1").all(waited => waited <= 2s)
  })
}

test "--retry and --lead are at least a second" with scenarios {
  with_library(() => {
    option = each("--retry", "--lead")
    refused = run_command("{command} {option} {each("0s", "999ms")}")
    expect refused.exit_code == 2 and refused.stderr.contains(option)
  })
}

test "a stop waits for the page, and the next run carries on in the same order" with scenarios {
  with_library(() => {
    Library.answer("b1", [4])
    ask("bo", "Bills, pp. 1-4")
    process = start_worker()
    wait_for_scans(1)
    ask("ann", "Bills, p. 9\nActs, p. 1")
    wait_for_scans(2)
    stop(process)
    expect scans() == "b1 b2 b3" and received("bo") == "in_progress gap b2"
    before = extract_of("bo")

    finish(start_worker())
    expect scans() == "b1 b2 b3 b4 b9 a1"
    expect received("bo") == "complete gap b2 b3 b4"
      and extract_of("bo").received == before.received
  })
}

test "an urgent request that's partly delivered is still urgent after a restart" with scenarios {
  with_library(() => {
    ask("ann", "Acts, pp. 1-3")
    process = start_worker()
    wait_for_scans(1)
    ask("bo", "urgent\nActs, pp. 11-14")
    wait_for_scans(3)
    stop(process)
    expect scans() == "a1 a2 a11 a12" and received("bo") == "in_progress a11"

    finish(start_worker())
    expect scans() == "a1 a2 a11 a12 a13 a14 a3"
  })
}

test "a cancellation while the worker is stopped counts, and its volume goes back" with scenarios {
  with_library(() => {
    ask("ann", "Acts, pp. 1-9")
    process = start_worker()
    wait_for_scans(1)
    stop(process)
    cancel("ann")
    finish(start_worker())
    expect scans() == "a1 a2" and received("ann") == "canceled a1"
  })
}

test "a volume whose trip failed isn't forgotten at a restart" with scenarios {
  with_library(() => {
    (trip, code) = each(("fetch a", fake_library.late_failure), ("return a", u8(1)))
    Library.answer(trip, [code])
    ask("ann", "Acts, p. 1")
    process = start_worker()
    wait_for(10m, () => Library.trips().has(trip))
    wait(2s)
    stop(process)
    expect Library.out() == ["a"]

    cancel("ann")
    finish(start_worker())
  })
}

test "a full disk costs time, but no scan" with scenarios {
  with_library(() => {
    ask("ann", "Acts, pp. 1-3")
    process = start_worker()
    wait_for_scans(1)
    set_disk_fault(:full)
    wait(5m)
    set_disk_fault(:ok)
    finish(process)
    expect scans() == "a1 a2 a3" and received("ann") == "complete a1 a2 a3"
  })
}

test "a volume that can't be marked is ordered later, and makes no gap" with scenarios {
  with_library(() => {
    process = start_command("{command} --keep 1m")
    wait(1s)
    main_host().edit_disk(disk => { disk.denied = ["lib/work/out"] })
    ask("ann", "Acts, p. 1")
    wait(5m)
    expect Library.trips().is_empty() and received("ann") == "in_progress"
    main_host().edit_disk(disk => { disk.denied = [] })
    wait(5m)
    expect received("ann") == "complete a1" and Library.trips() == ["fetch a", "return a"]
    stop(process)
  })
}

test "one office's broken folder doesn't hold up another" with scenarios {
  with_library(() => {
    for office in ["ann", "bo"] { ask(office, "Acts, p. 1") }
    write_file("lib/offices/ann/extracts", "not a folder")
    expect run_command("{command} --until-idle").exit_code == 1
    expect received("bo") == "complete a1"
  })
}

test "a folder that can't be read for a while cancels nothing" with scenarios {
  with_library(() => {
    ask("ann", "Acts, pp. 1-3")
    process = start_worker()
    wait_for_scans(1)
    main_host().edit_disk(disk => { disk.denied = ["lib/offices/ann"] })
    wait(5m)
    main_host().edit_disk(disk => { disk.denied = [] })
    expect scans() == "a1 a2 a3" and received("ann") == "in_progress a1"
    finish(process)
    expect received("ann") == "complete a1 a2 a3"
  })
}

test "the worker says why it can't start" with scenarios {
  with_library(() => {
    process = start_command(command)
    wait(1s)
    busy = "scanroom: another worker is using this library\n"
    expect run_command(command) == CommandResult { exit_code: 1, stderr: busy }
    process.signal(:term)
    expect process.wait_for_exit(2s) == 143

    expect run_command("{command} --extension ../x").exit_code == 2
    write_file("lib/catalog.json", "[]")
    refused = run_command(command)
    expect refused.exit_code == 2 and refused.stderr.starts_with("scanroom: catalog.json: ")
  })
}

fn start_with_shelf(size: Int, options: Str = "--keep 0s") -> HostProcess {
  start_command("{command} --scanners 1 --until-idle --shelf {size} {options}")
}

// Lists the scans and the trips, in the order that they began.
fn calls() -> Text {
  Library.events().filter(event => event.code is none).map(event => event.call).join(", ")
}

fn most_out() -> Int {
  fake_library.places_taken(Library.events()).map(each => each.1).max() else 0
}

test "--shelf is a whole number of at least 1" with scenarios {
  with_library(() => {
    refused = run_command("{command} --shelf {each("0", "-1", "1.5", "many")}")
    expect refused.exit_code == 2 and refused.stderr.contains("--shelf")
  })
}

test "on a shelf for one, a volume is done with and back before the next comes" with scenarios {
  with_library(() => {
    ask("ann", "Acts, p. 1\nBills, p. 1")
    ask("bo", "Acts, p. 2")
    finish(start_with_shelf(1))
    expect calls() == "fetch a, a1, a2, return a, fetch b, b1, return b" and most_out() == 1
    expect received("ann") == "complete a1 b1" and received("bo") == "complete a2"
  })
}

test "the shelf is filled, and no more" with scenarios {
  with_library(() => {
    ask("ann", "Acts, p. 1")
    ask("bo", "Bills, p. 1")
    ask("cy", "Codes, p. 1")
    size = each(2, 3, Int.max_value())
    finish(start_with_shelf(size))
    expect most_out() == min(size, 3)
    expect ["ann", "bo", "cy"].map(office => received(office))
      == ["complete a1", "complete b1", "complete c1"]
  })
}

test "a due request gets a place before an older routine one" with scenarios {
  with_library(() => {
    ask("ann", "Acts, p. 1")
    ask("bo", "needed by 2090-01-01 14:00\nBills, p. 1")
    finish(start_with_shelf(1, "--keep 0s --lead 2000000h"))
    expect calls() == "fetch b, b1, return b, fetch a, a1, return a" and most_out() == 1
    expect received("ann") == "complete a1" and received("bo") == "complete b1"
  })
}

test "a volume that can't be supplied gives up its place" with scenarios {
  with_library(() => {
    Library.answer("fetch a", [3])
    ask("ann", "Acts, p. 1")
    ask("bo", "Bills, p. 1")
    finish(start_with_shelf(1))
    expect calls() == "fetch a, fetch b, b1, return b" and most_out() == 1
    expect received("ann") == "complete gap" and received("bo") == "complete b1"
  })
}

test "a volume that nobody needs doesn't wait for --keep while another waits for its place"
    with scenarios {
  with_library(() => {
    Library.answer("fetch b", [3])
    ask("ann", "Acts, p. 1")
    ask("bo", "Bills, p. 1")
    process = start_with_shelf(1, "--keep 1h")
    expect process.wait_for_exit(3m) == 0
    expect calls() == "fetch a, a1, return a, fetch b" and most_out() == 1
  })
}

test "only the longest unused volume goes back to make room for one" with scenarios {
  with_library(() => {
    Library.answer("fetch c", [3])
    ask("ann", "Bills, p. 1")
    ask("bo", "Acts, p. 1")
    process = start_with_shelf(2, "--keep 10m")
    wait_for_scans(2)
    ask("cy", "Codes, p. 1")
    wait(5m)
    expect calls().ends_with("b1, a1, return b, fetch c") and Library.out() == ["a"]
    finish(process)
    expect most_out() == 2
  })
}

test "a page or a trip that always fails doesn't keep the only place from others" with scenarios {
  with_library(() => {
    call = each("a1", "fetch a", "return a")
    always_fail(call)
    ask("ann", "Acts, p. 1")
    ask("bo", "Bills, p. 1\nCodes, p. 1")
    process = start_with_shelf(1)
    wait(10m)
    expect received("bo") == "complete b1 c1" and most_out() == 2
    Library.answer(call, [])
    finish(process)
  })
}

test "an urgent request doesn't wait for the routine session that has the only place"
    with scenarios {
  with_library(() => {
    ask("ann", "Acts, pp. 3-9\nCodes, p. 1")
    process = start_with_shelf(1)
    wait_for_scans(1)
    ask("bo", "urgent\nBills, pp. 1-2")
    finish(process)
    expect scans() == "a3 a4 a5 a6 a7 b1 b2 a8 a9 c1" and most_out() == 2
    expect calls().ends_with("return a, fetch c, c1, return c")
  })
}

test "due volumes don't wait for the routine session that has the only place, but take turns"
    with scenarios {
  with_library(() => {
    ask("ann", "Acts, pp. 1-30")
    process = start_with_shelf(1)
    wait_for_scans(1)
    ask("bo", "{needed_in(3m)}\nBills, p. 1\nCodes, p. 1")
    finish(process)
    expect received("bo") == "complete b1 c1" and gaps_of("ann") == [] and most_out() == 2
    expect Library.trips() == ["fetch a", "fetch b", "return b", "fetch c", "return c", "return a"]
  })
}

test "a due volume waits for a return that will make room for it" with scenarios {
  with_library(() => {
    ask("ann", "Bills, p. 1\nActs, pp. 1-30")
    process = start_with_shelf(2)
    wait_for_scans(1)
    ask("bo", "{needed_in(3m)}\nCodes, p. 1")
    finish(process)
    expect received("bo") == "complete c1" and gaps_of("ann") == [] and most_out() == 2
  })
}

test "urgent work by itself keeps to the limit" with scenarios {
  with_library(() => {
    ask("ann", "Codes, p. 1")
    ask("bo", "urgent\nActs, p. 1\nBills, p. 1")
    finish(start_with_shelf(1))
    expect scans() == "a1 b1 c1" and most_out() == 1
  })
}

test "a volume keeps its place across a restart, and a wait makes a gap only at a request's time"
    with scenarios {
  with_library(() => {
    ask("ann", "{needed_in(1h)}\nActs, pp. 1-9")
    process = start_with_shelf(1)
    wait_for_scans(1)
    ask("bo", "{needed_in(1m)}\nBills, p. 1")
    ask("cy", "Codes, p. 1")
    halt(process, each(Halt.all))
    finish(start_with_shelf(1))
    expect Library.trips() == ["fetch a", "fetch a", "return a", "fetch c", "return c"]
    expect most_out() == 1 and gaps_of("ann") == [] and gaps_of("bo") == [late]
    expect received("cy") == "complete c1"
  })
}

test "a page that's sharp at its third try is delivered, and an unscannable one gets one try"
    with scenarios {
  with_library(() => {
    Library.answer("a1", [3, 3])
    Library.answer("a2", [4])
    ask("ann", "Acts, pp. 1-3")
    finish(start_worker())
    expect scans() == "a1 a1 a1 a2 a3" and received("ann") == "complete a1 gap a3"
    expect gaps_of("ann") == ["the page can't be scanned in its present condition"]
  })
}

test "an urgent request doesn't wait for the due session that has the only place" with scenarios {
  with_library(() => {
    Library.set_time("a1", 1m)
    ask("ann", "needed by 2090-01-01 14:00\nActs, pp. 1-2")
    process = start_with_shelf(1, "--keep 0s --lead 700000h")
    wait_for(1m, () => not Library.under_way().is_empty())
    ask("bo", "urgent\nBills, p. 1")
    finish(process)
    expect scans() == "a1 b1 a2" and most_out() == 2
    expect received("ann") == "complete a1 a2" and received("bo") == "complete b1"
  })
}

test "the worker names the runs that overlap in a catalog, and doesn't start" with scenarios {
  with_library(() => {
    write_file(
      "lib/catalog.json",
      """
        \{"volumes": [\{"id": "a", "title": "A", "runs": [
          \{"pages": "i-v", "at": 1},
          \{"pages": "1-9", "at": 5}
        ]}]}
        """,
    )
    ask("ann", "A, p. 1")
    overlap = "scanroom: catalog.json: in a, the runs i-v and 1-9 overlap\n"
    expect run_command(command) == CommandResult { exit_code: 2, stderr: overlap }
  })
}

// Every file in an office's folder, with its contents. The time of receipt is the office's own
// doing.
fn everything_of(office: Str) -> List<(Text, Text)> {
  folder = "lib/offices/{office}"
  entries = main_host().run_function(() => {
    io.Folder.open_to_read("lib/offices/{office}").walk(enter: _ => true)
  })

  time = json.encode(extract_of(office).received)
  entries.filter(entry => entry.stat.kind is :file).map(entry => {
    (entry.name, (read_file("{folder}/{entry.name}") else panic("it's listed")).replace(time, ""))
  })
}

fn start_afresh() {
  main_host().run_function(() => {
    io.remove_tree("lib/work")
    for office in ["ann", "bo"] { io.remove_tree("lib/offices/{office}") }
  })
}

type OtherOffice = before | alongside | urgently | cancels | runs_out_of_time

// What goes wrong with a call that both offices need, and what Ann then gets.
table Trouble | call: Str | code: u8 | times: Size | received: Str {
  nothing     | "a3"      | 0        | 0           | "complete a2 a3 a4 gap"
  blurs_twice | "a3"      | 3        | 2           | "complete a2 a3 a4 gap"
  blurs       | "a3"      | 3        | 99          | "complete a2 gap a4 gap"
  fragile     | "a3"      | 4        | 99          | "complete a2 gap a4 gap"
  jam         | "a3"      | 1        | 1           | "complete a2 a3 a4 gap"
  failed_trip | "fetch a" | 1        | 1           | "complete a2 a3 a4 gap"
  lost_volume | "fetch a" | 3        | 99          | "complete gap gap gap gap"
}

fn Trouble.begin(self) { Library.answer(@call, List.filled(@times, @code)) }

test "an extract is the same whoever else asks, if the same things go wrong" with scenarios {
  with_library(() => {
    trouble = each(Trouble.all)
    trouble.begin()
    ask("ann", "Acts, pp. 2-4\nActs, p. 99")
    finish(start_worker())
    expect received("ann") == trouble.received
    alone = everything_of("ann")
    start_afresh()

    trouble.begin()
    other = each(OtherOffice.all)
    ask("bo", match other {
      :urgently => "urgent\nActs, pp. 3-6"
      :runs_out_of_time => "{needed_in(45s)}\nActs, pp. 3-6"
      else => "ACTS, pp. 3-6"
    })

    if other is :before { finish(start_worker()) }
    ask("ann", "Acts, pp. 2-4\nActs, p. 99")
    process = start_worker()
    if other is :cancels {
      wait(fake_library.trip_time + fake_library.scan_time + 3s)
      cancel("bo")
    }

    finish(process)

    // Beside the pages, there are only the request and the list.
    expect everything_of("ann") == alone and alone.size == trouble.received.count(" a") + 2
  })
}

// This is the first of the limits in README.md.
test "a stored page that can't be had now shows that it was scanned, but not for whom"
    with scenarios {
  with_library(() => {
    trouble = each(Trouble.blurs, :fragile, :lost_volume)
    histories: List<(Text, Text)> = [
      ("ann", "Acts, pp. 3-4"),
      ("bo", "urgent\nBills, p. 1\nACTS, p. 4\nActs, p. 3\nActs, p. 9"),
    ]
    outcomes = histories.map(((office, request)) => {
      start_afresh()
      Library.answer(trouble.call, [])
      ask(office, request)
      finish(start_worker())

      trouble.begin()
      ask("ann", "Acts, pp. 1-6")
      finish(start_worker())
      everything_of("ann")
    })

    expect outcomes[0] == outcomes[1]
    expect received("ann")
      == if trouble is :lost_volume {
        "complete gap gap a3 a4 gap gap"
      } else {
        "complete a1 a2 a3 a4 a5 a6"
      }
  })
}

// Runs the worker again after a fault. It mustn't scan any of these pages that had been stored.
fn recover_from(process: HostProcess, names: [Text]) {
  if process.exit_code() is none { process.signal(:kill) }
  wait(1m)
  stored = names.filter(name => {
    position = (name[1..].to_int() else panic("it ends in a number")) + 10
    read_file("lib/work/scans/{name[..1]}/{position}") is not none
  })

  earlier = Library.scans().size
  finish(start_worker(scanners: 2))
  expect Library.scans()[earlier..].all(name => not stored.has(name))
}

test "whatever fails, the next run completes every extract and returns every volume"
    with scenarios {
  with_library(() => {
    ask("ann", "Acts, pp. 1-2\nBills, p. 1")
    ask("bo", "Acts, pp. 2-3")
    process = simulate(() => {
      started = start_worker(scanners: 2)
      _ = started.wait_for_exit(5m)
      started
    })

    recover_from(process, ["a1", "a2", "a3", "b1"])
    expect received("ann") == "complete a1 a2 b1" and received("bo") == "complete a2 a3"
  })
}

test "whatever fails, an edit leaves nothing of the old request, and a cancellation holds"
    with scenarios {
  with_library(() => {
    ask("ann", "Acts, pp. 1-3")

    // Bo can't get past Bills, so its extract is the same however late its cancellation is seen.
    Library.answer("fetch b", List.filled(99, fake_library.late_failure))
    ask("bo", "Acts, p. 1\nBills, p. 1\nActs, p. 3")
    process = start_worker()
    wait_for_scans(1)
    ask("ann", "Acts, p. 3")
    cancel("bo")
    _ = simulate(() => process.wait_for_exit(5m))

    // Even before the next run, a list has the right files for the text that it answers.
    if delivered("ann", "extract.json") is not none {
      images = if extract_of("ann").request == "Acts, p. 3" { "a3" } else { "a1 a2 a3" }
      expect images.starts_with(received("ann").cut(' ').1 else "")
    }

    recover_from(process, ["a1", "a2", "a3"])
    expect received("ann") == "complete a3" and received("bo") == "canceled a1"
    expect pages_in_folder("ann") == ["00001.png"]
  })
}
