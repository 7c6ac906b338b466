// These tests run the real main on a simulated machine. The scripts in test/ use a real one.
import io
import json
import server/scenarios {
  CommandResult, HostProcess, main_host, read_file, run_command, set_disk_fault, start_command,
  wait, wait_for, write_file,
}
import ./helpers { needed_in }
import ./scenes/fake_library { Equipment, Library }
import ./scenes/steps {
  ask, cancel, command, delivered, extract_of, finish, pages_in_folder, received, scans,
  start_worker, stop, wait_for_scans,
}

with Library = Equipment {}

pub fn with_library(scene: fn()) { in_zone("UTC", scene) }

pub fn in_zone(time_zone: Str, scene: fn()) {
  files: [(Str, [u8])] = [
    ("lib/catalog.json", fake_library.catalog_text),
    ("lib/offices/README", ""),
  ]
  scenarios.run(
    main,
    autostart: false,
    settings: ["TZ={time_zone}"],
    files: files,
    other_programs: program => fake_library.play(program),
    scene,
  )
}

test "a restart forgets a page's failures" with scenarios {
  with_library(() => {
    Library.answer("a2", [1, 1, 1])
    ask("ann", "Acts, pp. 2-3")
    process = start_worker()
    wait_for_scans(3)
    stop(process)
    finish(start_worker())
    expect scans() == "a2 a3 a2 a2 a2" and received("ann") == "complete a2 a3"
  })
}

test "--retry and --lead are at least a second" with scenarios {
  with_library(() => {
    option = each("--retry", "--lead")
    refused = run_command("{command} {option} {each("0s", "999ms")}")
    expect refused.exit_code == 2 and refused.stderr.contains(option)
  })
}

test "a stop waits for the page, and the next run carries on in the same order" with scenarios {
  with_library(() => {
    Library.answer("b1", [4])
    ask("bo", "Bills, pp. 1-4")
    process = start_worker()
    wait_for_scans(1)
    ask("ann", "Bills, p. 9\nActs, p. 1")
    wait_for_scans(2)
    stop(process)
    expect scans() == "b1 b2 b3" and received("bo") == "in_progress gap b2"
    before = extract_of("bo")

    finish(start_worker())
    expect scans() == "b1 b2 b3 b4 b9 a1"
    expect received("bo") == "complete gap b2 b3 b4"
      and extract_of("bo").received == before.received
  })
}

test "an urgent request that's partly delivered is still urgent after a restart" with scenarios {
  with_library(() => {
    ask("ann", "Acts, pp. 1-3")
    process = start_worker()
    wait_for_scans(1)
    ask("bo", "urgent\nActs, pp. 11-14")
    wait_for_scans(3)
    stop(process)
    expect scans() == "a1 a2 a11 a12" and received("bo") == "in_progress a11"

    finish(start_worker())
    expect scans() == "a1 a2 a11 a12 a13 a14 a3"
  })
}

test "a cancellation while the worker is stopped counts, and its volume goes back" with scenarios {
  with_library(() => {
    ask("ann", "Acts, pp. 1-9")
    process = start_worker()
    wait_for_scans(1)
    stop(process)
    cancel("ann")
    finish(start_worker())
    expect scans() == "a1 a2" and received("ann") == "canceled a1"
  })
}

test "a volume whose trip failed isn't forgotten at a restart" with scenarios {
  with_library(() => {
    (trip, code) = each(("fetch a", fake_library.late_failure), ("return a", u8(1)))
    Library.answer(trip, [code])
    ask("ann", "Acts, p. 1")
    process = start_worker()
    wait_for(10m, () => Library.trips().has(trip))
    wait(2s)
    stop(process)
    expect Library.out() == ["a"]

    cancel("ann")
    finish(start_worker())
  })
}

test "a full disk costs time, but no scan" with scenarios {
  with_library(() => {
    ask("ann", "Acts, pp. 1-3")
    process = start_worker()
    wait_for_scans(1)
    set_disk_fault(:full)
    wait(5m)
    set_disk_fault(:ok)
    finish(process)
    expect scans() == "a1 a2 a3" and received("ann") == "complete a1 a2 a3"
  })
}

test "a volume that can't be marked is ordered later, and makes no gap" with scenarios {
  with_library(() => {
    process = start_command("{command} --keep 1m")
    wait(1s)
    main_host().edit_disk(disk => { disk.denied = ["lib/work/out"] })
    ask("ann", "Acts, p. 1")
    wait(5m)
    expect Library.trips().is_empty() and received("ann") == "in_progress"
    main_host().edit_disk(disk => { disk.denied = [] })
    wait(5m)
    expect received("ann") == "complete a1" and Library.trips() == ["fetch a", "return a"]
    stop(process)
  })
}

test "one office's broken folder doesn't hold up another" with scenarios {
  with_library(() => {
    for office in ["ann", "bo"] { ask(office, "Acts, p. 1") }
    write_file("lib/offices/ann/extracts", "not a folder")
    expect run_command("{command} --until-idle").exit_code == 1
    expect received("bo") == "complete a1"
  })
}

test "a folder that can't be read for a while cancels nothing" with scenarios {
  with_library(() => {
    ask("ann", "Acts, pp. 1-3")
    process = start_worker()
    wait_for_scans(1)
    main_host().edit_disk(disk => { disk.denied = ["lib/offices/ann"] })
    wait(5m)
    main_host().edit_disk(disk => { disk.denied = [] })
    expect scans() == "a1 a2 a3" and received("ann") == "in_progress a1"
    finish(process)
    expect received("ann") == "complete a1 a2 a3"
  })
}

test "the worker says why it can't start" with scenarios {
  with_library(() => {
    process = start_command(command)
    wait(1s)
    busy = "scanroom: another worker is using this library\n"
    expect run_command(command) == CommandResult { exit_code: 1, stderr: busy }
    process.signal(:term)
    expect process.wait_for_exit(2s) == 143

    expect run_command("{command} --extension ../x").exit_code == 2
    write_file("lib/catalog.json", "[]")
    refused = run_command(command)
    expect refused.exit_code == 2 and refused.stderr.starts_with("scanroom: catalog.json: ")
  })
}

test "--shelf is a whole number of at least 1" with scenarios {
  with_library(() => {
    refused = run_command("{command} --shelf {each("0", "-1", "1.5", "many")}")
    expect refused.exit_code == 2 and refused.stderr.contains("--shelf")
  })
}

test "the worker names the runs that overlap in a catalog, and doesn't start" with scenarios {
  with_library(() => {
    write_file(
      "lib/catalog.json",
      """
        \{"volumes": [\{"id": "a", "title": "A", "runs": [
          \{"pages": "i-v", "at": 1},
          \{"pages": "1-9", "at": 5}
        ]}]}
        """,
    )
    ask("ann", "A, p. 1")
    overlap = "scanroom: catalog.json: in a, the runs i-v and 1-9 overlap\n"
    expect run_command(command) == CommandResult { exit_code: 2, stderr: overlap }
  })
}

// Every file in an office's folder, with its contents. The time of receipt is the office's own
// doing.
fn everything_of(office: Str) -> List<(Text, Text)> {
  folder = "lib/offices/{office}"
  entries = main_host().run_function(() => {
    io.Folder.open_to_read("lib/offices/{office}").walk(enter: _ => true)
  })

  time = json.encode(extract_of(office).received)
  entries.filter(entry => entry.stat.kind is :file).map(entry => {
    (entry.name, (read_file("{folder}/{entry.name}") else panic("it's listed")).replace(time, ""))
  })
}

fn start_afresh() {
  main_host().run_function(() => {
    io.remove_tree("lib/work")
    for office in ["ann", "bo"] { io.remove_tree("lib/offices/{office}") }
  })
}

type OtherOffice = before | alongside | urgently | cancels | runs_out_of_time

// What goes wrong with a call that both offices need, and what Ann then gets.
table Trouble | call: Str | code: u8 | times: Size | received: Str {
  nothing     | "a3"      | 0        | 0           | "complete a2 a3 a4 gap"
  blurs_twice | "a3"      | 3        | 2           | "complete a2 a3 a4 gap"
  blurs       | "a3"      | 3        | 99          | "complete a2 gap a4 gap"
  fragile     | "a3"      | 4        | 99          | "complete a2 gap a4 gap"
  jam         | "a3"      | 1        | 1           | "complete a2 a3 a4 gap"
  failed_trip | "fetch a" | 1        | 1           | "complete a2 a3 a4 gap"
  lost_volume | "fetch a" | 3        | 99          | "complete gap gap gap gap"
}

fn Trouble.begin(self) { Library.answer(@call, List.filled(@times, @code)) }

test "an extract is the same whoever else asks, if the same things go wrong" with scenarios {
  with_library(() => {
    trouble = each(Trouble.all)
    trouble.begin()
    ask("ann", "Acts, pp. 2-4\nActs, p. 99")
    finish(start_worker())
    expect received("ann") == trouble.received
    alone = everything_of("ann")
    start_afresh()

    trouble.begin()
    other = each(OtherOffice.all)
    ask("bo", match other {
      :urgently => "urgent\nActs, pp. 3-6"
      :runs_out_of_time => "{needed_in(45s)}\nActs, pp. 3-6"
      else => "ACTS, pp. 3-6"
    })

    if other is :before { finish(start_worker()) }
    ask("ann", "Acts, pp. 2-4\nActs, p. 99")
    process = start_worker()
    if other is :cancels {
      wait(fake_library.trip_time + fake_library.scan_time + 3s)
      cancel("bo")
    }

    finish(process)

    // Beside the pages, there are only the request and the list.
    expect everything_of("ann") == alone and alone.size == trouble.received.count(" a") + 2
  })
}

// This is the first of the limits in README.md.
test "a stored page that can't be had now shows that it was scanned, but not for whom"
    with scenarios {
  with_library(() => {
    trouble = each(Trouble.blurs, :fragile, :lost_volume)
    histories: List<(Text, Text)> = [
      ("ann", "Acts, pp. 3-4"),
      ("bo", "urgent\nBills, p. 1\nACTS, p. 4\nActs, p. 3\nActs, p. 9"),
    ]
    outcomes = histories.map(((office, request)) => {
      start_afresh()
      Library.answer(trouble.call, [])
      ask(office, request)
      finish(start_worker())

      trouble.begin()
      ask("ann", "Acts, pp. 1-6")
      finish(start_worker())
      everything_of("ann")
    })

    expect outcomes[0] == outcomes[1]
    expect received("ann")
      == if trouble is :lost_volume {
        "complete gap gap a3 a4 gap gap"
      } else {
        "complete a1 a2 a3 a4 a5 a6"
      }
  })
}

// Runs the worker again after a fault. It mustn't scan any of these pages that had been stored.
fn recover_from(process: HostProcess, names: [Text]) {
  if process.exit_code() is none { process.signal(:kill) }
  wait(1m)
  stored = names.filter(name => {
    position = (name[1..].to_int() else panic("it ends in a number")) + 10
    read_file("lib/work/scans/{name[..1]}/{position}") is not none
  })

  earlier = Library.scans().size
  finish(start_worker(scanners: 2))
  expect Library.scans()[earlier..].all(name => not stored.has(name))
}

test "whatever fails, the next run completes every extract and returns every volume"
    with scenarios {
  with_library(() => {
    ask("ann", "Acts, pp. 1-2\nBills, p. 1")
    ask("bo", "Acts, pp. 2-3")
    process = simulate(() => {
      started = start_worker(scanners: 2)
      _ = started.wait_for_exit(5m)
      started
    })

    recover_from(process, ["a1", "a2", "a3", "b1"])
    expect received("ann") == "complete a1 a2 b1" and received("bo") == "complete a2 a3"
  })
}

test "whatever fails, an edit leaves nothing of the old request, and a cancellation holds"
    with scenarios {
  with_library(() => {
    ask("ann", "Acts, pp. 1-3")

    // Bo can't get past Bills, so its extract is the same however late its cancellation is seen.
    Library.answer("fetch b", List.filled(99, fake_library.late_failure))
    ask("bo", "Acts, p. 1\nBills, p. 1\nActs, p. 3")
    process = start_worker()
    wait_for_scans(1)
    ask("ann", "Acts, p. 3")
    cancel("bo")
    _ = simulate(() => process.wait_for_exit(5m))

    // Even before the next run, a list has the right files for the text that it answers.
    if delivered("ann", "extract.json") is not none {
      images = if extract_of("ann").request == "Acts, p. 3" { "a3" } else { "a1 a2 a3" }
      expect images.starts_with(received("ann").cut(' ').1 else "")
    }

    recover_from(process, ["a1", "a2", "a3"])
    expect received("ann") == "complete a3" and received("bo") == "canceled a1"
    expect pages_in_folder("ann") == ["00001.png"]
  })
}
