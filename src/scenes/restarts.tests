// Stops, crashes and trouble with the disk.
import server/scenarios {
  HostProcess, main_host, read_file, run_command, set_disk_fault, start_command, wait, wait_for,
  write_file,
}
import ../main { with_library }
import ./fake_library { Equipment, Library }
import ./steps {
  ask, cancel, command, delivered, extract_of, finish, pages_in_folder, received, scans,
  start_worker, stop, wait_for_scans,
}

with Library = Equipment {}

// Runs the worker again after a fault. It mustn't scan any of these pages that had been stored.
fn recover_from(process: HostProcess, names: [Text]) {
  if process.exit_code() is none { process.signal(:kill) }
  wait(1m)
  stored = names.filter(name => {
    position = (name[1..].to_int() else panic("it ends in a number")) + 10
    read_file("lib/work/scans/{name[..1]}/{position}") is not none
  })

  earlier = Library.scans().size
  finish(start_worker(scanners: 2))
  expect Library.scans()[earlier..].all(name => not stored.has(name))
}

test "a stop waits for the page, and the next run carries on in the same order" with scenarios {
  with_library(() => {
    Library.answer("b1", [4])
    ask("bo", "Bills, pp. 1-4")
    process = start_worker()
    wait_for_scans(1)
    ask("ann", "Bills, p. 9\nActs, p. 1")
    wait_for_scans(2)
    stop(process)
    expect scans() == "b1 b2 b3" and received("bo") == "in_progress gap b2"
    before = extract_of("bo")

    finish(start_worker())
    expect scans() == "b1 b2 b3 b4 b9 a1"
    expect received("bo") == "complete gap b2 b3 b4"
      and extract_of("bo").received == before.received
  })
}

test "an urgent request that's partly delivered is still urgent after a restart" with scenarios {
  with_library(() => {
    ask("ann", "Acts, pp. 1-3")
    process = start_worker()
    wait_for_scans(1)
    ask("bo", "urgent\nActs, pp. 11-14")
    wait_for_scans(3)
    stop(process)
    expect scans() == "a1 a2 a11 a12" and received("bo") == "in_progress a11"

    finish(start_worker())
    expect scans() == "a1 a2 a11 a12 a13 a14 a3"
  })
}

test "a cancellation while the worker is stopped counts, and its volume goes back" with scenarios {
  with_library(() => {
    ask("ann", "Acts, pp. 1-9")
    process = start_worker()
    wait_for_scans(1)
    stop(process)
    cancel("ann")
    finish(start_worker())
    expect scans() == "a1 a2" and received("ann") == "canceled a1"
  })
}

test "a volume whose trip failed isn't forgotten at a restart" with scenarios {
  with_library(() => {
    (trip, code) = each(("fetch a", fake_library.late_failure), ("return a", u8(1)))
    Library.answer(trip, [code])
    ask("ann", "Acts, p. 1")
    process = start_worker()
    wait_for(10m, () => Library.trips().has(trip))
    wait(2s)
    stop(process)
    expect Library.out() == ["a"]

    cancel("ann")
    finish(start_worker())
  })
}

test "a restart forgets a page's failures" with scenarios {
  with_library(() => {
    Library.answer("a2", [1, 1, 1])
    ask("ann", "Acts, pp. 2-3")
    process = start_worker()
    wait_for_scans(3)
    stop(process)
    finish(start_worker())
    expect scans() == "a2 a3 a2 a2 a2" and received("ann") == "complete a2 a3"
  })
}

test "a full disk costs time, but no scan" with scenarios {
  with_library(() => {
    ask("ann", "Acts, pp. 1-3")
    process = start_worker()
    wait_for_scans(1)
    set_disk_fault(:full)
    wait(5m)
    set_disk_fault(:ok)
    finish(process)
    expect scans() == "a1 a2 a3" and received("ann") == "complete a1 a2 a3"
  })
}

test "a volume that can't be marked is ordered later, and makes no gap" with scenarios {
  with_library(() => {
    process = start_command("{command} --keep 1m")
    wait(1s)
    main_host().edit_disk(disk => { disk.denied = ["lib/work/out"] })
    ask("ann", "Acts, p. 1")
    wait(5m)
    expect Library.trips().is_empty() and received("ann") == "in_progress"
    main_host().edit_disk(disk => { disk.denied = [] })
    wait(5m)
    expect received("ann") == "complete a1" and Library.trips() == ["fetch a", "return a"]
    stop(process)
  })
}

test "one office's broken folder doesn't hold up another" with scenarios {
  with_library(() => {
    for office in ["ann", "bo"] { ask(office, "Acts, p. 1") }
    write_file("lib/offices/ann/extracts", "not a folder")
    expect run_command("{command} --until-idle").exit_code == 1
    expect received("bo") == "complete a1"
  })
}

test "a folder that can't be read for a while cancels nothing" with scenarios {
  with_library(() => {
    ask("ann", "Acts, pp. 1-3")
    process = start_worker()
    wait_for_scans(1)
    main_host().edit_disk(disk => { disk.denied = ["lib/offices/ann"] })
    wait(5m)
    main_host().edit_disk(disk => { disk.denied = [] })
    expect scans() == "a1 a2 a3" and received("ann") == "in_progress a1"
    finish(process)
    expect received("ann") == "complete a1 a2 a3"
  })
}

test "whatever fails, the next run completes every extract and returns every volume"
    with scenarios {
  with_library(() => {
    ask("ann", "Acts, pp. 1-2\nBills, p. 1")
    ask("bo", "Acts, pp. 2-3")
    process = simulate(() => {
      started = start_worker(scanners: 2)
      _ = started.wait_for_exit(5m)
      started
    })

    recover_from(process, ["a1", "a2", "a3", "b1"])
    expect received("ann") == "complete a1 a2 b1" and received("bo") == "complete a2 a3"
  })
}

test "whatever fails, an edit leaves nothing of the old request, and a cancellation holds"
    with scenarios {
  with_library(() => {
    ask("ann", "Acts, pp. 1-3")

    // Bo can't get past Bills, so its extract is the same however late its cancellation is seen.
    Library.answer("fetch b", List.filled(99, fake_library.late_failure))
    ask("bo", "Acts, p. 1\nBills, p. 1\nActs, p. 3")
    process = start_worker()
    wait_for_scans(1)
    ask("ann", "Acts, p. 3")
    cancel("bo")
    _ = simulate(() => process.wait_for_exit(5m))

    // Even before the next run, a list has the right files for the text that it answers.
    if delivered("ann", "extract.json") is not none {
      images = if extract_of("ann").request == "Acts, p. 3" { "a3" } else { "a1 a2 a3" }
      expect images.starts_with(received("ann").cut(' ').1 else "")
    }

    recover_from(process, ["a1", "a2", "a3"])
    expect received("ann") == "complete a3" and received("bo") == "canceled a1"
    expect pages_in_folder("ann") == ["00001.png"]
  })
}
