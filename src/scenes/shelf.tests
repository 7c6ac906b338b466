// The limit that --shelf sets on the volumes that are out.
import server/scenarios { HostProcess, start_command, wait, wait_for }
import ../helpers { needed_in }
import ../main { with_library }
import ./fake_library { Equipment, Library }
import ./steps {
  Halt, always_fail, ask, command, finish, gaps_of, halt, late, received, scans, wait_for_scans,
}

with Library = Equipment {}

fn start_with_shelf(size: Int, options: Str = "--keep 0s") -> HostProcess {
  start_command("{command} --scanners 1 --until-idle --shelf {size} {options}")
}

// Lists the scans and the trips, in the order that they began.
fn calls() -> Text {
  Library.events().filter(event => event.code is none).map(event => event.call).join(", ")
}

fn most_out() -> Int {
  fake_library.places_taken(Library.events()).map(each => each.1).max() else 0
}

test "on a shelf for one, a volume is done with and back before the next comes" with scenarios {
  with_library(() => {
    ask("ann", "Acts, p. 1\nBills, p. 1")
    ask("bo", "Acts, p. 2")
    finish(start_with_shelf(1))
    expect calls() == "fetch a, a1, a2, return a, fetch b, b1, return b" and most_out() == 1
    expect received("ann") == "complete a1 b1" and received("bo") == "complete a2"
  })
}

test "the shelf is filled, and no more" with scenarios {
  with_library(() => {
    ask("ann", "Acts, p. 1")
    ask("bo", "Bills, p. 1")
    ask("cy", "Codes, p. 1")
    size = each(2, 3, Int.max_value())
    finish(start_with_shelf(size))
    expect most_out() == min(size, 3)
    expect ["ann", "bo", "cy"].map(office => received(office))
      == ["complete a1", "complete b1", "complete c1"]
  })
}

test "a due request gets a place before an older routine one" with scenarios {
  with_library(() => {
    ask("ann", "Acts, p. 1")
    ask("bo", "needed by 2090-01-01 14:00\nBills, p. 1")
    finish(start_with_shelf(1, "--keep 0s --lead 2000000h"))
    expect calls() == "fetch b, b1, return b, fetch a, a1, return a" and most_out() == 1
    expect received("ann") == "complete a1" and received("bo") == "complete b1"
  })
}

test "a volume that can't be supplied gives up its place" with scenarios {
  with_library(() => {
    Library.answer("fetch a", [3])
    ask("ann", "Acts, p. 1")
    ask("bo", "Bills, p. 1")
    finish(start_with_shelf(1))
    expect calls() == "fetch a, fetch b, b1, return b" and most_out() == 1
    expect received("ann") == "complete gap" and received("bo") == "complete b1"
  })
}

test "a volume that nobody needs doesn't wait for --keep while another waits for its place"
    with scenarios {
  with_library(() => {
    Library.answer("fetch b", [3])
    ask("ann", "Acts, p. 1")
    ask("bo", "Bills, p. 1")
    process = start_with_shelf(1, "--keep 1h")
    expect process.wait_for_exit(3m) == 0
    expect calls() == "fetch a, a1, return a, fetch b" and most_out() == 1
  })
}

test "only the longest unused volume goes back to make room for one" with scenarios {
  with_library(() => {
    Library.answer("fetch c", [3])
    ask("ann", "Bills, p. 1")
    ask("bo", "Acts, p. 1")
    process = start_with_shelf(2, "--keep 10m")
    wait_for_scans(2)
    ask("cy", "Codes, p. 1")
    wait(5m)
    expect calls().ends_with("b1, a1, return b, fetch c") and Library.out() == ["a"]
    finish(process)
    expect most_out() == 2
  })
}

test "a page or a trip that always fails doesn't keep the only place from others" with scenarios {
  with_library(() => {
    call = each("a1", "fetch a", "return a")
    always_fail(call)
    ask("ann", "Acts, p. 1")
    ask("bo", "Bills, p. 1\nCodes, p. 1")
    process = start_with_shelf(1)
    wait(10m)
    expect received("bo") == "complete b1 c1" and most_out() == 2
    Library.answer(call, [])
    finish(process)
  })
}

test "an urgent request doesn't wait for the routine session that has the only place"
    with scenarios {
  with_library(() => {
    ask("ann", "Acts, pp. 3-9\nCodes, p. 1")
    process = start_with_shelf(1)
    wait_for_scans(1)
    ask("bo", "urgent\nBills, pp. 1-2")
    finish(process)
    expect scans() == "a3 a4 a5 a6 a7 b1 b2 a8 a9 c1" and most_out() == 2
    expect calls().ends_with("return a, fetch c, c1, return c")
  })
}

test "an urgent request doesn't wait for the due session that has the only place" with scenarios {
  with_library(() => {
    Library.set_time("a1", 1m)
    ask("ann", "needed by 2090-01-01 14:00\nActs, pp. 1-2")
    process = start_with_shelf(1, "--keep 0s --lead 700000h")
    wait_for(1m, () => not Library.under_way().is_empty())
    ask("bo", "urgent\nBills, p. 1")
    finish(process)
    expect scans() == "a1 b1 a2" and most_out() == 2
    expect received("ann") == "complete a1 a2" and received("bo") == "complete b1"
  })
}

test "due volumes don't wait for the routine session that has the only place, but take turns"
    with scenarios {
  with_library(() => {
    ask("ann", "Acts, pp. 1-30")
    process = start_with_shelf(1)
    wait_for_scans(1)
    ask("bo", "{needed_in(3m)}\nBills, p. 1\nCodes, p. 1")
    finish(process)
    expect received("bo") == "complete b1 c1" and gaps_of("ann") == [] and most_out() == 2
    expect Library.trips() == ["fetch a", "fetch b", "return b", "fetch c", "return c", "return a"]
  })
}

test "a due volume waits for a return that will make room for it" with scenarios {
  with_library(() => {
    ask("ann", "Bills, p. 1\nActs, pp. 1-30")
    process = start_with_shelf(2)
    wait_for_scans(1)
    ask("bo", "{needed_in(3m)}\nCodes, p. 1")
    finish(process)
    expect received("bo") == "complete c1" and gaps_of("ann") == [] and most_out() == 2
  })
}

test "urgent work by itself keeps to the limit" with scenarios {
  with_library(() => {
    ask("ann", "Codes, p. 1")
    ask("bo", "urgent\nActs, p. 1\nBills, p. 1")
    finish(start_with_shelf(1))
    expect scans() == "a1 b1 c1" and most_out() == 1
  })
}

test "a volume keeps its place across a restart, and a wait makes a gap only at a request's time"
    with scenarios {
  with_library(() => {
    ask("ann", "{needed_in(1h)}\nActs, pp. 1-9")
    process = start_with_shelf(1)
    wait_for_scans(1)
    ask("bo", "{needed_in(1m)}\nBills, p. 1")
    ask("cy", "Codes, p. 1")
    halt(process, each(Halt.all))
    finish(start_with_shelf(1))
    expect Library.trips() == ["fetch a", "fetch a", "return a", "fetch c", "return c"]
    expect most_out() == 1 and gaps_of("ann") == [] and gaps_of("bo") == [late]
    expect received("cy") == "complete c1"
  })
}
