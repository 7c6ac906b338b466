// Requests that give a time: which are refused, and what happens when the time comes.
import server/scenarios { move_clock, run_command, start_command, wait }
import ../helpers { needed_in }
import ../main { in_zone, with_library }
import ./fake_library { Equipment, Library }
import ./steps {
  always_fail, ask, cancel, command, delivered, extract_of, finish, gaps_of, late, received, scans,
  start_worker, stop, wait_for_scans,
}

with Library = Equipment {}

test "a request with a wrong time is refused whole, and is told why" with scenarios {
  with_library(() => {
    ask("cy", "needed by 2020-01-01 09:00\nActs, p. 1")
    ask("di", "needed by 2090-02-30 14:00\nActs, p. 1")
    ask("ed", "needed by 2090-01-01 14:00\nActs, p. 1\nneeded by 2090-01-01 14:00")
    ask("flo", "needed by tomorrow\nActs, p. 1")
    ask("gus", "Needed by the House, p. 1\nActs, p. 5")
    finish(start_worker())
    expect scans() == "a5" and received("gus") == "complete gap a5"
    offices = ["cy", "di", "ed", "flo"]
    expect offices.all(office => received(office) == "refused")
    expect offices.filter_map(office => extract_of(office).problem) == [
      "line 1 gives a time that has already come",
      "line 1 gives a date or a time that doesn't exist",
      "line 3 gives a second time, and a request may have only one",
      "line 1 isn't in the form 'needed by 2027-03-02 14:00'",
    ]
  })
}

test "a request's time is in the machine's zone" with scenarios {
  in_zone("CET-1CEST,M3.5.0,M10.5.0/3", () => {
    ask("ann", "{needed_in(59m)}\nActs, p. 1")
    ask("bo", "{needed_in(3h)}\nActs, p. 2")
    ask("cy", "Acts, p. 3\nneeded by 2090-03-26 02:30")
    finish(start_worker())
    expect received("ann") == "refused" and received("bo") == "complete a2"
    expect extract_of("cy").problem
      == "line 2 gives a time that doesn't exist, since the clocks skip it"
  })
}

test "an unknown zone holds up only the requests that give a time" with scenarios {
  in_zone("Nowhere/Land", () => {
    ask("ann", "{needed_in(48h)}\nActs, p. 1")
    ask("bo", "Acts, p. 2")
    ended = run_command("{command} --keep 0s --until-idle")
    expect ended.exit_code == 1 and ended.stderr.contains("Nowhere/Land")
    expect delivered("ann", "extract.json") is none and received("bo") == "complete a2"
  })
}

test "a complete extract stays after its time, but an edit is then refused" with scenarios {
  with_library(() => {
    request = "{needed_in(10m)}\nActs, p. 1"
    ask("ann", request)
    finish(start_worker())
    before = extract_of("ann")
    wait(10m)
    finish(start_worker())
    expect extract_of("ann") == before and received("ann") == "complete a1"

    ask("ann", "{request}\nActs, p. 2")
    finish(start_worker())
    expect received("ann") == "refused" and scans() == "a1"
  })
}

test "at its time, a request gets what's scanned and a reason for the rest" with scenarios {
  with_library(() => {
    always_fail("a3")
    Library.answer("a4", [4])
    ask("ann", "{needed_in(100s)}\n{each("", "urgent")}\nActs, pp. 3-4\nActs, pp. 1-2\nActs, p. 99")
    process = start_command("{command} --scanners 1 --retry 1s --keep 1m --until-idle")
    wait(99s)
    expect received("ann") == "in_progress"
    wait(2s)
    expect received("ann") == "complete gap gap a1 a2 gap"
    expect gaps_of("ann") == [
      late,
      "the page can't be scanned in its present condition",
      "the volume has no page with this number",
    ]
    finish(process)
  })
}

test "a scan that's under way at a request's time is kept, and others go on waiting"
    with scenarios {
  with_library(() => {
    ask("ann", "{needed_in(45s)}\nActs, pp. 1-3\nActs, p. 5")
    ask("bo", "Acts, pp. 1-3")
    process = start_worker()
    wait(47s)
    expect scans() == "a1" and received("ann") == "complete a1 gap gap gap"
    finish(process)
    expect scans() == "a1 a2 a3" and received("bo") == "complete a1 a2 a3"
    expect received("ann") == "complete a1 gap gap gap" and gaps_of("ann") == [late, late, late]
  })
}

test "a request's time comes even when the scanners or the stacks give nothing" with scenarios {
  with_library(() => {
    (call, code) = each(("a1", u8(1)), ("a1", fake_library.hang), ("fetch a", u8(1)))
    Library.answer(call, List.filled(999, code))
    ask("ann", "{needed_in(4m)}\nActs, p. 1")
    process = start_worker()
    wait(4m + 1s)
    expect received("ann") == "complete gap" and gaps_of("ann") == [late]
    finish(process)
  })
}

test "no page starts after a request's time, even before the desk has noticed" with scenarios {
  with_library(() => {
    // The desk's rounds are on whole seconds. The time comes, and a1 ends, between two of them.
    Library.answer("a1", [fake_library.hang])
    ask("ann", "{needed_in(1h)}\nActs, p. 1\nBills, p. 1")
    process = start_command("{command} --scanners 1 --scan-timeout 20500ms --keep 1m --until-idle")
    wait_for_scans(1)
    begun = Library.events().first_where(event => event.call == "a1") else panic("a1 has begun")
    wait(begun.at + 20250ms - Clock.now())
    move_clock(1h)
    finish(process)
    expect scans() == "a1" and gaps_of("ann") == [late, late]
  })
}

test "a time that came while the worker was stopped is met at the next start" with scenarios {
  with_library(() => {
    ask("ann", "Acts, p. 2")
    finish(start_worker())
    for office in ["hal", "jo"] { ask(office, "{needed_in(1h)}\nBills, p. 1\nActs, p. 2") }
    process = start_worker()
    wait(5s)
    stop(process)
    wait(1h)
    cancel("jo")
    ask("ivy", "Acts, p. 6")
    earlier = Library.trips().size
    finish(start_worker())
    expect received("hal") == "complete gap a2" and gaps_of("hal") == [late]
    expect received("jo") == "canceled" and received("ivy") == "complete a6"
    expect scans() == "a2 a6"
    expect Library.trips()[earlier..].sorted() == ["fetch a", "return a", "return b"]
  })
}
