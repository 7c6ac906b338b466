// Which pages go first: urgent ones, then due ones, and then the rest by age.
import server/scenarios { HostProcess, start_command, wait_for }
import ../helpers { needed_in }
import ../main { with_library }
import ./fake_library { Equipment, Library }
import ./steps { ask, command, finish, received, scans, start_worker, stop, wait_for_scans }

with Library = Equipment {}

// With this lead, a request that's needed in 2090 is due.
fn start_with_long_lead() -> HostProcess {
  start_command("{command} --scanners 1 --keep 0s --until-idle --lead 2000000h")
}

test "a late request extends a session, and an urgent one interrupts it" with scenarios {
  with_library(() => {
    ask("ann", "Acts, pp. 3-9")
    process = start_worker()
    wait_for_scans(1)
    ask("bo", "Acts, p. 1\nActs, p. 3\nActs, p. 5")
    ask("cy", "urgent\nBills, pp. 1-2")
    finish(process)
    expect scans() == "a3 a4 a5 a6 a7 b1 b2 a1 a8 a9"
    expect received("bo") == "complete a1 a3 a5"
  })
}

test "a page ranks with the most pressing request that's waiting for it" with scenarios {
  with_library(() => {
    ask("ann", "Acts, pp. 1-6")
    ask("bo", "needed by 2090-01-02 09:00\nActs, pp. 4-5")
    ask("cy", "Acts, p. 5\nNeeded By 2090-01-01 14:00:30\nActs, p. 2")
    ask("di", "urgent\nneeded by 2090-06-01 09:00\nBills, p. 1")
    finish(start_with_long_lead())
    expect scans() == "b1 a2 a5 a4 a1 a3 a6"
    expect ["ann", "bo", "cy", "di"].map(office => received(office))
      == ["complete a1 a2 a3 a4 a5 a6", "complete a4 a5", "complete a5 a2", "complete b1"]
  })
}

test "a request whose time is far off keeps its place by age" with scenarios {
  with_library(() => {
    ask("ann", "needed by 2090-06-01 09:00\nCodes, p. 1")
    ask("bo", "Acts, pp. 1-2")
    ask("cy", "needed by 2090-01-01 09:00\nBills, pp. 1-2")
    ask("di", "needed by 2090-01-01 09:00\nActs, p. 3")
    finish(start_worker())
    expect scans() == "c1 a1 a2 a3 b1 b2"
  })
}

test "by default, a request is due four hours before its time" with scenarios {
  with_library(() => {
    ask("ann", "Acts, pp. 1-3")
    ask("bo", "Bills, p. 5")
    process = start_worker()
    wait_for(1m, () => not Library.under_way().is_empty())
    ask("cy", "{needed_in(4h + 2m)}\nBills, p. 7")
    ask("di", "{needed_in(4h)}\nBills, pp. 1-2")
    finish(process)
    expect scans() == "a1 b1 b2 a2 a3 b5 b7"
  })
}

test "a request joins the session for its time, and one for an earlier time interrupts it"
    with scenarios {
  with_library(() => {
    ask("ann", "needed by 2090-01-01 14:00\nActs, p. 2\nActs, pp. 4-6")
    process = start_with_long_lead()
    wait_for(1m, () => not Library.under_way().is_empty())
    ask("bo", "needed by 2090-01-01 14:00:00\nActs, p. 1\nActs, p. 3")
    wait_for_scans(3)
    ask("cy", "needed by 2090-01-01 13:59\nActs, p. 9")
    finish(process)
    expect scans() == "a2 a3 a4 a5 a9 a1 a6"
  })
}

test "a request becomes due as its time nears, and stays so after a restart" with scenarios {
  with_library(() => {
    ask("ann", "Acts, pp. 1-4")
    ask("bo", "{needed_in(10m + 45s)}\nBills, pp. 1-3")
    with_lead = "{command} --scanners 1 --lead 10m --until-idle"
    process = start_command(with_lead)
    wait_for_scans(2)
    stop(process)
    finish(start_command(with_lead))
    expect scans() == "a1 a2 b1 b2 b3 a3 a4"
  })
}
