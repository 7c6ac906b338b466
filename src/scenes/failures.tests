// Scans and trips that blur, jam or hang.
import server/scenarios { start_command, wait, wait_for }
import ../helpers { needed_in }
import ../main { with_library }
import ./fake_library { Equipment, Library }
import ./steps {
  always_fail, always_hang, ask, command, extract_of, finish, gaps_of, kept_failing, received,
  scans, start_worker, stop,
}

with Library = Equipment {}

// Ann's urgent page never scans well, and Bo wants the good page after it.
fn ask_past_bad_page(codes: [u8], time: Duration, heading: Str = "") {
  Library.answer("a1", List.filled_by(999, turn => codes[turn % codes.size]))
  Library.set_time("a1", time)
  ask("ann", "urgent\nActs, p. 1")
  ask("bo", "{heading}\nActs, p. 2")
}

// Waits for both extracts, and returns how often Ann's page was scanned before Bo's was done.
fn tries_before_good_page() -> Int {
  wait(5s)
  wait_for(5m, () => ["ann", "bo"].all(office => extract_of(office).status is :complete))
  expect received("bo") == "complete a2" and gaps_of("ann") == [kept_failing]
  done = Library.scans().find_last_where(name => name == "a2") else panic("it was delivered")
  Library.scans()[..done].count(name => name == "a1")
}

// How long it was from each failure of a call until that call's next try.
fn waits_after_failures(call: Str) -> List<Duration> {
  events = Library.events().filter(event => event.call == call)
  var waits = List<Duration>()
  for index in 1..events.size {
    if events[index].code is none { waits.push(events[index].at - events[index - 1].at) }
  }

  waits
}

test "blurred pages are redone, and gaps are explained" with scenarios {
  with_library(() => {
    Library.answer("a1", [3, 1, 3])
    Library.answer("a2", [3, 3, 3])
    Library.answer("a3", [4])
    Library.answer("fetch b", [1, 3])
    ask("ann", "Acts, pp. 1-4\nBills, p. 1\nDebates, p. 1")
    finish(start_worker())
    expect scans() == "a1 a1 a2 a2 a2 a3 a4 a1 a1"
    expect received("ann") == "complete a1 gap gap a4 gap gap"
    expect gaps_of("ann") == [
      "the page came out blurred every time that it was tried",
      "the page can't be scanned in its present condition",
      "the stacks couldn't supply the volume",
      "the catalog has no volume with this title",
    ]
  })
}

test "a page that's sharp at its third try is delivered, and an unscannable one gets one try"
    with scenarios {
  with_library(() => {
    Library.answer("a1", [3, 3])
    Library.answer("a2", [4])
    ask("ann", "Acts, pp. 1-3")
    finish(start_worker())
    expect scans() == "a1 a1 a1 a2 a3" and received("ann") == "complete a1 gap a3"
    expect gaps_of("ann") == ["the page can't be scanned in its present condition"]
  })
}

test "a page that jams both scanners becomes a gap, and the rest arrive" with scenarios {
  with_library(() => {
    always_fail("a2")
    ask("ann", "{each("", "urgent")}\nActs, pp. 1-5\nBills, pp. 1-5")
    process = start_worker(scanners: 2)
    wait(6m)
    expect received("ann") == "complete a1 gap a3 a4 a5 b1 b2 b3 b4 b5"
    expect gaps_of("ann") == [kept_failing]
    finish(process)
  })
}

test "each request that waits for a jamming page gets the gap, and a later one a try"
    with scenarios {
  with_library(() => {
    always_fail("a2")
    ask("ann", "Acts, pp. 1-3")
    ask("bo", "Acts, p. 2\nActs, p. 1")
    finish(start_worker())
    expect scans() == "a1 a2 a3 a2 a2"
    expect received("ann") == "complete a1 gap a3" and received("bo") == "complete gap a1"
    expect gaps_of("ann") == [kept_failing] and gaps_of("bo") == [kept_failing]

    Library.answer("a2", [])
    ask("cy", "Acts, pp. 1-2")
    finish(start_worker())
    expect scans() == "a1 a2 a3 a2 a2 a2"
    expect received("cy") == "complete a1 a2" and received("ann") == "complete a1 gap a3"
  })
}

test "with no other work to scan, a failing page goes on waiting" with scenarios {
  with_library(() => {
    Library.answer("a2", [1, 1, 1])
    ask("ann", "Acts, pp. 1-2")
    finish(start_worker())
    expect scans() == "a1 a2 a2 a2 a2" and received("ann") == "complete a1 a2"
  })
}

test "a page that jams one scanner waits for the other, which is busy" with scenarios {
  with_library(() => {
    ask("ann", "Acts, pp. 1-3\nBills, pp. 1-30")
    process = start_worker(scanners: 2)
    wait_for(1m, () => Library.under_way().size == 2)
    faulty = Library.under_way().first_where(scan => scan.volume == "a") else panic("a has begun")
    always_fail("a2 on {faulty.scanner}")
    finish(process)
    expect Library.scans().count(name => name == "a2") > 3
    expect received("ann").starts_with("complete a1 a2 a3 b1") and gaps_of("ann") == []
  })
}

test "a blurred page is redone before an urgent one that the scanner has failed on" with scenarios {
  with_library(() => {
    always_fail("a1")
    Library.answer("b1", List.filled(999, 3))
    ask("ann", "urgent\nActs, p. 1")
    ask("bo", "Bills, pp. 1-2")
    finish(start_command("{command} --scanners 1 --retry 15s --keep 0s --until-idle"))
    expect scans() == "a1 b1 b1 b1 a1 b2 a1"
    expect received("ann") == "complete gap" and received("bo") == "complete gap b2"
  })
}

test "a jammed page and a slow blur don't take turns ahead of a due page" with scenarios {
  with_library(() => {
    ask_past_bad_page([1], 10ms, needed_in(1h))
    Library.answer("b1", List.filled(999, 3))
    Library.set_time("b1", 3s)
    ask("cy", "Bills, pp. 1-2")
    process = start_command("{command} --scanners 1 --retry 1s --keep 0s --until-idle")
    expect tries_before_good_page() == 1
    finish(process)
    expect received("cy") == "complete gap b2"
  })
}

test "an urgent page that jams doesn't starve its volume, beside pages that hang" with scenarios {
  with_library(() => {
    ask_past_bad_page([1], 10ms)
    Library.set_time("a2", 10ms)
    for name in ["b1", "c1"] {
      always_hang(name)
      Library.set_time(name, 10ms)
    }

    // The first office's request is older than Bo's, and the second's is newer.
    ask(each("al", "cy"), "Bills, p. 1\nCodes, p. 1")
    scanners = each(1, 2)
    process = start_command("{command} --scanners {scanners} --retry 1s --scan-timeout 5s")
    expect tries_before_good_page() <= 2 * scanners
    stop(process)
  })
}

test "an urgent page that jams doesn't starve its volume, beside a scanner that hangs"
    with scenarios {
  with_library(() => {
    ask_past_bad_page([1], 2s)
    for name in ["a1", "a2"] { always_hang("{name} on 2") }
    process = start_command("{command} --retry 4s --scan-timeout 30s --keep 0s --until-idle")
    expect tries_before_good_page() <= 4
    finish(process)
  })
}

test "an urgent page that blurs and then jams doesn't starve its volume" with scenarios {
  with_library(() => {
    ask_past_bad_page([3, 1], 10ms)
    scanners = each(1, 2)
    process = start_command("{command} --scanners {scanners} --retry 1s --keep 0s --until-idle")
    expect tries_before_good_page() <= 4 * scanners
    finish(process)
  })
}

test "--retry says how soon a failed scan or trip is tried again" with scenarios {
  with_library(() => {
    (option, retry) = each(("", 1m), ("--retry 1s", 1s), ("--retry 10m", 10m))
    calls = ["fetch a", "a4", "return a"]
    for call in calls { Library.answer(call, [1]) }
    ask("ann", "Acts, p. 4")
    finish(start_command("{command} {option} --scanners 1 --keep 0s --until-idle"))
    expect scans() == "a4 a4" and received("ann") == "complete a4"
    for call in calls {
      expect waits_after_failures(call) is [waited] and retry <= waited <= retry + 1s
    }
  })
}

test "the only scanner tries again a minute after it has hung twice" with scenarios {
  with_library(() => {
    (option, retry) = each(("", 1m), ("--retry 1s", 1s))
    Library.answer("a1", [fake_library.hang, fake_library.hang])
    ask("ann", "urgent\nActs, p. 1")
    finish(start_command("{command} {option} --scanners 1 --scan-timeout 150s --until-idle"))
    expect scans() == "a1 a1 a1" and received("ann") == "complete a1"
    begun = Library.events().filter(event => event.call == "a1" and event.code is none)
    for index in 1..3 {
      idle = begun[index].at - begun[index - 1].at - 150s
      expect retry <= idle <= retry + 1s
    }
  })
}

test "two scanners that hang don't keep a volume from one that's mended" with scenarios {
  with_library(() => {
    for scanner in 1..=3 {
      Library.answer("a1 on {scanner}", List.filled(999, fake_library.hang))
    }

    ask("ann", "Acts, p. 1")
    process = start_command("{command} --scanners 3 --scan-timeout 150s --keep 0s --until-idle")
    wait(1h)
    expect received("ann") == "in_progress"

    Library.answer("a1 on {each(1..4)}", [])
    wait(150s * 3 + 15s)
    expect received("ann") == "complete a1"
    finish(process)
  })
}

test "failures that take longer than --retry don't put off the next try" with scenarios {
  with_library(() => {
    Library.answer("a1", [1, 1])
    ask("ann", "urgent\nActs, p. 1")
    finish(start_command("{command} --scanners 1 --retry 1s --keep 0s --until-idle"))
    expect scans() == "a1 a1 a1" and waits_after_failures("a1").all(waited => waited <= 2s)
  })
}
