// How long a scanner stays away from a volume that it has failed on, and when it tries early.
import ./bench { Bench }

// Returns a room whose two scanners are both staying away from a1, the first for longer.
fn after_outage() -> Bench {
  var bench = Bench.new(scanners: 2)
  bench.ask("ann", "a1")
  bench.fetch_all()
  for scanner in [0, 1, 0, 1, 0, 1] { _ = bench.hang_unless("", scanner) }
  bench.now += 1m
  bench
}

test "a failed scanner's volume goes to another scanner" {
  var bench = Bench.new(scanners: 2)
  bench.ask("ann", "a1 b1")
  bench.fetch_all()
  expect bench.start_page(0) == "a1"
  bench.end_page(0, :failed)
  expect bench.start_page(0) == "b1" and bench.start_page(1) == "a1"
}

test "a scanner that fails tries again each minute, and loses no page" {
  var bench = Bench.new()
  bench.ask("ann", "a1")
  bench.fetch_all()
  for _ in 0..20 {
    expect bench.start_page() == "a1"
    bench.end_page(end: :failed)
    expect bench.start_page() == "nothing"
    bench.now += 1m
  }

  expect bench.scan_all() == "a1"
}

test "a scan that succeeds again puts its failure behind it" {
  var bench = Bench.new()
  bench.ask("ann", "a3", is_urgent: true)
  bench.ask("bo", "a1 a5")
  bench.fetch_all()
  expect bench.start_page() == "a3"
  bench.end_page(end: :failed)
  bench.now += 1m
  expect bench.scan_all() == "a3 a1 a5"
}

test "urgent work isn't left to a free scanner that has just failed on it" {
  var bench = Bench.new(scanners: 2)
  bench.ask("ann", "a1 a2")
  bench.fetch_all()
  expect bench.start_page(0) == "a1"
  bench.ask("bo", "b1", is_urgent: true)
  bench.fetch_all()
  expect bench.start_page(1) == "b1"
  bench.end_page(1, :failed)
  bench.end_page(0)
  expect bench.start_page(0) == "b1"
}

test "two volumes that make a scanner hang don't keep it from a third" {
  var bench = Bench.new()
  bench.ask("ann", "a1 b1")
  bench.ask("bo", "c1")
  bench.fetch_all()
  var turns = 0
  while not bench.hang_unless("c1") {
    turns += 1
    expect turns < 8
  }
}

test "two scanners that hang don't keep an urgent volume from a third" {
  var bench = Bench.new(scanners: 3)
  bench.ask("ann", "a1 a2")
  bench.fetch_all()
  expect bench.start_page(0) == "a1"
  bench.ask("bo", "b1", is_urgent: true)
  bench.fetch_all()
  for scanner in [1, 2, 1, 2, 1, 2] { _ = bench.hang_unless("", scanner) }
  bench.end_page(0)
  expect bench.start_page(0) == "b1"
}

test "a pause grows with the time that was lost, until a new request needs the volume" {
  // The second scanner never fails, so the first can't try early.
  var bench = Bench.new(scanners: 2)
  bench.ask("ann", "a1")
  bench.fetch_all()
  for pause in [1m, 5m, 10m] {
    _ = bench.hang_unless("")
    bench.now += pause - 1s
    expect bench.start_page() == "nothing"
    bench.now += 1s
  }

  _ = bench.hang_unless("")
  bench.now += 1m
  bench.ask("bo", "b1")
  expect bench.start_page() == "nothing"
  bench.ask("cy", "a2")
  expect bench.scan_all() == "a2 a1"
}

test "a new request cuts a pause back to the retry delay, and no further" {
  retry = each(1s, 2m)
  var bench = Bench.new(scanners: 2, retry: retry)
  bench.ask("ann", "a1")
  bench.fetch_all()
  for _ in 0..3 { _ = bench.hang_unless("") }
  bench.ask("bo", "a1")
  bench.now += retry - 1s
  expect bench.start_page() == "nothing"
  bench.now += 1s
  expect bench.start_page() == "a1"
}

test "a scanner tries early only after a minute, and only with nothing else to do" {
  var bench = Bench.new()
  bench.ask("ann", "a1", is_urgent: true)
  bench.fetch_all()
  bench.hang_twice("a1")
  bench.now += 59s
  expect bench.start_page() == "nothing"
  bench.now += 1s
  bench.ask("bo", "b1 b2")
  bench.fetch_all()
  expect bench.scan_all() == "b1 b2 a1"
}

test "early tries don't put a volume further behind other work" {
  var bench = Bench.new()
  bench.ask("ann", "a1", is_urgent: true)
  bench.fetch_all()
  bench.hang_twice("a1")
  for _ in 0..100 {
    bench.now += 1m
    expect bench.start_page() == "a1"
    bench.now += 5m
    bench.end_page(end: :failed)
  }

  bench.ask("bo", "b1 b2")
  bench.fetch_all()
  bench.now += 1h - 1s
  expect bench.start_page() == "b1"
  bench.now += 1s
  bench.end_page()
  expect bench.scan_all() == "a1 b2"
}

test "the early try goes to the free scanner that has been away longest" {
  var bench = after_outage()
  for (first, second) in [(0, 1), (1, 0), (0, 1)] {
    expect bench.start_page(second) == "nothing" and bench.start_page(first) == "a1"
    expect bench.start_page(second) == "nothing"
    bench.end_page(first, :failed)
    bench.now += 1m
  }
}

test "an early try isn't kept for a scanner that's busy" {
  var bench = after_outage()
  bench.ask("bo", "b1")
  bench.fetch_all()
  expect bench.start_page(0) == "b1" and bench.start_page(1) == "a1"
}

test "there's no early try once another scanner's pause is over" {
  var bench = after_outage()
  bench.ask("bo", "b1")
  bench.fetch_all()
  expect bench.start_page(0) == "b1"
  bench.now += 4m
  expect bench.start_page(1) == "nothing"
}
