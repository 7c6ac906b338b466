// How volumes share a shelf that has a limit.
import ../helpers { at_hour, id_of }
import ./bench { Bench }

// Returns a full shelf of three that nobody needs. b has been unused longest, then c and then a.
fn idle_shelf() -> Bench {
  var bench = Bench.new(shelf_size: 3)
  bench.ask("ann", "a1 b1 c1")
  bench.fetch_all()
  bench.room.close(id_of("ann"))
  for name in ["b1", "c1", "a1"] {
    bench.now += 1s
    bench.ask("ann", name)
    expect bench.scan_all() == name
  }

  bench
}

// Returns a shelf for one, where the first scanner has failed twice on a1 and b is waiting.
fn jammed_shelf(scanners: Size = 1) -> Bench {
  var bench = Bench.new(scanners, shelf_size: 1)
  bench.ask("ann", "a1")
  bench.ask("bo", "b1")
  bench.fetch_all()
  for _ in 0..2 { bench.fail_on("a1") }
  expect bench.start_trips() == ""
  bench
}

test "volumes wait for places, and are fetched in their order as those come free" {
  var bench = Bench.new(shelf_size: 2)
  bench.ask("ann", "a1 b1 c1")
  bench.ask_by(14, "bo", "d1")
  bench.ask("cy", "e1", is_urgent: true)
  expect bench.start_trips() == "fetch e, fetch d"
  bench.ask_by(12, "di", "f1")
  for (lost, next) in [("d", "f"), ("e", "a"), ("a", "b"), ("f", "c")] {
    bench.end_trip(lost, :unavailable)
    expect bench.start_trips() == "fetch {next}"
  }
}

test "a volume keeps its one place through failed trips, until it's back" {
  var bench = Bench.new(shelf_size: 1)
  bench.ask("ann", "a1 b1")
  for end in [TripEnd.failed, :failed, :done] {
    expect bench.start_trips() == "fetch a"
    bench.end_trip("a", end)
    expect bench.start_trips() == ""
    bench.now += 1m
  }

  expect bench.scan_all() == "a1"
  for end in [TripEnd.failed, :failed, :done] {
    bench.now += 10m
    expect bench.start_trips() == "send_back a"
    bench.end_trip("a", end)
  }

  expect bench.start_trips() == "fetch b"
}

test "volumes that an earlier run left out keep their places, even on a smaller shelf" {
  var bench = Bench.new(left_out: ["a", "b", "c"], shelf_size: 2)
  bench.ask("ann", "d1 a1")
  expect bench.start_trips() == "fetch a, send_back b, send_back c"
  bench.end_trip("b")
  expect bench.start_trips() == ""
  bench.end_trip("c")
  expect bench.start_trips() == "fetch d"
}

test "one unneeded volume goes back early for each that's waiting, longest unused first" {
  var bench = idle_shelf()
  expect bench.start_trips() == ""
  bench.ask("bo", "d1 d2")
  bench.ask("cy", "d3")
  expect bench.start_trips() == "send_back b"
  bench.ask("di", "e1")
  expect bench.start_trips() == "send_back c"
  for (back, next) in [("c", "d"), ("b", "e")] {
    bench.end_trip(back)
    expect bench.start_trips() == "fetch {next}"
  }
}

test "the longest unused goes first even when they're all past the idle limit" {
  var bench = idle_shelf()
  bench.now += 10m
  bench.ask("bo", "d1 e1")
  expect bench.start_trips() == "send_back b, send_back c, send_back a"
}

test "a volume that's needed, or on a scanner, doesn't go back to make room" {
  var bench = idle_shelf()
  bench.ask("bo", "b2")
  expect bench.start_page() == "b2"
  bench.room.close(id_of("bo"))
  bench.ask("cy", "c2 d1 e1 f1")
  expect bench.start_trips() == "send_back a"
  bench.end_page()
  expect bench.start_page() == "c2" and bench.start_trips() == "send_back b"
}

test "a return that fails makes no room, so another volume goes" {
  var bench = idle_shelf()
  bench.ask("bo", "d1")
  expect bench.start_trips() == "send_back b"
  bench.end_trip("b", :failed)
  expect bench.start_trips() == "send_back c"
}

test "a volume that's about to go back anyway makes room before one that's in the room" {
  var bench = idle_shelf()
  bench.ask("bo", "d1")
  expect bench.start_trips() == "send_back b"
  bench.end_trip("b", :failed)
  bench.now += 1m
  expect bench.start_trips() == "send_back b"
}

test "a shelf that's over its size sends nothing back early until a volume waits" {
  var bench = Bench.new(left_out: ["a", "b", "c"], shelf_size: 2)
  bench.ask("ann", "a1 b1 c1")
  bench.fetch_all()
  expect bench.scan_all() == "a1 b1 c1" and bench.start_trips() == ""
  bench.ask("bo", "d1")
  expect bench.start_trips().count("send_back") == 2
}

test "an urgent volume doesn't wait for a place that routine or due work holds" {
  var bench = Bench.new(shelf_size: 1)
  bench.ask_by(each(12, 99), "ann", "a1 a2 a3 d1")
  bench.fetch_all()
  expect bench.start_page() == "a1"
  bench.ask("bo", "b1 c1", is_urgent: true)
  for volume in ["b", "c"] {
    expect bench.start_trips() == "fetch {volume}"
    bench.end_trip(volume)
    bench.end_page()
    expect bench.start_page() == "{volume}1"
    bench.end_page()
    expect bench.start_page() is "a2" | "a3" and bench.start_trips() == "send_back {volume}"
    bench.end_trip(volume)
  }

  expect bench.start_trips() == ""
}

test "an urgent volume waits for urgent work, until only routine work holds the place" {
  var bench = Bench.new(shelf_size: 1)
  bench.ask("ann", "a1 a2")
  bench.ask("bo", "a1 b1", is_urgent: true)
  expect bench.start_trips() == "fetch a"
  bench.end_trip("a")
  expect bench.start_page() == "a1" and bench.start_trips() == ""
  bench.end_page()
  expect bench.start_trips() == "fetch b"
}

test "urgent volumes wait for returns only if those can make room for them" {
  var bench = idle_shelf()
  (routine, urgent, trips) = each(
    ("a2 b2", "d1", "send_back c"),
    ("a2 b2", "d1 e1", "fetch d, fetch e"),
    ("a2", "d1 e1", "send_back b, send_back c"),
    ("a2", "d1 e1 f1", "fetch d, send_back b, send_back c"),
  )
  bench.ask("bo", routine)
  bench.ask("cy", urgent, is_urgent: true)
  expect bench.start_trips() == trips
}

test "a return that makes room for an urgent volume doesn't wait behind routine trips" {
  var bench = Bench.new(shelf_size: 10)
  bench.ask("ann", "x1 y1")
  bench.fetch_all()
  expect bench.scan_all() == "x1 y1"
  bench.ask("bo", "a1 b1 c1 d1 e1 f1 g1 h1 i1")
  expect bench.start_trips().count("fetch") == 8
  bench.ask("cy", "j1", is_urgent: true)
  expect bench.start_trips() == "send_back x"
  bench.end_trip("x")
  expect bench.start_trips() == "fetch j"
}

test "a due volume waits for a place that urgent or due work holds, whatever its time" {
  var bench = Bench.new(shelf_size: 1)
  bench.ask("ann", "a1 a2")
  (hour, is_urgent) = each((11, false), (14, false), (99, true))
  bench.ask_by(hour, "bo", "a1", is_urgent)
  bench.fetch_all()
  bench.ask_by(12, "cy", "b1")
  expect bench.start_page() == "a1" and bench.start_trips() == ""
  bench.end_page()
  expect bench.start_trips() == "fetch b"
}

test "a waiting volume goes over the limit as soon as its request becomes due" {
  var bench = Bench.new(shelf_size: 1)
  bench.ask("ann", "a1")
  bench.ask_by(15, "bo", "b1")
  expect bench.start_trips() == "fetch a"
  bench.room.pass_time(at_hour(11))
  expect bench.start_trips() == "fetch b"
}

test "due volumes wait for returns only if those can make room for every urgent and due one" {
  var bench = idle_shelf()
  (routine, due, urgent, trips) = each(
    ("a2 b2", "d1", "", "send_back c"),
    ("a2 b2", "d1 e1", "", "fetch d, fetch e"),
    ("a2", "d1", "e1", "send_back b, send_back c"),
    ("a2", "d1 e1", "e1", "send_back b, send_back c"),
    ("a2 b2", "d1", "e1", "fetch e, fetch d"),
    // Even without a2, there would be a place just for e.
    ("a2", "d1 f1", "e1", "send_back b, send_back c"),
  )
  bench.ask("bo", routine)
  bench.ask_by(12, "cy", due)
  bench.ask("di", urgent, is_urgent: true)
  expect bench.start_trips() == trips
}

test "a volume whose trips keep failing lets others past the limit, one at a time" {
  var bench = Bench.new(left_out: ["a"], shelf_size: 1)
  is_wanted = each(true, false)
  bench.ask("ann", if is_wanted { "a1 b1 c1" } else { "b1 c1" })
  for _ in 0..3 {
    bench.now += 1m
    expect bench.start_trips() == if is_wanted { "fetch a" } else { "send_back a" }
    bench.end_trip("a", :failed)
  }

  expect bench.start_trips() == "fetch b"
  bench.end_trip("b")
  expect bench.scan_all() == "b1" and bench.start_trips() == "send_back b"
  bench.end_trip("b")
  expect bench.start_trips() == "fetch c"
}

test "a return that keeps failing isn't counted on, even while it's under way" {
  var bench = Bench.new(left_out: ["a"], shelf_size: 2)
  bench.ask("ann", "b1")
  expect bench.start_trips() == "fetch b, send_back a"
  bench.end_trip("b")
  for _ in 0..3 {
    bench.end_trip("a", :failed)
    bench.now += 1m
    expect bench.start_trips() == "send_back a"
  }

  expect bench.scan_all() == "b1"
  bench.ask("bo", "c1")
  expect bench.start_trips() == "send_back b"
}

test "a volume is stuck only once every scanner has failed on it" {
  var bench = jammed_shelf(scanners: 2)
  for _ in 0..5 { bench.fail_on("a1") }
  expect bench.start_trips() == ""
  bench.fail_on("a1", scanner: 1)
  expect bench.start_trips() == "fetch b"
}

test "a page that's settled starts a volume's count of failures again, and a blur doesn't" {
  var bench = Bench.new(shelf_size: 1)
  bench.ask("ann", "a1 a2 a3 a4 b1")
  bench.fetch_all()
  for name in ["a1", "a2"] { bench.fail_on(name) }
  bench.now += 1m
  expect bench.start_page() == "a3"
  end = each(PageEnd.sharp, :unscannable, :blurred)
  bench.end_page(end: end)
  bench.fail_on(if end is :blurred { "a3" } else { "a4" })
  expect bench.start_trips() == if end is :blurred { "fetch b" } else { "" }
}

test "a volume that nobody needs any more isn't stuck for its scans, then or when it comes again" {
  var bench = jammed_shelf()
  bench.fail_on("a1")
  bench.room.close(id_of("ann"))
  expect bench.start_trips() == "send_back a"
  bench.ask("cy", "a1", is_urgent: true)
  bench.end_trip("a")
  expect bench.start_trips() == "fetch a"
  bench.end_trip("a")
  expect bench.start_trips() == ""
}

test "a stuck volume doesn't lift the limit while another place is doing work" {
  var bench = Bench.new(shelf_size: 2)
  bench.ask("ann", "a1 b1 c1")
  expect bench.start_trips() == "fetch a, fetch b"
  bench.end_trip("a")
  for _ in 0..5 { bench.fail_on("a1") }
  expect bench.start_trips() == ""
}

test "an urgent volume doesn't wait for routine work that went past a stuck urgent one" {
  var bench = jammed_shelf()
  bench.ask("cy", "a1", is_urgent: true)
  bench.fail_on("a1")
  expect bench.start_trips() == "fetch b"
  bench.ask("di", "c1 d1", is_urgent: true)
  expect bench.start_trips() == "fetch c"
}

test "a due volume doesn't wait for routine work that went past a stuck due one" {
  var bench = jammed_shelf()
  bench.ask_by(12, "cy", "a1")
  bench.fail_on("a1")
  expect bench.start_trips() == "fetch b"
  bench.ask_by(13, "di", "c1 d1")
  expect bench.start_trips() == "fetch c"
}
