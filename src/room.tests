import ./helpers { at_hour, id_of }
import ./room/bench { Bench }

test "a blurred page is redone at once, and is given up after three tries" {
  var bench = Bench.new()
  bench.ask("ann", "a1 a2 a3 a4")
  bench.fetch_all()
  tries: List<(Text, PageEnd)> = [
    ("a1", :blurred),
    ("a1", :blurred),
    ("a1", :sharp),
    ("a2", :blurred),
    ("a2", :blurred),
    ("a2", :blurred),
    ("a3", :unscannable),
  ]
  for (name, end) in tries {
    expect bench.start_page() == name
    bench.end_page(end: end)
  }

  expect bench.scan_all() == "a4" and bench.ready_for("ann") == "a1 (a2) (a3) a4"
}

test "giving up on a page spares that position in other volumes" {
  var bench = Bench.new()
  bench.ask("ann", "a1 b1")
  bench.ask("bo", "b1 a2")
  bench.fetch_all()
  (end, tries) = each((PageEnd.unscannable, 1), (PageEnd.blurred, 3))
  for _ in 0..tries {
    expect bench.start_page() == "a1"
    bench.end_page(end: end)
  }

  expect bench.scan_all() == "a2 b1"
  expect bench.ready_for("ann") == "(a1) b1" and bench.ready_for("bo") == "b1 a2"
}

test "a failed scanner's volume goes to another scanner" {
  var bench = Bench.new(scanners: 2)
  bench.ask("ann", "a1 b1")
  bench.fetch_all()
  expect bench.start_page(0) == "a1"
  bench.end_page(0, :failed)
  expect bench.start_page(0) == "b1" and bench.start_page(1) == "a1"
}

test "a scanner that fails tries again each minute, and loses no page" {
  var bench = Bench.new()
  bench.ask("ann", "a1")
  bench.fetch_all()
  for _ in 0..20 {
    expect bench.start_page() == "a1"
    bench.end_page(end: :failed)
    expect bench.start_page() == "nothing"
    bench.now += 1m
  }

  expect bench.scan_all() == "a1"
}

test "a scan that succeeds again puts its failure behind it" {
  var bench = Bench.new()
  bench.ask("ann", "a3", is_urgent: true)
  bench.ask("bo", "a1 a5")
  bench.fetch_all()
  expect bench.start_page() == "a3"
  bench.end_page(end: :failed)
  bench.now += 1m
  expect bench.scan_all() == "a3 a1 a5"
}

test "urgent work isn't left to a free scanner that has just failed on it" {
  var bench = Bench.new(scanners: 2)
  bench.ask("ann", "a1 a2")
  bench.fetch_all()
  expect bench.start_page(0) == "a1"
  bench.ask("bo", "b1", is_urgent: true)
  bench.fetch_all()
  expect bench.start_page(1) == "b1"
  bench.end_page(1, :failed)
  bench.end_page(0)
  expect bench.start_page(0) == "b1"
}

test "pages that always make the scanner fail don't hold up the rest of their volume" {
  var bench = Bench.new()
  bench.ask("ann", "a1 a3")
  bench.ask("bo", "a2 a4")
  bench.fetch_all()
  for name in ["a1", "a2", "a3", "a4", "a1", "a3", "a1"] {
    expect bench.start_page() == name
    bench.end_page(end: if name is "a1" | "a3" { :failed } else { :sharp })
    bench.now += 1m
  }

  expect bench.ready_for("bo") == "a2 a4" and bench.ready_for("ann") == "(a1)"
}

type Between = good_scan | unscannable_page | good_scan_elsewhere

test "a page's third failure makes a gap only if that scanner has scanned well since the first" {
  var bench = Bench.new(scanners: 2)
  bench.scan_another("b1")
  bench.ask("ann", "a1")
  bench.fetch_all()
  for scanner in [1, 0] { bench.fail_on("a1", scanner) }
  between = each(Between.all)
  match between {
    :good_scan => bench.scan_another("b2")
    :unscannable_page => bench.scan_another("b2", end: :unscannable)
    :good_scan_elsewhere => bench.scan_another("b2", scanner: 1)
  }

  bench.fail_on("a1")
  expect bench.ready_for("ann") == ""
  bench.fail_on("a1")
  expect bench.ready_for("ann") == if between is :good_scan { "(a1)" } else { "" }
}

test "one scanner of two can't make a gap by itself" {
  var bench = Bench.new(scanners: 2)
  bench.ask("ann", "a1")
  bench.fetch_all()
  bench.fail_on("a1")
  bench.scan_another("b1")
  for _ in 0..5 { bench.fail_on("a1") }

  // The other's first failure isn't the one that counts.
  bench.fail_on("a1", scanner: 1)
  expect bench.ready_for("ann") == ""
  bench.fail_on("a1")
  expect bench.ready_for("ann") == "(a1)"
}

type Lapse = never_lapses | canceled | canceled_during_a_scan | given_up

test "a page's failures are forgotten once nobody waits for it, and not before" {
  var bench = Bench.new()
  bench.ask("ann", "a1")
  bench.fetch_all()
  bench.fail_on("a1")
  bench.scan_another("b1")
  bench.fail_on("a1")
  lapse = each(Lapse.all)
  match lapse {
    :never_lapses => bench.ask("cy", "a1")
    :canceled => {}
    :canceled_during_a_scan => {
      bench.now += 2m
      expect bench.start_page() == "a1"
      bench.room.close(id_of("ann"))
      bench.end_page(end: :failed)
    }
    :given_up => bench.fail_on("a1")
  }

  bench.room.close(id_of("ann"))
  bench.ask("bo", "a1")
  bench.fail_on("a1")
  if lapse is not :never_lapses {
    bench.scan_another("b2")
    bench.fail_on("a1")
    expect bench.ready_for("bo") == ""
    bench.fail_on("a1")
  }

  expect bench.ready_for("bo") == "(a1)"
}

test "two volumes that make a scanner hang don't keep it from a third" {
  var bench = Bench.new()
  bench.ask("ann", "a1 b1")
  bench.ask("bo", "c1")
  bench.fetch_all()
  var turns = 0
  while not bench.hang_unless("c1") {
    turns += 1
    expect turns < 8
  }
}

test "two scanners that hang don't keep an urgent volume from a third" {
  var bench = Bench.new(scanners: 3)
  bench.ask("ann", "a1 a2")
  bench.fetch_all()
  expect bench.start_page(0) == "a1"
  bench.ask("bo", "b1", is_urgent: true)
  bench.fetch_all()
  for scanner in [1, 2, 1, 2, 1, 2] { _ = bench.hang_unless("", scanner) }
  bench.end_page(0)
  expect bench.start_page(0) == "b1"
}

test "a pause grows with the time that was lost, until a new request needs the volume" {
  // The second scanner never fails, so the first can't try early.
  var bench = Bench.new(scanners: 2)
  bench.ask("ann", "a1")
  bench.fetch_all()
  for pause in [1m, 5m, 10m] {
    _ = bench.hang_unless("")
    bench.now += pause - 1s
    expect bench.start_page() == "nothing"
    bench.now += 1s
  }

  _ = bench.hang_unless("")
  bench.now += 1m
  bench.ask("bo", "b1")
  expect bench.start_page() == "nothing"
  bench.ask("cy", "a2")
  expect bench.scan_all() == "a2 a1"
}

test "a scanner tries early only after a minute, and only with nothing else to do" {
  var bench = Bench.new()
  bench.ask("ann", "a1", is_urgent: true)
  bench.fetch_all()
  bench.hang_twice("a1")
  bench.now += 59s
  expect bench.start_page() == "nothing"
  bench.now += 1s
  bench.ask("bo", "b1 b2")
  bench.fetch_all()
  expect bench.scan_all() == "b1 b2 a1"
}

test "early tries don't put a volume further behind other work" {
  var bench = Bench.new()
  bench.ask("ann", "a1", is_urgent: true)
  bench.fetch_all()
  bench.hang_twice("a1")
  for _ in 0..100 {
    bench.now += 1m
    expect bench.start_page() == "a1"
    bench.now += 5m
    bench.end_page(end: :failed)
  }

  bench.ask("bo", "b1 b2")
  bench.fetch_all()
  bench.now += 1h - 1s
  expect bench.start_page() == "b1"
  bench.now += 1s
  bench.end_page()
  expect bench.scan_all() == "a1 b2"
}

test "a blur doesn't end a pause, and its time counts toward the next if the redo fails" {
  // The second scanner never fails, so the first can't try early.
  var bench = Bench.new(scanners: 2)
  bench.ask("ann", "a1")
  bench.fetch_all()
  for pause in [1m, 5m, 10m] {
    expect bench.start_page() == "a1"
    bench.now += 5m
    bench.end_page(end: :blurred)
    expect bench.start_page() == "a1"
    bench.end_page(end: :failed)
    bench.now += pause - 1s
    expect bench.start_page() == "nothing"
    bench.now += 1s
  }
}

test "an early try that blurs is redone at once" {
  var bench = Bench.new(scanners: each(1, 2))
  bench.ask("ann", "a1")
  bench.fetch_all()
  bench.hang_twice("a1")
  bench.now += 1m
  for _ in 0..3 {
    expect bench.start_page() == "a1"
    bench.end_page(end: :blurred)
  }

  expect bench.ready_for("ann") == "(a1)"
}

// Returns a room whose two scanners are both staying away from a1, the first for longer.
fn after_outage() -> Bench {
  var bench = Bench.new(scanners: 2)
  bench.ask("ann", "a1")
  bench.fetch_all()
  for scanner in [0, 1, 0, 1, 0, 1] { _ = bench.hang_unless("", scanner) }
  bench.now += 1m
  bench
}

test "the early try goes to the free scanner that has been away longest" {
  var bench = after_outage()
  for (first, second) in [(0, 1), (1, 0), (0, 1)] {
    expect bench.start_page(second) == "nothing" and bench.start_page(first) == "a1"
    expect bench.start_page(second) == "nothing"
    bench.end_page(first, :failed)
    bench.now += 1m
  }
}

test "an early try isn't kept for a scanner that's busy" {
  var bench = after_outage()
  bench.ask("bo", "b1")
  bench.fetch_all()
  expect bench.start_page(0) == "b1" and bench.start_page(1) == "a1"
}

test "there's no early try once another scanner's pause is over" {
  var bench = after_outage()
  bench.ask("bo", "b1")
  bench.fetch_all()
  expect bench.start_page(0) == "b1"
  bench.now += 4m
  expect bench.start_page(1) == "nothing"
}

test "a scanner that's mended keeps the volume for its untried pages, and then finishes it" {
  var bench = Bench.new(scanners: 2)
  bench.ask("ann", "a1", is_urgent: true)
  bench.ask("bo", "a5 a6")
  bench.fetch_all()
  bench.hang_twice("a1")

  // The first comes back and fails, and then the second is mended.
  expect bench.start_page(0) == "a5"
  bench.end_page(0, :failed)
  bench.now += 1m
  for name in ["a5", "a6", "a1"] {
    expect bench.start_page(1) == name
    bench.now += 30s
    bench.end_page(1)
  }
}

test "a head start isn't waited out once its pages are done" {
  var bench = Bench.new()
  bench.ask("ann", "a1", is_urgent: true)
  bench.ask("bo", "a5 a6")
  bench.fetch_all()
  bench.hang_twice("a1")
  bench.now += 1m
  expect bench.scan_all() == "a5 a6 a1"
}

test "an urgent page that always fails leaves its volume's routine pages a minute" {
  var bench = Bench.new()
  bench.ask("ann", "a1", is_urgent: true)
  bench.ask("bo", "a5 a6 a7")
  bench.fetch_all()
  for _ in 0..2 {
    expect bench.start_page() == "a1"
    bench.end_page(end: :failed)
    bench.now += 1m
  }

  for name in ["a5", "a6", "a1"] {
    expect bench.start_page() == name
    bench.now += 30s
    bench.end_page()
  }
}

// Returns a room whose scanner has failed twice on the urgent a1, and has then hung on b1 for
// longer than a2's head start. The routine b1 and c1 were asked for before a2.
fn after_lost_head_start() -> Bench {
  var bench = Bench.new()
  bench.ask("ann", "a1", is_urgent: true)
  bench.ask("bo", "b1 c1")
  bench.ask("cy", "a2 a3")
  bench.fetch_all()
  for _ in 0..2 { bench.fail_on("a1") }
  expect bench.start_page() == "b1"
  bench.now += 5m
  bench.end_page(end: :failed)
  bench
}

test "a head start that was lost to a hang is still owed one page, ahead of older work" {
  var bench = after_lost_head_start()
  expect bench.scan_all() == "a2 a1 c1 a3"
}

test "a head start that's owed waits for due work, but holds an urgent page for just one good scan" {
  var bench = after_lost_head_start()
  bench.ask_by(14, "di", "d1 d2")
  bench.fetch_all()
  expect bench.scan_all() == "d1 a1 d2 c1 a2 a3"
}

test "a head start isn't owed to pages that have been canceled" {
  var bench = after_lost_head_start()
  bench.room.close(id_of("cy"))
  _ = bench.hang_unless("")
  expect bench.start_page() == "a1"
}

test "a new request cuts a pause back to the retry delay, and no further" {
  retry = each(1s, 2m)
  var bench = Bench.new(scanners: 2, retry: retry)
  bench.ask("ann", "a1")
  bench.fetch_all()
  for _ in 0..3 { _ = bench.hang_unless("") }
  bench.ask("bo", "a1")
  bench.now += retry - 1s
  expect bench.start_page() == "nothing"
  bench.now += 1s
  expect bench.start_page() == "a1"
}

// Each of the pressing page's tries could end the session in which the blurs are counted.
test "a pressing page that always fails doesn't keep a scanner on a page that always blurs" {
  var bench = Bench.new(retry: each(1s, 1m))
  failing = each("a1", "b1")
  bench.ask("ann", "a5 a6")
  bench.ask_by(14, "bo", failing, is_urgent: each(false, true))
  bench.fetch_all()
  deadline = bench.now + 10m
  while bench.ready_for("ann") != "(a5) a6" {
    expect bench.now < deadline
    name = bench.start_page()
    bench.now += if name is "a5" | "a6" { 40s } else { 1s }
    if name == "nothing" { continue }
    bench.end_page(
      end: if name == failing { :failed } else if name == "a5" { :blurred } else { :sharp }
    )
  }
}

test "pressing work that hasn't failed doesn't wait for a blurred page to be redone" {
  var bench = Bench.new()
  bench.ask("ann", "a1")
  bench.fetch_all()
  expect bench.start_page() == "a1"
  bench.ask_by(14, "bo", "a5", is_urgent: each(false, true))
  bench.end_page(end: :blurred)
  expect bench.scan_all() == "a5 a1"
}

test "pressing work that interrupts a redo goes ahead of a page that has failed" {
  var bench = Bench.new()
  bench.ask("ann", "a1", is_urgent: true)
  bench.ask("bo", "b1")
  bench.fetch_all()
  bench.fail_on("a1")
  expect bench.start_page() == "b1"
  bench.ask_by(14, "cy", "c1", is_urgent: each(false, true))
  bench.fetch_all()
  bench.now += 1m
  bench.end_page(end: :blurred)
  expect bench.scan_all() == "c1 a1 b1"
}

test "a page that has failed doesn't wait for a blurred one that's no longer wanted" {
  var bench = Bench.new()
  bench.ask_by(14, "ann", "a1", is_urgent: each(false, true))
  bench.ask("bo", "b1")
  bench.ask("cy", "b2")
  bench.fetch_all()
  bench.fail_on("a1")
  expect bench.start_page() == "b1"
  bench.now += 1m
  bench.room.close(id_of("bo"))
  bench.end_page(end: :blurred)
  expect bench.scan_all() == "a1 b2"
}

test "volumes wait for places, and are fetched in their order as those come free" {
  var bench = Bench.new(shelf_size: 2)
  bench.ask("ann", "a1 b1 c1")
  bench.ask_by(14, "bo", "d1")
  bench.ask("cy", "e1", is_urgent: true)
  expect bench.start_trips() == "fetch e, fetch d"
  bench.ask_by(12, "di", "f1")
  for (lost, next) in [("d", "f"), ("e", "a"), ("a", "b"), ("f", "c")] {
    bench.end_trip(lost, :unavailable)
    expect bench.start_trips() == "fetch {next}"
  }
}

test "a volume keeps its one place through failed trips, until it's back" {
  var bench = Bench.new(shelf_size: 1)
  bench.ask("ann", "a1 b1")
  for end in [TripEnd.failed, :failed, :done] {
    expect bench.start_trips() == "fetch a"
    bench.end_trip("a", end)
    expect bench.start_trips() == ""
    bench.now += 1m
  }

  expect bench.scan_all() == "a1"
  for end in [TripEnd.failed, :failed, :done] {
    bench.now += 10m
    expect bench.start_trips() == "send_back a"
    bench.end_trip("a", end)
  }

  expect bench.start_trips() == "fetch b"
}

test "volumes that an earlier run left out keep their places, even on a smaller shelf" {
  var bench = Bench.new(left_out: ["a", "b", "c"], shelf_size: 2)
  bench.ask("ann", "d1 a1")
  expect bench.start_trips() == "fetch a, send_back b, send_back c"
  bench.end_trip("b")
  expect bench.start_trips() == ""
  bench.end_trip("c")
  expect bench.start_trips() == "fetch d"
}

// Returns a full shelf of three that nobody needs. b has been unused longest, then c and then a.
fn idle_shelf() -> Bench {
  var bench = Bench.new(shelf_size: 3)
  bench.ask("ann", "a1 b1 c1")
  bench.fetch_all()
  bench.room.close(id_of("ann"))
  for name in ["b1", "c1", "a1"] {
    bench.now += 1s
    bench.ask("ann", name)
    expect bench.scan_all() == name
  }

  bench
}

test "one unneeded volume goes back early for each that's waiting, longest unused first" {
  var bench = idle_shelf()
  expect bench.start_trips() == ""
  bench.ask("bo", "d1 d2")
  bench.ask("cy", "d3")
  expect bench.start_trips() == "send_back b"
  bench.ask("di", "e1")
  expect bench.start_trips() == "send_back c"
  for (back, next) in [("c", "d"), ("b", "e")] {
    bench.end_trip(back)
    expect bench.start_trips() == "fetch {next}"
  }
}

test "the longest unused goes first even when they're all past the idle limit" {
  var bench = idle_shelf()
  bench.now += 10m
  bench.ask("bo", "d1 e1")
  expect bench.start_trips() == "send_back b, send_back c, send_back a"
}

test "a volume that's needed, or on a scanner, doesn't go back to make room" {
  var bench = idle_shelf()
  bench.ask("bo", "b2")
  expect bench.start_page() == "b2"
  bench.room.close(id_of("bo"))
  bench.ask("cy", "c2 d1 e1 f1")
  expect bench.start_trips() == "send_back a"
  bench.end_page()
  expect bench.start_page() == "c2" and bench.start_trips() == "send_back b"
}

test "a return that fails makes no room, so another volume goes" {
  var bench = idle_shelf()
  bench.ask("bo", "d1")
  expect bench.start_trips() == "send_back b"
  bench.end_trip("b", :failed)
  expect bench.start_trips() == "send_back c"
}

test "a volume that's about to go back anyway makes room before one that's in the room" {
  var bench = idle_shelf()
  bench.ask("bo", "d1")
  expect bench.start_trips() == "send_back b"
  bench.end_trip("b", :failed)
  bench.now += 1m
  expect bench.start_trips() == "send_back b"
}

test "a shelf that's over its size sends nothing back early until a volume waits" {
  var bench = Bench.new(left_out: ["a", "b", "c"], shelf_size: 2)
  bench.ask("ann", "a1 b1 c1")
  bench.fetch_all()
  expect bench.scan_all() == "a1 b1 c1" and bench.start_trips() == ""
  bench.ask("bo", "d1")
  expect bench.start_trips().count("send_back") == 2
}

test "a volume whose trips keep failing lets others past the limit, one at a time" {
  var bench = Bench.new(left_out: ["a"], shelf_size: 1)
  is_wanted = each(true, false)
  bench.ask("ann", if is_wanted { "a1 b1 c1" } else { "b1 c1" })
  for _ in 0..3 {
    bench.now += 1m
    expect bench.start_trips() == if is_wanted { "fetch a" } else { "send_back a" }
    bench.end_trip("a", :failed)
  }

  expect bench.start_trips() == "fetch b"
  bench.end_trip("b")
  expect bench.scan_all() == "b1" and bench.start_trips() == "send_back b"
  bench.end_trip("b")
  expect bench.start_trips() == "fetch c"
}

test "a return that keeps failing isn't counted on, even while it's under way" {
  var bench = Bench.new(left_out: ["a"], shelf_size: 2)
  bench.ask("ann", "b1")
  expect bench.start_trips() == "fetch b, send_back a"
  bench.end_trip("b")
  for _ in 0..3 {
    bench.end_trip("a", :failed)
    bench.now += 1m
    expect bench.start_trips() == "send_back a"
  }

  expect bench.scan_all() == "b1"
  bench.ask("bo", "c1")
  expect bench.start_trips() == "send_back b"
}

// Returns a shelf for one, where the first scanner has failed twice on a1 and b is waiting.
fn jammed_shelf(scanners: Size = 1) -> Bench {
  var bench = Bench.new(scanners, shelf_size: 1)
  bench.ask("ann", "a1")
  bench.ask("bo", "b1")
  bench.fetch_all()
  for _ in 0..2 { bench.fail_on("a1") }
  expect bench.start_trips() == ""
  bench
}

test "a volume is stuck only once every scanner has failed on it" {
  var bench = jammed_shelf(scanners: 2)
  for _ in 0..5 { bench.fail_on("a1") }
  expect bench.start_trips() == ""
  bench.fail_on("a1", scanner: 1)
  expect bench.start_trips() == "fetch b"
}

test "a page that's settled starts a volume's count of failures again, and a blur doesn't" {
  var bench = Bench.new(shelf_size: 1)
  bench.ask("ann", "a1 a2 a3 a4 b1")
  bench.fetch_all()
  for name in ["a1", "a2"] { bench.fail_on(name) }
  bench.now += 1m
  expect bench.start_page() == "a3"
  end = each(PageEnd.sharp, :unscannable, :blurred)
  bench.end_page(end: end)
  bench.fail_on(if end is :blurred { "a3" } else { "a4" })
  expect bench.start_trips() == if end is :blurred { "fetch b" } else { "" }
}

test "a volume that nobody needs any more isn't stuck for its scans, then or when it comes again" {
  var bench = jammed_shelf()
  bench.fail_on("a1")
  bench.room.close(id_of("ann"))
  expect bench.start_trips() == "send_back a"
  bench.ask("cy", "a1", is_urgent: true)
  bench.end_trip("a")
  expect bench.start_trips() == "fetch a"
  bench.end_trip("a")
  expect bench.start_trips() == ""
}

test "a stuck volume doesn't lift the limit while another place is doing work" {
  var bench = Bench.new(shelf_size: 2)
  bench.ask("ann", "a1 b1 c1")
  expect bench.start_trips() == "fetch a, fetch b"
  bench.end_trip("a")
  for _ in 0..5 { bench.fail_on("a1") }
  expect bench.start_trips() == ""
}

test "an urgent volume doesn't wait for a place that routine or due work holds" {
  var bench = Bench.new(shelf_size: 1)
  bench.ask_by(each(12, 99), "ann", "a1 a2 a3 d1")
  bench.fetch_all()
  expect bench.start_page() == "a1"
  bench.ask("bo", "b1 c1", is_urgent: true)
  for volume in ["b", "c"] {
    expect bench.start_trips() == "fetch {volume}"
    bench.end_trip(volume)
    bench.end_page()
    expect bench.start_page() == "{volume}1"
    bench.end_page()
    expect bench.start_page() is "a2" | "a3" and bench.start_trips() == "send_back {volume}"
    bench.end_trip(volume)
  }

  expect bench.start_trips() == ""
}

test "an urgent volume waits for urgent work, until only routine work holds the place" {
  var bench = Bench.new(shelf_size: 1)
  bench.ask("ann", "a1 a2")
  bench.ask("bo", "a1 b1", is_urgent: true)
  expect bench.start_trips() == "fetch a"
  bench.end_trip("a")
  expect bench.start_page() == "a1" and bench.start_trips() == ""
  bench.end_page()
  expect bench.start_trips() == "fetch b"
}

test "urgent volumes wait for returns only if those can make room for them" {
  var bench = idle_shelf()
  (routine, urgent, trips) = each(
    ("a2 b2", "d1", "send_back c"),
    ("a2 b2", "d1 e1", "fetch d, fetch e"),
    ("a2", "d1 e1", "send_back b, send_back c"),
    ("a2", "d1 e1 f1", "fetch d, send_back b, send_back c"),
  )
  bench.ask("bo", routine)
  bench.ask("cy", urgent, is_urgent: true)
  expect bench.start_trips() == trips
}

test "a return that makes room for an urgent volume doesn't wait behind routine trips" {
  var bench = Bench.new(shelf_size: 10)
  bench.ask("ann", "x1 y1")
  bench.fetch_all()
  expect bench.scan_all() == "x1 y1"
  bench.ask("bo", "a1 b1 c1 d1 e1 f1 g1 h1 i1")
  expect bench.start_trips().count("fetch") == 8
  bench.ask("cy", "j1", is_urgent: true)
  expect bench.start_trips() == "send_back x"
  bench.end_trip("x")
  expect bench.start_trips() == "fetch j"
}

test "an urgent volume doesn't wait for routine work that went past a stuck urgent one" {
  var bench = jammed_shelf()
  bench.ask("cy", "a1", is_urgent: true)
  bench.fail_on("a1")
  expect bench.start_trips() == "fetch b"
  bench.ask("di", "c1 d1", is_urgent: true)
  expect bench.start_trips() == "fetch c"
}

test "a due volume waits for a place that urgent or due work holds, whatever its time" {
  var bench = Bench.new(shelf_size: 1)
  bench.ask("ann", "a1 a2")
  (hour, is_urgent) = each((11, false), (14, false), (99, true))
  bench.ask_by(hour, "bo", "a1", is_urgent)
  bench.fetch_all()
  bench.ask_by(12, "cy", "b1")
  expect bench.start_page() == "a1" and bench.start_trips() == ""
  bench.end_page()
  expect bench.start_trips() == "fetch b"
}

test "a waiting volume goes over the limit as soon as its request becomes due" {
  var bench = Bench.new(shelf_size: 1)
  bench.ask("ann", "a1")
  bench.ask_by(15, "bo", "b1")
  expect bench.start_trips() == "fetch a"
  bench.room.pass_time(at_hour(11))
  expect bench.start_trips() == "fetch b"
}

test "due volumes wait for returns only if those can make room for every urgent and due one" {
  var bench = idle_shelf()
  (routine, due, urgent, trips) = each(
    ("a2 b2", "d1", "", "send_back c"),
    ("a2 b2", "d1 e1", "", "fetch d, fetch e"),
    ("a2", "d1", "e1", "send_back b, send_back c"),
    ("a2", "d1 e1", "e1", "send_back b, send_back c"),
    ("a2 b2", "d1", "e1", "fetch e, fetch d"),
    // Even without a2, there would be a place just for e.
    ("a2", "d1 f1", "e1", "send_back b, send_back c"),
  )
  bench.ask("bo", routine)
  bench.ask_by(12, "cy", due)
  bench.ask("di", urgent, is_urgent: true)
  expect bench.start_trips() == trips
}

test "a due volume doesn't wait for routine work that went past a stuck due one" {
  var bench = jammed_shelf()
  bench.ask_by(12, "cy", "a1")
  bench.fail_on("a1")
  expect bench.start_trips() == "fetch b"
  bench.ask_by(13, "di", "c1 d1")
  expect bench.start_trips() == "fetch c"
}
