// Requests that say when they're needed.
import ../helpers { at_hour }
import ./bench { Bench }

test "due work goes after urgent work, by time and then by age, and the rest by age" {
  var bench = Bench.new()
  bench.ask_by(99, "ann", "a1")
  bench.ask("bo", "b1")
  bench.ask_by(15, "cy", "c1")
  bench.ask_by(14, "di", "e1")
  bench.ask_by(14, "ed", "d1")
  bench.ask_by(12, "flo", "f1")
  bench.ask_by(99, "gus", "g1", is_urgent: true)
  bench.ask_by(11, "hal", "h1", is_urgent: true)
  order = "g h f e d a b c".words().list()
  expect bench.start_trips() == order.map(volume => "fetch {volume}").join(", ")
  for volume in order.sorted() { bench.end_trip(volume) }
  expect bench.scan_all() == "g1 h1 f1 e1 d1 a1 b1 c1"
}

test "a request becomes due just when its time is within the lead" {
  var bench = Bench.new()
  bench.ask("ann", "a1 a2 a3")
  bench.ask_by(15, "bo", "b1")
  bench.fetch_all()
  bench.room.pass_time(at_hour(11) - 1ms)
  expect bench.start_page() == "a1"
  bench.end_page()
  bench.room.pass_time(at_hour(11))
  expect bench.scan_all() == "b1 a2 a3"
}

test "a due session interrupts a later one, and is interrupted by an urgent one" {
  var bench = Bench.new()
  bench.ask("ann", "a1 a2 b2 c2")
  bench.fetch_all()
  expect bench.start_page() == "a1"
  bench.ask_by(14, "bo", "b1 b3")
  bench.end_page()
  expect bench.start_page() == "b1"
  bench.ask_by(13, "cy", "c1 c3")
  bench.end_page()
  expect bench.start_page() == "c1"
  bench.ask("di", "a9", is_urgent: true)
  bench.end_page()
  expect bench.start_page() == "a9"
  bench.ask_by(11, "ed", "b9")
  bench.ask("flo", "a10", is_urgent: true)
  bench.end_page()
  expect bench.scan_all() == "a10 b9 c3 b3 a2 b2 c2"
}

test "requests for the same time share one forward pass, and don't interrupt each other" {
  var bench = Bench.new()
  bench.ask_by(12, "ann", "b1")
  bench.ask_by(12, "bo", "a2 a6")
  bench.ask_by(13, "cy", "a4")
  _ = bench.start_trips()
  bench.end_trip("a")
  expect bench.start_page() == "a2"
  bench.end_trip("b")
  bench.ask_by(12, "di", "a1 a3")
  bench.end_page()
  expect bench.scan_all() == "a3 a6 b1 a1 a4"
}

test "due work is left to a free scanner, unless that one has just failed on it" {
  var bench = Bench.new(scanners: 2)
  bench.ask("ann", "a1 a2 a3")
  bench.fetch_all()
  expect bench.start_page(0) == "a1"
  bench.ask_by(12, "bo", "b1")
  bench.fetch_all()
  bench.end_page(0)
  expect bench.start_page(0) == "a2" and bench.start_page(1) == "b1"
  bench.end_page(1, :failed)
  bench.end_page(0)
  expect bench.start_page(0) == "b1"
  bench.end_page(0, :failed)
  expect bench.scan_all() == "a3"
}

test "after its time, nothing is fetched or scanned for a request, and its volumes go back" {
  var bench = Bench.new()
  bench.ask_by(12, "ann", "a1 a2 a3 b1 c1 d1 e1 f1 g1 h1 i1")
  bench.ask("bo", "a3")
  _ = bench.start_trips()
  bench.end_trip("a")
  expect bench.start_page() == "a1"
  bench.room.pass_time(at_hour(12))
  bench.end_page(end: :blurred)
  expect bench.scan_all() == "a3"
  bench.now += 10m
  expect bench.start_trips() == "send_back a"
}
