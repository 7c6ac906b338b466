// The order in which scanners take pages, while nothing fails.
import ../helpers { id_of }
import ./bench { Bench }

test "overlapping requests share one pass through each volume, oldest request first" {
  var bench = Bench.new()
  bench.ask("ann", "b3 b4")
  bench.ask("bo", "a1 b4 b5 b1")
  expect bench.start_page() == "nothing"
  bench.fetch_all()
  expect bench.scan_all() == "b1 b3 b4 b5 a1"
  expect bench.ready_for("ann") == "b3 b4" and bench.ready_for("bo") == "a1 b4 b5 b1"
}

test "a request extends a session with the pages that it hasn't passed" {
  var bench = Bench.new()
  bench.ask("ann", "a5 a6")
  bench.ask("bo", "b1")
  bench.fetch_all()
  expect bench.start_page() == "a5"
  bench.ask("cy", "a4 a5 a6 a7")
  bench.end_page()
  expect bench.scan_all() == "a6 a7 b1 a4"
}

test "scanners work at once, but never on the same volume" {
  var bench = Bench.new(scanners: 3)
  bench.ask("ann", "a1 a2 b1")
  bench.fetch_all()
  expect [0, 1, 2].map(scanner => bench.start_page(scanner)) == ["a1", "b1", "nothing"]
}

test "a cancellation shortens a session by the pages that nobody else needs" {
  var bench = Bench.new()
  bench.ask("ann", "a1 a2 a3 a4")
  bench.ask("bo", "a1 a3")
  bench.fetch_all()
  expect bench.start_page() == "a1"
  bench.room.close(id_of("ann"))
  bench.end_page()
  expect bench.scan_all() == "a3" and bench.ready_for("bo") == "a1 a3"
}

test "an urgent request interrupts after the current page, and then the rest resumes" {
  var bench = Bench.new()
  bench.ask("ann", "a1 a2 a3")
  bench.ask("bo", "b1 b2 b3 b4")
  bench.fetch_all()
  expect bench.start_page() == "a1"
  bench.ask("cy", "b2 b4", is_urgent: true)
  bench.end_page()
  expect bench.scan_all() == "b2 b4 a2 a3 b1 b3"
}

test "urgent pages go first in the volume that's already on the scanner" {
  var bench = Bench.new(scanners: 2)
  bench.ask("ann", "a3 a4 a5 a6")
  bench.fetch_all()
  expect bench.start_page() == "a3"
  bench.ask("bo", "a1 a6", is_urgent: true)
  bench.end_page()
  expect bench.scan_all() == "a1 a6 a4 a5"
}

test "a session isn't interrupted for work that a free scanner can take" {
  var bench = Bench.new(scanners: 2)
  bench.ask("ann", "a1 a2")
  bench.fetch_all()
  expect bench.start_page() == "a1"
  bench.ask("bo", "b1", is_urgent: true)
  bench.fetch_all()
  bench.end_page()
  expect bench.start_page(0) == "a2" and bench.start_page(1) == "b1"
}

test "one urgent request doesn't interrupt another" {
  var bench = Bench.new()
  bench.ask("ann", "a1 a2", is_urgent: true)
  bench.ask("bo", "b1 b2", is_urgent: true)
  _ = bench.start_trips()
  bench.end_trip("b")
  expect bench.start_page() == "b1"
  bench.end_trip("a")
  bench.end_page()
  expect bench.scan_all() == "b2 a1 a2"
}
