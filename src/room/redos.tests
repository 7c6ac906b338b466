// Blurred pages, and what may interrupt a redo.
import ../helpers { id_of }
import ../pages { PageEnd }
import ./bench { Bench }

test "a blurred page is redone at once, and is given up after three tries" {
  var bench = Bench.new()
  bench.ask("ann", "a1 a2 a3 a4")
  bench.fetch_all()
  tries: List<(Text, PageEnd)> = [
    ("a1", :blurred),
    ("a1", :blurred),
    ("a1", :sharp),
    ("a2", :blurred),
    ("a2", :blurred),
    ("a2", :blurred),
    ("a3", :unscannable),
  ]
  for (name, end) in tries {
    expect bench.start_page() == name
    bench.end_page(end: end)
  }

  expect bench.scan_all() == "a4" and bench.ready_for("ann") == "a1 (a2) (a3) a4"
}

test "pressing work that hasn't failed doesn't wait for a blurred page to be redone" {
  var bench = Bench.new()
  bench.ask("ann", "a1")
  bench.fetch_all()
  expect bench.start_page() == "a1"
  bench.ask_by(14, "bo", "a5", is_urgent: each(false, true))
  bench.end_page(end: :blurred)
  expect bench.scan_all() == "a5 a1"
}

test "pressing work that interrupts a redo goes ahead of a page that has failed" {
  var bench = Bench.new()
  bench.ask("ann", "a1", is_urgent: true)
  bench.ask("bo", "b1")
  bench.fetch_all()
  bench.fail_on("a1")
  expect bench.start_page() == "b1"
  bench.ask_by(14, "cy", "c1", is_urgent: each(false, true))
  bench.fetch_all()
  bench.now += 1m
  bench.end_page(end: :blurred)
  expect bench.scan_all() == "c1 a1 b1"
}

test "a page that has failed doesn't wait for a blurred one that's no longer wanted" {
  var bench = Bench.new()
  bench.ask_by(14, "ann", "a1", is_urgent: each(false, true))
  bench.ask("bo", "b1")
  bench.ask("cy", "b2")
  bench.fetch_all()
  bench.fail_on("a1")
  expect bench.start_page() == "b1"
  bench.now += 1m
  bench.room.close(id_of("bo"))
  bench.end_page(end: :blurred)
  expect bench.scan_all() == "a1 b2"
}

// Each of the pressing page's tries could end the session in which the blurs are counted.
test "a pressing page that always fails doesn't keep a scanner on a page that always blurs" {
  var bench = Bench.new(retry: each(1s, 1m))
  failing = each("a1", "b1")
  bench.ask("ann", "a5 a6")
  bench.ask_by(14, "bo", failing, is_urgent: each(false, true))
  bench.fetch_all()
  deadline = bench.now + 10m
  while bench.ready_for("ann") != "(a5) a6" {
    expect bench.now < deadline
    name = bench.start_page()
    bench.now += if name is "a5" | "a6" { 40s } else { 1s }
    if name == "nothing" { continue }
    bench.end_page(
      end: if name == failing { :failed } else if name == "a5" { :blurred } else { :sharp }
    )
  }
}

test "a blur doesn't end a pause, and its time counts toward the next if the redo fails" {
  // The second scanner never fails, so the first can't try early.
  var bench = Bench.new(scanners: 2)
  bench.ask("ann", "a1")
  bench.fetch_all()
  for pause in [1m, 5m, 10m] {
    expect bench.start_page() == "a1"
    bench.now += 5m
    bench.end_page(end: :blurred)
    expect bench.start_page() == "a1"
    bench.end_page(end: :failed)
    bench.now += pause - 1s
    expect bench.start_page() == "nothing"
    bench.now += 1s
  }
}

test "an early try that blurs is redone at once" {
  var bench = Bench.new(scanners: each(1, 2))
  bench.ask("ann", "a1")
  bench.fetch_all()
  bench.hang_twice("a1")
  bench.now += 1m
  for _ in 0..3 {
    expect bench.start_page() == "a1"
    bench.end_page(end: :blurred)
  }

  expect bench.ready_for("ann") == "(a1)"
}
