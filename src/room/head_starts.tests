// How a volume's untried pages get past those that keep failing.
import ../helpers { id_of }
import ./bench { Bench }

// Returns a room whose scanner has failed twice on the urgent a1, and has then hung on b1 for
// longer than a2's head start. The routine b1 and c1 were asked for before a2.
fn after_lost_head_start() -> Bench {
  var bench = Bench.new()
  bench.ask("ann", "a1", is_urgent: true)
  bench.ask("bo", "b1 c1")
  bench.ask("cy", "a2 a3")
  bench.fetch_all()
  for _ in 0..2 { bench.fail_on("a1") }
  expect bench.start_page() == "b1"
  bench.now += 5m
  bench.end_page(end: :failed)
  bench
}

test "pages that always make the scanner fail don't hold up the rest of their volume" {
  var bench = Bench.new()
  bench.ask("ann", "a1 a3")
  bench.ask("bo", "a2 a4")
  bench.fetch_all()
  for name in ["a1", "a2", "a3", "a4", "a1", "a3", "a1"] {
    expect bench.start_page() == name
    bench.end_page(end: if name is "a1" | "a3" { :failed } else { :sharp })
    bench.now += 1m
  }

  expect bench.ready_for("bo") == "a2 a4" and bench.ready_for("ann") == "(a1)"
}

test "an urgent page that always fails leaves its volume's routine pages a minute" {
  var bench = Bench.new()
  bench.ask("ann", "a1", is_urgent: true)
  bench.ask("bo", "a5 a6 a7")
  bench.fetch_all()
  for _ in 0..2 {
    expect bench.start_page() == "a1"
    bench.end_page(end: :failed)
    bench.now += 1m
  }

  for name in ["a5", "a6", "a1"] {
    expect bench.start_page() == name
    bench.now += 30s
    bench.end_page()
  }
}

test "a head start isn't waited out once its pages are done" {
  var bench = Bench.new()
  bench.ask("ann", "a1", is_urgent: true)
  bench.ask("bo", "a5 a6")
  bench.fetch_all()
  bench.hang_twice("a1")
  bench.now += 1m
  expect bench.scan_all() == "a5 a6 a1"
}

test "a scanner that's mended keeps the volume for its untried pages, and then finishes it" {
  var bench = Bench.new(scanners: 2)
  bench.ask("ann", "a1", is_urgent: true)
  bench.ask("bo", "a5 a6")
  bench.fetch_all()
  bench.hang_twice("a1")

  // The first comes back and fails, and then the second is mended.
  expect bench.start_page(0) == "a5"
  bench.end_page(0, :failed)
  bench.now += 1m
  for name in ["a5", "a6", "a1"] {
    expect bench.start_page(1) == name
    bench.now += 30s
    bench.end_page(1)
  }
}

test "a head start that was lost to a hang is still owed one page, ahead of older work" {
  var bench = after_lost_head_start()
  expect bench.scan_all() == "a2 a1 c1 a3"
}

test "a head start that's owed waits for due work, but holds an urgent page for just one good scan" {
  var bench = after_lost_head_start()
  bench.ask_by(14, "di", "d1 d2")
  bench.fetch_all()
  expect bench.scan_all() == "d1 a1 d2 c1 a2 a3"
}

test "a head start isn't owed to pages that have been canceled" {
  var bench = after_lost_head_start()
  bench.room.close(id_of("cy"))
  _ = bench.hang_unless("")
  expect bench.start_page() == "a1"
}
