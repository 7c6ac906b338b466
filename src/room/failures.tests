// When a page is given up, and when its failures are forgotten.
import ../helpers { id_of }
import ./bench { Bench }

type Between = good_scan | unscannable_page | good_scan_elsewhere

type Lapse = never_lapses | canceled | canceled_during_a_scan | given_up

test "giving up on a page spares that position in other volumes" {
  var bench = Bench.new()
  bench.ask("ann", "a1 b1")
  bench.ask("bo", "b1 a2")
  bench.fetch_all()
  (end, tries) = each((PageEnd.unscannable, 1), (PageEnd.blurred, 3))
  for _ in 0..tries {
    expect bench.start_page() == "a1"
    bench.end_page(end: end)
  }

  expect bench.scan_all() == "a2 b1"
  expect bench.ready_for("ann") == "(a1) b1" and bench.ready_for("bo") == "b1 a2"
}

test "a page's third failure makes a gap only if that scanner has scanned well since the first" {
  var bench = Bench.new(scanners: 2)
  bench.scan_another("b1")
  bench.ask("ann", "a1")
  bench.fetch_all()
  for scanner in [1, 0] { bench.fail_on("a1", scanner) }
  between = each(Between.all)
  match between {
    :good_scan => bench.scan_another("b2")
    :unscannable_page => bench.scan_another("b2", end: :unscannable)
    :good_scan_elsewhere => bench.scan_another("b2", scanner: 1)
  }

  bench.fail_on("a1")
  expect bench.ready_for("ann") == ""
  bench.fail_on("a1")
  expect bench.ready_for("ann") == if between is :good_scan { "(a1)" } else { "" }
}

test "one scanner of two can't make a gap by itself" {
  var bench = Bench.new(scanners: 2)
  bench.ask("ann", "a1")
  bench.fetch_all()
  bench.fail_on("a1")
  bench.scan_another("b1")
  for _ in 0..5 { bench.fail_on("a1") }

  // The other's first failure isn't the one that counts.
  bench.fail_on("a1", scanner: 1)
  expect bench.ready_for("ann") == ""
  bench.fail_on("a1")
  expect bench.ready_for("ann") == "(a1)"
}

test "a page's failures are forgotten once nobody waits for it, and not before" {
  var bench = Bench.new()
  bench.ask("ann", "a1")
  bench.fetch_all()
  bench.fail_on("a1")
  bench.scan_another("b1")
  bench.fail_on("a1")
  lapse = each(Lapse.all)
  match lapse {
    :never_lapses => bench.ask("cy", "a1")
    :canceled => {}
    :canceled_during_a_scan => {
      bench.now += 2m
      expect bench.start_page() == "a1"
      bench.room.close(id_of("ann"))
      bench.end_page(end: :failed)
    }
    :given_up => bench.fail_on("a1")
  }

  bench.room.close(id_of("ann"))
  bench.ask("bo", "a1")
  bench.fail_on("a1")
  if lapse is not :never_lapses {
    bench.scan_another("b2")
    bench.fail_on("a1")
    expect bench.ready_for("bo") == ""
    bench.fail_on("a1")
  }

  expect bench.ready_for("bo") == "(a1)"
}
