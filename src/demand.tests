import ./helpers { at_hour, id_of, name_of, page, request_by, request_for, summary }

fn overlapping() -> Demand {
  var open = Demand.new(Set())
  open.open(id_of("ann"), request_for("a1 a2 a3"))
  open.open(id_of("bo"), request_for("a4 a3 a2"))
  open
}

fn Demand.wanted(self) -> Text {
  Set.of(@wants().map(want => name_of(want.page))).keys().sorted().join(" ")
}

fn Demand.ready_for(self, office: Str) -> Text { summary(@ready(id_of(office))) }

test "one scan serves every request, including a later one" {
  var open = overlapping()
  open.record_scan(page("a2"))
  open.open(id_of("cy"), request_for("a2"))
  expect open.wanted() == "a1 a3 a4" and open.ready_for("cy") == "a2"
}

test "pages are ready in each request's own order, and only once" {
  var open = overlapping()
  for name in ["a2", "a3"] { open.record_scan(page(name)) }
  expect open.ready_for("ann") == "" and open.ready_for("bo") == ""
  open.record_scan(page("a4"))
  expect open.ready_for("ann") == "" and open.ready_for("bo") == "a4 a3 a2"
  open.record_delivery(id_of("bo"), 2)
  expect open.ready_for("bo") == "a2"
}

test "a cancellation drops only the pages that nobody else needs" {
  var open = overlapping()
  open.close(id_of("ann"))
  expect open.wanted() == "a2 a3 a4" and open.ready_for("ann") == ""
}

test "giving up spares the pages that were scanned, and later requests" {
  var open = overlapping()
  open.record_scan(page("a2"))
  open.give_up(:missing("lost"), lost => lost.position <= 3)
  expect open.ready_for("ann") == "(a1) a2 (a3)" and open.wanted() == "a4"
  open.open(id_of("cy"), request_for("a1"))
  expect open.wanted() == "a1 a4"
}

test "a request's time ends its own wait, and no other's" {
  var open = overlapping()
  open.open(id_of("cy"), request_by(14, "a1 a2 a5 a6", is_urgent: each(false, true)))
  open.open(id_of("di"), request_by(15, "a6"))
  open.record_scan(page("a2"))
  open.pass_time(at_hour(14) - 1ms, 4h)
  expect open.ready_for("cy") == "" and open.wanted() == "a1 a3 a4 a5 a6"

  open.pass_time(at_hour(14), 4h)
  expect open.ready_for("cy") == "(a1) a2 (a5) (a6)" and open.wanted() == "a1 a3 a4 a6"
  expect ["ann", "bo", "di"].all(office => open.ready_for(office) == "")
}
