// Which volumes are fetched and sent back, when the shelf has no limit.
import ../helpers { id_of, request_for }
import ./bench { Bench }

type Rival = nobody | routine | routine_and_a_new_request

test "each volume is ordered once, with urgent ones first" {
  var bench = Bench.new()
  bench.ask("ann", "b1 a1")
  bench.ask("bo", "a2 b1")
  bench.ask("cy", "c1", is_urgent: true)
  expect bench.start_trips() == "fetch c, fetch b, fetch a"
}

test "a request's turn comes from when it was received, and not from when it was resumed" {
  var bench = Bench.new()
  for (office, names, turn) in [("ann", "a1", 3), ("bo", "b1", 1), ("cy", "c1", 2)] {
    bench.room.open(id_of(office), request_for(names, turn))
  }

  expect bench.start_trips() == "fetch b, fetch c, fetch a"
  for volume in ["a", "b", "c"] { bench.end_trip(volume) }
  expect bench.scan_all() == "b1 c1 a1"
}

test "an urgent order doesn't wait behind routine trips" {
  var bench = Bench.new()
  bench.ask("ann", "a1 b1 c1 d1 e1 f1 g1 h1 i1")
  expect bench.start_trips().count("fetch") == 8
  bench.ask("bo", "j1 k1 l1 m1 n1 o1 p1 q1 r1", is_urgent: true)
  expect bench.start_trips() == "jklmnopq".char_list().map(volume => "fetch {volume}").join(", ")
}

test "due orders leave the trips that are kept for urgent ones" {
  var bench = Bench.new()
  bench.ask_by(11, "ann", "a1 b1 c1 d1 e1 f1 g1 h1 i1")
  expect bench.start_trips().count("fetch") == 8
  bench.ask("bo", "j1", is_urgent: true)
  expect bench.start_trips() == "fetch j"
}

test "a volume goes back once it's idle and nobody needs it" {
  var bench = Bench.new()
  bench.ask("ann", "a1 b1")
  bench.ask("bo", "b1")
  _ = bench.start_trips()
  for volume in ["a", "b"] { bench.end_trip(volume) }
  bench.room.close(id_of("ann"))
  bench.now += 10m - 1s
  expect bench.start_trips() == ""
  bench.now += 1s
  expect bench.start_trips() == "send_back a"
}

test "a volume isn't idle until its last page has ended" {
  var bench = Bench.new()
  bench.ask("ann", "a1")
  bench.fetch_all()
  expect bench.start_page() == "a1"
  bench.room.close(id_of("ann"))
  bench.now += 1h
  expect bench.start_trips() == ""
  bench.end_page()
  expect bench.scan_all() == "" and bench.start_trips() == ""
  bench.now += 10m
  expect bench.start_trips() == "send_back a"
}

test "a volume that's on its way back is ordered again after it gets there" {
  var bench = Bench.new(left_out: ["a"])
  expect bench.start_trips() == "send_back a"
  bench.ask("ann", "a1")
  expect bench.start_trips() == ""
  bench.end_trip("a")
  expect bench.start_trips() == "fetch a"
}

test "a volume that can't be supplied leaves gaps" {
  var bench = Bench.new()
  bench.ask("ann", "a1 a2 b1")
  _ = bench.start_trips()
  bench.end_trip("a", :unavailable)
  expect bench.ready_for("ann") == "(a1) (a2)" and bench.start_trips() == ""
}

test "a trip that fails is made again after the retry delay" {
  retry = each(1s, 1m, 1h)
  var bench = Bench.new(left_out: ["a", "b"], retry: retry)
  bench.ask("ann", "a1")
  expect bench.start_trips() == "fetch a, send_back b"
  for volume in ["a", "b"] { bench.end_trip(volume, :failed) }
  bench.now += retry - 1s
  expect bench.start_trips() == ""
  bench.now += 1s
  expect bench.start_trips() == "fetch a, send_back b"
}

test "a trip that succeeds again puts its failures behind it" {
  var bench = Bench.new(left_out: ["a"])
  for end in [TripEnd.failed, :failed, :done] {
    expect bench.start_trips() == "send_back a"
    bench.now += 2h
    bench.end_trip("a", end)
    bench.now += 1m
  }

  bench.ask("ann", "a1", is_urgent: true)
  expect bench.start_trips() == "fetch a"
  bench.end_trip("a", :failed)
  bench.now += 1m
  bench.ask("bo", "b1")
  expect bench.start_trips() == "fetch a, fetch b"
}

test "sixteen volumes whose trips hang don't keep the others from coming or going" {
  var bench = Bench.new()
  bench.ask("ann", "x1")
  bench.fetch_all()
  bench.room.close(id_of("ann"))
  bench.ask("bo", "a1 b1 c1 d1 e1 f1 g1 h1 i1 j1 k1 l1 m1 n1 o1 p1")
  bench.ask("cy", "y1")
  var trips = List<Trip>()
  for _ in 0..8 {
    var under_way = List<Trip>()
    while bench.room.start_trip(bench.now) is some(trip) { under_way.push(trip) }
    bench.now += 2h
    for trip in under_way {
      bench.end_trip(trip.volume, if trip.volume is "x" | "y" { :done } else { :failed })
    }

    trips += under_way
  }

  expect trips.has(Trip { errand: :fetch, volume: "y" })
  expect trips.has(Trip { errand: :send_back, volume: "x" })
}

test "a trip that keeps hanging gives way only to one that's waiting, and not after a new request" {
  retry = each(1s, 1m)
  var bench = Bench.new(retry: retry)
  bench.ask("ann", "a1", is_urgent: true)
  for _ in 0..3 {
    expect bench.start_trips() == "fetch a"
    bench.now += 2h
    bench.end_trip("a", :failed)
    bench.now += retry
  }

  rival = each(Rival.all)
  if rival is not :nobody { bench.ask("bo", "b1") }
  if rival is :routine_and_a_new_request { bench.ask("cy", "a2") }
  expect bench.start_trips() == match rival {
    :nobody => "fetch a"
    :routine => "fetch b, fetch a"
    :routine_and_a_new_request => "fetch a, fetch b"
  }
}
