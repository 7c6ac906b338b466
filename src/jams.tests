// Generated histories of scans. The gaps are compared with those that the rule gives, when it's
// worked out afresh from the whole history. Nothing in that calls the room's own code.
import ./helpers { finish_trips, id_of, name_of, new_room, request_for }
import ./pages { PageEnd }
import ./room { Room }

type Member = ann | bo
type Few = Int where 1 <= it <= 3
type Cited = a1 | a2 | b1

// `scan` ends the page that a scanner is on, and starts its next. Under `jam`, scanners take turns
// to fail. `errand` is a page that no member cites, which comes out well.
type Step =
  | ask(Member, Cited, Cited, is_urgent: Bool)
  | cancel(Member)
  | scan(scanner: Few, PageEnd)
  | jam(first: Few, scanners: Few, rounds: Few)
  | errand(scanner: Few)

type Steps = List<Step> where it.size <= 30

data Scan { scanner: Int, page: Text, end: PageEnd }

// Each request is a list of pages' names, where a gap has its reason in place of the name.
type Model { scanner_count: Int, requests: Map<Text, List<Text>> = Map(), history: List<Scan> = [] }

fn Model.is_waited_for(self, page: Str) -> Bool {
  @requests.any((_, pages) => pages.has(page))
    and not @history.any(scan => scan.page == page and scan.end is :sharp)
}

fn Model.forget_failures(edit self) {
  @history = @history.filter(scan => scan.end is not :failed or @is_waited_for(scan.page))
}

fn Model.keeps_failing(self, failure: Scan) -> Bool {
  first = @history.find(failure) else return false
  @history.count(scan => scan == failure) >= 3
    and @history[first..].any(scan => scan.scanner == failure.scanner and scan.end is :sharp)
    and (@scanner_count == 1 or @history.any(scan => {
      scan.scanner != failure.scanner and scan.page == failure.page and scan.end is :failed
    }))
}

fn Model.record(edit self, scan: Scan) {
  @history.push(scan)
  reason = match scan.end {
    :unscannable => "the page can't be scanned in its present condition"
    :failed if @keeps_failing(scan) => "the scanners kept failing on this page"
    else => return
  }

  for _, edit pages in @requests {
    for edit page in pages {
      if page == scan.page { page = reason }
    }
  }
}

type Trial { room: Room, model: Model, now: MonotonicTime, errands: Int = 0 }

fn Trial.check(edit self) {
  @model.forget_failures()
  for office, expected in @model.requests {
    items = @room.demand.requests[id_of(office)].items
    expect expected == items.map(item => match item.source {
      :page(page) => name_of(page)
      :gap(gap) => gap.explanation()
    })
  }
}

fn Trial.cancel(edit self, office: Str) {
  @room.close(id_of(office))
  _ = @model.requests.swap_remove(office)
  @check()
}

fn Trial.ask(edit self, office: Str, take pages: List<Text>, is_urgent: Bool) {
  @cancel(office)
  @room.open(id_of(office), request_for(pages.join(" "), is_urgent: is_urgent))
  @model.requests[office] = pages
  finish_trips(edit @room, @now)
  @check()
}

// Time passes first, so that a scanner which has failed soon comes back.
fn Trial.start(edit self, scanner: Int) {
  @now += 2m
  _ = @room.start_page(scanner, @now)
}

fn Trial.end(edit self, scanner: Int, wished: PageEnd) {
  session = copy @room.scanners[scanner].session else return

  // The third blur in a row makes a gap by another rule.
  end: PageEnd = if wished is :blurred and session.blurs == 2 { :failed } else { wished }
  @room.end_page(scanner, end, @now)
  @model.record(Scan { scanner, page: name_of(session.page), end })
  @check()
}

fn Trial.take_step(edit self, step: Step) {
  count = @model.scanner_count
  match step {
    :ask(member, first, second, is_urgent) =>
      @ask(member.name, [first.name, second.name], is_urgent)
    :cancel(member) => @cancel(member.name)
    :scan(scanner, end) => {
      @end(scanner % count, end)
      @start(scanner % count)
    }
    :jam(first, scanners, rounds) => for turn in 0..scanners * rounds {
      scanner = (first + turn % scanners) % count
      if @room.scanners[scanner].session is none { @start(scanner) }
      @end(scanner, :failed)
    }
    :errand(scanner) => {
      @end(scanner % count, :failed)
      @errands += 1
      @ask("clerk", ["z{@errands}"], is_urgent: true)
      @start(scanner % count)
      @end(scanner % count, :sharp)
      @cancel("clerk")
      @start(scanner % count)
    }
  }
}

test "failures make a gap under the three conditions, and only then" (scanners: Few, steps: Steps) {
  model = Model { scanner_count: scanners }
  var trial = Trial { room: new_room(scanners), model, now: Clock.monotonic() }
  trial.ask("ann", ["a1"], is_urgent: false)
  for step in steps { trial.take_step(step) }
}
