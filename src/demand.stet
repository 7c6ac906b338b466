// The open requests, and the pages that have been scanned well.
//
// There's no list of pages to scan. That's worked out from the open requests whenever it's needed,
// so a cancellation has nothing to take away from anyone else.
import ./pages { Gap, Item, Page }

pub data RequestId { office: Text, name: Text }

pub RequestId is Shown {
  fn text(self) -> LogLine { "{@office}/{@name}" }
}

// How pressing a request is. One that's due has the time that it's needed by.
pub type Priority = urgent | due(Moment) | routine

// A lower rank goes first.
pub fn Priority.rank(self) -> (Int, Moment) {
  match self {
    :urgent => (0, Moment.epoch())
    :due(time) => (1, time)
    :routine => (2, Moment.epoch())
  }
}

pub spec fn Priority.outranks(self, other: Priority) -> Bool {
  match (self, other) {
    (:urgent, :due(_) | :routine) | (:due(_), :routine) => true
    (:due(time), :due(other_time)) => time < other_time
    else => false
  }
}

// A Priority without its time, which is all that the shelf goes by.
pub type Urgency = urgent | due | routine

pub fn Priority.urgency(self) -> Urgency {
  match self {
    :urgent => :urgent
    :due(_) => :due
    :routine => :routine
  }
}

pub fn Urgency.is_above(self, other: Urgency) -> Bool { Int(self) < Int(other) }

pub spec fn Urgency.outranks(self, other: Urgency) -> Bool {
  (self, other) is (:urgent, :due | :routine) | (:due, :routine)
}

// `items` are those that the office hasn't been given yet, in order.
pub data Request { priority: Priority, needed_by: Moment?, received: Moment, items: List<Item> }

pub fn Request.volumes(self) -> Set<Text> {
  Set.of(@items.filter_map(item => if item.source is :page(page) { page.volume } else { none }))
}

// A page that a request is waiting for. It doesn't say who asked, since no plan depends on that.
pub data Want { page: Page, priority: Priority, received: Moment }

pub fn volumes_of(wants: [Want]) -> Set<Text> {
  claim every want in wants { result.has(want.page.volume) }
  claim every volume in result {
    any want in wants { want.page.volume == volume }
  }

  Set.of(wants.map(want => want.page.volume))
}

// Each wanted volume, with the urgency of the most pressing request that wants it.
pub fn urgencies_of(wants: [Want]) -> Map<Text, Urgency> {
  claim every want in wants {
    result.get(want.page.volume) is some(urgency) and not want.priority.urgency().outranks(urgency)
  }

  claim every volume, urgency in result {
    any want in wants {
      want.page.volume == volume and want.priority.urgency() == urgency
    }
  }

  var urgencies = Map<Text, Urgency>()
  for want in wants {
    urgency = want.priority.urgency()
    if urgencies.get(want.page.volume) is some(known) and not urgency.is_above(known) { continue }
    urgencies[want.page.volume] = urgency
  }

  urgencies
}

// Requests go by their priority, and then older ones come first.
pub fn most_pressing(wants: [Want]) -> Want? {
  claim (result is none) == wants.is_empty()
  claim if result is some(first) {
    wants.has(first) and every want in wants { not want.priority.outranks(first.priority) }
  }

  claim if result is some(first) {
    every want in wants {
      want.priority != first.priority or first.received <= want.received
    }
  }

  wants.min_by(want => (want.priority.rank(), want.received))
}

pub type Demand { pub readonly requests: Map<RequestId, Request>, pub readonly scanned: Set<Page> }
  // A good scan is never forgotten.
  claim every method {
    every page in (old self).scanned { @scanned.has(page) }
  }

pub spec fn Request.cites(self, page: Page) -> Bool {
  any item in @items { item.source is :page(cited) and cited == page }
}

spec fn Request.has_run_out(self, now: Moment) -> Bool { @needed_by is some(time) and time <= now }

pub spec fn Demand.waits_for(self, page: Page) -> Bool {
  not @scanned.has(page) and any _, request in @requests { request.cites(page) }
}

pub spec fn Demand.waits_at(self, priority: Priority, page: Page) -> Bool {
  not @scanned.has(page)
    and any _, request in @requests { request.priority == priority and request.cites(page) }
}

pub spec fn Demand.waits_urgently_for(self, page: Page) -> Bool { @waits_at(:urgent, page) }

pub spec fn Demand.needs(self, volume: Text) -> Bool {
  any page: Page { page.volume == volume and @waits_for(page) }
}

pub spec fn Demand.needs_urgently(self, volume: Text) -> Bool {
  any page: Page { page.volume == volume and @waits_urgently_for(page) }
}

// A request that's due is waiting for one of its pages.
pub spec fn Demand.needs_by_a_time(self, volume: Text) -> Bool {
  any page: Page {
    page.volume == volume and any time: Moment { @waits_at(:due(time), page) }
  }
}

spec fn Demand.is_settled(self, item: Item) -> Bool {
  match item.source {
    :page(page) => @scanned.has(page)
    :gap(_) => true
  }
}

pub fn Demand.new(take scanned: Set<Page>) -> Demand { Demand { requests: Map(), scanned } }

pub fn Demand.open(edit self, id: RequestId, take request: Request) { @requests[id] = request }

// No scan has come or gone since `before`, and no request has changed but this one.
pub spec fn Demand.differs_only_in(self, id: RequestId, before: Demand) -> Bool {
  identical(@scanned, before.scanned) and every other: RequestId {
    other == id or @requests.get(other) == before.requests.get(other)
  }
}

// Ends a request, whether it's complete or canceled.
pub fn Demand.close(edit self, id: RequestId) {
  claim not @requests.has(id) and identical(@scanned, old @scanned)
  claim every other: RequestId {
    other == id or @requests.get(other) == (old @requests).get(other)
  }

  // Whatever another request was waiting for is still waited for.
  claim every other, request in old @requests {
    every page: Page {
      if other != id and request.cites(page) and not (old @scanned).has(page) { @waits_for(page) }
    }
  }

  _ = @requests.swap_remove(id)
}

spec fn has_want(wants: [Want], priority: Priority, page: Page) -> Bool {
  any want in wants { want.page == page and want.priority == priority }
}

// These are just the pages that are waited for, each at every priority that it's waited for at.
pub spec fn Demand.is_listed_in(self, wants: [Want]) -> Bool {
  (every want in wants {
    @waits_for(want.page) and @waits_at(want.priority, want.page)
  })
    and (every page: Page {
      if @waits_for(page) {
        any want in wants { want.page == page }
      }
    })
    and every page: Page {
      every priority: Priority {
        if @waits_at(priority, page) { has_want(wants, priority, page) }
      }
    }
}

pub fn Demand.wants(self) -> List<Want> {
  claim @is_listed_in(result)

  var wants = List<Want>()
  for _, request in @requests {
    invariant every id, done in @requests {
      _rest.has(id) or every item in done.items {
        if item.source is :page(page) and not @scanned.has(page) {
          has_want(wants, done.priority, page)
        }
      }
    }

    spec earlier = wants
    for at, item in request.items {
      invariant wants.starts_with(earlier)
      invariant every done in request.items[..at] {
        if done.source is :page(page) and not @scanned.has(page) {
          has_want(wants, request.priority, page)
        }
      }

      if item.source is :page(page) and not @scanned.has(page) {
        wants.push(Want { page, priority: request.priority, received: request.received })
      }
    }
  }

  wants
}

pub fn Demand.record_scan(edit self, page: Page) { _ = @scanned.add(page) }

// The same requests are open as `before`. Each unscanned page that `is_lost` picks has become this
// gap, and nothing else about them has changed.
pub spec fn Demand.has_given_up(self, before: Demand, gap: Gap, is_lost: fn(Page) -> Bool) -> Bool {
  (every id, _ in @requests { before.requests.has(id) }) and every id, earlier in before.requests {
    @requests.get(id) is some(request)
      and request.has_given_up(earlier, before.scanned, gap, is_lost)
  }
}

spec fn Request.has_given_up(
  self,
  before: Request,
  scanned: Set<Page>,
  gap: Gap,
  is_lost: fn(Page) -> Bool,
) -> Bool {
  @priority == before.priority
    and @needed_by == before.needed_by
    and @received == before.received
    and @items.size == before.items.size
    and every index, item in before.items {
      if item.source is :page(page) and is_lost(page) and not scanned.has(page) {
        @items[index] == Item { ..item, source: :gap(gap) }
      } else {
        @items[index] == item
      }
    }
}

// Turns the unscanned pages that `is_lost` picks into gaps. Only the requests that are open now get
// the gap, so a later one has a fresh try, and isn't told of a failure that it had no part in.
pub fn Demand.give_up(edit self, gap: Gap, is_lost: fn(Page) -> Bool) {
  claim @has_given_up(old self, gap, is_lost)

  // No item is dropped, moved or swapped for another page, and a good scan is never withheld.
  claim every id, before in old @requests {
    @requests.get(id) is some(after)
      and after.items.size == before.items.size
      and every index, item in before.items {
        after.items[index] == item
          or (not (old self).is_settled(item)
            and after.items[index] == Item { ..item, source: :gap(gap) })
      }
  }

  for _, edit request in @requests { request.give_up(@scanned, gap, is_lost) }
}

fn Request.give_up(edit self, scanned: Set<Page>, gap: Gap, is_lost: fn(Page) -> Bool) {
  claim @has_given_up(old self, scanned, gap, is_lost)

  for edit item in @items {
    if item.source is :page(page) and is_lost(page) and not scanned.has(page) {
      item.source = :gap(gap)
    }
  }
}

// The same requests are open as `before`, and each has been changed only by its own time.
pub spec fn Demand.has_reached(self, before: Demand, now: Moment, lead: Duration) -> Bool {
  identical(@scanned, before.scanned)
    and (every id, _ in @requests { before.requests.has(id) })
    and every id, earlier in before.requests {
      @requests.get(id) is some(request) and request.has_reached(earlier, before.scanned, now, lead)
    }
}

spec fn Request.has_reached(
  self,
  before: Request,
  scanned: Set<Page>,
  now: Moment,
  lead: Duration,
) -> Bool {
  time = before.needed_by else return self == before
  ranked = Request { ..before, priority: @priority }
  @priority == match before.priority {
    :urgent => :urgent
    _ if time - now > lead => :routine
    else => :due(time)
  } and if now < time { self == ranked } else { @has_given_up(ranked, scanned, :late, _ => true) }
}

// A request is due once its time is within `lead`, and stops waiting for its pages when that comes.
pub fn Demand.pass_time(edit self, now: Moment, lead: Duration) {
  claim @has_reached(old self, now, lead)

  // No request is cut short before its time, or loses a page to another's.
  claim every _, request in old @requests {
    every page: Page {
      if request.cites(page) and not @scanned.has(page) and not request.has_run_out(now) {
        @waits_for(page)
      }
    }
  }

  // Nothing holds up a request whose time has come, and nothing is wanted for it.
  claim every _, request in @requests {
    if request.has_run_out(now) {
      every item in request.items { @is_settled(item) }
    }
  }

  for _, edit request in @requests { request.pass_time(@scanned, now, lead) }
}

fn Request.pass_time(edit self, scanned: Set<Page>, now: Moment, lead: Duration) {
  claim @has_reached(old self, scanned, now, lead)

  time = @needed_by else return
  if @priority is not :urgent {
    @priority = if time - now <= lead { :due(time) } else { :routine }
  }

  if time <= now { @give_up(scanned, :late, _ => true) }
}

// Lists the open requests, with the most pressing first.
pub fn Demand.in_order(self) -> List<RequestId> {
  @requests.keys().sorted_by(id => (@requests[id].priority.rank(), @requests[id].received))
}

// Returns the items that can be delivered now, which end at the first page that isn't scanned.
pub fn Demand.ready(self, id: RequestId) -> List<Item> {
  claim match @requests.get(id) {
    some(own) => result.size <= own.items.size
      and result == own.items[..result.size]
      and (result.size == own.items.size or not @is_settled(own.items[result.size]))
    none => result.is_empty()
  }

  claim every item in result { @is_settled(item) }

  request = @requests.get(id) else return []
  waiting = request.items.find_where(item => item.source is :page(page) and not @scanned.has(page))
  copy request.items[..waiting else request.items.size]
}

// What an office is given doesn't depend on who else has asked for what.
pub proof fn others_are_invisible(a: Demand, b: Demand, id: RequestId) {
  require a.requests.get(id) == b.requests.get(id)
  require if a.requests.get(id) is some(own) {
    every item in own.items { a.is_settled(item) == b.is_settled(item) }
  }

  claim a.ready(id) == b.ready(id)
}

// Records that the office has been given the first `count` of the items that were ready.
pub fn Demand.record_delivery(edit self, id: RequestId, count: Size) {
  claim @requests[id].items == (old @requests)[id].items[count..]
  claim every other: RequestId {
    other == id or @requests.get(other) == (old @requests).get(other)
  }

  edit request = @requests.get(id) else panic("only an open request gets deliveries")
  request.items.remove_range(0, count)
}
