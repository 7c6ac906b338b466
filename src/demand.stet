// The open requests, and the pages that have been scanned well.
//
// There's no list of pages to scan. That's worked out from the open requests whenever it's needed,
// so a cancellation has nothing to take away from anyone else.
import ./pages { Gap, Item, Page }

pub data RequestId { office: Text, name: Text }

pub RequestId is Shown {
  fn text(self) -> LogLine { "{@office}/{@name}" }
}

// `items` are those that the office hasn't been given yet, in order.
pub data Request { is_urgent: Bool, received: Moment, items: List<Item> }

// A page that a request is waiting for. It doesn't say who asked, since no plan depends on that.
pub data Want { page: Page, is_urgent: Bool, received: Moment }

// Urgent requests come first, and then older ones.
pub fn most_pressing(wants: [Want]) -> Want? {
  wants.min_by(want => (not want.is_urgent, want.received))
}

pub type Demand { pub readonly requests: Map<RequestId, Request>, pub readonly scanned: Set<Page> }

pub fn Demand.new(take scanned: Set<Page>) -> Demand { Demand { requests: Map(), scanned } }

pub fn Demand.open(edit self, id: RequestId, take request: Request) { @requests[id] = request }

// Ends a request, whether it's complete or canceled.
pub fn Demand.close(edit self, id: RequestId) { _ = @requests.swap_remove(id) }

pub fn Demand.wants(self) -> List<Want> {
  var wants = List<Want>()
  for _, request in @requests {
    for item in request.items {
      if item.source is :page(page) and not @scanned.has(page) {
        wants.push(Want { page, is_urgent: request.is_urgent, received: request.received })
      }
    }
  }

  wants
}

pub fn Demand.record_scan(edit self, page: Page) { _ = @scanned.add(page) }

// Turns the unscanned pages that `is_lost` picks into gaps. Only the requests that are open now get
// the gap, so a later one has a fresh try, and isn't told of a failure that it had no part in.
pub fn Demand.give_up(edit self, gap: Gap, is_lost: fn(Page) -> Bool) {
  for _, edit request in @requests {
    for edit item in request.items {
      if item.source is :page(page) and is_lost(page) and not @scanned.has(page) {
        item.source = :gap(gap)
      }
    }
  }
}

// Returns the items that can be delivered now, which end at the first page that isn't scanned.
pub fn Demand.ready(self, id: RequestId) -> List<Item> {
  request = @requests.get(id) else return []
  waiting = request.items.find_where(item => item.source is :page(page) and not @scanned.has(page))
  copy request.items[..waiting else request.items.size]
}

// Records that the office has been given the first `count` of the items that were ready.
pub fn Demand.record_delivery(edit self, id: RequestId, count: Size) {
  edit request = @requests.get(id) else panic("only an open request gets deliveries")
  request.items.remove_range(0, count)
}
