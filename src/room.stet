// The scanning room: which volumes are in it, and what each scanner does next. It makes every
// decision and does no I/O. Its callers do the work, and report how that ended.
//
// This file has the room's state, and the steps that requests take. The parts have the rest.
part room/trips, room/places, room/trip_terms
part room/scans, room/page_ends, room/scan_terms
part room/failures

import ./demand { Demand, Priority, Request, RequestId, Urgency, Want }
import ./pages { Gap, Item, Page, PageEnd }
import ./pauses { Pause }
import ./scanners { Failures, Scanner }
import ./sessions { Session }
import ./shelf { Holder, Role, Shelf, ShelfSize }

// Where a volume is. One that has no Place is in the stacks, and every other counts against the
// shelf's size.
pub type Place =
  | on_order(since: MonotonicTime)
  | here(last_used: MonotonicTime)
  | going_back(since: MonotonicTime)
  // A trip failed or the worker restarted, so it may be anywhere.
  | unsure(retry_at: MonotonicTime)

pub type Room {
  pub readonly demand: Demand,
  pub readonly places: Map<Text, Place>,
  pub readonly scanners: List<Scanner>,
  shelf_size: ShelfSize?,
  idle_limit: Duration,
  retry_delay: Duration,  // The shortest wait before a scan or a trip that failed is tried again.
  lead: Duration,  // How long before its time a request becomes due.
  trip_pauses: Map<Text, Pause> = Map(),  // For each volume whose latest trip failed.
  failed_scans: Map<Text, Int> = Map(),  // For each volume, since it came or a page was settled.
}
  // A volume that's on a scanner is in the room, and is on no other scanner.
  claim every scanner in @scanners {
    if scanner.session is some(session) { @places.get(session.page.volume) is some(:here(_)) }
  }
  claim every i, first in @scanners {
    every j, second in @scanners {
      if i != j and first.session is some(a) and second.session is some(b) {
        a.page.volume != b.page.volume
      }
    }
  }
  // A good scan is never forgotten.
  claim every method {
    every page in (old self).demand.scanned { @demand.scanned.has(page) }
  }

// How the worker's tasks share one Room.
pub shared port Planner = Room {
  open,
  close,
  pass_time,
  in_order,
  ready,
  record_delivery,
  is_idle,
  start_trip,
  end_trip,
  start_page,
  end_page,
}

// `left_out` has the volumes that an earlier run ordered and didn't send back.
pub fn Room.new(
  scanner_count: Size,
  idle_limit: Duration,
  retry_delay: Duration,
  lead: Duration,
  take scanned: Set<Page>,
  left_out: [Text],
  now: MonotonicTime,
  shelf_size: ShelfSize? = none,
) -> Room {
  // What an earlier run scanned or left out is known to this one.
  claim identical(result.demand.scanned, old scanned)
  claim every volume in left_out { result.places.get(volume) == :unsure(now) }
  claim result.shelf_size == shelf_size
  claim every scanner in result.scanners { scanner.session is none and scanner.failures.is_empty() }

  places = Map.of(left_out, volume => (volume, Place.unsure(now)))
  scanners = List.filled(scanner_count, Scanner { began: now })
  Room { demand: Demand.new(scanned), places, scanners, shelf_size, idle_limit, retry_delay, lead }
}

pub fn Room.open(edit self, id: RequestId, take request: Request) {
  claim @demand.requests.get(id) == old request and @demand.differs_only_in(id, old @demand)
  claim identical(@places, old @places)
  claim @scanners.size == (old @scanners).size
    and every index, scanner in @scanners { scanner.session == (old @scanners)[index].session }

  // A page that nobody was waiting for starts with no failures, and the others keep theirs.
  claim every index, scanner in @scanners {
    every page: Page {
      scanner.failures.get(page)
        == if (old @demand).waits_for(page) {
          (old @scanners)[index].failures.get(page)
        } else {
          none
        }
    }
  }

  @forget_failures()
  volumes = request.volumes()
  for edit scanner in @scanners { scanner.setbacks.shorten(volumes, @retry_delay) }
  for volume, edit pause in @trip_pauses {
    if volumes.has(volume) { pause.shorten(@retry_delay) }
  }

  @demand.open(id, request)
}

pub fn Room.close(edit self, id: RequestId) {
  // Whatever another request was waiting for is still waited for, and no session or trip stops.
  claim every other, request in (old self).demand.requests {
    every page: Page {
      if other != id and request.cites(page) and not (old self).demand.scanned.has(page) {
        @demand.waits_for(page)
      }
    }
  }

  claim not @demand.requests.has(id) and @demand.differs_only_in(id, old @demand)
  claim identical(@scanners, old @scanners) and identical(@places, old @places)

  @demand.close(id)
}

// Requests' times are on the wall clock, which the other steps don't see. So this comes before each
// of them that a request's time could change.
pub fn Room.pass_time(edit self, now: Moment) {
  claim @demand.has_reached(old @demand, now, @lead)
  claim identical(@scanners, old @scanners) and identical(@places, old @places)

  @demand.pass_time(now, @lead)
}

pub fn Room.in_order(self) -> List<RequestId> { @demand.in_order() }

pub fn Room.ready(self, id: RequestId) -> List<Item> {
  // The Room adds nothing to what's proved of Demand.ready.
  claim result == @demand.ready(id)

  @demand.ready(id)
}

pub fn Room.record_delivery(edit self, id: RequestId, count: Size) {
  // The request keeps its urgency, its turn and the rest of its items.
  claim (old @demand).requests.get(id) is some(before)
    and @demand.requests.get(id) == Request { ..before, items: before.items[count..] }
  claim @demand.differs_only_in(id, old @demand)
  claim identical(@scanners, old @scanners) and identical(@places, old @places)

  @demand.record_delivery(id, count)
}

pub fn Room.is_idle(self) -> Bool { @demand.requests.is_empty() and @places.is_empty() }

fn Room.is_on_scanner(self, volume: Str) -> Bool { @scanners.any(each => each.holds(volume)) }
