// Short ways to write requests and to set up rooms in tests.
import zone
import ./demand { Priority, Request, RequestId }
import ./pages { Item, Page }
import ./room { Room }
import ./shelf { ShelfSize }

pub fn id_of(office: Str) -> RequestId { RequestId { office, name: "debate" } }

// "a7" is the page at position 7 of the volume a.
pub fn page(name: Str) -> Page {
  Page { volume: name[..1], position: name[1..].to_int() else panic("a page's name is like a7") }
}

pub fn name_of(page: Page) -> Text { "{page.volume}{page.position}" }

// `names` is like "a7 a8 b1". A request with a lower `turn` was received earlier.
pub fn request_for(names: Str, turn: Int = 0, is_urgent: Bool = false) -> Request {
  items = names.words().map(name => Item { citation: name, source: :page(page(name)) })
  priority: Priority = if is_urgent { :urgent } else { :routine }
  Request { priority, needed_by: none, received: Moment.epoch() + 1s * turn, items }
}

pub fn at_hour(hour: Int) -> Moment { Moment.epoch() + 1h * hour }

// With no hour, the request gives no time.
pub fn request_by(hour: Int?, names: Str, turn: Int = 0, is_urgent: Bool = false) -> Request {
  Request { ..request_for(names, turn, is_urgent), needed_by: hour.map(each => at_hour(each)) }
}

// The line for a request that's needed at this time, on a machine that keeps UTC.
pub fn needed_at(time: Moment) -> Text { zone.format("needed by %Y-%m-%d %H:%M:%S", time) }

pub fn needed_in(time: Duration) -> Text { needed_at(Clock.now() + time) }

// Lists items as in "a7 (a8) a9", where a gap is in parentheses.
pub fn summary(items: [Item]) -> Text {
  items
    .map(item => if item.source is :page(found) { name_of(found) } else { "({item.citation})" })
    .join(" ")
}

// A room that starts now. Its times are the command's defaults, unless they're given.
pub fn new_room(
  scanners: Size = 1,
  shelf_size: ShelfSize? = none,
  keep: Duration = 10m,
  retry: Duration = 1m,
  lead: Duration = 4h,
  scanned: [Page] = [],
  left_out: [Text] = [],
) -> Room {
  Room.new(scanners, keep, retry, lead, Set.of(scanned), left_out, Clock.monotonic(), shelf_size)
}

// Makes every trip that can be made, and each succeeds at once.
pub fn finish_trips(edit planner: Room, now: MonotonicTime) {
  while planner.start_trip(now) is some(trip) { planner.end_trip(trip.volume, :done, now) }
}
