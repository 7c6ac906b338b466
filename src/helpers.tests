// Short ways to write requests in tests.
import ./demand { Priority, Request, RequestId }
import ./pages { Item, Page }

pub fn id_of(office: Str) -> RequestId { RequestId { office, name: "debate" } }

// "a7" is the page at position 7 of the volume a.
pub fn page(name: Str) -> Page {
  Page { volume: name[..1], position: name[1..].to_int() else panic("a page's name is like a7") }
}

pub fn name_of(page: Page) -> Text { "{page.volume}{page.position}" }

// `names` is like "a7 a8 b1". A request with a lower `turn` was received earlier.
pub fn request_for(names: Str, turn: Int = 0, is_urgent: Bool = false) -> Request {
  items = names.words().map(name => Item { citation: name, source: :page(page(name)) })
  priority: Priority = if is_urgent { :urgent } else { :routine }
  Request { priority, needed_by: none, received: Moment.epoch() + 1s * turn, items }
}

pub fn at_hour(hour: Int) -> Moment { Moment.epoch() + 1h * hour }

pub fn request_by(hour: Int, names: Str, turn: Int = 0, is_urgent: Bool = false) -> Request {
  Request { ..request_for(names, turn, is_urgent), needed_by: at_hour(hour) }
}

// Lists items as in "a7 (a8) a9", where a gap is in parentheses.
pub fn summary(items: [Item]) -> Text {
  items
    .map(item => if item.source is :page(found) { name_of(found) } else { "({item.citation})" })
    .join(" ")
}
