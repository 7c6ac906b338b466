// The front desk takes in the offices' requests and delivers their extracts. Only one task does
// this, so a request can't change or end in the middle of a delivery.
import io
import tasks
import ./catalog { Catalog }
import ./citations
import ./demand { Request, RequestId }
import ./offices { Entry, Extract, Office }
import ./pages { Item }
import ./room { Planner }
import ./store { Store }

pub type Desk {
  offices_folder: Path,
  catalog: Catalog,
  store: Store,
  extension: Text,
  // For each office, the version of each request file that has been dealt with.
  seen: Map<Text, Map<Text, io.Stat>> = Map(),
  open: Map<RequestId, OpenRequest> = Map(),
}

data OpenRequest { is_urgent: Bool, extract: Extract }

pub fn Desk.new(offices_folder: Path, take catalog: Catalog, store: Store, extension: Str) -> Desk {
  Desk { offices_folder, catalog, store, extension }
}

fn Desk.office(self, name: Str) -> Office { Office.open("{@offices_folder}/{name}") }

pub fn Desk.check_offices(edit self) {
  for entry in io.list(@offices_folder) {
    if entry.stat.kind is not :file { @check_office(entry.name) }
  }
}

fn Desk.check_office(edit self, office_name: Str) {
  office = @office(office_name)
  if not @seen.has(office_name) { @seen[office_name] = Map() }
  for file in office.requests() {
    if @seen[office_name].get(file.name) == file.version { continue }
    @take_in(office, RequestId { office: office_name, name: file.name })
    @seen[office_name][file.name] = file.version
  }
}

fn Desk.take_in(edit self, office: Office, id: RequestId) {
  text = office.read_request(id.name) else return refuse(
    office,
    id,
    "",
    "a request has to be a plain file of UTF-8 text, up to 1 MiB",
  )

  form = citations.parse_form(text) catch e { return refuse(office, id, text, e.explanation()) }
  items = @catalog.translate(form.citations)
  extract = Extract {
    status: :in_progress,
    request: text,
    received: Clock.now(),
    cited: items.size,
  }

  office.clear_extract(id.name)
  office.save_extract(id.name, extract)
  Planner.open(id, Request { is_urgent: form.is_urgent, received: extract.received, items })
  @open[id] = OpenRequest { is_urgent: form.is_urgent, extract }
  Log.line("{id}: accepted")
}

fn refuse(office: Office, id: RequestId, request: Str, problem: Str) {
  office.clear_extract(id.name)
  office.save_extract(id.name, Extract {
    status: :refused,
    problem,
    request,
    received: Clock.now(),
  })

  Log.line("{id}: refused")
}

// Delivers what's ready, urgent requests first. It stops at the deadline, so that a long extract
// doesn't keep new requests from being seen.
pub fn Desk.deliver(edit self, deadline: MonotonicTime) {
  ids = @open.keys().sorted_by(id => (not @open[id].is_urgent, @open[id].extract.received))
  for id in ids {
    ready = Planner.ready(id)
    if ready.is_empty() { continue }
    @deliver_items(id, ready, deadline)
    if Clock.monotonic() >= deadline { return }
  }
}

// Nothing counts as delivered until the list is saved, so after a failure the same files are
// written again.
fn Desk.deliver_items(edit self, id: RequestId, ready: [Item], deadline: MonotonicTime) {
  office = @office(id.office)
  var extract = copy @open[id].extract, count: Size = 0
  for item in ready {
    extract.pages.push(@deliver_item(office, id, extract.pages.size + 1, item))
    count += 1
    if not tasks.yield_now() or Clock.monotonic() >= deadline { break }
  }

  if extract.pages.size == extract.cited { extract.status = :complete }
  office.save_extract(id.name, extract)
  Planner.record_delivery(id, count)
  if extract.status is :complete {
    @close(id)
    Log.line("{id}: complete")
  } else {
    @open[id].extract = extract
  }
}

fn Desk.deliver_item(self, office: Office, id: RequestId, number: Int, item: Item) -> Entry {
  match item.source {
    :gap(gap) => Entry { citation: item.citation, gap: gap.explanation() }
    :page(page) => {
      file = "{number.zero_pad(5)}.{@extension}"
      office.save_file(id.name, file, @store.read_scan(page))
      Entry { citation: item.citation, file }
    }
  }
}

fn Desk.close(edit self, id: RequestId) {
  Planner.close(id)
  _ = @open.swap_remove(id)
}
