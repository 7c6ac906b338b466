// The front desk takes in the offices' requests and delivers their extracts. Only one task does
// this, so a request can't change or end in the middle of a delivery.
import io
import system
import tasks
import zone { UnknownZone, Zone }
import ./catalog { Catalog }
import ./citations { Form, NeededBy, Refusal }
import ./demand { Priority, Request, RequestId }
import ./offices { Entry, Extract, Office, RequestFile, Version }
import ./pages { Item }
import ./room { Planner }
import ./store { Store }

// How long a chore is put off after it fails, whatever --retry says of scans and trips.
const chore_delay = 1m

pub type Desk {
  offices_folder: Path,
  catalog: Catalog,
  store: Store,
  extension: Text,
  // For each office, the version of each request file that has been dealt with, if any has.
  seen: Map<Text, Map<Text, Version?>> = Map(),
  open: Map<RequestId, OpenRequest> = Map(),
  put_off_until: Map<Chore, MonotonicTime> = Map(),
}

type Chore = check(office: Text) | take_in(RequestId) | cancel(RequestId) | deliver(RequestId)

type OpenRequest { extract: Extract }
  claim @extract.status is :in_progress

pub fn Desk.new(offices_folder: Path, take catalog: Catalog, store: Store, extension: Str) -> Desk {
  Desk { offices_folder, catalog, store, extension }
}

fn Desk.office(self, name: Str) -> Office { Office.open("{@offices_folder}/{name}") }

// Trouble with one folder or file mustn't hold up the others, so a failure only puts off its chore.
fn Desk.attempt(edit self, chore: Chore, work: fn(edit Desk) fails io.Error | UnknownZone) {
  if @put_off_until.has(chore) or tasks.is_canceled() { return }
  work(edit self) catch e {
    if tasks.is_canceled() { return }
    Log.line("{e} (trying again in {chore_delay})")
    @put_off_until[chore] = Clock.monotonic() + chore_delay
  }
}

pub fn Desk.has_chores_left(self) -> Bool { not @put_off_until.is_empty() }

pub fn Desk.check_offices(edit self) {
  // A request ends here only because its own office or file has gone, or to be taken in again.
  claim never uses Planner.close except [Desk.forget_office, Desk.cancel_removed, Desk.take_in]

  now = Clock.monotonic()
  @put_off_until.retain((_, time) => now < time)

  names = Set.of(io.list_names(@offices_folder))
  for name in @seen.keys() {
    if not names.has(name) { @forget_office(name) }
  }

  for name in names {
    @attempt(:check(name), (edit desk) => desk.check_office(name))
  }
}

fn Desk.forget_office(edit self, name: Str) {
  claim before Planner.close(id) { id.office == name }

  files = @seen.swap_remove(name) else return
  for file_name, _ in files { @close(RequestId { office: name, name: file_name }) }
}

fn Desk.check_office(edit self, office_name: Str) {
  claim before Desk.forget_office(_, name) { name == office_name and Office.open failed _ }
  claim before Desk.cancel_removed(_, _, name, files) {
    name == office_name and any Office.requests returned listed { listed == files }
  }

  claim before Desk.take_in(_, _, id) { id.office == office_name }

  office = @office(office_name) catch io.Error { reason: :not_folder, .. } {
    return @forget_office(office_name)
  }

  files = office.requests()
  if not @seen.has(office_name) {
    // An extract with no request may have been canceled while the worker wasn't running.
    @seen[office_name] = Map.of(office.extract_names(), name => (name, none))
  }

  @cancel_removed(office, office_name, files)
  for file in files {
    if @seen[office_name].get(file.name) is some(known) and known == file.version { continue }
    id = RequestId { office: office_name, name: file.name }
    @seen[office_name][file.name] = none
    @attempt(:take_in(id), (edit desk) => {
      desk.take_in(office, id)
      desk.seen[office_name][file.name] = file.version
    })
  }
}

fn Desk.cancel_removed(edit self, office: Office, office_name: Str, files: [RequestFile]) {
  // A cancellation ends no other request, whether it's this office's or another's.
  claim before Planner.close(id) {
    id.office == office_name and every file in files { file.name != id.name }
  }

  names = Set.of(files.map(file => file.name))
  for name in @seen[office_name].keys() {
    if names.has(name) { continue }
    id = RequestId { office: office_name, name }
    @close(id)
    @seen[office_name][name] = none
    @attempt(:cancel(id), (edit desk) => {
      mark_canceled(office, id)
      _ = desk.seen[office_name].swap_remove(name)
    })
  }
}

// The office keeps what it has been given.
fn mark_canceled(office: Office, id: RequestId) {
  if office.read_extract(id.name) is some(extract) and extract.status is :in_progress {
    office.save_extract(id.name, Extract { ..extract, status: :canceled })
    Log.line("{id}: canceled")
  }
}

// The request's file is new to this run, or has changed. New text replaces the request and its
// extract, and the same text carries on from where its extract has got to.
fn Desk.take_in(edit self, office: Office, id: RequestId) {
  claim before Planner.close(closed) { closed == id }

  // Whether it's new or resumed, the request has the urgency and the pages that its text asks for.
  claim before Planner.open(opened, request) {
    opened == id and any citations.parse_form(text) returned form {
      Office.read_request(office, id.name) returned some(text)
        and request.priority == (if form.is_urgent { :urgent } else { :routine })
        and any Catalog.translate(_, cited) returned items {
          cited == form.citations and items.ends_with(request.items)
        }
    }
  }

  // It has the time that its text gives, if any. A new one is accepted only before that time.
  claim before Planner.open(_, request) {
    any citations.parse_form returned form {
      match form.needed_by {
        some(needed) => request.needed_by is some(time)
          and NeededBy.moment(needed, _) returned time
          and (replace_extract never called or request.received < time)
        none => request.needed_by is none
      }
    }
  }

  // The Planner gets just the items that the extract still lacks, and its turn is the extract's.
  claim if succeeds {
    every Planner.open(_, request) returned _ {
      @open.get(id) is some(open)
        and open.extract.pages.size + request.items.size == open.extract.cited
        and open.extract.received == request.received
    }
  }

  claim if succeeds {
    refuse returned _
      or every Catalog.translate returned items { @open.get(id)?.extract.cited == items.size }
  }

  // No request is passed over. It's refused, or it has an extract for this very text, which is
  // either complete or being worked on.
  claim if succeeds {
    refuse returned _
      or any Office.read_request returned some(text) {
        (@open.get(id)?.extract.request == text
            and (Planner.open called or Planner.close never called))
          or any Office.read_extract returned some(done) {
            done.request == text and done.status is :complete
          }
      }
  }

  written = office.read_request(id.name)
  if @open.get(id) is some(open) and written == open.extract.request { return }
  @close(id)
  accepted = @accept(office, id, written) catch Refusal(refusal) {
    return refuse(office, id, written else "", refusal)
  }

  (request, extract) = take accepted else return
  Planner.open(id, request)
  @open[id] = OpenRequest { extract }
  Log.line("{id}: accepted")
}

// Returns the work that's left and the extract that it's for, or none if that's complete. Otherwise
// it fails with a Refusal.
//
// What an earlier run accepted isn't judged again, as a new request is. Its time may have come
// since, or the catalog may have lost a title, and a refusal would remove the pages that it has.
fn Desk.accept(self, office: Office, id: RequestId, written: Text?) -> (Request, Extract)? {
  text = written else fail Refusal.not_text
  earlier = office.read_extract(id.name)
  if earlier is some(done) and done.request == text and done.status is :complete { return none }

  form = citations.parse_form(text)
  items = @catalog.translate(form.citations)
  if earlier is some(begun) and can_resume(begun, text, items.size) {
    needed_by = form.needed_by.map(needed => needed.moment(local_zone()))
    return (work_left(begun, form, needed_by, items), begun)
  }

  now = Clock.now()
  needed_by = @judge(form, now)
  extract = replace_extract(office, id, Extract {
    status: :in_progress,
    request: text,
    received: now,
    cited: items.size,
  })

  (work_left(extract, form, needed_by, items), extract)
}

// Fails with a Refusal if a new request can't have its titles or its time, and returns that time.
fn Desk.judge(self, form: Form, now: Moment) -> Moment? {
  if @catalog.refusal(form) is some(refusal) { fail refusal }
  needed = try form.needed_by
  local = local_zone()
  if needed.refusal(local, now) is some(refusal) { fail refusal }
  needed.moment(local)
}

// Only a request that gives a time asks for this, so the others are served even if TZ is wrong.
fn local_zone() -> Zone { zone.local(system.time_zone()) }

// `items` are all that the request cites, including those that its extract has already.
fn work_left(extract: Extract, form: Form, needed_by: Moment?, take items: List<Item>) -> Request {
  items.remove_range(0, extract.pages.size)
  priority: Priority = if form.is_urgent { :urgent } else { :routine }
  Request { priority, needed_by, received: extract.received, items }
}

// The office may have edited the extract, so its counts are checked too.
fn can_resume(extract: Extract, request: Str, cited: Int) -> Bool {
  extract.status is :in_progress
    and extract.request == request
    and extract.cited == cited
    and extract.pages.size < cited
}

fn replace_extract(office: Office, id: RequestId, take extract: Extract) -> Extract {
  office.clear_extract(id.name)
  office.save_extract(id.name, extract)
  extract
}

fn refuse(office: Office, id: RequestId, request: Str, refusal: Refusal) {
  problem = refusal.explanation()
  extract = Extract { status: :refused, problem, request, received: Clock.now() }
  _ = replace_extract(office, id, extract)
  Log.line("{id}: refused")
}

// Delivers what's ready, most pressing first. It stops at the deadline, so that a long extract
// doesn't keep new requests from being seen.
pub fn Desk.deliver(edit self, deadline: MonotonicTime) {
  claim before Desk.deliver_items(_, id, ready, _) {
    last Planner.ready(id) returned items and items == ready
  }

  Planner.pass_time(Clock.now())
  for id in Planner.in_order() {
    ready = Planner.ready(id)
    if ready.is_empty() { continue }
    @attempt(:deliver(id), (edit desk) => desk.deliver_items(id, ready, deadline))
    if Clock.monotonic() >= deadline { return }
  }
}

// Nothing counts as delivered until the list is saved, so after a failure the same files are
// written again.
fn Desk.deliver_items(edit self, id: RequestId, ready: [Item], deadline: MonotonicTime) {
  // The items go to the request's own office, in their order, and are numbered on from the last.
  claim before Desk.office(_, name) { name == id.office }
  claim never uses Office.open except [Desk.office]
  claim before Desk.deliver_item(_, _, to, number, item) {
    done = Desk.deliver_item.calls.size
    to == id and ready.get(done) == item and number == (old @open)[id].extract.pages.size + done + 1
  }

  // The Planner lets go of just those items, and only once their list is saved.
  claim before Planner.record_delivery(of, count) {
    of == id
      and count == Desk.deliver_item.calls.size
      and Office.save_extract(name: id.name) returned _
  }

  // A request ends here only when its extract has every entry.
  claim before Planner.close(closed) {
    before = (old @open)[id].extract
    closed == id and before.pages.size + Desk.deliver_item.calls.size == before.cited
  }

  office = @office(id.office)
  var extract = copy @open[id].extract, count: Size = 0
  for item in ready {
    extract.pages.push(@deliver_item(office, id, extract.pages.size + 1, item))
    count += 1
    if not tasks.yield_now() or Clock.monotonic() >= deadline { break }
  }

  if extract.pages.size == extract.cited { extract.status = :complete }
  office.save_extract(id.name, extract)
  Planner.record_delivery(id, count)
  if extract.status is :complete {
    @close(id)
    Log.line("{id}: complete")
  } else {
    @open[id].extract = extract
  }
}

fn Desk.deliver_item(self, office: Office, id: RequestId, number: Int, item: Item) -> Entry {
  // A page's entry names a file that was just given that page's scan, and a gap's says why.
  claim before Office.save_file(_, name, _, contents) {
    name == id.name
      and item.source is :page(page)
      and any Store.read_scan(page: read) returned image { read == page and image == contents }
  }

  claim if succeeds {
    result.citation == item.citation and match item.source {
      :gap(gap) => result.file is none and result.gap == gap.explanation()
      :page(_) =>
        result.gap is none and result.file is some(file) and Office.save_file(file: file) returned _
    }
  }

  match item.source {
    :gap(gap) => Entry { citation: item.citation, gap: gap.explanation() }
    :page(page) => {
      file = "{number.zero_pad(5)}.{@extension}"
      office.save_file(id.name, file, @store.read_scan(page))
      Entry { citation: item.citation, file }
    }
  }
}

fn Desk.close(edit self, id: RequestId) {
  claim before Planner.close(closed) { closed == id }

  Planner.close(id)
  _ = @open.swap_remove(id)
  _ = @put_off_until.swap_remove(:deliver(id))
}
