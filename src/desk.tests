import file_details
import system { Disks, FakeDisk, FakeLog }
import ./helpers { needed_in, new_room, page }
import ./offices { Status }
import ./room { Trip }

// The first three pages have been scanned already.
with Fs, Disk, Disks, FileInfo, FileControl = FakeDisk.new(),
  Log = FakeLog.new(),
  Planner = new_room(scanned: [page("a1"), page("a2"), page("a3")])

fn new_desk() -> Desk {
  work = Store.open("work")
  for name in ["a1", "a2", "a3"] { work.save_scan(page(name), name) }
  volumes = `{"volumes": [{"id": "a", "title": "Acts", "runs": [{"pages": "1-9", "at": 1}]}]}`
  Desk.new("offices", Catalog.parse(volumes), work, "png")
}

fn ask(office: Str, request: Str, name: Str = "debate") {
  io.make_folders("offices/{office}/requests")
  io.save("offices/{office}/requests/{name}.txt", request)
}

fn Desk.round(edit self, time: Duration = 1s) {
  @check_offices()
  @deliver(Clock.monotonic() + time)
}

// Fetches the volume and scans the page, which has to be the next that the Planner chooses.
fn Desk.scan(self, name: Str) {
  now = Clock.monotonic()
  expect Planner.start_trip(now) == Trip { errand: :fetch, volume: "a" }
  Planner.end_trip("a", :done, now)
  expect Planner.start_page(0, now) == page(name)
  @store.save_scan(page(name), name)
  Planner.end_page(0, :sharp, now)
}

fn extract_of(office: Str, name: Str = "debate") -> Extract {
  Office.open("offices/{office}").read_extract(name) else panic("there's no extract")
}

// Lists an extract's status, and the contents of its files.
fn received(office: Str, name: Str = "debate") -> Text {
  extract = extract_of(office, name)
  var parts: List<Text> = [extract.status.name]
  for entry in extract.pages {
    parts.push(match entry.file {
      some(file) => io.read_text("offices/{office}/extracts/{name}/{file}")
      none => "gap"
    })
  }

  parts.join(" ")
}

test "an extract follows the order of the citations, and explains its gaps" {
  var desk = new_desk()
  ask("ann", "Acts, p. 3\nActs, p. 10\nActs, pp. 1-3")
  desk.round()
  expect received("ann") == "complete a3 gap a1 a2 a3" and Planner.is_idle()
  expect extract_of("ann").pages[..3] == [
    Entry { citation: "Acts, p. 3", file: "00001.png" },
    Entry { citation: "Acts, p. 10", gap: "the volume has no page with this number" },
    Entry { citation: "Acts, p. 1", file: "00003.png" },
  ]
}

test "delivery waits at a page that isn't scanned" {
  var desk = new_desk()
  ask("ann", "Acts, pp. 3-4\nActs, p. 1")
  for _ in 0..2 { desk.round() }
  expect received("ann") == "in_progress a3"
  expect io.list_names("offices/ann/extracts/debate") == ["00001.png", "extract.json"]
}

test "when time is short, an urgent extract goes first" {
  var desk = new_desk()
  ask("ann", "Acts, pp. 1-2")
  ask("bo", "urgent\nActs, pp. 1-2")
  for _ in 0..3 { desk.round(0s) }
  expect received("ann") == "in_progress a1" and received("bo") == "complete a1 a2"
}

test "when time is short, due extracts go by their times, between urgent and routine ones" {
  var desk = new_desk()
  ask("ann", "Acts, p. 1")
  for (office, time) in [("bo", 48h), ("cy", 2h), ("di", 1h)] {
    ask(office, "{needed_in(time)}\nActs, p. 1")
  }

  ask("ed", "urgent\nActs, p. 1")
  for office in ["ed", "di", "cy", "ann", "bo"] {
    desk.check_offices()
    expect received(office) == "in_progress"
    desk.round(0s)
    expect received(office) == "complete a1"
  }
}

test "a refusal says why" {
  var desk = new_desk()
  ask("ann", "Acts, p. 1\nthe rest")
  desk.round()
  expect received("ann") == "refused" and Planner.is_idle()
  expect extract_of("ann").problem == "line 2 isn't a citation such as 'Hansard 412, pp. 45-48'"
}

type Scanned = Int where 1 <= it <= 3

table Spelling | text: Str {
  usual        | "Acts, p. "
  plural       | "Acts, pp. "
  tight        | "acts,p."
  loose        | "ACTS ,\t PP. "
  mixed        | "Acts,\u{a0}Pp."
}

// What an office may put after a citation.
table Joint      | text: Str  | ends_line: Bool {
  line_feed      | "\n"       | true
  carriage       | "\r"       | true
  both           | "\r\n"     | true
  semicolon      | "; "       | false
  comma          | ", "       | false
  space          | " "        | false
  word           | " and "    | false
  line_separator | "\u{2028}" | false
}

test "however citations are joined, an office gets every page or is told which line to mend" (
  first: (Spelling, Scanned),
  rest: List<(Joint, Spelling, Scanned)>,
) {
  var text = "{first.0.text}{first.1}", pages = "a{first.1}"
  joined = rest.first_items(8)
  for (joint, spelling, number) in joined {
    text.add("{joint.text}{spelling.text}{number}")
    pages.add(" a{number}")
  }

  var desk = new_desk()
  ask("ann", text)
  desk.round()
  if joined.find_where(((joint, _, _)) => not joint.ends_line) is some(index) {
    expect received("ann") == "refused" and Planner.is_idle()
    expect extract_of("ann").problem is some(problem) and problem.starts_with("line {index + 1} ")
  } else {
    expect received("ann") == "complete {pages}"
  }
}

test "a file that isn't text is refused, and ends the request that it replaces" {
  var desk = new_desk()
  ask("ann", "Acts, p. 4")
  desk.round()
  io.save("offices/ann/requests/debate.txt", [0xff])
  desk.round()
  expect received("ann") == "refused" and Planner.is_idle()
  expect extract_of("ann").problem == "a request has to be a plain file of UTF-8 text, up to 1 MiB"
}

test "removing a request cancels it, and leaves what was delivered" {
  var desk = new_desk()
  ask("ann", "Acts, pp. 3-4")
  ask("bo", "Acts, p. 3")
  desk.round()
  for office in ["ann", "bo"] { io.remove("offices/{office}/requests/debate.txt") }
  desk.round()
  expect received("ann") == "canceled a3" and received("bo") == "complete a3" and Planner.is_idle()

  ask("ann", "Acts, pp. 3-4")
  desk.round()
  expect received("ann") == "in_progress a3"
}

type Ending = removed | edited | refused

test "the end of one request leaves the same office's others, and those of the same name" {
  var desk = new_desk()
  for office in ["ann", "bo"] {
    for name in ["debate", "speech"] { ask(office, "Acts, pp. 3-4", name) }
  }

  desk.round()
  match each(Ending.all) {
    :removed => io.remove("offices/ann/requests/debate.txt")
    :edited => ask("ann", "Acts, p. 1")
    :refused => ask("ann", "Acts")
  }

  desk.round()
  desk.scan("a4")
  desk.round()
  for (office, name) in [("ann", "speech"), ("bo", "debate"), ("bo", "speech")] {
    expect received(office, name) == "complete a3 a4"
  }
}

test "removing an office ends its requests" {
  var desk = new_desk()
  ask("ann", "Acts, p. 4")
  desk.round()
  io.remove_tree("offices/ann")
  desk.round()
  expect Planner.is_idle() and io.list_names("offices").is_empty()
}

test "removing an office leaves another's requests" {
  var desk = new_desk()
  ask("ann", "Acts, pp. 4-5")
  ask("bo", "Acts, p. 5")
  desk.round()
  io.remove_tree("offices/ann")
  if each(false, true) { io.save("offices/ann", "not a folder") }
  desk.round()
  desk.scan("a5")
  desk.round()
  expect received("bo") == "complete a5"
}

test "an edit replaces the request, and none of the old extract is left" {
  var desk = new_desk()
  ask("ann", "Acts, pp. 1-4")
  desk.round()
  ask("ann", "Acts, pp. 3-")
  desk.round()
  expect received("ann") == "refused" and Planner.is_idle()
  ask("ann", "Acts, p. 3")
  desk.round()
  expect received("ann") == "complete a3"
  expect io.list_names("offices/ann/extracts/debate") == ["00001.png", "extract.json"]
}

// This is what `cp -p` does, with two drafts that came out of the same archive.
test "an edit is noticed even if it keeps the file's size and its time" {
  var desk = new_desk()
  ask("ann", "Acts, p. 1")
  desk.round()
  _ = tasks.sleep(1m)

  file = io.open_to_write("offices/ann/requests/debate.txt")
  before = file.stat()
  file.write_at(0, "Acts, p. 2")
  file_details.set_metadata(file, modified: before.modified)
  expect file.stat() == before
  desk.round()
  expect received("ann") == "complete a2"
}

test "saving the same text again doesn't lose the request's turn" {
  var desk = new_desk()
  ask("ann", "Acts, pp. 3-4")
  desk.round()
  before = extract_of("ann")
  _ = tasks.sleep(1m)
  ask("ann", "Acts, pp. 3-4")
  desk.round()
  expect extract_of("ann") == before
}

test "an extract with impossible counts is made again" {
  var desk = new_desk()
  request = "Acts, pp. 1-2"
  ask("ann", request)
  (cited, entries) = each((9, 1), (2, 2), (2, 5))
  forged = List.filled(entries, Entry { citation: "?" })
  extract = Extract { status: :in_progress, request, received: Clock.now(), cited, pages: forged }
  Office.open("offices/ann").save_extract("debate", extract)
  desk.round()
  expect received("ann") == "complete a1 a2"
}

test "an extract from an earlier run isn't lost because its text would be refused now" {
  var desk = new_desk()
  (request, status, cited, expected) = each(
    ("Acts, p. 1, p. 2\nActs, p. 3", Status.in_progress, 2, "complete gap a3"),
    ("Acts, p. 1, p. 2", Status.complete, 1, "complete gap"),
    ("Acts\rof 1998, p. 1", Status.complete, 1, "complete gap"),
  )

  ask("ann", request)
  pages = [Entry { citation: "?", gap: "the catalog has no volume with this title" }]
  extract = Extract { status, request, received: Clock.now(), cited, pages }
  Office.open("offices/ann").save_extract("debate", extract)
  desk.round()
  expect received("ann") == expected
}
