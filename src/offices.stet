// One office's folder. The office writes requests/NAME.txt, and the worker answers in
// extracts/NAME/, with a file for each page and a list of them in extract.json.
//
// The office may have planted links anywhere in there, so every call goes through an io.Folder,
// which follows none.
import file_details
import io
import json { Json }
import system { FileTime }
import tasks

const max_request_bytes = 1 << 20
const max_extract_bytes = 64 << 20

pub type Status = in_progress | complete | canceled | refused

// A cited page has either the name of its file or the reason for its gap.
pub data Entry { citation: Text, file: Text? = none, gap: Text? = none }

// This is both what the office reads and the worker's record of how far it has got, so the two
// can't disagree after a crash. It must hold nothing that comes from another request, not even a
// serial number.
pub data Extract {
  status: Status,
  problem: Text? = none,  // Why the request was refused.
  request: Text,          // The text that this extract answers.
  received: Moment,
  cited: Int = 0,  // How many entries `pages` will have in the end.
  pages: List<Entry> = [],
}

Extract is Json { is_saved = true }

// A copy can put back the time in a file's Stat, but not the time of its last change.
pub data Version { stat: io.Stat, changed: FileTime }

pub data RequestFile { name: Text, version: Version }

pub type Office { folder: io.Folder }

pub fn Office.open(path: Path) -> Office { Office { folder: io.Folder.open_to_edit(path) } }

// Other names are left alone, so that an office can write a draft and then rename it.
pub fn Office.requests(self) -> List<RequestFile> {
  entries = @folder.list("requests") catch io.Error { reason: :missing, .. } { return [] }
  entries.filter_map(entry => {
    if entry.name.starts_with(".") { return none }
    name = try entry.name.strip_suffix(".txt")
    details = try file_details.metadata_in(@folder, "requests/{entry.name}")
    RequestFile { name, version: Version { stat: entry.stat, changed: details.changed } }
  })
}

// Returns none if it isn't a plain file of UTF-8 text, or is too large.
pub fn Office.read_request(self, name: Str) -> Text? {
  @folder.read_text("requests/{name}.txt", max_request_bytes) catch e {
    if is_wrong_sort_of_file(e) { none } else { fail e }
  }
}

fn is_wrong_sort_of_file(failure: io.Error) -> Bool {
  failure.reason is :too_large | :not_utf8 | :link | :is_folder | :not_folder | :not_file
}

pub fn Office.extract_names(self) -> List<Text> {
  @folder.list_names("extracts") catch io.Error { reason: :missing, .. } { [] }
}

// Returns none if it's missing or damaged. Nothing is lost by that, since it can be made again.
pub fn Office.read_extract(self, name: Str) -> Extract? {
  saved = @folder.read("extracts/{name}/extract.json", max_extract_bytes) catch e {
    if e.reason is :missing or is_wrong_sort_of_file(e) { return none }
    fail e
  }

  json.decode_saved<Extract>(saved) catch _ { none }
}

// The list goes first, so that a crash can't leave one whose pages are gone.
pub fn Office.clear_extract(self, name: Str) {
  path = "extracts/{name}"
  if @read_extract(name) is not none { @folder.remove("{path}/extract.json") }
  stat = @folder.stat(path) else return
  if stat.kind is :folder {
    for entry in @folder.list(path) {
      @remove_shallow("{path}/{entry.name}", entry.stat)
      _ = tasks.yield_now()
    }

    @folder.sync(path)
  }

  @remove_shallow(path, stat)
}

// A folder that has anything in it is left, since only the office can have filled it.
fn Office.remove_shallow(self, path: Str, stat: io.Stat) {
  if stat.kind is :folder {
    _ = @folder.remove_folder_if_empty(path, durable: false)
  } else {
    @folder.remove(path, durable: false)
  }
}

pub fn Office.save_extract(self, name: Str, extract: Extract) {
  @save_file(name, "extract.json", json.pretty(json.encode(extract)) + "\n")
}

// A page is always written as a new file. A link to the stored scan would show, by its time and its
// count of links, that others have had it.
pub fn Office.save_file(self, name: Str, file: Str, contents: [u8]) {
  @folder.make_folders("extracts/{name}")
  @folder.save("extracts/{name}/{file}", contents)
}
