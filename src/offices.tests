import file_details
import system { Disks, FakeDisk }

with Fs, Disk, Disks, FileInfo, FileControl = FakeDisk.new()

fn ann_with(files: [(Str, [u8])]) -> Office {
  io.make_folders("ann")
  for (path, contents) in files { Fs.files[path] = contents }
  Office.open("ann")
}

fn sample() -> Extract {
  pages = [Entry { citation: "Acts, p. 1", file: "1.png" }, Entry { citation: "?", gap: "torn" }]
  Extract { status: :complete, request: "Acts", received: Moment.epoch(), cited: 2, pages }
}

test "only visible .txt files are requests" {
  ann = ann_with([])
  expect ann.requests().is_empty()
  for name in ["a.txt", "b.draft", ".c.txt", "...txt"] { Fs.files["ann/requests/{name}"] = ['x'] }
  expect ann.requests().map(file => file.name) == ["a"] and ann.read_request("a") == "x"
}

test "a request has to be a small file of text" {
  ann = ann_with([])
  Fs.files["ann/requests/binary.txt"] = [0xff]
  Fs.files["ann/requests/huge.txt"] = List.filled((1 << 20) + 1, u8('a'))
  Fs.files["ann/requests/folder.txt/inner"] = []
  expect ann.read_request(each("binary", "huge", "folder")) is none
}

test "a link doesn't lead into another office" {
  ann = ann_with([("bo/requests/secret.txt", "Acts, p. 1"), ("ann/requests/own.txt", "")])
  file_details.make_symlink("../../bo/requests/secret.txt", "ann/requests/spy.txt")
  file_details.make_symlink("../bo", "ann/extracts")
  expect ann.read_request("spy") is none
  expect ann.save_extract("requests", sample()) fails io.Error { .. }
  ann.clear_extract("requests") catch _ {}
  expect io.list_names("bo/requests") == ["secret.txt"]
}

test "an extract reads back, until it's cleared" {
  ann = ann_with([])
  expect ann.extract_names().is_empty() and ann.read_extract("a") is none
  ann.save_file("a", "1.png", "image")
  ann.save_extract("a", sample())
  expect ann.extract_names() == ["a"] and ann.read_extract("a") == sample()
  ann.clear_extract("a")
  expect ann.extract_names().is_empty()
}

test "a damaged extract counts as none, and can be cleared" {
  ann = ann_with([(each("ann/extracts/a/extract.json", "ann/extracts/a"), "[")])
  expect ann.read_extract("a") is none
  ann.clear_extract("a")
  expect ann.extract_names().is_empty()
}

test "clearing an extract follows no link, and leaves a folder that the office has filled" {
  ann = ann_with([("ann/extracts/a/1.png", ""), ("ann/extracts/a/notes/own", ""), ("bo/own", "")])
  io.make_folders("ann/extracts/a/2.png")
  file_details.make_symlink("../../../bo", "ann/extracts/a/link")
  file_details.make_symlink("../../bo", "ann/extracts/b")
  for name in ["a", "b", "c"] { ann.clear_extract(name) }
  expect ann.extract_names() == ["a"] and io.list_names("ann/extracts/a") == ["notes"]
  expect io.exists("ann/extracts/a/notes/own") and io.exists("bo/own")
}
