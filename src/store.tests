import file_details
import system { FakeDisk }
import ./helpers { page }

with Fs, Disk, FileInfo, FileControl = FakeDisk.new()

test "scans and marks outlast a power cut" {
  before = Store.open("work")
  before.save_scan(page("a7"), "seven")
  for volume in ["a", "b"] { before.mark_out(volume) }
  before.mark_back("a")
  Disk.restart(each(0..5))

  after = Store.open("work")
  expect after.scanned() == Set.of([page("a7")]) and after.read_scan(page("a7")) == "seven".bytes
  expect after.left_out() == ["b"]
}

test "a save that's cut off never counts as a scan" {
  work = Store.open("work")
  Disk.power_loss_after = each(0..10)
  work.save_scan(page("a7"), "seven") catch _ {}
  Disk.restart(each(0..5))
  for found in work.scanned() {
    expect found == page("a7") and work.read_scan(found) == "seven".bytes
  }
}

test "nobody else may look in the folder, even if it was there already" {
  if each(false, true) { file_details.make_folder("work", 0o755) }
  _ = Store.open("work")
  expect file_details.metadata("work", follow: true)?.mode == 0o700
}
