// The worker's private folder. scans/VOLUME/POSITION is a page that was scanned well, and
// out/VOLUME marks a volume that may be out of the stacks.
import file_details
import io
import ./pages { Page }

pub type Store { folder: Path }

pub fn Store.open(folder: Path) -> Store {
  // The names in here say what has been asked for. A folder that staff made, or restored from a
  // backup, may be open to the offices.
  if io.exists(folder) {
    file_details.set_metadata(io.Folder.open_to_edit(folder), mode: 0o700)
  }

  io.make_private_folders(folder)
  io.make_folders("{folder}/scans")
  io.make_folders("{folder}/out")
  Store { folder }
}

pub fn Store.save_scan(self, page: Page, image: [u8]) {
  io.make_folders("{@folder}/scans/{page.volume}")
  io.save("{@folder}/scans/{page.volume}/{page.position}", image)
}

pub fn Store.read_scan(self, page: Page) -> List<u8> {
  io.read("{@folder}/scans/{page.volume}/{page.position}")
}

pub fn Store.scanned(self) -> Set<Page> {
  var found = Set<Page>()
  for volume in volumes_in("{@folder}/scans") {
    for name in io.list_names("{@folder}/scans/{volume}") {
      if name.to_int() is some(position) { _ = found.add(Page { volume, position }) }
    }
  }

  found
}

pub fn Store.mark_out(self, volume: Str) { io.save("{@folder}/out/{volume}", []) }
pub fn Store.mark_back(self, volume: Str) { io.remove("{@folder}/out/{volume}") }
pub fn Store.left_out(self) -> List<Text> { volumes_in("{@folder}/out") }

// A save that was interrupted leaves a file with another kind of name.
fn volumes_in(folder: Path) -> List<Text> {
  io.list_names(folder).filter(name => pages.is_volume_id(name))
}
