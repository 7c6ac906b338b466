// Physical pages, and the reasons why a cited page may not be delivered.

// A volume's id names a folder and is passed to other programs, so it's kept plain.
pub type VolumeId = Text where is_volume_id(it), "must be a-z, 0-9 and -, and can't begin with -"

const id_characters = ascii_set("abcdefghijklmnopqrstuvwxyz0123456789-")

pub fn is_volume_id(text: Str) -> Bool {
  not text.is_empty() and not text.starts_with("-") and text.skip(0, id_characters) == text.size
}

// `position` counts every page in the binding from 1, whatever number is printed on it.
pub data Page { volume: Text, position: Int }

pub type Gap =
  | unknown_volume
  | no_such_page
  | missing(note: Text)
  | unavailable
  | blurred
  | unscannable
  | kept_failing
  | late

// Offices read this, so it's only ever about the volume or the page.
pub fn Gap.explanation(self) -> Text {
  match self {
    :unknown_volume => "the catalog has no volume with this title"
    :no_such_page => "the volume has no page with this number"
    :missing(note) => "the library's copy lacks this page: {note}"
    :unavailable => "the stacks couldn't supply the volume"
    :blurred => "the page came out blurred every time that it was tried"
    :unscannable => "the page can't be scanned in its present condition"
    :kept_failing => "the scanners kept failing on this page"
    :late => "the page wasn't scanned by the time that it was needed"
  }
}

pub type Source = page(Page) | gap(Gap)

// One cited page. `citation` is in the office's own words, as in "Hansard 412, p. 45".
pub data Item { citation: Text, source: Source }

// How a scan came out. `failed` is a jam or the like, and doesn't say whether the scanner or the
// page is at fault.
pub type PageEnd = sharp | blurred | unscannable | failed
