// Translates citations into physical pages.
import json { Json }
import unicode
import ./citations { Citation, Numbering, PageNumber, Span }
import ./pages { Item, Page, Source, VolumeId }

// Printed pages that follow each other in the binding. Either `at` is the position of the first of
// them, or `missing` says why the library's copy doesn't have them.
data Run { pages: Span, at: PageNumber? = none, missing: Text? = none }
  where (at is none) != (missing is none), "needs either at or missing"

data Volume { id: VolumeId, title: Text, runs: List<Run> }
data CatalogFile is Json { volumes: List<Volume> }

pub type Catalog { by_title: Map<Text, Volume> }

pub data BadCatalog { reason: Text }

pub fn Catalog.parse(contents: [u8]) -> Catalog {
  file = json.decode_strict<CatalogFile>(contents) catch e { fail BadCatalog { reason: "{e}" } }
  var by_title = Map<Text, Volume>(), ids = Set<Text>()
  for volume in file.volumes {
    key = unicode.name_key(volume.title)
    if not ids.add(volume.id) or by_title.has(key) {
      fail BadCatalog { reason: "{volume.id} has the id or the title of an earlier volume" }
    }

    check_runs(volume)
    by_title[key] = volume
  }

  Catalog { by_title }
}

// If runs overlapped, an office could be sent a page that it didn't cite.
fn check_runs(volume: Volume) {
  for index, run in volume.runs {
    if volume.runs[..index].first_where(earlier => overlap(earlier, run)) is some(earlier) {
      fail BadCatalog { reason: "in {volume.id}, the runs {earlier.pages} and {run.pages} overlap" }
    }
  }
}

fn overlap(a: Run, b: Run) -> Bool {
  if a.pages.has(b.pages.numbering, b.pages.first) { return true }
  if b.pages.has(a.pages.numbering, a.pages.first) { return true }
  (some(a_at), some(b_at)) = (a.at, b.at) else return false
  a_at < b_at + b.pages.size() and b_at < a_at + a.pages.size()
}

// The catalog says that this number is printed on this page.
spec fn Volume.prints(self, numbering: Numbering, number: Int, page: Page) -> Bool {
  page.volume == @id and any run in @runs {
    run.pages.numbering == numbering
      and run.pages.first <= number <= run.pages.last
      and run.at is some(at)
      and page.position - at == number - run.pages.first
  }
}

pub spec fn Catalog.names(self, citation: Citation, page: Page) -> Bool {
  @by_title.get(unicode.name_key(citation.title)) is some(volume)
    and any number in citation.pages.first..=citation.pages.last {
      volume.prints(citation.pages.numbering, number, page)
    }
}

fn Volume.locate(self, numbering: Numbering, number: PageNumber) -> Source {
  claim if result is :page(page) { @prints(numbering, number, page) }
  claim (result is :gap(:no_such_page)) == not any run in @runs {
    run.pages.numbering == numbering and run.pages.first <= number <= run.pages.last
  }

  run = @runs.first_where(each => each.pages.has(numbering, number)) else return :gap(:no_such_page)
  if run.missing is some(note) { return :gap(:missing(note)) }
  at = run.at else panic("a run that isn't missing has a position")
  :page(Page { volume: @id, position: at + number - run.pages.first })
}

// Returns an item for each cited page, in the order of the citations.
pub fn Catalog.translate(self, cited: [Citation]) -> List<Item> {
  claim result.size == cited.sum(citation => citation.pages.last - citation.pages.first + 1)

  // No page gets in that wasn't cited.
  claim every item in result {
    if item.source is :page(page) {
      any citation in cited { @names(citation, page) }
    }
  }

  var items = List<Item>()
  for Citation { title, pages: span } in cited {
    volume = @by_title.get(unicode.name_key(title))
    for number in span.first..=span.last {
      items.push(Item {
        citation: "{title}, p. {citations.label(span.numbering, number)}",
        source: volume.map(found => found.locate(span.numbering, number))
          else :gap(:unknown_volume),
      })
    }
  }

  items
}
