// Translates citations into physical pages.
import json { Json }
import unicode
import ./citations { Citation, Form, Numbering, PageNumber, Refusal, Span }
import ./pages { Item, Page, Source, VolumeId }

// Printed pages that follow each other in the binding. Either `at` is the position of the first of
// them, or `missing` says why the library's copy doesn't have them.
data Run { pages: Span, at: PageNumber? = none, missing: Text? = none }
  where (at is none) != (missing is none), "needs either at or missing"

data Volume { id: VolumeId, title: Text, runs: List<Run> }
data CatalogFile is Json { volumes: List<Volume> }

pub type Catalog { by_title: Map<Text, Volume> }
  // A volume is filed under its own title, and gives one answer for each page.
  claim every key, volume in @by_title {
    key == unicode.name_key(volume.title) and volume.has_separate_runs()
  }

// No printed number and no position is in two runs.
spec fn Volume.has_separate_runs(self) -> Bool {
  every index, run in @runs {
    every earlier in @runs[..index] { earlier.is_apart_from(run) }
  }
}

spec fn Run.is_apart_from(self, other: Run) -> Bool {
  (a, b) = (@pages, other.pages)
  (a.numbering != b.numbering or a.last < b.first or b.last < a.first)
    and if @at is some(a_at) and other.at is some(b_at) {
      a_at + a.last - a.first < b_at or b_at + b.last - b.first < a_at
    }
}

pub data BadCatalog { reason: Text }

pub fn Catalog.parse(contents: [u8]) -> Catalog {
  file = json.decode_strict<CatalogFile>(contents) catch e { fail BadCatalog { reason: "{e}" } }
  var by_title = Map<Text, Volume>(), ids = Set<Text>()
  for volume in file.volumes {
    key = unicode.name_key(volume.title)
    if not ids.add(volume.id) or by_title.has(key) {
      fail BadCatalog { reason: "{volume.id} has the id or the title of an earlier volume" }
    }

    check_runs(volume)
    by_title[key] = volume
  }

  Catalog { by_title }
}

// If runs overlapped, an office could be sent a page that it didn't cite.
fn check_runs(volume: Volume) {
  claim succeeds == volume.has_separate_runs()

  for index, run in volume.runs {
    if volume.runs[..index].first_where(earlier => overlap(earlier, run)) is some(earlier) {
      fail BadCatalog { reason: "in {volume.id}, the runs {earlier.pages} and {run.pages} overlap" }
    }
  }
}

fn overlap(a: Run, b: Run) -> Bool {
  if a.pages.has(b.pages.numbering, b.pages.first) { return true }
  if b.pages.has(a.pages.numbering, a.pages.first) { return true }
  (some(a_at), some(b_at)) = (a.at, b.at) else return false
  a_at < b_at + b.pages.size() and b_at < a_at + a.pages.size()
}

// The catalog says that this number is printed on this page.
spec fn Volume.prints(self, numbering: Numbering, number: Int, page: Page) -> Bool {
  page.volume == @id and any run in @runs {
    run.pages.numbering == numbering
      and run.pages.first <= number <= run.pages.last
      and run.at is some(at)
      and page.position - at == number - run.pages.first
  }
}

pub spec fn Catalog.names(self, citation: Citation, page: Page) -> Bool {
  @by_title.get(unicode.name_key(citation.title)) is some(volume)
    and any number in citation.pages.first..=citation.pages.last {
      volume.prints(citation.pages.numbering, number, page)
    }
}

spec fn Run.covers(self, numbering: Numbering, number: Int) -> Bool {
  @pages.numbering == numbering and @pages.first <= number <= @pages.last
}

// The source is the page with this number, or the catalog's own reason why there's none.
spec fn Volume.gives(self, numbering: Numbering, number: Int, source: Source) -> Bool {
  match source {
    :page(page) => @prints(numbering, number, page)
    :gap(:missing(note)) => any run in @runs {
      run.covers(numbering, number) and run.missing == note
    }
    :gap(:no_such_page) => not any run in @runs { run.covers(numbering, number) }
    :gap(_) => false
  }
}

// The item is labeled as this page of the citation, and has what the catalog gives for that page.
spec fn Catalog.answers(self, citation: Citation, number: PageNumber, item: Item) -> Bool {
  item.citation == citation.of_page(number)
    and match @by_title.get(unicode.name_key(citation.title)) {
      some(volume) => volume.gives(citation.pages.numbering, number, item.source)
      none => item.source is :gap(:unknown_volume)
    }
}

spec fn page_count(cited: [Citation]) -> Int {
  cited.sum(citation => citation.pages.last - citation.pages.first + 1)
}

// A page that the library has is never a gap, and is never taken for another page.
pub proof fn only_the_printed_page_answers(
  catalog: Catalog,
  citation: Citation,
  number: PageNumber,
  item: Item,
  page: Page,
) {
  require catalog.answers(citation, number, item)
  require catalog.by_title.get(unicode.name_key(citation.title)) is some(volume)
    and volume.prints(citation.pages.numbering, number, page)

  claim item.source == :page(page)
}

fn Volume.locate(self, numbering: Numbering, number: PageNumber) -> Source {
  claim @gives(numbering, number, result)
  claim (result is :gap(:no_such_page)) == not any run in @runs { run.covers(numbering, number) }

  run = @runs.first_where(each => each.pages.has(numbering, number)) else return :gap(:no_such_page)
  if run.missing is some(note) { return :gap(:missing(note)) }
  at = run.at else panic("a run that isn't missing has a position")
  :page(Page { volume: @id, position: at + number - run.pages.first })
}

// Says why a new request can't be accepted. Any other title that the catalog lacks is just a gap.
pub fn Catalog.refusal(self, form: Form) -> Refusal? {
  unknown = try form.doubtful.first_where(each => not @by_title.has(unicode.name_key(each.title)))
  :several_citations(unknown.line)
}

// Returns an item for each cited page, in the order of the citations.
pub fn Catalog.translate(self, cited: [Citation]) -> List<Item> {
  claim result.size == page_count(cited)

  // Each cited page has its own item, in its turn.
  claim every index, citation in cited {
    every number in citation.pages.first..=citation.pages.last {
      @answers(citation, number, result[page_count(cited[..index]) + number - citation.pages.first])
    }
  }

  // No page gets in that wasn't cited.
  claim every item in result {
    if item.source is :page(page) {
      any citation in cited { @names(citation, page) }
    }
  }

  var items = List<Item>()
  for citation in cited {
    span = citation.pages
    volume = @by_title.get(unicode.name_key(citation.title))
    for number in span.first..=span.last {
      items.push(Item {
        citation: citation.of_page(number),
        source: volume.map(found => found.locate(span.numbering, number))
          else :gap(:unknown_volume),
      })
    }
  }

  items
}
