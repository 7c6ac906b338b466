// Reads the text of a request: one citation on each line, such as "Hansard 412, pp. 45-48".
import time { Date, TimeOfDay }
import unicode
import zone { LocalTime, Zone }

// Offices aren't trusted, so one request can't ask for an endless amount of work.
pub const max_request_pages = 10_000

// An extract repeats a title for each of its pages.
const max_title_bytes = 500

pub type Numbering = roman | arabic
pub type PageNumber = Int where 1 <= it <= 999_999

// Pages as they're printed in a volume, such as "xii" or "45-48". Both ends are included.
pub data Span { numbering: Numbering, first: PageNumber, last: PageNumber } where first <= last

pub data Citation { title: Text, pages: Span }

pub data Form {
  is_urgent: Bool,
  needed_by: NeededBy? = none,
  citations: List<Citation>,
  doubtful: List<DoubtfulTitle> = [],
}

// A title that cites pages itself. Its line has several citations, unless a volume has that title.
pub data DoubtfulTitle { title: Text, line: Int }

// The time that a request gives, as the clocks show it, and the line that gives it.
pub data NeededBy { shown: LocalTime, line: Int }

// Why a request can't be accepted.
pub type Refusal =
  | not_text
  | bad_line(number: Int)
  | long_title(line: Int)
  | several_citations(line: Int)
  | no_citations
  | too_many_pages
  | bad_time(line: Int)
  | no_such_time(line: Int)
  | skipped_time(line: Int)
  | second_time(line: Int)
  | past_time(line: Int)

pub fn Refusal.explanation(self) -> Text {
  match self {
    :not_text => "a request has to be a plain file of UTF-8 text, up to 1 MiB"
    :bad_line(number) => "line {number} isn't a citation such as 'Hansard 412, pp. 45-48'"
    :long_title(line) => "the title on line {line} has more than {max_title_bytes} bytes"
    :several_citations(line) =>
      "line {line} seems to have several citations, so put one citation on each line"
    :no_citations => "the request cites no pages"
    :too_many_pages => "the request cites more than {max_request_pages.with_commas()} pages"
    :bad_time(line) => "line {line} isn't in the form 'needed by 2027-03-02 14:00'"
    :no_such_time(line) => "line {line} gives a date or a time that doesn't exist"
    :skipped_time(line) => "line {line} gives a time that doesn't exist, since the clocks skip it"
    :second_time(line) => "line {line} gives a second time, and a request may have only one"
    :past_time(line) => "line {line} gives a time that has already come"
  }
}

pub fn Span.size(self) -> Int { @last - @first + 1 }

pub fn Span.has(self, numbering: Numbering, number: Int) -> Bool {
  @numbering == numbering and @first <= number <= @last
}

pub Span is Shown {
  fn text(self) -> Text {
    from = label(@numbering, @first)
    if @first == @last { from } else { "{from}-{label(@numbering, @last)}" }
  }
}

pub Span is FromText {
  misfit = "must be pages such as 45-48 or i-xii"
  fn read(text: Str) -> Span? { parse_span(text) }
}

// Cites one of its pages, as in "Hansard 412, p. 46".
pub fn Citation.of_page(self, number: PageNumber) -> Text {
  "{@title}, p. {label(@pages.numbering, number)}"
}

// Returns a page's number as it's printed.
pub fn label(numbering: Numbering, number: PageNumber) -> Text {
  match numbering {
    :roman => to_roman(number)
    :arabic => "{number}"
  }
}

const roman_symbols: List<(Text, Int)> = [
  ("m", 1000),
  ("cm", 900),
  ("d", 500),
  ("cd", 400),
  ("c", 100),
  ("xc", 90),
  ("l", 50),
  ("xl", 40),
  ("x", 10),
  ("ix", 9),
  ("v", 5),
  ("iv", 4),
  ("i", 1),
]

fn to_roman(number: PageNumber) -> Text {
  var numeral = "", left: Int = number
  for (symbol, value) in roman_symbols {
    while left >= value {
      numeral.add(symbol)
      left -= value
    }
  }

  numeral
}

fn from_roman(numeral: Str) -> PageNumber? {
  var at = 0, total = 0
  for (symbol, value) in roman_symbols {
    while numeral.bytes[at..].starts_with(symbol) {
      at += symbol.size
      total += value
    }
  }

  // Only the standard spelling counts, so that a slip such as "iix" isn't taken for another page.
  number = try PageNumber.of(total)
  if number < 4000 and to_roman(number) == numeral { number } else { none }
}

fn parse_label(text: Str) -> (Numbering, PageNumber)? {
  if text.parse_digits(10) is some(number) { return (:arabic, try PageNumber.of(number)) }
  (:roman, try from_roman(text.lower_ascii()))
}

// A range that runs backward is refused, and that includes an abbreviated one such as "145-48".
pub fn parse_span(text: Str) -> Span? {
  plain = text.replace("–", "-")
  (from, to) = plain.cut('-')
  (numbering, first) = try parse_label(unicode.trim(from))
  (last_numbering, last) = try parse_label(unicode.trim(to else from))
  if numbering == last_numbering and first <= last { Span { numbering, first, last } } else { none }
}

// The title ends at the last comma, since it may have commas of its own.
fn parse_citation(line: Str) -> Citation? {
  (before, some(after)) = line.cut_last(',') else return none
  title = unicode.trim(before)
  if title.is_empty() { return none }
  Citation { title, pages: try parse_span(try after_page_mark(after)) }
}

// Returns what follows "p." or "pp.", if the text begins with one of those.
fn after_page_mark(text: Str) -> Text? {
  lower = unicode.trim(text).lower_ascii()
  copy try (lower.strip_prefix("pp.") else lower.strip_prefix("p."))
}

fn cites_pages(title: Str) -> Bool {
  (_, some(rest)) = title.cut(',') else return false
  rest.split(',').any(part => after_page_mark(part) is not none)
}

// `rest` is what follows the words "needed by".
fn parse_needed_by(rest: Str, line: Int) -> NeededBy {
  shape = rest.bytes.map(byte => if byte.is_digit() { u8('0') } else { byte }).utf8_lossy()
  if shape is not " 0000-00-00 00:00" | " 0000-00-00 00:00:00" { fail Refusal.bad_time(line) }
  date = Date.parse(rest.bytes[1..11]) else fail Refusal.no_such_time(line)
  time_of_day = TimeOfDay.parse(rest.bytes[12..]) else fail Refusal.no_such_time(line)
  NeededBy { shown: LocalTime { date, time: time_of_day }, line }
}

// Says why a request that's first seen at `now` can't have this time.
pub fn NeededBy.refusal(self, local: Zone, now: Moment) -> Refusal? {
  if local.to_moment(@shown) is :skipped(_, _) { return :skipped_time(@line) }
  if @moment(local) <= now { :past_time(@line) } else { none }
}

pub fn NeededBy.moment(self, local: Zone) -> Moment {
  match local.to_moment(@shown) {
    :unique(first) | :ambiguous(first, _) => first
    // A request that was accepted has such a time only if the machine's zone has changed since.
    :skipped(_, later) => later
  }
}

pub fn parse_form(text: Str) -> Form {
  var form = Form { is_urgent: false, citations: [] }, page_count = 0
  plain = text.trim_prefix("\u{feff}").replace("\r\n", "\n").replace("\r", "\n")
  for index, written in plain.lines() {
    line = unicode.trim(written)
    if line.is_empty() or line.starts_with("#") { continue }
    if line.equals_no_case_ascii("urgent") {
      form.is_urgent = true
      continue
    }

    // A title may begin with "needed by" too, so a line is a time only if it isn't a citation.
    citation = parse_citation(line) else {
      lower = line.lower_ascii()
      rest = lower.strip_prefix("needed by") else fail Refusal.bad_line(index + 1)
      needed_by = parse_needed_by(rest, index + 1)
      if form.needed_by is not none { fail Refusal.second_time(index + 1) }
      form.needed_by = needed_by
      continue
    }

    if citation.title.size > max_title_bytes { fail Refusal.long_title(index + 1) }
    page_count += citation.pages.size()
    if page_count > max_request_pages { fail Refusal.too_many_pages }
    if cites_pages(citation.title) {
      form.doubtful.push(DoubtfulTitle { title: citation.title, line: index + 1 })
    }

    form.citations.push(citation)
  }

  if form.citations.is_empty() { fail Refusal.no_citations }
  form
}
