fn arabic(first: PageNumber, last: PageNumber) -> Span { Span { numbering: :arabic, first, last } }
fn roman(first: PageNumber, last: PageNumber) -> Span { Span { numbering: :roman, first, last } }

test parse_span {
  "45"      => arabic(45, 45)
  "45-48"   => arabic(45, 48)
  "45 – 48" => arabic(45, 48)
  "iv-XIV"  => roman(4, 14)
  "mcmxcix" => roman(1999, 1999)
}

test "what isn't clearly a span of pages is refused" {
  text = each("", "0", "-3", "3-", "145-48", "ix-12", "iix", "iiii", "1-2-3", "12a", "1000000")
  expect parse_span(text) is none
}

test "every roman numeral reads back" {
  for number in 1..4000 {
    expect parse_span(label(:roman, number)) == roman(number, number)
  }
}

test "a request has citations in order, and may be urgent" {
  text = "\u{feff}# For Tuesday\r\nURGENT\r\n\r\nActs, 1998, pp. 7-9\r\n  Hansard 412 ,P.xii \r\n"
  expect parse_form(text) == Form {
    is_urgent: true,
    citations: [
      Citation { title: "Acts, 1998", pages: arabic(7, 9) },
      Citation { title: "Hansard 412", pages: roman(12, 12) },
    ],
  }

  expect not parse_form("Acts, p. 1").is_urgent
}

test "a refusal names the line that's wrong" {
  line = each("Acts", "Acts, 1998", ", p. 3", "Acts, pp. 3, 5", "Acts, p.")
  expect parse_form("Acts, p. 1\n\n{line}") fails Refusal.bad_line(3)
}

test "a line ends at a line feed, a carriage return or both" {
  end = each("\n", "\r", "\r\n")
  text = "# For Tuesday{end}urgent{end}{end}Acts, p. 1{end}"
  expect parse_form(text) == parse_form("urgent\nActs, p. 1")
  expect parse_form("{text}Acts") fails Refusal.bad_line(5)
}

test "a request cites from 1 to 10,000 pages" {
  expect parse_form("urgent\n") fails Refusal.no_citations
  expect parse_form("Acts, pp. 1-9999\nActs, p. 1") succeeds
  expect parse_form("Acts, pp. 1-9999\nActs, pp. 1-2") fails Refusal.too_many_pages
}

test "a title has at most 500 bytes" {
  expect parse_form("{"a".repeat(500)}, p. 1") succeeds
  expect parse_form("{"a".repeat(501)}, p. 1") fails Refusal.long_title(1)
}

fn needed_in(text: Str) -> NeededBy {
  parse_form("Acts, p. 1\n{text}").needed_by else panic("the text gives a time")
}

test "a request may say when it's needed, anywhere and in any case" {
  (line, shown) = each(
    ("needed by 2027-03-02 14:00", "2027-03-02 14:00:00"),
    ("  NEEDED By 2028-02-29 23:59:30 ", "2028-02-29 23:59:30"),
  )

  at = each(0..4)
  var lines: List<Text> = ["urgent", "Acts, p. 1", "Acts, p. 2"]
  plain = parse_form(lines.join("\n"))
  lines.insert(at, line)
  form = parse_form(lines.join("\n"))
  expect form.needed_by is some(needed)
    and "{needed.shown.date} {needed.shown.time}" == shown
    and needed.line == at + 1
  expect Form { ..form, needed_by: none } == plain
}

test "a time in another form is refused" {
  rest = each(
    "",
    " tomorrow",
    " 2027-03-02",
    " 2027-3-2 14:00",
    " 2027-03-02 9:00",
    " 2027-03-02T14:00",
    " 2027-03-02  14:00",
    " 2027-03-02 14:00:30.5",
    " 2027-03-02 14:00Z",
    " 2027-03-02 02:00 pm",
    " ２027-03-02 14:00",
    "2027-03-02 14:00",
    ": 2027-03-02 14:00",
  )

  expect parse_form("Acts, p. 1\nNeeded by{rest}") fails Refusal.bad_time(2)
}

test "a date or a time that doesn't exist is refused" {
  shown = each(
    "2027-02-29 14:00",
    "2027-13-01 14:00",
    "2027-03-00 14:00",
    "2027-03-02 24:00",
    "2027-03-02 14:60",
    "2027-03-02 23:59:60",
  )

  expect parse_form("needed by {shown}\nActs, p. 1") fails Refusal.no_such_time(1)
}

test "a second time is refused, even if it's the same" {
  line = "needed by 2027-03-02 14:00"
  expect parse_form("{line}\nActs, p. 1\n{line}") fails Refusal.second_time(3)
  expect parse_form(line) fails Refusal.no_citations
}

test "a citation whose title begins with 'needed by' is still a citation" {
  title = each("Needed by the House", "needed by 2027-03-02 14:00")
  expect parse_form("{title}, p. 1")
    == Form { is_urgent: false, citations: [Citation { title, pages: arabic(1, 1) }] }
}

// In 2027 its clocks skip from 02:00 to 03:00 on 28 March, and go back to 02:00 on 31 October.
fn berlin() -> Zone {
  zone.parse_posix("CET-1CEST,M3.5.0,M10.5.0/3") else panic("it's a rule")
}

fn utc(text: Str) -> Moment { time.parse("{text}Z") else panic("it's a time") }

test "a time is local, and is refused once it has come" {
  (shown, moment) = each(
    ("2027-03-02 14:00:30", utc("2027-03-02T13:00:30")),
    ("2027-03-28 03:00", utc("2027-03-28T01:00:00")),
    ("2027-10-31 02:30", utc("2027-10-31T00:30:00")),
    ("9999-12-31 23:59:59", utc("9999-12-31T22:59:59")),
    ("0000-01-01 00:00", utc("0000-01-01T00:00:00") - 1h),
  )

  needed = needed_in("needed by {shown}")
  expect needed.moment(berlin()) == moment
  expect needed.refusal(berlin(), moment - 1ms) is none
  expect needed.refusal(berlin(), moment) == :past_time(2)
}

test "a time that the clocks skip is refused" {
  needed = needed_in("needed by 2027-03-28 {each("02:00", "02:59:59")}")
  expect needed.refusal(berlin(), utc("2027-01-01T00:00:00")) == :skipped_time(2)
}

test "no text makes the reader panic" (text: Text) {
  _ = parse_form(text) catch _ { return }
}

test "nothing after 'needed by' makes the reader panic" (rest: Text) {
  _ = parse_form("needed by{rest}") catch _ { return }
}
