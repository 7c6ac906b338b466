fn arabic(first: PageNumber, last: PageNumber) -> Span { Span { numbering: :arabic, first, last } }
fn roman(first: PageNumber, last: PageNumber) -> Span { Span { numbering: :roman, first, last } }

test parse_span {
  "45"      => arabic(45, 45)
  "45-48"   => arabic(45, 48)
  "45 – 48" => arabic(45, 48)
  "iv-XIV"  => roman(4, 14)
  "mcmxcix" => roman(1999, 1999)
}

test "what isn't clearly a span of pages is refused" {
  text = each("", "0", "-3", "3-", "145-48", "ix-12", "iix", "iiii", "1-2-3", "12a", "1000000")
  expect parse_span(text) is none
}

test "every roman numeral reads back" {
  for number in 1..4000 {
    expect parse_span(label(:roman, number)) == roman(number, number)
  }
}

test "a request has citations in order, and may be urgent" {
  text = "\u{feff}# For Tuesday\r\nURGENT\r\n\r\nActs, 1998, pp. 7-9\r\n  Hansard 412 ,P.xii \r\n"
  expect parse_form(text) == Form {
    is_urgent: true,
    citations: [
      Citation { title: "Acts, 1998", pages: arabic(7, 9) },
      Citation { title: "Hansard 412", pages: roman(12, 12) },
    ],
  }

  expect not parse_form("Acts, p. 1").is_urgent
}

test "a refusal names the line that's wrong" {
  line = each("Acts", "Acts, 1998", ", p. 3", "Acts, pp. 3, 5", "Acts, p.")
  expect parse_form("Acts, p. 1\n\n{line}") fails Refusal.bad_line(3)
}

test "a request cites from 1 to 10,000 pages" {
  expect parse_form("urgent\n") fails Refusal.no_citations
  expect parse_form("Acts, pp. 1-9999\nActs, p. 1") succeeds
  expect parse_form("Acts, pp. 1-9999\nActs, pp. 1-2") fails Refusal.too_many_pages
}

test "a title has at most 500 bytes" {
  expect parse_form("{"a".repeat(500)}, p. 1") succeeds
  expect parse_form("{"a".repeat(501)}, p. 1") fails Refusal.long_title(1)
}

test "no text makes the reader panic" (text: Text) {
  _ = parse_form(text) catch _ { return }
}
