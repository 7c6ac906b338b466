// Two covers come before p. i, four plates follow p. 20, and a leaf has been torn out.
const sample = """
  \{"volumes": [\{"id": "h412", "title": "Hansard 412", "runs": [
    \{"pages": "i-iv", "at": 3},
    \{"pages": "1-20", "at": 7},
    \{"pages": "21-24", "at": 31},
    \{"pages": "25-26", "missing": "torn out"},
    \{"pages": "27-30", "at": 35}
  ]}]}
  """

fn translated(request: Str) -> List<Item> {
  Catalog.parse(sample).translate(citations.parse_form(request).citations)
}

fn sources(request: Str) -> List<Source> { translated(request).map(item => item.source) }
fn at(position: Int) -> Source { :page(Page { volume: "h412", position }) }

test "printed numbers become positions in the binding" {
  expect sources("Hansard 412, pp. iii-iv\nHansard 412, p. 3") == [at(5), at(6), at(9)]
  expect sources("Hansard 412, pp. 20-21") == [at(26), at(31)]
}

test "pages that can't be had are gaps, in their places" {
  torn: Source = :gap(:missing("torn out"))
  expect sources("Hansard 412, pp. 24-27") == [at(34), torn, torn, at(35)]
  expect sources("Hansard 412, pp. 30-31") == [at(38), :gap(:no_such_page)]
  expect sources("Hansard 412, p. v") == [:gap(:no_such_page)]
  expect sources("Hansard 41, p. 1\nHansard 412, p. 1") == [:gap(:unknown_volume), at(7)]
}

test "a title that cites pages is refused only if the catalog lacks it" {
  volumes =
    `{"volumes": [{"id": "a", "title": "Debates, pp. 1-500", "runs": [{"pages": "1-9", "at": 1}]}]}`
  (line, is_refused) = each(
    ("DEBATES, PP. 1-500, p. 2", false),
    ("Debates, pp. 1-50, p. 2", true),
    ("Smith, P. J., Memoirs, p. 2", true),
    ("Acts, 1998,pp., p. 2", true),
    ("Nowhere, p. 1", false),
    ("Acts, part 2, p. 1", false),
    ("P. Smith, App. 3, p. 1", false),
    ("Acts p. 1; Bills, p. 4", false),
  )

  form = citations.parse_form("# For Tuesday\nDebates, pp. 1-500, pp. 2-3\n{line}")
  expect Catalog.parse(volumes).refusal(form)
    == if is_refused { Refusal.several_citations(3) } else { none }
}

test "a title matches in any case, and is repeated as the office wrote it" {
  expect translated("HANSARD 412, p. II")
    == [Item { citation: "HANSARD 412, p. ii", source: at(4) }]
}

test "each page of a range is labeled with its own number" {
  expect translated("Hansard 412, pp. iii-iv\nHansard 412, pp. 20-21") == [
    Item { citation: "Hansard 412, p. iii", source: at(5) },
    Item { citation: "Hansard 412, p. iv", source: at(6) },
    Item { citation: "Hansard 412, p. 20", source: at(26) },
    Item { citation: "Hansard 412, p. 21", source: at(31) },
  ]
}

fn with_runs(runs: Str) -> Text {
  `{"volumes": [{"id": "a", "title": "A", "runs": [` + runs + "]}]}"
}

test "a catalog whose runs are unclear is refused" {
  runs = each(
    `{"pages": "1-5", "at": 1}, {"pages": "5-9", "at": 20}`,
    `{"pages": "3", "missing": "lost"}, {"pages": "1-9", "at": 1}`,
    `{"pages": "i-v", "at": 1}, {"pages": "1-9", "at": 5}`,
    `{"pages": "1-5"}`,
    `{"pages": "1-5", "at": 1, "missing": "lost"}`,
    `{"pages": "5-1", "at": 1}`,
    `{"pages": "1-5", "at": 0}`,
  )
  expect Catalog.parse(with_runs(runs)) fails BadCatalog { .. }
}

test "a catalog needs distinct titles, and distinct, plain ids" {
  first = `{"id": "a", "title": "Acts", "runs": []}`
  (id, title) =
    each(("a", "Bills"), ("b", "ACTS"), ("../b", "Bills"), ("-b", "Bills"), ("", "Bills"))
  second = json.object().put("id", id).put("title", title).put("runs", List<Int>()).finish()
  expect Catalog.parse("\{\"volumes\": [{first}, {second}]}") fails BadCatalog { .. }
}
