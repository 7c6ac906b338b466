// What an office gets for the requests that it writes, edits and cancels.
import io
import server/scenarios { main_host, start_command, wait, wait_for, write_file }
import ../main { with_library }
import ./fake_library { Equipment, Library }
import ./steps {
  ask, cancel, command, extract_of, finish, gaps_of, pages_in_folder, received, scans, start_worker,
  wait_for_scans,
}

with Library = Equipment {}

// The fakes name a scan for its position less 10, so p. iv is a6 here, and p. 4 is a12.
const plates_and_a_torn_leaf = """
  \{"volumes": [\{"id": "a", "title": "A", "runs": [
    \{"pages": "i-iv", "at": 13},
    \{"pages": "1-2", "at": 17},
    \{"pages": "3", "missing": "torn out"},
    \{"pages": "4-5", "at": 22}
  ]}]}
  """

test "overlapping requests share their scans, and each gets its own pages" with scenarios {
  with_library(() => {
    ask("ann", "Acts, pp. 2-4\nBills, p. 1")
    ask("bo", "Bills, pp. 1-2\nActs, pp. 4-5\nActs, p. 3")
    finish(start_worker(scanners: 2))
    expect received("ann") == "complete a2 a3 a4 b1" and received("bo") == "complete b1 b2 a4 a5 a3"
    expect Library.scans().sorted().join(" ") == "a2 a3 a4 a5 b1 b2"
    expect Library.trips().sorted() == ["fetch a", "fetch b", "return a", "return b"]
  })
}

test "scanners and trips run at the same time" with scenarios {
  with_library(() => {
    ask("ann", "Acts, pp. 1-3\nBills, pp. 1-3\nCodes, pp. 1-3")
    process = start_worker(scanners: 3)
    wait(fake_library.trip_time + fake_library.scan_time * 3 + 6s)
    expect extract_of("ann").status is :complete
    finish(process)
  })
}

test "files are numbered by their places in the request, and an edit reuses stored pages"
    with scenarios {
  with_library(() => {
    write_file("lib/catalog.json", plates_and_a_torn_leaf)
    as_tif = "{command} --scanners 1 --keep 0s --until-idle --extension tif"
    ask("ann", "a, PP. 2–4\nA, p. IV\nA, p. 6\nA, p. 2\n")
    finish(start_command(as_tif))
    expect scans() == "a6 a8 a12" and received("ann") == "complete a8 gap a12 a6 gap a8"
    expect pages_in_folder("ann") == ["00001.tif", "00003.tif", "00004.tif", "00006.tif"]
    expect gaps_of("ann")
      == ["the library's copy lacks this page: torn out", "the volume has no page with this number"]

    ask("ann", "A, p. 4\nA, p. 5\n")
    finish(start_command(as_tif))
    expect scans() == "a6 a8 a12 a13" and received("ann") == "complete a12 a13"
    expect pages_in_folder("ann") == ["00001.tif", "00002.tif"]
  })
}

test "a cancellation leaves the pages that another office needs" with scenarios {
  with_library(() => {
    ask("ann", "Acts, pp. 1-9\nBills, p. 1")
    ask("bo", "Acts, p. 3\nActs, p. 7")
    process = start_worker()
    wait_for_scans(2)
    cancel("ann")
    finish(process)
    expect scans() == "a1 a2 a3 a7"
    expect received("ann") == "canceled a1 a2" and received("bo") == "complete a3 a7"
  })
}

test "a page that's under way at a cancellation goes only to the office that still wants it"
    with scenarios {
  with_library(() => {
    ask("ann", "Acts, pp. 1-5")
    ask("bo", "Acts, p. 4\nActs, p. 1")
    process = start_worker()
    wait_for(1m, () => not Library.under_way().is_empty())
    cancel("ann")
    finish(process)
    expect scans() == "a1 a4"
    expect received("ann") == "canceled" and received("bo") == "complete a4 a1"
  })
}

test "a line with several citations is refused, and a bare carriage return ends a line"
    with scenarios {
  with_library(() => {
    ask("ann", "Acts, p. 1\rActs, p. 2\r")
    ask("bo", "Acts, pp. 1-3; Bills, p. 4")
    ask("cy", "Acts, p. 5\r\n\rActs, p. 1, p. 2")
    finish(start_worker())
    expect received("ann") == "complete a1 a2" and scans() == "a1 a2"
    for (office, line) in [("bo", 1), ("cy", 3)] {
      expect received(office) == "refused"
      expect extract_of(office).problem
        == "line {line} seems to have several citations, so put one citation on each line"
    }
  })
}

test "nothing is scanned for a request with a bad line, too many pages or none" with scenarios {
  with_library(() => {
    ask("ann", "Acts, p. 1")
    ask("bo", "Acts, p. 2\nActs, pp. 145-48")
    ask("cy", "Acts, pp. 1-10000\nActs, p. 3")
    ask("di", "urgent")
    finish(start_worker())
    expect scans() == "a1" and received("ann") == "complete a1"
    offices = ["bo", "cy", "di"]
    expect offices.all(office => received(office) == "refused")
    expect offices.filter_map(office => extract_of(office).problem) == [
      "line 2 isn't a citation such as 'Hansard 412, pp. 45-48'",
      "the request cites more than 10,000 pages",
      "the request cites no pages",
    ]
  })
}

test "drafts are skipped, and so is a comment that the catalog has as a title" with scenarios {
  with_library(() => {
    write_file("lib/catalog.json", fake_library.catalog_text.replace("Bills", "#MeToo Inquiry"))
    ask("ann", "#MeToo Inquiry, p. 1\n\nActs, p. 1\n")
    write_file("lib/offices/ann/requests/draft.tmp", "Acts, p. 2")
    write_file("lib/offices/ann/requests/.old.txt", "Acts, p. 3")
    finish(start_worker())
    expect scans() == "a1" and received("ann") == "complete a1"
    expect main_host().run_function(() => io.list_names("lib/offices/ann/extracts")) == ["debate"]
  })
}

test "a page from an earlier run needs neither a scan nor its volume" with scenarios {
  with_library(() => {
    ask("ann", "Acts, p. 1")
    finish(start_worker())
    ask("bo", "Acts, p. 1")
    finish(start_worker())
    expect received("bo") == "complete a1" and scans() == "a1" and Library.trips().size == 2
  })
}

test "a complete extract is left as it is" with scenarios {
  with_library(() => {
    Library.answer("a1", [4])
    ask("ann", "Acts, pp. 1-2")
    finish(start_worker())
    before = extract_of("ann")
    finish(start_worker())
    expect extract_of("ann") == before and scans() == "a1 a2"
  })
}
