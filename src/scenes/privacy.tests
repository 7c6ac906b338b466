// An extract mustn't say who else has asked.
import io
import json
import server/scenarios { main_host, read_file, wait }
import ../helpers { needed_in }
import ../main { with_library }
import ./fake_library { Equipment, Library }
import ./steps { ask, cancel, extract_of, finish, received, start_worker }

with Library = Equipment {}

// Every file in an office's folder, with its contents. The time of receipt is the office's own
// doing.
fn everything_of(office: Str) -> List<(Text, Text)> {
  folder = "lib/offices/{office}"
  entries = main_host().run_function(() => {
    io.Folder.open_to_read("lib/offices/{office}").walk(enter: _ => true)
  })

  time = json.encode(extract_of(office).received)
  entries.filter(entry => entry.stat.kind is :file).map(entry => {
    (entry.name, (read_file("{folder}/{entry.name}") else panic("it's listed")).replace(time, ""))
  })
}

fn start_afresh() {
  main_host().run_function(() => {
    io.remove_tree("lib/work")
    for office in ["ann", "bo"] { io.remove_tree("lib/offices/{office}") }
  })
}

type OtherOffice = before | alongside | urgently | cancels | runs_out_of_time

// What goes wrong with a call that both offices need, and what Ann then gets.
table Trouble | call: Str | code: u8 | times: Size | received: Str {
  nothing     | "a3"      | 0        | 0           | "complete a2 a3 a4 gap"
  blurs_twice | "a3"      | 3        | 2           | "complete a2 a3 a4 gap"
  blurs       | "a3"      | 3        | 99          | "complete a2 gap a4 gap"
  fragile     | "a3"      | 4        | 99          | "complete a2 gap a4 gap"
  jam         | "a3"      | 1        | 1           | "complete a2 a3 a4 gap"
  failed_trip | "fetch a" | 1        | 1           | "complete a2 a3 a4 gap"
  lost_volume | "fetch a" | 3        | 99          | "complete gap gap gap gap"
}

fn Trouble.begin(self) { Library.answer(@call, List.filled(@times, @code)) }

test "an extract is the same whoever else asks, if the same things go wrong" with scenarios {
  with_library(() => {
    trouble = each(Trouble.all)
    trouble.begin()
    ask("ann", "Acts, pp. 2-4\nActs, p. 99")
    finish(start_worker())
    expect received("ann") == trouble.received
    alone = everything_of("ann")
    start_afresh()

    trouble.begin()
    other = each(OtherOffice.all)
    ask("bo", match other {
      :urgently => "urgent\nActs, pp. 3-6"
      :runs_out_of_time => "{needed_in(45s)}\nActs, pp. 3-6"
      else => "ACTS, pp. 3-6"
    })

    if other is :before { finish(start_worker()) }
    ask("ann", "Acts, pp. 2-4\nActs, p. 99")
    process = start_worker()
    if other is :cancels {
      wait(fake_library.trip_time + fake_library.scan_time + 3s)
      cancel("bo")
    }

    finish(process)

    // Beside the pages, there are only the request and the list.
    expect everything_of("ann") == alone and alone.size == trouble.received.count(" a") + 2
  })
}

// This is the first of the limits in README.md.
test "a stored page that can't be had now shows that it was scanned, but not for whom"
    with scenarios {
  with_library(() => {
    trouble = each(Trouble.blurs, :fragile, :lost_volume)
    histories: List<(Text, Text)> = [
      ("ann", "Acts, pp. 3-4"),
      ("bo", "urgent\nBills, p. 1\nACTS, p. 4\nActs, p. 3\nActs, p. 9"),
    ]
    outcomes = histories.map(((office, request)) => {
      start_afresh()
      Library.answer(trouble.call, [])
      ask(office, request)
      finish(start_worker())

      trouble.begin()
      ask("ann", "Acts, pp. 1-6")
      finish(start_worker())
      everything_of("ann")
    })

    expect outcomes[0] == outcomes[1]
    expect received("ann")
      == if trouble is :lost_volume {
        "complete gap gap a3 a4 gap gap"
      } else {
        "complete a1 a2 a3 a4 a5 a6"
      }
  })
}
