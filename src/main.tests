// Runs the real main on a simulated machine. The tests here are of its options and its start, and
// the rest are in scenes/. The scripts in test/ use a real machine.
import server/scenarios { CommandResult, run_command, start_command, wait, write_file }
import ./scenes/fake_library { Equipment, Library }
import ./scenes/steps { ask, command }

with Library = Equipment {}

pub fn with_library(scene: fn()) { in_zone("UTC", scene) }

pub fn in_zone(time_zone: Str, scene: fn()) {
  files: [(Str, [u8])] = [
    ("lib/catalog.json", fake_library.catalog_text),
    ("lib/offices/README", ""),
  ]
  scenarios.run(
    main,
    autostart: false,
    settings: ["TZ={time_zone}"],
    files: files,
    other_programs: program => fake_library.play(program),
    scene,
  )
}

test "the worker says why it can't start" with scenarios {
  with_library(() => {
    process = start_command(command)
    wait(1s)
    busy = "scanroom: another worker is using this library\n"
    expect run_command(command) == CommandResult { exit_code: 1, stderr: busy }
    process.signal(:term)
    expect process.wait_for_exit(2s) == 143

    expect run_command("{command} --extension ../x").exit_code == 2
    write_file("lib/catalog.json", "[]")
    refused = run_command(command)
    expect refused.exit_code == 2 and refused.stderr.starts_with("scanroom: catalog.json: ")
  })
}

test "the worker names the runs that overlap in a catalog, and doesn't start" with scenarios {
  with_library(() => {
    write_file(
      "lib/catalog.json",
      """
        \{"volumes": [\{"id": "a", "title": "A", "runs": [
          \{"pages": "i-v", "at": 1},
          \{"pages": "1-9", "at": 5}
        ]}]}
        """,
    )
    ask("ann", "A, p. 1")
    overlap = "scanroom: catalog.json: in a, the runs i-v and 1-9 overlap\n"
    expect run_command(command) == CommandResult { exit_code: 2, stderr: overlap }
  })
}

test "--retry and --lead are at least a second" with scenarios {
  with_library(() => {
    option = each("--retry", "--lead")
    refused = run_command("{command} {option} {each("0s", "999ms")}")
    expect refused.exit_code == 2 and refused.stderr.contains(option)
  })
}

test "--shelf is a whole number of at least 1" with scenarios {
  with_library(() => {
    refused = run_command("{command} --shelf {each("0", "-1", "1.5", "many")}")
    expect refused.exit_code == 2 and refused.stderr.contains("--shelf")
  })
}
