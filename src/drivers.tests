import exec { FakeExec, FakeStreams, Script, Scripts }
import ./helpers { page }

with Exec, Scripts = FakeExec.new(), Net = FakeStreams.new()

fn driver_that(script: Script) -> Driver {
  Exec.register("driver", script)
  Driver { program: "driver", time_limit: 1m }
}

fn scan_by(script: Script) -> Scan { scan(driver_that(script), 2, page("a7")) }

test "a scanner's exit code says how the page came out" {
  expect scan_by(Script { steps: [:stdout("image")] }) == :sharp("image".bytes)
  expect Exec.calls == [["driver", "2", "a", "7"]]
  expect scan_by(Script { steps: [:stdout("smear")], code: 3 }) == :blurred
  expect scan_by(Script { code: 4 }) == :unscannable
}

test "no image, a broken one or a late one is the scanner's failure" {
  expect scan_by(Script {}) == :failed
  expect scan_by(Script { steps: [:stdout("ima")], code: 1 }) == :failed
  expect scan_by(Script { steps: [:stdout("ima"), :sleep(1h)], ignores_signals: true }) == :failed
}

test "the stacks' exit code says how a trip ended" {
  fetch = Trip { errand: :fetch, volume: "a" }
  send_back = Trip { errand: :send_back, volume: "a" }
  expect make_trip(driver_that(Script {}), fetch) == :done
  expect make_trip(driver_that(Script {}), send_back) == :done
  expect Exec.calls == [["driver", "fetch", "a"], ["driver", "return", "a"]]
  expect make_trip(driver_that(Script { code: 3 }), fetch) == :unavailable
  expect make_trip(driver_that(Script { code: 3 }), send_back) == :failed
  expect make_trip(driver_that(Script { code: 1 }), fetch) == :failed
}

test "a program that can't be run is reported" {
  expect scan_by(Script { runnable: false }) fails CannotRun { program: "driver" }
}
