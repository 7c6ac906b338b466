// Runs the library's own programs, which work the scanners and talk to the stacks. They're told
// only volumes and positions, and never who asked.
import exec { any_argument }
import system
import ./pages { Page }
import ./room { Trip, TripEnd }

pub data Driver { program: Setting, time_limit: Duration }

pub type Scan = sharp(image: List<u8>) | blurred | unscannable | failed

// The program is missing or isn't executable, so trying again wouldn't help.
pub data CannotRun { program: Text }

// The exit codes that the programs use for their answers.
const unavailable_code = 3
const blurred_code = 3
const unscannable_code = 4

pub fn scan(driver: Driver, scanner: Int, page: Page) -> Scan {
  // An image is all that the program printed. If it wasn't read whole, it's no image.
  claim if succeeds and result is :sharp(image) {
    any Driver.run returned ran {
      ran.status == :exited(0) and ran.complete and ran.unchecked_output == image
    }
  }

  // Only the program's own word can lead to a gap.
  claim if succeeds and result is :blurred {
    any Driver.run returned ran { ran.status == :exited(3) }
  }

  claim if succeeds and result is :unscannable {
    any Driver.run returned ran { ran.status == :exited(4) }
  }

  ran = driver.run("{driver.program} {scanner} {any_argument(page.volume)} {page.position}")
  match ran.status {
    :exited(0) if ran.complete and not ran.unchecked_output.is_empty() =>
      :sharp(ran.unchecked_output)
    :exited(code) if code == blurred_code => :blurred
    :exited(code) if code == unscannable_code => :unscannable
    else => {
      Log.line("scanner {scanner}: no image, since its program {why_no_image(ran)}")
      :failed
    }
  }
}

pub fn make_trip(driver: Driver, trip: Trip) -> TripEnd {
  // Only the program's own word says where a volume is.
  claim if succeeds and result is :done {
    any Driver.run returned ran { ran.status == :exited(0) }
  }

  claim if succeeds and result is :unavailable {
    trip.errand is :fetch and any Driver.run returned ran { ran.status == :exited(3) }
  }

  ran = match trip.errand {
    :fetch => driver.run("{driver.program} fetch {any_argument(trip.volume)}")
    :send_back => driver.run("{driver.program} return {any_argument(trip.volume)}")
  }

  match ran.status {
    :exited(0) => :done
    :exited(code) if code == unavailable_code and trip.errand is :fetch => :unavailable
    else => {
      Log.line("{trip.volume}: the stacks program {describe(ran.status)}")
      :failed
    }
  }
}

fn Driver.run(self, command: Command) -> exec.RunResult {
  // Stopping the program also stops whatever it started.
  start = exec.Start { error: :inherit, group: :tree(0s) }
  ran = exec.run(command, start, timeout: @time_limit) catch e { e.result }
  if ran.status is :not_runnable | :failed(:missing | :denied) {
    fail CannotRun { program: "{@program}" }
  }

  ran
}

fn why_no_image(ran: exec.RunResult) -> LogLine {
  match ran.status {
    :exited(0) if not ran.complete => "left another process running"
    :exited(0) => "printed nothing"
    else => describe(ran.status)
  }
}

fn describe(status: exec.ExitStatus) -> LogLine {
  match status {
    :exited(code) => "exited with {code}"
    :killed(signal) => "was killed by signal {signal}"
    :timed_out => "took too long"
    :needs_terminal => "needed the terminal"
    :too_large => "printed too much"
    :canceled => "was stopped"
    :not_runnable => "couldn't be run"
    :failed(reason) => "couldn't be run: {reason}"
  }
}
