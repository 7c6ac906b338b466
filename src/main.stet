// scanroom LIBRARY --scanner PROGRAM --stacks PROGRAM
//
// Answers the requests in LIBRARY/offices, from the volumes in LIBRARY/catalog.json.
import cli
import io
import sockets
import system
import tasks
import ./catalog { BadCatalog, Catalog }
import ./desk { Desk }
import ./drivers { CannotRun, Driver }
import ./shelf { ShelfSize }
import ./store { Store }
import ./worker

// Scans the pages that offices ask for, sharing the work where their requests overlap.
data Options {
  library: cli.File,              // the folder that has catalog.json and offices/
  scanner: cli.Setting,           // the program that scans a page
  stacks: cli.Setting,            // the program that fetches and returns a volume
  scanners: ScannerCount = 2,     // how many scanners there are
  extension: Extension = "png",   // the ending of the names of delivered pages
  keep: Duration = 10m,           // how long an idle volume stays before it goes back
  shelf: ShelfSize?,              // how many volumes may be out of the stacks at once
  scan_timeout: TimeSpan = 5m,    // the time limit for one page
  stacks_timeout: TimeSpan = 2h,  // the time limit for one trip to the stacks
  retry: TimeSpan = 1m,           // how soon a scan or a trip that failed may be tried again
  lead: TimeSpan = 4h,            // how long before the time that it's needed a request becomes due
  until_idle: Bool,               // exit once every request is answered and every volume is back
}

Options is cli.Cli {
  library as "LIBRARY"
  scanner as "--scanner PROGRAM"
  stacks as "--stacks PROGRAM"
  retry as "--retry TIME"
  lead as "--lead TIME"
}

type ScannerCount = Int where 1 <= it <= 256
type TimeSpan = Duration where it >= 1s

type Extension = Text
  where 1 <= it.size <= 16 and it.bytes.all(byte => byte.is_letter() or byte.is_digit()),
    "must be letters and digits, such as png"

fn serve(options: Options) -> u8 {
  library = options.library.path()
  volumes = Catalog.parse(io.read("{library}/catalog.json"))
  work = Store.open("{library}/work")
  _lock = io.lock("{library}/work/lock", 0s) catch io.Error { reason: :busy, .. } {
    return report(1, "another worker is using this library")
  }

  var front_desk = Desk.new("{library}/offices", volumes, work, options.extension)
  setup = worker.Setup {
    scanner: Driver { program: options.scanner.setting(), time_limit: options.scan_timeout },
    stacks: Driver { program: options.stacks.setting(), time_limit: options.stacks_timeout },
    scanner_count: options.scanners,
    idle_limit: options.keep,
    shelf_size: options.shelf,
    retry_delay: options.retry,
    lead: options.lead,
    until_idle: options.until_idle,
  }

  worker.run(edit front_desk, work, setup)
  if front_desk.has_chores_left() and not tasks.is_canceled() {
    return report(1, "some offices' files couldn't be read or written")
  }

  0
}

fn report(exit_code: u8, message: Str) -> u8 {
  io.report(exit_code, "scanroom: {system.unquoted_line(message)}")
}

fn main() -> u8 {
  options = cli.read<Options>("scanroom") catch e { return cli.report(e) }

  // After a signal, each scanner finishes and saves the page that it's on.
  grace = options.scan_timeout + 30s
  (exit_code, received) = sockets.until_signal([:int, :term, :hup], grace, () => {
    serve(options) catch failure {
      match failure {
        BadCatalog(bad) => report(2, "catalog.json: {bad.reason}")
        CannotRun(driver) => report(2, "can't run {driver.program}")
        io.Error(e) => if tasks.is_canceled() { 0 } else { report(1, e.unquoted()) }
      }
    }
  })

  if received is some(signal) { Signals.exit_with_signal(signal) }
  exit_code
}
