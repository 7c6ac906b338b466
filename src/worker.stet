// The tasks that run at once: the front desk, one for each scanner, and the trips to the stacks.
// They share nothing but the Planner and the store.
import io
import queue
import tasks
import ./desk { Desk }
import ./drivers { Driver }
import ./pages { Page, PageEnd }
import ./room { Planner, Room, Trip, TripEnd }
import ./shelf { ShelfSize }
import ./store { Store }

// How often a task with nothing to do looks for work.
const poll_interval = 1s

const save_retry_delay = 10s

pub data Setup {
  scanner: Driver,
  stacks: Driver,
  scanner_count: Size,
  idle_limit: Duration,
  shelf_size: ShelfSize?,
  retry_delay: Duration,
  lead: Duration,
  until_idle: Bool,
}

// Works until the task is canceled or, with `until_idle`, until there's nothing left to do.
pub fn run(edit front_desk: Desk, work: Store, setup: Setup) {
  // There's no way around the claims on scans and trips below.
  claim never uses Room.end_page except [run_scanner]
  claim never uses Room.end_trip except [run_trip]
  claim never uses drivers.scan except [scan_page]
  claim never uses Store.save_scan except [scan_page]
  claim never uses drivers.make_trip except [make_trip]
  claim never uses Store.mark_back except [make_trip]

  // An office can nest folders without end, so nothing may work through a whole tree.
  claim never uses io.Folder.remove_tree
  claim never uses io.Folder.walk

  with Planner = Room.new(
    setup.scanner_count,
    setup.idle_limit,
    setup.retry_delay,
    setup.lead,
    work.scanned(),
    work.left_out(),
    Clock.monotonic(),
    setup.shelf_size,
  ) {
    // This comes first, or a volume that an earlier run left out could go back while it's needed.
    front_desk.check_offices()
    _ = tasks.all(
      () => {
        run_desk(edit front_desk, setup.until_idle)
        tasks.cancel_siblings()
      },
      () => tasks.each_index(setup.scanner_count, index => run_scanner(index, setup.scanner, work)),
      () => run_trips(setup.stacks, work),
    )
  }
}

fn run_desk(edit front_desk: Desk, until_idle: Bool) {
  loop {
    next_round = Clock.monotonic() + poll_interval
    front_desk.deliver(next_round)
    if tasks.sleep(next_round - Clock.monotonic()) is not :woke { return }
    front_desk.check_offices()
    if until_idle and Planner.is_idle() { return }
  }
}

// Tells the Planner the time of day, and returns the time for its next step. If this were left to
// the desk's next round, work could start for a request whose time had come.
fn tell_time() -> MonotonicTime {
  Planner.pass_time(Clock.now())
  Clock.monotonic()
}

fn run_scanner(index: Int, driver: Driver, work: Store) {
  // The Planner hears how the page that it chose really ended.
  claim before scan_page(_, page, _, _) { last Planner.start_page(index, _) returned some(page) }
  claim before Planner.end_page(scanner, end, _) {
    scanner == index and last scan_page returned end
  }

  while not tasks.is_canceled() {
    if Planner.start_page(index, tell_time()) is some(page) {
      // Even a shutdown waits for the end of the page, so that a good scan isn't thrown away.
      end = tasks.uncanceled(forever, () => scan_page(index + 1, page, driver, work))
      Planner.end_page(index, end, tell_time())
    } else {
      _ = tasks.sleep(poll_interval)
    }
  }
}

fn scan_page(scanner: Int, page: Page, driver: Driver, work: Store) -> PageEnd {
  // A page counts as sharp only once it's stored.
  claim if succeeds and result is :sharp { Store.save_scan(page: page) returned _ }

  // What's stored for a page is the sharp image that the scanner gave for it.
  claim before Store.save_scan(_, saved, image) {
    saved == page
      and any drivers.scan(_, _, asked) returned :sharp(given) { asked == page and given == image }
  }

  // Just this page is scanned, once, and it ends as the scanner said.
  claim before drivers.scan(_, _, asked) { asked == page and drivers.scan never called }
  claim if succeeds and result is not :sharp { drivers.scan never returned :sharp(_) }
  claim if succeeds and result is :blurred { drivers.scan(page: page) returned :blurred }
  claim if succeeds and result is :unscannable { drivers.scan(page: page) returned :unscannable }

  end: PageEnd = match drivers.scan(driver, scanner, page) {
    :sharp(image) => {
      keep_scan(page, image, work)
      :sharp
    }
    :blurred => :blurred
    :unscannable => :unscannable
    :failed => :failed
  }

  Log.line("scanner {scanner}: {page.volume} at {page.position}: {end}")
  end
}

// If the disk is full, the scanner waits with the image, since otherwise it would scan it again.
fn keep_scan(page: Page, image: [u8], work: Store) {
  loop {
    work.save_scan(page, image) catch e {
      Log.line("{e} (trying again in {save_retry_delay})")
      _ = tasks.sleep(save_retry_delay)
      continue
    }

    return
  }
}

fn run_trips(driver: Driver, work: Store) {
  _ = queue.Queue<Trip>.new(room.max_trips).with_handle(
    trips => tasks.all(
      () => loop {
        if Planner.start_trip(tell_time()) is some(trip) {
          if not queue.put(trips, trip) { break }
        } else if tasks.sleep(poll_interval) is not :woke {
          break
        }
      },
      () => tasks.each_index(room.max_trips, _ => {
        while queue.pop(trips) is :ok(trip) { run_trip(trip, driver, work) }
      }),
    )
  )
}

fn run_trip(trip: Trip, driver: Driver, work: Store) {
  // Trouble with the disk is never taken for the stacks' answer.
  claim before Planner.end_trip(volume, end, _) {
    volume == trip.volume and (end is :failed or make_trip(trip: trip) returned end)
  }

  end = make_trip(trip, driver, work) catch io.Error(e) {
    Log.line("{e}")
    :failed
  }

  Log.line("{trip.volume}: {trip.errand}: {end}")
  Planner.end_trip(trip.volume, end, tell_time())
}

// A volume is marked before it's ordered, and until it's known to be back, so that the next run
// knows of it however this one ends.
fn make_trip(trip: Trip, driver: Driver, work: Store) -> TripEnd {
  claim before drivers.make_trip(_, _) {
    trip.errand is :send_back or Store.mark_out(volume: trip.volume) returned _
  }

  // The mark goes only once the stacks have said that they have the volume, or can't supply it.
  claim before Store.mark_back(_, volume) {
    volume == trip.volume and match trip.errand {
      :fetch => drivers.make_trip(trip: trip) returned :unavailable
      :send_back => drivers.make_trip(trip: trip) returned :done
    }
  }

  claim if succeeds { drivers.make_trip(trip: trip) returned result }

  if trip.errand is :fetch { work.mark_out(trip.volume) }
  end = drivers.make_trip(driver, trip)
  if (trip.errand, end) is (:fetch, :unavailable) | (:send_back, :done) {
    work.mark_back(trip.volume)
  }

  end
}
