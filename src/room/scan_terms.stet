// The terms that the claims on scans use. The code never calls these, and says the same things in
// its own way, so that one slip can't change both.
part of room

// The volume is in the room, and no other scanner has it.
spec fn Room.is_at_hand(self, index: Int, volume: Text) -> Bool {
  @places.get(volume) is some(:here(_)) and every other, scanner in @scanners {
    if other != index and scanner.session is some(session) { session.page.volume != volume }
  }
}

// The page's volume is at hand, and no failure of this scanner's still keeps it from the page. None
// keeps it from a page that it has just blurred.
spec fn Room.is_within_reach(self, index: Int, page: Page, now: MonotonicTime) -> Bool {
  0 <= index < @scanners.size
    and @is_at_hand(index, page.volume)
    and if @scanners[index].setbacks.by_volume.get(page.volume) is some(setback) {
      not setback.keeps_from(page.position, now)
        or (@scanners[index].session is some(redo) and redo.was_blurred() and redo.page == page)
    }
}

spec fn Room.has_free_scanner_for(self, page: Page, now: MonotonicTime) -> Bool {
  any index, scanner in @scanners {
    scanner.session is none and @is_within_reach(index, page, now)
  }
}

// Every scanner is staying away from all that's wanted in the volume.
spec fn Room.is_unattended(self, volume: Text, now: MonotonicTime) -> Bool {
  every page: Page {
    if page.volume == volume and @demand.waits_for(page) {
      every scanner in @scanners {
        scanner.setbacks.by_volume.get(volume) is some(setback)
          and setback.keeps_from(page.position, now)
      }
    }
  }
}

// This scanner has been away for the retry delay, and no free scanner has been away for longer.
spec fn Room.is_next_in_turn(self, index: Int, volume: Text, now: MonotonicTime) -> Bool {
  0 <= index < @scanners.size
    and @is_at_hand(index, volume)
    and @scanners[index].setbacks.by_volume.get(volume) is some(own)
    and now >= own.pause.start + @retry_delay
    and every scanner in @scanners {
      if scanner.session is none and scanner.setbacks.by_volume.get(volume) is some(setback) {
        setback.pause.start >= own.pause.start
      }
    }
}

spec fn Room.may_try_early(self, index: Int, volume: Text, now: MonotonicTime) -> Bool {
  @is_unattended(volume, now) and @is_next_in_turn(index, volume, now)
}

// Its last scan was a blur, and that page is still wanted in its session.
spec fn Room.has_redo(self, scanner: Scanner) -> Bool {
  scanner.session is some(session)
    and session.was_blurred()
    and @demand.waits_for(session.page)
    and (session.priority is :routine or @demand.waits_at(session.priority, session.page))
}

// The scanner has a blur to redo, and has itself failed on this page.
spec fn Room.may_put_off(self, scanner: Scanner, page: Page) -> Bool {
  @has_redo(scanner) and scanner.failures.has(page)
}

// One more failure of this scanner's would be at least its third on the page. It has scanned well
// since the first, and unless it's the only scanner, another has failed on the page too.
spec fn Room.is_last_chance(self, index: Int, page: Page) -> Bool {
  0 <= index < @scanners.size
    and @scanners[index].failures.get(page) is some(earlier)
    and earlier.count >= 2
    and earlier.has_scanned_since
    and (@scanners.size == 1
      or any other, scanner in @scanners { other != index and scanner.failures.has(page) })
}

spec fn Room.keeps_other_scanners(self, index: Int, before: Room) -> Bool {
  @scanners.size == before.scanners.size and every other, scanner in @scanners {
    other == index or identical(scanner, before.scanners[other])
  }
}
