// Which page each scanner takes next.
part of room

// Chooses a scanner's next page. The caller scans it, and then calls `end_page`.
pub fn Room.start_page(edit self, index: Size, now: MonotonicTime) -> Page? {
  // The page hasn't been scanned well before, and an open request is waiting for it.
  claim if result is some(page) { not @demand.scanned.has(page) and @demand.waits_for(page) }

  // It's recorded as this scanner's, so no other scanner has its volume.
  claim result == @scanners[index].session?.page

  // A scanner is idle only if there's no page that it could scan.
  claim every page: Page {
    if @demand.waits_for(page) and (old self).is_within_reach(index, page, now) {
      result is some(chosen) and (old self).is_within_reach(index, chosen, now)
    }
  }

  // With nothing within reach, it tries a volume early if it may, and otherwise takes nothing.
  claim every page: Page {
    if @demand.waits_for(page) and (old self).may_try_early(index, page.volume, now) {
      result is not none
    }
  }

  claim if result is some(page) {
    (old self).is_within_reach(index, page, now)
      or (old self).may_try_early(index, page.volume, now)
  }

  // No other page is started in place of an urgent one that no free scanner can take, unless this
  // scanner has failed on it and has a blur to redo.
  claim every page: Page {
    if @demand.waits_urgently_for(page)
        and (old self).is_within_reach(index, page, now)
        and not (old self).may_put_off((old @scanners)[index], page)
        and ((old self).scanners[index].session is none
          or not (old self).has_free_scanner_for(page, now)) {
      result is some(chosen) and @demand.waits_urgently_for(chosen)
    }
  }

  // Nor is one that's routine, or due later, started in place of such a page that's due.
  claim every page: Page {
    every time: Moment {
      if @demand.waits_at(:due(time), page)
          and (old self).is_within_reach(index, page, now)
          and not (old self).may_put_off((old @scanners)[index], page)
          and ((old self).scanners[index].session is none
            or not (old self).has_free_scanner_for(page, now)) {
        @scanners[index].session is some(next) and not Priority.due(time).outranks(next.priority)
      }
    }
  }

  // A blur is redone unless the scanner turns to a more pressing page that it has never failed on.
  // So no page that keeps failing can start the count of blurs again.
  claim if (old self).has_redo((old @scanners)[index]) {
    @scanners[index].session is some(next) and (old @scanners)[index].may_follow_blur(next)
  }

  // An urgent or a due session scans only the pages that are wanted at its own priority.
  claim if @scanners[index].session is some(next) and next.priority is not :routine {
    @demand.waits_at(next.priority, next.page)
  }

  claim identical(@demand, old @demand) and identical(@places, old @places)
  claim @keeps_other_scanners(index, old self)
  claim identical(@scanners[index].failures, (old @scanners)[index].failures)

  // One page's blurs never count against another.
  claim if @scanners[index].session is some(session) and session.was_blurred() {
    (old self).scanners[index].session == session
  }

  session = @next_session(@scanners[index], now) else @early_session(index, now)
  @scanners[index].begin_page(session, now)
  @scanners[index].setbacks.review(@demand)
  session?.page
}

fn Room.next_session(self, scanner: Scanner, now: MonotonicTime) -> Session? {
  claim if result is some(next) and next.priority is not :routine {
    @demand.waits_at(next.priority, next.page)
  }

  claim every page: Page {
    if @demand.waits_urgently_for(page)
        and @can_use(scanner, page, now)
        and (scanner.session is none
          or not any each in @scanners { each.session is none and @can_use(each, page, now) }) {
      result is some(next) and (next.priority is :urgent or @may_put_off(scanner, page))
    }
  }

  claim every page: Page {
    every time: Moment {
      if @demand.waits_at(:due(time), page)
          and @can_use(scanner, page, now)
          and (scanner.session is none
            or not any each in @scanners { each.session is none and @can_use(each, page, now) }) {
        result is some(next)
          and (not Priority.due(time).outranks(next.priority) or @may_put_off(scanner, page))
      }
    }
  }

  claim if result is some(next) {
    @demand.waits_for(next.page) and @can_use(scanner, next.page, now)
  }

  claim if result is some(next) and next.was_blurred() { scanner.session == next }
  claim every page: Page {
    if @demand.waits_for(page) and @can_use(scanner, page, now) { result is not none }
  }

  claim if @has_redo(scanner)
      and scanner.session is some(redo)
      and @can_use(scanner, redo.page, now) {
    result is some(next) and scanner.may_follow_blur(next)
  }

  wants = @demand.wants().filter(want => @can_use(scanner, want.page, now))
  session = scanner.session else return scanner.new_session(wants, now)
  next = session.advanced(wants) else return scanner.new_session(wants, now)
  prove if next.was_blurred() { @has_redo(scanner) }
  rivals = wants.filter(want => not scanner.redoes_first(next, want))
  if rivals.any(want => @interrupts(want, session, now)) { return scanner.new_session(rivals, now) }

  prove every want in wants {
    if @interrupts(want, session, now) { @may_put_off(scanner, want.page) }
  }

  next
}

// Changing volumes takes time, so more pressing work is left to a free scanner if there's one that
// can take it.
fn Room.interrupts(self, want: Want, session: Session, now: MonotonicTime) -> Bool {
  want.priority.rank() < session.priority.rank()
    and not @scanners.any(each => each.session is none and @can_use(each, want.page, now))
}

fn Room.can_use(self, scanner: Scanner, page: Page, now: MonotonicTime) -> Bool {
  not scanner.stays_away_from(page, now) and @can_take(scanner, page.volume)
}

fn Room.can_take(self, scanner: Scanner, volume: Str) -> Bool {
  @places.get(volume) is some(:here(_)) and (scanner.holds(volume) or not @is_on_scanner(volume))
}

// A pause is there to leave time for other work and other scanners. So a scanner that has nothing
// else to do may try a volume that all of them are staying away from.
fn Room.early_session(self, index: Size, now: MonotonicTime) -> Session? {
  claim if result is some(next) {
    not next.was_blurred()
      and @demand.waits_for(next.page)
      and (next.priority is :routine or @demand.waits_at(next.priority, next.page))
      and @may_try_early(index, next.page.volume, now)
  }

  claim every page: Page {
    if @demand.waits_for(page) and @may_try_early(index, page.volume, now) { result is not none }
  }

  scanner = @scanners[index]
  in_turn = scanner.setbacks.by_volume.keys().filter(volume => @has_turn(index, volume, now))
  if in_turn.is_empty() { return none }

  all_wants = @demand.wants()
  volumes = Set.of(in_turn.filter(volume => @all_stay_away(volume, all_wants, now)))
  wants = all_wants.filter(want => volumes.has(want.page.volume))
  prove every page: Page {
    if @demand.waits_for(page) {
      @all_stay_away(page.volume, all_wants, now) == @is_unattended(page.volume, now)
    }
  }

  prove every want in wants { @may_try_early(index, want.page.volume, now) }

  // A head start still puts its pages first, but the others needn't wait once those are done.
  ahead = wants.filter(want => {
    not scanner.setbacks.by_volume[want.page.volume].holds_back(want.page.position, now)
  })

  scanner.new_session(ahead, now) else scanner.new_session(wants, now)
}

// The free scanner that has been away longest goes first, or two broken ones could take turns.
fn Room.has_turn(self, index: Size, volume: Str, now: MonotonicTime) -> Bool {
  claim result == @is_next_in_turn(index, volume, now)

  scanner = @scanners[index]
  since = scanner.setbacks.by_volume.get(volume)?.pause.start else return false
  @can_take(scanner, volume) and now >= since + @retry_delay and not @scanners.any(each => {
    each.session is none
      and each.setbacks.by_volume.get(volume) is some(other)
      and other.pause.start < since
  })
}

fn Room.all_stay_away(self, volume: Str, wants: [Want], now: MonotonicTime) -> Bool {
  @scanners.all(scanner => {
    setback = scanner.setbacks.by_volume.get(volume) else return false
    wants.all(want => setback.keeps_from(want.page.position, now) or want.page.volume != volume)
  })
}
