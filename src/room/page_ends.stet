// What comes of a scan: a stored page, a redo, a gap or a setback.
part of room

// Records how the page that `start_page` gave this scanner came out.
pub fn Room.end_page(edit self, index: Size, end: PageEnd, now: MonotonicTime) {
  // A page counts as scanned exactly when it has come out sharp.
  claim every page: Page {
    @demand.scanned.has(page)
      == ((old self).demand.scanned.has(page)
        or (end is :sharp and (old self).scanners[index].session?.page == page))
  }

  // Only the page that was on the scanner can become a gap, and only if it can't be scanned, has
  // come out blurred for the third time or has failed on its last chance.
  claim (old self).scanners[index].session is some(ended) and match end {
    :unscannable => @demand.has_given_up(old @demand, :unscannable, page => page == ended.page)
    :blurred if ended.blurs >= 2 =>
      @demand.has_given_up(old @demand, :blurred, page => page == ended.page)
    :failed if (old self).is_last_chance(index, ended.page) =>
      @demand.has_given_up(old @demand, :kept_failing, page => page == ended.page)
    else => identical(@demand.requests, (old @demand).requests)
  }

  // A failure counts once, against this scanner and page. Only a sharp scan shows that it works.
  claim (old self).scanners[index].session is some(ended) and every page: Page {
    earlier = (old self).scanners[index].failures.get(page)
    @scanners[index].failures.get(page) == match (end, earlier) {
      (:failed, none) if page == ended.page => Failures { count: 1, has_scanned_since: false }
      (:failed, some(so_far)) if page == ended.page => Failures {
        ..so_far,
        count: so_far.count + 1,
      }
      (:sharp, some(so_far)) => Failures { ..so_far, has_scanned_since: true }
      else => earlier
    }
  }

  // The count of blurs goes up by one with each blur, and anything else starts it again.
  claim if @scanners[index].session is some(session) and session.was_blurred() {
    end is :blurred
      and (old self).scanners[index].session is some(ended)
      and session == Session { ..ended, blurs: ended.blurs + 1 }
  }

  // A blur that's to be redone shows nothing yet, so the scanner's setbacks stand. Any other scan
  // that doesn't fail ends the one on its volume, apart from a head start on others.
  claim if end is not :failed and (old self).scanners[index].session is some(ended) {
    if end is :blurred and ended.blurs < 2 {
      identical(@scanners[index].setbacks, (old @scanners)[index].setbacks)
    } else if @scanners[index].setbacks.by_volume.get(ended.page.volume) is some(setback) {
      setback.is_giving_head_start(now)
        and not setback.holds_back(ended.page.position, now)
        and not setback.pause.is_on(@scanners[index].began)
    }
  }

  claim every volume: Text { @places.has(volume) == (old @places).has(volume) }
  claim @keeps_other_scanners(index, old self)

  session = @scanners[index].session else panic("only a page that was started can end")
  page = session.page
  @places[page.volume] = :here(now)
  @count_failures(index, page, end)
  if end is :sharp { @demand.record_scan(page) }
  if @gap_after(index, session, end) is some(gap) { @demand.give_up(gap, each => each == page) }

  // This comes last, since a setback depends on which pages are still wanted.
  @scanners[index].end_page(end, @demand, now, @retry_delay)
}

// Returns the reason, if the session's page is to be given up now that it has ended this way.
fn Room.gap_after(self, index: Size, session: Session, end: PageEnd) -> Gap? {
  match end {
    :sharp => none
    :blurred => if session.may_redo() { none } else { :blurred }
    :unscannable => :unscannable
    :failed => if @is_to_blame(session.page, index) { :kept_failing } else { none }
  }
}
