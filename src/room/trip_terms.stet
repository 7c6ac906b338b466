// The terms that the claims on trips and places use. The code never calls these, and says the same
// things in its own way, so that one slip can't change both.
part of room

spec fn Room.is_urgent(self, trip: Trip) -> Bool {
  trip.errand is :fetch and any page: Page {
    page.volume == trip.volume and @demand.waits_urgently_for(page)
  }
}

spec fn Room.is_due(self, trip: Trip) -> Bool {
  trip.errand is :fetch and @demand.needs_by_a_time(trip.volume)
}

spec fn Room.is_as_pressing(self, trip: Trip, priority: Priority) -> Bool {
  trip.errand is :fetch and any _, request in @demand.requests {
    not priority.outranks(request.priority) and any page: Page {
      page.volume == trip.volume and request.cites(page) and not @demand.scanned.has(page)
    }
  }
}

spec fn Room.has_waiting(self) -> Bool {
  any page: Page { @demand.waits_for(page) and not @places.has(page.volume) }
}

spec fn Room.has_urgent_waiting(self) -> Bool {
  any page: Page {
    @demand.waits_urgently_for(page) and not @places.has(page.volume)
  }
}

spec fn Room.is_full(self) -> Bool { @shelf_size is some(size) and @places.size >= size }

// Three of its trips have failed in a row, or it's needed and three of its scans have failed, and
// every scanner has failed on it.
spec fn Room.keeps_failing(self, volume: Text) -> Bool {
  if @trip_pauses.get(volume) is some(pause) { return pause.failures >= 3 }
  @places.get(volume) is not some(:going_back(_))
    and @demand.needs(volume)
    and @failed_scans.get(volume) is some(count)
    and count >= 3
    and every scanner in @scanners { scanner.setbacks.by_volume.has(volume) }
}

// Only routine or due work keeps the volume in its place.
spec fn Room.is_held_for_less_urgent(self, volume: Text) -> Bool {
  @places.get(volume) is not some(:going_back(_))
    and @demand.needs(volume)
    and not @demand.needs_urgently(volume)
}

spec fn Room.holds_less_urgent_work(self) -> Bool {
  any volume, _ in @places { @is_held_for_less_urgent(volume) }
}

// Only routine work keeps the volume in its place.
spec fn Room.is_held_for_routine(self, volume: Text) -> Bool {
  @is_held_for_less_urgent(volume) and not @demand.needs_by_a_time(volume)
}

spec fn Room.holds_routine_work(self) -> Bool {
  any volume, _ in @places { @is_held_for_routine(volume) }
}

// A place is free, or all of them are taken by work that keeps failing.
spec fn Room.has_room(self) -> Bool {
  not @is_full() or every volume, _ in @places { @keeps_failing(volume) }
}

spec fn Room.has_urgent_room(self) -> Bool {
  not @is_full()
    or every volume, _ in @places { @is_held_for_less_urgent(volume) or @keeps_failing(volume) }
}

// There's room, or the work isn't routine and every place is held by routine or failing work.
spec fn Room.has_room_at(self, priority: Priority) -> Bool {
  @has_room()
    or (priority is not :routine
      and every volume, _ in @places { @is_held_for_routine(volume) or @keeps_failing(volume) })
}

// There's room, or the trip is for a more pressing kind of work than some place is held for.
spec fn Room.may_order(self, trip: Trip) -> Bool {
  @has_room()
    or (@is_urgent(trip) and @holds_less_urgent_work())
    or (@is_due(trip) and @holds_routine_work())
}

spec fn Room.is_early(self, volume: Text, now: MonotonicTime) -> Bool {
  @places.get(volume) is some(:here(last_used)) and now - last_used < @idle_limit
}

// Of the volumes in the room that nobody needs and that are on no scanner.
spec fn Room.is_longest_unused(self, volume: Text) -> Bool {
  @places.get(volume) is some(:here(last_used)) and every other, place in @places {
    if place is :here(used) and not @demand.needs(other) and not @is_on_scanner(other) {
      last_used <= used
    }
  }
}

spec fn Room.urgency_of(self, volume: Text) -> Urgency? {
  if @demand.needs_urgently(volume) { return :urgent }
  if @demand.needs_by_a_time(volume) { return :due }
  if @demand.needs(volume) { :routine } else { none }
}

spec fn Room.describes(self, holder: Holder) -> Bool {
  @places.get(holder.volume) is some(place)
    and holder.is_stuck == @keeps_failing(holder.volume)
    and (holder.role is :needed(:due | :routine)) == @is_held_for_less_urgent(holder.volume)
    and (holder.role is :needed(:routine)) == @is_held_for_routine(holder.volume)
    and (holder.role is :spare)
      == (place is not :going_back(_) and not @demand.needs(holder.volume))
}
