// Works out how the shelf's places are taken, and which volumes are waiting for one.
part of room

// Returns none if there's no limit.
fn Room.shelf_for(self, wants: [Want]) -> Shelf? {
  proved require @demand.is_listed_in(wants)
  claim (result is none) == (@shelf_size is none)
  claim if result is some(limit) { limit.admits(:routine) == @has_room() }
  claim if result is some(limit) and limit.admits(:urgent) {
    @has_room() or @holds_less_urgent_work()
  }

  claim if result is some(limit) and @has_urgent_waiting() and @has_urgent_room() {
    limit.admits(:urgent)
  }

  claim if result is some(limit) and limit.admits(:due) { @has_room() or @holds_routine_work() }
  claim every page: Page {
    every time: Moment {
      if result is some(limit)
          and @demand.waits_at(:due(time), page)
          and not @places.has(page.volume)
          and @has_room_at(:due(time)) {
        limit.admits(:due)
      }
    }
  }

  claim if result is some(limit) and not limit.waiting.is_empty() { @has_waiting() }
  claim if result is some(limit) and limit.waiting.has(:urgent) { @has_urgent_waiting() }
  claim if result is some(limit) {
    every volume in limit.spares() { @places.has(volume) and not @demand.needs(volume) }
  }

  claim if result is some(limit) {
    every volume, place in @places {
      if place is :here(_) and not @demand.needs(volume) { limit.spares().has(volume) }
    }
  }

  size = try @shelf_size
  needed = demand.urgencies_of(wants)
  Shelf { size, holders: @holders(needed), waiting: @waiting(needed) }
}

fn Room.waiting(self, needed: Map<Text, Urgency>) -> List<Urgency> {
  claim every urgency in result {
    any volume, own in needed { own == urgency and not @places.has(volume) }
  }

  claim every volume, urgency in needed { @places.has(volume) or result.has(urgency) }

  needed.filter_map((volume, urgency) => if @places.has(volume) { none } else { urgency })
}

fn Room.holders(self, needed: Map<Text, Urgency>) -> List<Holder> {
  proved require every volume: Text { needed.get(volume) == @urgency_of(volume) }
  claim result.size == @places.size
  claim every holder in result { @describes(holder) }
  claim every volume, _ in @places {
    any holder in result { holder.volume == volume }
  }

  @places.map((volume, place) => {
    role: Role = match place {
      :going_back(_) => :going_back
      _ if needed.get(volume) is some(urgency) => :needed(urgency)
      else => :spare
    }

    Holder { volume, role, is_stuck: @is_stuck(volume, role) }
  })
}
