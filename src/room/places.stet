// Works out how the shelf's places are taken, and which volumes are waiting for one.
part of room

// Returns none if there's no limit.
fn Room.shelf_for(self, wants: [Want]) -> Shelf? {
  proved require @demand.is_listed_in(wants)
  claim (result is none) == (@shelf_size is none)
  claim if result is some(limit) { limit.admits() == @has_room() }
  claim if result is some(limit) and limit.admits_urgent() {
    @has_room() or @holds_less_urgent_work()
  }

  claim if result is some(limit) and @has_urgent_waiting() and @has_urgent_room() {
    limit.admits_urgent()
  }

  claim if result is some(limit) and limit.admits_due() { @has_room() or @holds_routine_work() }
  claim every page: Page {
    every time: Moment {
      if result is some(limit)
          and @demand.waits_at(:due(time), page)
          and not @places.has(page.volume)
          and @has_room_at(:due(time)) {
        limit.admits_due()
      }
    }
  }

  claim if result is some(limit) and limit.waiting > 0 { @has_waiting() }
  claim if result is some(limit) and limit.waiting_urgently > 0 { @has_urgent_waiting() }
  claim if result is some(limit) {
    every volume in limit.spares() { @places.has(volume) and not @demand.needs(volume) }
  }

  claim if result is some(limit) {
    every volume, place in @places {
      if place is :here(_) and not @demand.needs(volume) { limit.spares().has(volume) }
    }
  }

  size = try @shelf_size
  needed = demand.volumes_of(wants)
  urgent = demand.volumes_of(wants.filter(want => want.priority is :urgent))
  due = demand.volumes_of(wants.filter(want => want.priority is :due(_)))
  prove every volume: Text { due.has(volume) == @demand.needs_by_a_time(volume) }
  prove every volume: Text { needed.has(volume) == @demand.needs(volume) }
  prove every volume: Text { urgent.has(volume) == @demand.needs_urgently(volume) }
  holders = @holders(needed, due, urgent)
  waiting = @count_waiting(needed)
  waiting_urgently = @count_waiting(urgent)
  waiting_due = @count_waiting(due.difference(urgent))
  prove every volume in due { @places.has(volume) or waiting_urgently + waiting_due > 0 }
  prove if waiting > 0 {
    any volume in needed { not @places.has(volume) and @demand.needs(volume) }
  }

  prove if waiting_urgently > 0 {
    any volume in urgent { not @places.has(volume) and @demand.needs_urgently(volume) }
  }

  Shelf { size, holders, waiting, waiting_urgently, waiting_due }
}

fn Room.count_waiting(self, volumes: Set<Text>) -> Size {
  claim (result > 0) == any volume in volumes { not @places.has(volume) }

  volumes.count(volume => not @places.has(volume))
}

fn Room.holders(self, needed: Set<Text>, due: Set<Text>, urgent: Set<Text>) -> List<Holder> {
  proved require every volume: Text {
    needed.has(volume) == @demand.needs(volume)
      and due.has(volume) == @demand.needs_by_a_time(volume)
      and urgent.has(volume) == @demand.needs_urgently(volume)
  }

  claim result.size == @places.size
  claim every holder in result { @describes(holder) }
  claim every volume, _ in @places {
    any holder in result { holder.volume == volume }
  }

  @places.map((volume, place) => {
    role: Role = match place {
      :going_back(_) => :going_back
      _ if urgent.has(volume) => :urgent
      _ if due.has(volume) => :due
      _ if needed.has(volume) => :routine
      else => :spare
    }

    Holder { volume, role, is_stuck: @is_stuck(volume, role) }
  })
}
