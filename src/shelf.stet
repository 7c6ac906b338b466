// The limit on how many volumes are out of the stacks at once.
//
// A volume that's needed can't be sent back. So where waiting for its place would starve another
// volume, or put it behind less urgent work, the other goes over the limit.
import ./demand { Urgency }

pub type ShelfSize = Int where it >= 1

// Why a volume has its place. Nobody needs a spare one.
pub type Role = needed(Urgency) | spare | going_back

// The work on a volume that's stuck keeps failing, so it may never give up its place.
pub data Holder { volume: Text, role: Role, is_stuck: Bool }

fn Holder.is_leaving(self) -> Bool { @role is :going_back and not @is_stuck }
fn Holder.can_leave(self) -> Bool { @role is :spare | :going_back and not @is_stuck }

fn Holder.is_needed_below(self, urgency: Urgency) -> Bool {
  @role is :needed(own) and urgency.is_above(own)
}

spec fn Holder.is_outranked_by(self, urgency: Urgency) -> Bool {
  @role is :needed(own) and urgency.outranks(own)
}

// How the places are taken at one moment. A volume's urgency is that of its most pressing request.
pub data Shelf {
  size: ShelfSize,
  holders: List<Holder>,
  waiting: List<Urgency>,  // One for each wanted volume that has no place.
}

// Whether a volume of this urgency that has no place may be ordered.
pub fn Shelf.admits(self, urgency: Urgency) -> Bool {
  // It goes over the limit only past stuck volumes, or past less urgent work.
  claim if result {
    @holders.size < @size
      or (every holder in @holders { holder.is_stuck })
      or any holder in @holders { holder.is_outranked_by(urgency) }
  }

  // It never waits while those have every place.
  claim if (any each in @waiting { not urgency.outranks(each) })
      and (every holder in @holders { holder.is_outranked_by(urgency) or holder.is_stuck }) {
    result
  }

  // An urgent one doesn't go on waiting for returns while a due one is ordered.
  @has_room_beside(@holders) or @may_go_over(urgency) or (urgency is :urgent and @may_go_over(:due))
}

// Just less urgent work is in the volume's way, counting the more urgent volumes that wait ahead of
// it, and returns can't make room for them all.
fn Shelf.may_go_over(self, urgency: Urgency) -> Bool {
  in_the_way = @holders.filter(holder => not holder.is_needed_below(urgency))
  ahead = @waiting.count(each => each.is_above(urgency))
  @has_room_beside(in_the_way, ahead) and not @can_make_room_for(urgency)
}

fn Shelf.has_room_beside(self, holders: [Holder], ahead: Size = 0) -> Bool {
  holders.size + ahead < @size or holders.all(holder => holder.is_stuck)
}

fn Shelf.count_at_least(self, urgency: Urgency) -> Size {
  @waiting.count(each => not urgency.is_above(each))
}

// Whether the waiting volumes that are at least this urgent would all have places, once all that
// nobody needs had gone back.
fn Shelf.can_make_room_for(self, urgency: Urgency) -> Bool {
  @holders.count(holder => not holder.can_leave()) + @count_at_least(urgency) <= @size
}

// Whether the returns that are under way will leave one that's at least this urgent with no place.
pub fn Shelf.is_short_for(self, urgency: Urgency) -> Bool {
  waiting = @count_at_least(urgency)
  waiting > 0 and @holders.count(holder => not holder.is_leaving()) + waiting > @size
}

pub fn Shelf.spares(self) -> List<Text> {
  claim every volume in result {
    any holder in @holders { holder.volume == volume and holder.role is :spare }
  }

  claim every holder in @holders {
    if holder.role is :spare { result.has(holder.volume) }
  }

  @holders.filter(holder => holder.role is :spare).map(holder => holder.volume)
}
