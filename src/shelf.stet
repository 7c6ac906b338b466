// The limit on how many volumes are out of the stacks at once.
//
// A volume that's needed can't be sent back. So where waiting for its place would starve another
// volume, or put routine work before urgent, the other goes over the limit.

pub type ShelfSize = Int where it >= 1

// Why a volume has its place. A spare one is needed by nobody.
pub type Role = needed_urgently | needed | spare | going_back

// The work on a volume that's stuck keeps failing, so it may never give up its place.
pub data Holder { volume: Text, role: Role, is_stuck: Bool }

fn Holder.is_leaving(self) -> Bool { @role is :going_back and not @is_stuck }
fn Holder.can_leave(self) -> Bool { @role is :spare | :going_back and not @is_stuck }

// How the places are taken at one moment, and how many wanted volumes have none.
pub data Shelf { size: ShelfSize, holders: List<Holder>, waiting: Size, waiting_urgently: Size }

// Whether any volume that has no place may be ordered.
pub fn Shelf.admits(self) -> Bool { @has_room_beside(@holders) }

// An urgent one may also be ordered if just routine or due work is in its way, unless returns can
// make room for it.
pub fn Shelf.admits_urgent(self) -> Bool {
  claim if result {
    @admits() or any holder in @holders { holder.role is :needed }
  }

  claim if @waiting_urgently > 0
      and (every holder in @holders { holder.role is :needed or holder.is_stuck }) {
    result
  }

  if @admits() { return true }
  @has_room_beside(@holders.filter(holder => holder.role is not :needed))
    and @holders.count(holder => not holder.can_leave()) + @waiting_urgently > @size
}

fn Shelf.has_room_beside(self, holders: [Holder]) -> Bool {
  holders.size < @size or holders.all(holder => holder.is_stuck)
}

// Whether the returns that are under way will leave one of this many volumes with no place.
pub fn Shelf.is_short_for(self, waiting: Size) -> Bool {
  waiting > 0 and @holders.count(holder => not holder.is_leaving()) + waiting > @size
}

pub fn Shelf.spares(self) -> List<Text> {
  claim every volume in result {
    any holder in @holders { holder.volume == volume and holder.role is :spare }
  }

  claim every holder in @holders {
    if holder.role is :spare { result.has(holder.volume) }
  }

  @holders.filter(holder => holder.role is :spare).map(holder => holder.volume)
}
