// The limit on how many volumes are out of the stacks at once.
//
// A volume that's needed can't be sent back. So where waiting for its place would starve another
// volume, or put it behind a less pressing kind of work, the other goes over the limit.

pub type ShelfSize = Int where it >= 1

// Why a volume has its place, by the most pressing request that needs it. A spare one has none.
pub type Role = urgent | due | routine | spare | going_back

// The work on a volume that's stuck keeps failing, so it may never give up its place.
pub data Holder { volume: Text, role: Role, is_stuck: Bool }

fn Holder.is_leaving(self) -> Bool { @role is :going_back and not @is_stuck }
fn Holder.can_leave(self) -> Bool { @role is :spare | :going_back and not @is_stuck }

// How the places are taken at one moment, and how many wanted volumes have none.
pub data Shelf {
  size: ShelfSize,
  holders: List<Holder>,
  waiting: Size,
  waiting_urgently: Size,
  waiting_due: Size,  // Leaves out those that are urgent too.
}

// Whether any volume that has no place may be ordered.
pub fn Shelf.admits(self) -> Bool { @has_room_beside(@holders) }

// A due one may also be ordered if just routine work is in its way, unless returns can make room
// for it. The urgent ones that are waiting come first.
pub fn Shelf.admits_due(self) -> Bool {
  claim if result {
    @admits() or any holder in @holders { holder.role is :routine }
  }

  claim if @waiting_urgently + @waiting_due > 0
      and (every holder in @holders { holder.role is :routine or holder.is_stuck }) {
    result
  }

  if @admits() { return true }
  @has_room_beside(@holders.filter(holder => holder.role is not :routine), ahead: @waiting_urgently)
    and not @can_make_room(@waiting_urgently + @waiting_due)
}

// An urgent one may also be ordered if just routine or due work is in its way, unless returns can
// make room for it. Nor does it wait for those while a due one is ordered.
pub fn Shelf.admits_urgent(self) -> Bool {
  claim if result {
    @admits() or any holder in @holders { holder.role is :due | :routine }
  }

  claim if @waiting_urgently > 0
      and (every holder in @holders { holder.role is :due | :routine or holder.is_stuck }) {
    result
  }

  if @admits() or (@waiting_due > 0 and @admits_due()) { return true }
  @has_room_beside(@holders.filter(holder => holder.role is not :due | :routine))
    and not @can_make_room(@waiting_urgently)
}

fn Shelf.has_room_beside(self, holders: [Holder], ahead: Size = 0) -> Bool {
  holders.size + ahead < @size or holders.all(holder => holder.is_stuck)
}

// Whether this many volumes would have places once all that nobody needs had gone back.
fn Shelf.can_make_room(self, waiting: Int) -> Bool {
  @holders.count(holder => not holder.can_leave()) + waiting <= @size
}

// Whether the returns that are under way will leave one of this many volumes with no place.
pub fn Shelf.is_short_for(self, waiting: Size) -> Bool {
  waiting > 0 and @holders.count(holder => not holder.is_leaving()) + waiting > @size
}

pub fn Shelf.spares(self) -> List<Text> {
  claim every volume in result {
    any holder in @holders { holder.volume == volume and holder.role is :spare }
  }

  claim every holder in @holders {
    if holder.role is :spare { result.has(holder.volume) }
  }

  @holders.filter(holder => holder.role is :spare).map(holder => holder.volume)
}
