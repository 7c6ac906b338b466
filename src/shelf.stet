// The limit on how many volumes are out of the stacks at once.

pub type ShelfSize = Int where it >= 1

// Why a volume has its place.
pub type Role = needed | spare | going_back

// The work on a volume that's stuck keeps failing, so it may never give up its place.
pub data Holder { volume: Text, role: Role, is_stuck: Bool }

fn Holder.is_leaving(self) -> Bool { @role is :going_back and not @is_stuck }

// How the places are taken at one moment, and how many wanted volumes have none.
pub data Shelf { size: ShelfSize, holders: List<Holder>, waiting: Size }

// Whether a volume that has no place may be ordered. If only stuck ones have places, it goes over
// the limit, or they would starve it.
pub fn Shelf.admits(self) -> Bool {
  @holders.size < @size or @holders.all(holder => holder.is_stuck)
}

// Whether the returns that are under way will leave a waiting volume with no place.
pub fn Shelf.is_short(self) -> Bool {
  @waiting > 0 and @holders.count(holder => not holder.is_leaving()) + @waiting > @size
}

pub fn Shelf.spares(self) -> List<Text> {
  @holders.filter(holder => holder.role is :spare).map(holder => holder.volume)
}
