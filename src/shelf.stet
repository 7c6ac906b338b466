// The limit on how many volumes are out of the stacks at once.

pub type ShelfSize = Int where it >= 1

// Why a volume has its place.
pub type Role = needed | spare | going_back

pub data Holder { volume: Text, role: Role }

// How the places are taken at one moment, and how many wanted volumes have none.
pub data Shelf { size: ShelfSize, holders: List<Holder>, waiting: Size }

// Whether a volume that has no place may be ordered.
pub fn Shelf.admits(self) -> Bool { @holders.size < @size }

// Whether the returns that are under way will leave a waiting volume with no place.
pub fn Shelf.is_short(self) -> Bool {
  @waiting > 0 and @holders.count(holder => holder.role is not :going_back) + @waiting > @size
}

pub fn Shelf.spares(self) -> List<Text> {
  @holders.filter(holder => holder.role is :spare).map(holder => holder.volume)
}
