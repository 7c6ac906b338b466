// The limit on how many volumes are out of the stacks at once.

pub type ShelfSize = Int where it >= 1

// How the places are taken at one moment.
pub data Shelf { size: ShelfSize, taken: Size }

// Whether a volume that has no place may be ordered.
pub fn Shelf.admits(self) -> Bool { @taken < @size }
