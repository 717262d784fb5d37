// What a newer plan takes over from the one before it. For a first plan, that's nothing.
import ./drives { Drive }
import ./indexes { Checksum, History }
import ./plans { Fate, Piece }
import ./tree { EntryId, Tree }

// `pieces` has those that stay on kept drives, in order, for each file of the newer tree that has
// any. `checksums` has theirs, by file and offset.
pub data Carryover {
  drives: List<Drive> = [],
  fates: List<Fate> = [],
  pieces: Map<EntryId, List<Piece>> = Map(),
  checksums: Map<(EntryId, Size), Checksum> = Map(),
  history: History = History {},
}

pub data Gap { offset: Size, size: Size }

// Returns the ranges of a file that have to go on new drives, in order.
pub fn Carryover.gaps(self, tree: Tree, file: EntryId) -> List<Gap> {
  size = tree.entries[file].size()
  kept = @pieces.get(file) else return [Gap { offset: 0, size }]

  var gaps = List<Gap>(), end: Size = 0
  for piece in kept {
    if end < piece.offset { gaps.push(Gap { offset: end, size: piece.offset - end }) }
    end = piece.offset + piece.size
  }

  if end < size { gaps.push(Gap { offset: end, size: size - end }) }

  gaps
}
