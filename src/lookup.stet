// Finds what's in a hole without a search. It's quick to build too, since one is needed for each
// board that a fix is tried on.
import ./board { Board }
import ./holes { Hole }

// The positions in a list of holes, chained by hole. Both fields count from 1, and 0 ends a chain.
pub type HoleLookup {
  columns: Size,
  first: List<u32>,  // for each hole of the board, in reading order
  next: List<u32>,   // for each position
}

pub fn HoleLookup.new(board: Board, holes: [Hole]) -> HoleLookup {
  var first = List.filled(board.hole_count(), u32(0))
  var next = List.filled(holes.size, u32(0))
  for position, hole in reverse holes {
    next[position] = replace(edit first[hole.index(board.columns)], u32(position + 1))
  }

  HoleLookup { columns: board.columns, first, next }
}

pub fn HoleLookup.has(self, hole: Hole) -> Bool { @first[hole.index(@columns)] != 0 }

// Returns the positions that have this hole, in rising order.
pub fn HoleLookup.positions(self, hole: Hole) -> List<Size> {
  var found = List<Size>(), at = @first[hole.index(@columns)]
  while at != 0 {
    found.push(at - 1)
    at = @next[at - 1]
  }

  found
}
