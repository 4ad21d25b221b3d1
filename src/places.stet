// Names a hole as the report does, from both sides of the board.
import ./board { Board }
import ./holes { Hole, coordinate }

// From the back, a strip has the same letters, and its holes are counted from the other end.
pub spec fn both_coordinates(board: Board, hole: Hole) -> [u8] {
  coordinate(hole.row, hole.column + 1)
    + " (back "
    + coordinate(hole.row, board.columns - hole.column)
    + ")"
}

pub fn place(board: Board, hole: Hole) -> Text {
  claim result == both_coordinates(board, hole)

  "{hole.name()} (back {hole.mirrored(board.columns).name()})"
}
