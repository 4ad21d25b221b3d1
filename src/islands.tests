import ./board { Cut, Link }
import ./helpers { at }

fn connects(board: Board, from: Str, to: Str) -> Bool {
  islands = islands_of(board, [at(from), at(to)])
  islands[0] == islands[1]
}

test "a strip joins its own holes, and doesn't run on into the next strip" {
  board = Board { rows: 2, columns: 4 }
  expect connects(board, "A1", "A4")
  expect not connects(board, "A4", "B1")
}

test "a drilled hole is cut off from both sides" {
  board = Board { rows: 1, columns: 4, cuts: Set.of([Cut.drill(at("A2"))]) }
  expect not connects(board, "A2", each("A1", "A3"))
  expect connects(board, "A3", "A4")
}

test "a knife cut leaves both of its holes usable" {
  board = Board { rows: 1, columns: 4, cuts: Set.of([Cut.knife(at("A2"))]) }
  expect connects(board, "A1", "A2") and connects(board, "A3", "A4")
  expect not connects(board, "A2", "A3")
}

test "a link joins its ends, and not the strips that it crosses" {
  board = Board { rows: 3, columns: 4, links: [Link { from: at("C2"), to: at("A2") }] }
  expect connects(board, "A1", "C4")
  expect not connects(board, "A2", "B2")
}
