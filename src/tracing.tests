import ./board { Cut, Link }
import ./helpers { at, names }

fn ring() -> Board {
  links = [Link { from: at("A1"), to: at("C1") }, Link { from: at("C5"), to: at("A5") }]
  Board { rows: 3, columns: 5, links }
}

fn route(board: Board, from: Str, to: Str, avoiding: Str = "B1") -> Text? {
  blocked = at(avoiding)
  names(try find_path(board, at(from), at(to), hole => hole != blocked))
}

test "a path takes the shorter way round" {
  expect route(ring(), "A2", "C2") == "A2 A1 C1 C2"
  expect route(ring(), "A2", "A2") == "A2"
}

test "a path goes round a hole that it can't pass, but may end there" {
  expect route(ring(), "A2", "C2", avoiding: "A1") == "A2 A3 A4 A5 C5 C4 C3 C2"
  expect route(ring(), "A2", "C2", avoiding: each("A2", "C2")) == "A2 A1 C1 C2"
}

test "a path doesn't cross a cut" {
  board = Board { ..ring(), cuts: Set.of([Cut.knife(at("A1")), Cut.drill(at("C4"))]) }
  expect route(board, "A2", "C2") is none
}
