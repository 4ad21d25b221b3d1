import ./helpers { at }

fn board_of(lines: [Text]) -> Board {
  var board = Board { rows: 0, columns: 0 }
  for line in lines { add_strip(edit board, line) }
  board
}

fn complaint(lines: [Text]) -> Text {
  _ = board_of(lines) catch e { return e.message }
  "accepted"
}

test "labels, a ruler and spacing are optional" {
  expected = Board { rows: 2, columns: 3, cuts: Set.of([Cut.drill(at("A2")), Cut.knife(at("B2"))]) }
  expect board_of(["   1 2 3", "A  . x .", "B  . .|."]) == expected
  expect board_of([".x.", "o-o|o"]) == expected
}

test "a bad strip is refused" {
  expect complaint(["...", ".."]) == "strip B has 2 holes, but strip A has 3"
  expect complaint(["A ...", "C ..."]) == "this is strip B, but it's labeled C"
  expect complaint(["A"]) == "strip A has no holes"
  expect complaint([each("|..", "..|", ".||.")]) == "a knife cut (|) goes between two holes"
  expect complaint([".X."]) == "'X' isn't a hole (. or o), a drilled hole (x) or a knife cut (|)"
}

test "the back is the front turned over, left to right" {
  board = board_of(["x.|........"])
  expect draw(board, :back, _ => '.')
    == ["                     1", "   1 2 3 4 5 6 7 8 9 0", "A  . . . . . . . .|. x"]
}

test "a drawing of the front reads back" (rows: u8, columns: u8, cuts: List<(u8, u8, Bool)>) {
  var board = Board { rows: rows % 30 + 1, columns: columns % 12 + 1 }
  for (row, column, is_knife) in cuts {
    hole = Hole { row: row % board.rows, column: column % board.columns }
    board.cuts.add(if is_knife and board.has(hole.right()) { :knife(hole) } else { :drill(hole) })
  }

  expect board_of(draw(board, :front, _ => '.')) == board
}

// Gives a line the cuts of another drawing of its strip.
fn redrawn(line: Str, wanted: Str) -> Text {
  redraw_strip(line, 0, board_of([line.cut('#').0]), board_of([wanted]))
}

test "a drilled hole becomes x, and one that's left out becomes a dot" {
  expect redrawn("A  o . x x o", "xx.x.") == "A  x x . x o"
}

test "a knife cut takes the first character between its holes, or is inserted" {
  expect redrawn("A .  o-.. .", ".|.|.|..") == "A .| o|.|. ."
  expect redrawn(".\t-x", "x|.") == "x|-."
}

test "a knife cut that's left out becomes a space, and one that stays isn't moved" {
  expect redrawn(".|.-|-. |.", "...|.") == ". .- -. |."
}

test "redrawing a strip leaves its comment and its line ending" {
  expect redrawn(" . .  # o|x. µ\r\n", "x|x") == " x|x  # o|x. µ\r\n"
}
