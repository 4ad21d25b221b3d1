test "strips are lettered like a spreadsheet's columns" {
  expect [0, 25, 26, 51, 52, 701, 702].map(row => row_name(row)).join(" ") == "A Z AA AZ BA ZZ AAA"
}

test "a hole's name reads back, in either case" (row: u16, column: u16) {
  hole = Hole { row, column }
  expect parse_hole(hole.name()) == hole
  expect parse_hole(hole.name().lower_ascii()) == hole
}

test "other words aren't holes" {
  expect parse_hole(each("", "A", "5", "A0", "A-1", "A+1", "5A", "A1B", "é1", "Aé")) is none
  expect parse_hole(each("ZZZZZZZZZZZZZZZZ1", "A9999999999999999999")) is none
}

test "the first hole from the front is the last from the back" {
  expect Hole { row: 2, column: 0 }.mirrored(24).name() == "C24"
  expect Hole { row: 2, column: 23 }.mirrored(24).name() == "C1"
}
