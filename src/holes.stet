// Grid coordinates. A strip has letters (A to Z, then AA) and a column has a number, as in "C5".

// A hole as seen from the front, the side with the parts. Both numbers count from 0.
pub data Hole { row: Int, column: Int }

pub Hole is Ordered

pub fn Hole.left(self) -> Hole { Hole { row: @row, column: @column - 1 } }
pub fn Hole.right(self) -> Hole { Hole { row: @row, column: @column + 1 } }

pub fn Hole.distance(self, other: Hole) -> Int {
  (@row - other.row).abs() + (@column - other.column).abs()
}

pub fn Hole.name(self) -> Text { "{row_name(@row)}{@column + 1}" }

// Where the hole appears once a board with this many columns is turned over, left to right.
pub fn Hole.mirrored(self, columns: Int) -> Hole {
  claim result.row == @row

  // There are as many holes to its left from the back as there are to its right from the front.
  claim result.column + 1 + @column == columns

  Hole { row: @row, column: columns - 1 - @column }
}

pub fn row_name(row: Int) -> Text {
  require row >= 0

  letter = Char(u8('A' + row % 26))
  if row < 26 { "{letter}" } else { "{row_name(row / 26 - 1)}{letter}" }
}

// Reads a name such as "C5" or "aa12".
pub fn parse_hole(word: Str) -> Hole? {
  digits_at = try word.bytes.find_where(byte => not byte.is_letter())
  var strip = 0
  for letter in word.bytes[..digits_at] {
    strip = try (try strip.checked_mul(26)).checked_add(Int(letter.lower_ascii() - 'a') + 1)
  }

  number = try Int.of(try word.bytes[digits_at..].to_u64())
  if strip == 0 or number == 0 { return none }
  Hole { row: strip - 1, column: number - 1 }
}
