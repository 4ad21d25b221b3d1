// Grid coordinates. A strip has letters (A to Z, then AA) and a column has a number, as in "C5".

// A hole as seen from the front, the side with the parts. Both numbers count from 0.
pub data Hole { row: Int, column: Int }

pub Hole is Ordered

pub fn Hole.left(self) -> Hole { Hole { row: @row, column: @column - 1 } }
pub fn Hole.right(self) -> Hole { Hole { row: @row, column: @column + 1 } }

pub fn Hole.distance(self, other: Hole) -> Int {
  (@row - other.row).abs() + (@column - other.column).abs()
}

// Where the hole comes in reading order, counted from 0, on a board with this many columns.
pub fn Hole.index(self, columns: Size) -> Int { @row * columns + @column }

// The coordinate of the hole with this number, counted from 1, on a strip.
pub spec fn coordinate(row: Int, number: Int) -> [u8] {
  strip_letters(row) + signed_decimal(number)
}

spec fn strip_letters(row: Int) -> [u8] {
  claim if row >= 0 { strip_number(result) == row + 1 and result.size > 0 }
  claim every letter in result { 'A' <= letter <= 'Z' }

  if row < 0 { [] } else { strip_letters(row / 26 - 1) + [u8('A' + row % 26)] }
}

// Which strip some letters name, counted from 1.
spec fn strip_number(letters: [u8]) -> Int {
  last = letters.last() else return 0
  26 * strip_number(letters[..letters.size - 1]) + Int(last.lower_ascii()) - Int('a') + 1
}

pub fn Hole.name(self) -> Text {
  claim result == coordinate(@row, @column + 1)

  "{row_name(@row)}{@column + 1}"
}

// Where the hole appears once a board with this many columns is turned over, left to right.
pub fn Hole.mirrored(self, columns: Int) -> Hole {
  claim result.row == @row

  // There are as many holes to its left from the back as there are to its right from the front.
  claim result.column + 1 + @column == columns

  Hole { row: @row, column: columns - 1 - @column }
}

pub fn row_name(row: Int) -> Text {
  require row >= 0
  claim result == strip_letters(row)

  letter = Char(u8('A' + row % 26))
  if row < 26 { "{letter}" } else { "{row_name(row / 26 - 1)}{letter}" }
}

// Reads a name such as "C5" or "aa12".
pub fn parse_hole(word: Str) -> Hole? {
  claim if result is some(hole) { spells(word.bytes, hole) }

  digits_at = try word.bytes.find_where(byte => not byte.is_letter())
  var strip = 0
  for at, letter in word.bytes[..digits_at] {
    invariant strip == strip_number(word.bytes[..at])

    strip = try (try strip.checked_mul(26)).checked_add(Int(letter.lower_ascii() - 'a') + 1)
  }

  number = try Int.of(try word.bytes[digits_at..].to_u64())
  if strip == 0 or number == 0 { return none }
  Hole { row: strip - 1, column: number - 1 }
}

// Whether a word is the letters of the hole's strip, and then the hole's number.
spec fn spells(word: [u8], hole: Hole) -> Bool {
  word.find_where(byte => not byte.is_letter()) is some(digits_at)
    and strip_number(word[..digits_at]) == hole.row + 1
    and value_of_digits(word[digits_at..], 10) == hole.column + 1
}

// A coordinate that's printed can only be read as the hole that it was printed for.
pub proof fn coordinates_read_back(row: Int, number: Int, hole: Hole) {
  require row >= 0, number >= 1
  claim spells(coordinate(row, number), hole) == (hole.row == row and hole.column + 1 == number)
}
