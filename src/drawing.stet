// The text drawing of a board, which has a line for each strip, such as "B  . . x .|. .".
import ./board { Board, Cut }
import ./holes { Hole, row_name }

pub data BadStrip { message: Text }

// Adds the strip that a line draws. A ruler of column numbers draws none.
pub fn add_strip(edit board: Board, line: Str) {
  if line.bytes.all(byte => byte.is_digit() or byte.is_space()) { return }

  row = board.rows
  var columns: Size = 0, has_loose_knife = false
  for mark in without_label(line.trim(), row).chars {
    match mark {
      '.' | 'o' | 'x' => {
        if mark == 'x' { board.cuts.add(:drill(Hole { row, column: columns })) }
        columns += 1
        has_loose_knife = false
      }
      '|' => {
        if columns == 0 or has_loose_knife { fail BadStrip { message: loose_knife } }
        board.cuts.add(:knife(Hole { row, column: columns - 1 }))
        has_loose_knife = true
      }
      ' ' | '\t' | '-' => {}
      else => fail BadStrip {
        message: "'{mark}' isn't a hole (. or o), a drilled hole (x) or a knife cut (|)",
      }
    }
  }

  if has_loose_knife { fail BadStrip { message: loose_knife } }
  if columns == 0 {
    fail BadStrip { message: "strip {row_name(row)} has no holes" }
  }

  if row > 0 and columns != board.columns {
    count = columns.with_noun("hole", "holes")
    fail BadStrip { message: "strip {row_name(row)} has {count}, but strip A has {board.columns}" }
  }

  board.rows += 1
  board.columns = columns
}

const loose_knife = "a knife cut (|) goes between two holes"
const capitals = ascii_set_where(c => c is 'A'..='Z')

// A label is optional, but a wrong one means that a strip was left out or drawn twice.
fn without_label(line: Str, row: Int) -> Str {
  label = line[..line.skip(0, capitals)]
  if not label.is_empty() and label != row_name(row) {
    fail BadStrip { message: "this is strip {row_name(row)}, but it's labeled {label}" }
  }

  line[label.size..]
}

const hole_marks = ascii_set(".ox")

// Changes a line that draws a strip of one board so that it has the cuts of another. A comment can
// only come after the last hole, so it's never looked at.
pub fn redraw_strip(line: Str, row: Int, before: Board, after: Board) -> Text {
  var redrawn = "", rest = line
  for column in 0..before.columns {
    at = rest.find_in(hole_marks) else panic("the line draws each of the strip's holes")
    hole = Hole { row, column }
    knife = Cut.knife(hole.left())
    redrawn += redraw_gap(rest[..at], before.cuts.has(knife), after.cuts.has(knife))
    redrawn += redraw_hole(rest[at..at + 1], after.is_drilled(hole))
    rest = rest[at + 1..]
  }

  redrawn + rest
}

fn redraw_gap(gap: Str, was_cut: Bool, is_cut: Bool) -> Text {
  if was_cut == is_cut { return gap }
  if was_cut { return gap.replace("|", " ") }
  if gap.is_empty() { "|" } else { "|" + gap[1..] }
}

fn redraw_hole(mark: Str, is_drilled: Bool) -> Str {
  if is_drilled { "x" } else if mark == "x" { "." } else { mark }
}

pub type Side = front | back

// Draws one side of the board. `mark` gives the character for a hole that isn't drilled.
pub fn draw(board: Board, side: Side, mark: fn(Hole) -> Char) -> List<Text> {
  require board.rows > 0

  label_width = row_name(board.rows - 1).size
  var lines = ruler(board.columns).map(line => " ".repeat(label_width + 2) + line)
  for row in 0..board.rows {
    var strip = List<Char>()
    for column in 0..board.columns {
      hole = Hole { row, column }
      if column > 0 {
        strip.push(if board.cuts.has(:knife(hole.left())) { '|' } else { ' ' })
      }

      strip.push(if board.is_drilled(hole) { 'x' } else { mark(hole) })
    }

    if side is :back { strip.reverse() }
    lines.push("{row_name(row).pad_end(label_width)}  " + strip.map(c => "{c}").join(""))
  }

  lines
}

// Numbers the columns, with each number's digits written downward.
fn ruler(columns: Size) -> List<Text> {
  height = "{columns}".size
  numbers = List.filled_by(columns, column => "{column + 1}".pad_start(height))
  List.filled_by(height, digit => numbers.map(number => "{Char(number[digit])}").join(" "))
}
