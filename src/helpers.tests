import ./holes { Hole, parse_hole }
import ./layout { Layout }
import ./parser { parse }

pub fn at(name: Str) -> Hole { parse_hole(name) else panic("a test names a hole") }

pub fn names(holes: [Hole]) -> Text { holes.map(hole => hole.name()).join(" ") }

// Writes a layout file on one line: spaces separate the strips, and semicolons the statements.
pub fn file_of(strips: Str, statements: Str) -> Text {
  "board\n" + strips.replace(" ", "\n") + "\nend\n" + statements.replace(";", "\n") + "\n"
}

pub fn layout_of(strips: Str, statements: Str) -> Layout { parse(file_of(strips, statements)) }
