import ./checker { diagnose }
import ./helpers { file_of }
import ./parser { parse_source }

fn fixed(text: Str) -> Text {
  source = parse_source(text)
  with_fixes_made(source, diagnose(source.layout))
}

test "cuts are made and left out in the drawing" {
  statements = "part R1 A1 A3; part R2 B1 B2; part J1 C1 C3 rigid; net N J1.1 J1.2"
  expect fixed(file_of("ooo ... .x.", statements)) == file_of("oxo .|.. ...", statements)
}

test "a turned part changes only the holes that differ" {
  rest = "part J A1 B1 C1 rigid; net X J.1 Q.e; net Y J.2 Q.b; net Z J.3 Q.c"
  expect fixed(file_of("... ... ...", "{rest}; part\tQ e=c3  rigid b=b03 c=a3 # c3"))
    == file_of("... ... ...", "{rest}; part\tQ e=A3  rigid b=b03 c=C3 # c3")
}

test "a turned dip gets the new holes of pin 1 and its last pin" {
  rest = "part J A1 B1 rigid; net X J.1 U.1; net Y J.2 U.2"
  expect fixed(file_of("..x. ..x.", "{rest}; dip U 1=b4 04=b2"))
    == file_of("..x. ..x.", "{rest}; dip U 1=A2 04=A4")
}

test "the hole that a symmetric leg leaves is replaced, whichever way round it's written" {
  (legs, moved) = each(("a1 b1", "A2 b1"), ("b1 a1", "b1 A2"))
  rest = "part J A1 rigid; net X J.1 R.1"
  expect fixed(file_of(".. ..", "{rest}; part R {legs} symmetric"))
    == file_of(".. ..", "{rest}; part R {moved} symmetric")
}

test "of two symmetric legs in one hole, the one that the report names is moved" {
  expect fixed(file_of("..", "part R a1 a1 symmetric; net N R.1 R.2"))
    == file_of("..", "part R a1 A2 symmetric; net N R.1 R.2")
}

const broken = "part J A1 B1 rigid; net N J.1 J.2"

// One fix moves an end of the link, and the next moves its other end, so no "B2 A3" is written.
test "a removed link's line stays, and if it's written twice that's the first" {
  twice = each("link A2 B2", "link B2 A2")
  expect fixed(file_of("... ...", "{broken};  link a2 b2 # one;{twice}"))
    == file_of("... ...", "{broken};# removed:   link a2 b2 # one;{twice};link A3 B3  # added")
}

test "new links follow the last link line, removed or not" {
  parts = "part J A1 B1 C1 rigid; net N J.1 J.2"
  expect fixed(file_of("... ... ...", "link A3 C3;# next;{parts}"))
    == file_of("... ... ...", "# removed: link A3 C3;link A2 B2  # added;# next;{parts}")
}

test "with no link line, new links end the file, and end as its first line does" {
  (first, other) = each(("\n", "\r\n"), ("\r\n", "\n"))
  text = "\u{feff}board{first}..{other}..{other}end{other}" + broken.replace(";", other)
  expect fixed(text) == "{text}{first}link A2 B2  # added{first}"
  expect fixed("{text}{other}# done{other}")
    == "{text}{other}# done{other}link A2 B2  # added{first}"
}

test "a new link keeps its warning" {
  statements = "part J A1; part K C1; part W B1 B2 rigid; net N J.1 K.1; net M W.1 W.2"
  expect fixed(file_of(".. .. ..", statements))
    .ends_with("\nlink A2 C2  # added, in insulated wire on the back, since W is in the way\n")
}

test "a link that's removed and then added again, either way round, leaves no trace" {
  rest = "{each("link B2 A2", "link a2 b2")}; part P B3 A4 A3 B4; net X P.1 P.3; net Z P.2 P.4"
  expect fixed(file_of(".... ....", "link B4 A1;link A3 B2;{rest}"))
    == file_of(".... ...|.", "link B4 A1;# removed: link A3 B2;{rest}")
}
