import ./checker { diagnose }
import ./helpers { file_of }
import ./parser { parse_source }

fn fixed(text: Str) -> Text {
  source = parse_source(text)
  with_fixes_made(source, diagnose(source.layout))
}

test "cuts are made and left out in the drawing" {
  statements = "part R1 A1 A3; part R2 B1 B2; part J1 C1 C3 rigid; net N J1.1 J1.2"
  expect fixed(file_of("ooo ... .x.", statements)) == file_of("oxo .|.. ...", statements)
}

test "a turned part changes only the holes that differ" {
  rest = "part J A1 B1 C1 rigid; net X J.1 Q.e; net Y J.2 Q.b; net Z J.3 Q.c"
  expect fixed(file_of("... ... ...", "{rest}; part\tQ e=c3  rigid b=b03 c=a3 # c3"))
    == file_of("... ... ...", "{rest}; part\tQ e=A3  rigid b=b03 c=C3 # c3")
}

test "a turned dip gets the new holes of pin 1 and its last pin" {
  rest = "part J A1 B1 rigid; net X J.1 U.1; net Y J.2 U.2"
  expect fixed(file_of("..x. ..x.", "{rest}; dip U 1=b4 04=b2"))
    == file_of("..x. ..x.", "{rest}; dip U 1=A2 04=A4")
}

test "the hole that a symmetric leg leaves is replaced, whichever way round it's written" {
  (legs, moved) = each(("a1 b1", "A2 b1"), ("b1 a1", "b1 A2"))
  rest = "part J A1 rigid; net X J.1 R.1"
  expect fixed(file_of(".. ..", "{rest}; part R {legs} symmetric"))
    == file_of(".. ..", "{rest}; part R {moved} symmetric")
}

test "of two symmetric legs in one hole, the one that the report names is moved" {
  expect fixed(file_of("..", "part R a1 a1 symmetric; net N R.1 R.2"))
    == file_of("..", "part R a1 A2 symmetric; net N R.1 R.2")
}
