import ./checker { diagnose }
import ./helpers { layout_of, summary }

fn left_out(strips: Str, statements: Str, skipped: [Int]) -> List<Int> {
  layout = layout_of(strips, statements)
  select_fixes(layout, diagnose(layout), Set.of(skipped)).left_out
}

test "a link is left out if it would make a short without a cut that's skipped" {
  (strips, statements) = ("..... .....", "part J A1 rigid; part K A5 B5 rigid; net N K.1 K.2")
  expect summary(strips, statements) == "short: drill A3; broken: link A4 B4"
  expect left_out(strips, statements, [1]) == [1, 2]
  expect left_out(strips, statements, [2]) == [2]
}

test "a cut is left out if it would make a break without a link that's skipped" {
  statements = "part P A7 A3; part Q A6 A2 A8 symmetric 1 2; net X P.1 Q.1; net Y Q.2 Q.3"
  expect summary(".........", statements)
    == "short: link A1 A9, knife A2, knife A7; short: drill A4"
  expect left_out(".........", statements, [1]) == [1, 2]
}

test "a link that was never added isn't moved" {
  statements = "link A1 A3; link A1 A3"
  expect summary("....", statements)
    == "crowded: link A3 A2, unlink A1 A3; crowded: link A2 A4, unlink A3 A2"
  expect left_out("....", statements, [1]) == [1, 2]
}

test "a leg isn't moved on from a hole that a skipped turn would have put it in" {
  statements = "part J A1 rigid; part D B1 A1; net N J.1 D.1"
  expect summary(".. ..", statements) == "reversed D; crowded: move A1 A2"
  expect left_out(".. ..", statements, [1]) == [1, 2]
}

test "nothing is put in a hole that a skipped fix would have freed" {
  statements = "part P A5 A2 A3; link A1 A2; net X P.1 P.2; net Y P.3"
  expect summary(".....|.", statements) == "short: move A3 A6; crowded: link A1 A3, unlink A1 A2"
  expect left_out(".....|.", statements, [1]) == [1, 2]
}

test "a hole isn't drilled out under a link that's kept" {
  statements = "part P A4 A1 rigid; part Q A3; link A5 A7; link A2 A6"
  expect summary("......|.", statements) == "short: knife A3; short: unlink A2 A6; short: drill A2"
  expect left_out("......|.", statements, [2]) == [2, 3]
}

test "of a stray link that's written twice, either finding may remove one" {
  statements = "part J A1 B1 rigid; link A2 B2; {each("link A2 B2", "link B2 A2")}"
  layout = layout_of(".. ..", statements)
  number = each(1, 2)
  selection = select_fixes(layout, diagnose(layout), Set.of([number]))
  expect selection.left_out == [number] and selection.mended.board.links.size == 1
}

test "advice and nothing more are never listed" {
  (strips, statements) =
    ("... ...", "part J A1 B1 rigid; part K A1 rigid; link A3 B1; net N J.1 K.1")
  expect summary(strips, statements) == "short: unlink A3 B1; crowded: by hand; crowded: above"
  expect left_out(strips, statements, [2, 3]) == []
  expect left_out(strips, statements, [1, 2, 3]) == [1]
}
