import ./checker { diagnose }
import ./helpers { layout_of, names, summary }
import ./model

test "a missing cut is drilled if there's a free hole, and otherwise made with a knife" {
  expect summary(".....", "part J A1 A5") == "short: drill A3"
  expect summary(".....", "part J A2 A3") == "short: knife A2"
}

test "each strip under a chip gets a cut" {
  expect summary(".... ....", "dip U 1=A1 4=A4") == "short: drill A2; short: drill B2"
}

test "a stray link is removed, and not cut around" {
  expect summary("..... .....", "part J A1 B1; link B5 A5") == "short: unlink B5 A5"
}

test "each of two stray links is reported" {
  expect summary("... ...", "part J A1 B1; link A2 B2; link A3 B3")
    == "short: unlink A2 B2; short: unlink A3 B3"
}

test "a cut leaves a link on the side of the net that needs it" {
  expect summary("....... .......", "part J A1 B1 A7; net P J.1 J.2; link A6 B6")
    == "short: knife A6"
}

test "two missing cuts that make a loop don't cost either net its link" {
  statements = "part J A1 B1 A5 B5; net P J.1 J.2; net N J.3 J.4; link A2 B2; link A4 B4"
  expect summary("..... .....", statements) == "short: drill A3; short: drill B3"
}

test "a cut spares a third net that uses the same copper" {
  statements = "part J A1 A7 B1 C1; net P J.3 J.4; link A2 B2; link A6 C6"
  expect summary("....... ....... .......", statements) == "short: knife A1; short: knife A6"
}

fn paths(strips: Str, statements: Str) -> List<Text> {
  diagnose(layout_of(strips, statements)).plan.findings.map(finding => names(finding.path))
}

test "a second short between the same pins has the path that its own fix breaks" {
  expect paths("... ...", "part J A1 B1; link A2 B2; link A3 B3")
    == ["A1 A2 B2 B1", "A1 A2 A3 B3 B2 B1"]
  expect paths(".....", "part J A2 A4; link A1 A5") == ["A2 A3 A4", "A2 A1 A5 A4"]
}

test "a short gets advice only if a fresh search finds no fix either" (seed: u64) {
  for layout in model.any_layouts(seed, 10) {
    var plan = Plan(layout)
    report_shorts(edit plan)
    count = plan.findings.size
    report_shorts(edit plan)
    expect plan.findings[count..].all(finding => finding.fix is :by_hand)
  }
}
