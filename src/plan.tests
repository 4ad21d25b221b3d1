import ./helpers { at, layout_of, names }
import ./room { moves_to }

test "of two cuts that are each safe alone, only the first is accepted" {
  var plan =
    Plan(layout_of("....... .......", "part J A2 A4 A6; net P J.1 J.3; link A1 B1; link A7 B7"))
  expect plan.preview([:cut(:drill(at("B4")))]) is not none
  expect plan.suggest(:short(0, 1), [:cut(:drill(at("A3")))])
  expect not plan.suggest(:short(0, 1), [:cut(:drill(at("B4")))])
  expect plan.findings.map(finding => names(finding.path)) == ["A2 A3 A4"]
}

test "only the legs of a part that isn't rigid may be moved" {
  layout = layout_of("...", "part R A1; part J A2 rigid")
  expect moves_to(layout, [0], [at("A3")]) == [Edit.move_leg(0, at("A1"), at("A3"))]
  expect moves_to(layout, [1], [at("A3")]) is none
}

// Suggests a fix that moves these legs to these holes.
fn moves(edit plan: Plan, targets: [(Size, Str)]) -> Bool {
  edits = targets.map(((pin, to)) => Edit.move_leg(pin, plan.current.layout.pins[pin].hole, at(to)))
  plan.suggest(:crowded(at("A1")), edits)
}

test "a trade uses up none of a leg's reach, and gives none back" {
  var plan = Plan(layout_of(".................... ".repeat(2), "part R A1 B12"))
  expect moves(edit plan, [(0, "A4")])
  expect moves(edit plan, [(0, "B12"), (1, "A4")])
  expect not moves(edit plan, [(0, "B15")]) and moves(edit plan, [(0, "B14")])
  expect moves(edit plan, [(1, "A9")]) and not moves(edit plan, [(1, "A10")])
}

test "legs of two parts don't trade holes that are out of reach" {
  var plan = Plan(layout_of("...... ......", "part R A1; part C B6"))
  expect not moves(edit plan, [(0, "B6"), (1, "A1")])
}
