import ./board { Cut, Link }
import ./edits { Edit, edited }
import ./helpers { at, layout_of }

// Net P is shorted to N on strip A, and N is broken between the strips.
fn faulty() -> Survey {
  Survey(layout_of("..... ..|...", "part J A1 A3 A5 B1 B5; net P J.1 J.2; net N J.3 J.4"))
}

fn allows(edits: [Edit]) -> Bool { faulty().may_become(Survey(edited(faulty().layout, edits))) }

test "a cut may part two nets, but not one" {
  expect allows([:cut(:drill(at("A4")))])
  expect not allows([:cut(each(Cut.drill(at("A2")), Cut.knife(at("A1")), Cut.drill(at("A3"))))])
}

test "a link may not spread a short" {
  link = Link { from: at("A5"), to: at("B2") }
  expect not allows([:add_link(link)])
  expect allows([:cut(:drill(at("A4"))), :add_link(link)])
}

test "a cut that keeps an unlisted pin apart has to stay" {
  expect not allows([:restore(:knife(at("B2")))])
}

test "a leg may not leave its net" { expect not allows([:move_leg(0, at("A1"), at("B4"))]) }

test "a board is right only with no short and no break" {
  expect Survey(layout_of("... ...", "part J A1 A2 B1; net P J.1 J.2")).is_right()
  expect not Survey(layout_of("... ...", "part J A1 A2 A3; net P J.1 J.2")).is_right()
  expect not Survey(layout_of("... ...", "part J A1 B1; net P J.1 J.2")).is_right()
}
