import ./helpers { at, layout_of }
import ./model

fn in_way(statements: Str, from: Str, to: Str) -> Text? {
  layout = layout_of("..... ".repeat(5), statements)
  layout.parts[try first_in_way(layout, Link { from: at(from), to: at(to) })].name
}

test "a link that only touches a corner is clear" {
  expect in_way("part U B2 rigid", "B1", "A2") is none
  expect in_way("part U B2 rigid", "C1", "A2") == "U"
}

test "a link may run beside a part, or stop short of it, but not end under it" {
  expect in_way("part U B2 C4 rigid", "A1", each("A5", "E1")) is none
  expect in_way("part U B2 C4 rigid", "E3", "D3") is none
  expect in_way("part U B2 C4 rigid", "E3", "C3") == "U"
}

test "the first rigid part in the file is named, and not the first that the link meets" {
  expect in_way("part R A2 A4; part U A4 rigid; part V A3 rigid", "A1", "A5") == "U"
}

test "every link on a small board is blocked just as the model says" {
  layout = layout_of("...... ".repeat(5), "part U {each("B2 B2", "C2 C4", "D3 B3", "C2 B4")} rigid")
  holes = model.all_holes(layout.board)
  for link in holes.flat_map(from => holes.map(to => Link { from, to })) {
    expect first_in_way(layout, link).map(_ => "U") == model.first_in_way(layout, link)
  }
}
