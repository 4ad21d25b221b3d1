import ./helpers { at, layout_of }
import ./model

fn name_in_way(take layout: Layout, link: Link) -> Text? {
  layout.board.links.push(link)
  match try first_in_way(layout, link) {
    :rigid_part(part) | :leg(part) => layout.parts[part].name
    :link => "another link"
  }
}

fn in_way(statements: Str, from: Str, to: Str) -> Text? {
  name_in_way(layout_of("..... ".repeat(5), statements), Link { from: at(from), to: at(to) })
}

test "a link that only touches a corner is clear" {
  expect in_way("part U B2 rigid", "B1", "A2") is none
  expect in_way("part U B2 rigid", "C1", "A2") == "U"
}

test "a link may run beside a part, or stop short of it, but not end under it" {
  expect in_way("part U B2 C4 rigid", "A1", each("A5", "E1")) is none
  expect in_way("part U B2 C4 rigid", "E3", "D3") is none
  expect in_way("part U B2 C4 rigid", "E3", "C3") == "U"
}

test "the first rigid part in the file is named, and not the first that the link meets" {
  expect in_way("part R A2 A4; part U A4 rigid; part V A3 rigid", "A1", "A5") == "U"
}

test "a leg is in the way unless the link ends in its hole, and the body between two legs isn't" {
  expect in_way("part R B2 B4", "A2", "C2") == "R"
  expect in_way("part R B2 B4", "B2", "D2") is none
  expect in_way("part R B2 B4", "A3", "C3") is none
}

test "another link is in the way if it crosses at a corner, or shares any square" {
  expect in_way("link A2 B1", "A1", "B2") == "another link"
  expect in_way("link {each("C1 C3", "A1 B1", "B1 D1", "D1 E5")}", "B1", "D1") == "another link"
  expect in_way("link {each("A2 B3", "C3 E5")}", "A1", "B2") is none
}

test "a rigid part is named ahead of a leg, and a leg ahead of a link" {
  expect in_way("link A2 B2; part R A3; part C A2; part U A4 rigid", "A1", "A5") == "U"
  expect in_way("link A2 B2; part R A4; part C A3", "A1", "A5") == "R"
}

fn expect_blocked_as_modeled(layout: Layout) {
  holes = model.all_holes(layout.board)
  for link in holes.flat_map(from => holes.map(to => Link { from, to })) {
    expect name_in_way(layout, link) == model.first_in_way(layout, link)
  }
}

test "every link on a small board is blocked just as the model says" {
  part = "part U {each("B2 B2", "C2 C4", "D3 B3", "C2 B4")} {each("rigid", "")}"
  expect_blocked_as_modeled(layout_of("...... ".repeat(5), part))
}

test "every two links on a small board meet just as the model says" {
  var layout = layout_of("..... ".repeat(4), "")
  holes = model.all_holes(layout.board)
  from = holes[each(0..19)]
  for to in holes.filter(hole => hole > from) {
    layout.board.links = [Link { from, to }]
    expect_blocked_as_modeled(layout)
  }
}
