import ./helpers { names, summary }
import ./model { turned_legs }

const supply = "part J A1 B1; net P J.1; net N J.2"

test "a reversed diode is one fault" {
  expect summary(".. ..", "{supply}; part D a=B2 k=A2; net P D.a; net N D.k") == "reversed D"
}

test "the same part isn't at fault if it's symmetric" {
  expect summary(".. ..", "{supply}; part D a=B2 k=A2 symmetric; net P D.a; net N D.k") == ""
}

test "the odd one out is blamed, wherever it's listed" {
  statements = "part C1 B2 A2; {supply}; part C2 A3 B3; net P C1.1 C2.1; net N C1.2 C2.2"
  expect summary("... ...", statements) == "reversed C1"
}

test "two reversed capacitors don't vouch for each other" {
  parts = "{supply}; part K A2 B2; part L A3 B3; part C1 B4 A4; part C2 B5 A5"
  nets = "net P K.1 L.1 C1.1 C2.1; net N K.2 L.2 C1.2 C2.2"
  expect summary("..... .....", "{parts}; {nets}") == "reversed C2; reversed C1"
}

test "a transistor turns about its middle leg" {
  statements = "part J A1 B1 C1; part Q e=C2 b=B2 c=A2; net E J.1 Q.e; net B J.2 Q.b; net C J.3 Q.c"
  expect summary(".. .. ..", statements) == "reversed Q"
}

// Turned, Q would have two of its three legs on their nets, but only one of the two that move.
test "a leg that a turn doesn't move doesn't count towards it" {
  statements = "part J C1 B1 E1; part Q e=A5 b=B5 c=C5; net E J.1 Q.e; net B J.2 Q.b; net C J.3 Q.c"
  expect summary("...... ".repeat(5), statements) == "short: move C5 E5; broken: move A5 C5"
}

test "a chip is found upside down, with or without its cuts" {
  statements = "{supply}; dip U 1=B5 4=B2; net P U.1; net N U.2"
  expect summary("..x.. ..x..", statements) == "reversed U"
  expect summary("..... .....", statements) == "reversed U; short: drill A3; short: drill B3"
}

test "a diode is found reversed across a missing cut" {
  statements = "part J A1; part K A6; part D a=A5 k=A2; net P J.1 D.a; net N K.1 D.k"
  expect summary("......", statements) == "reversed D; short: drill A3"
}

test "a part that's one strip off isn't called reversed" {
  statements = "{supply}; part D a=B3 k=C3; net P D.a; net N D.k"
  expect not summary("... ... ...", statements).contains("reversed")
}

test "if either a turn or a moved leg would do, the turn is suggested" {
  expect summary("... ...", "part J A1 B1 rigid; part R B3; net P J.1 R.1") == "reversed J"
}

test "a part isn't turned to meet a symmetric leg in a hole that it's never read as being in" {
  statements = "part R A1 B1 symmetric; link A1 C1; part D a=D2 k=C2; net P R.1 D.a"
  expect not summary("x. .. .. ..", statements).contains("reversed")
  expect summary(".. .. .. ..", statements).contains("reversed D")
}

test "a five-pin relay doesn't fit its holes the other way round" {
  relay = "part K coil1=C4 coil2=C2 com=B1 no=A4 nc=A2 rigid"
  parts = "part J1 A1; part J2 A5; part J3 B5; part J4 C1; part J5 C5; {relay}"
  nets =
    "net A J1.1 K.coil1; net B J2.1 K.coil2; net C J3.1 K.com; net D J4.1 K.no; net E J5.1 K.nc"
  expect not summary("..x.. ..... ..x..", "{parts}; {nets}").contains("reversed")
}

// Sums up a board that would be right if a part with legs in these holes had them in the opposite
// order. Each of the holes shares its copper with one terminal, on its right.
fn summary_of_crossed(legs: [Hole], is_rigid: Bool) -> Text {
  var statements = "part X {names(legs)} " + if is_rigid { "rigid" } else { "" }
  order = legs.sorted()
  for i, leg in legs {
    opposite = order[legs.size - 1 - legs.count(other => other < leg)]
    statements += "; part T{i} {opposite.right().name()}; net N{i} X.{i + 1} T{i}.1"
  }

  summary("..|..|..|.. ".repeat(4), statements)
}

type Few = Int where 0 <= it < 4
type Spots = List<(Few, Few)> where 2 <= it.size <= 6
type Shape = scattered | balanced | on_one_strip | one_per_strip

// Few scattered parts can be turned, so the spots are also drawn into the shapes that can.
fn legs_in(shape: Shape, spots: Spots) -> List<Hole> {
  var legs = Set<Hole>()
  for (row, column) in spots {
    leg = Hole { row, column: 2 * column }
    match shape {
      :scattered => legs.add(leg)
      :balanced => legs.extend([leg, Hole { row: 3 - leg.row, column: 6 - leg.column }])
      :on_one_strip => legs.add(Hole { ..leg, row: 0 })
      :one_per_strip => if legs.all(other => other.row != row) { legs.add(leg) }
    }
  }

  legs.keys()
}

test "a part of any shape is called reversed just when it can be turned" (spots: Spots) {
  for shape in Shape.all {
    legs = legs_in(shape, spots)
    for is_rigid in [false, true] {
      found = summary_of_crossed(legs, is_rigid)
      if legs.size == 1 {
        expect found == ""
      } else if turned_legs(legs, is_rigid) is not none {
        expect found == "reversed X"
      } else {
        expect found.contains("short") and not found.contains("reversed")
      }
    }
  }
}

test "a rigid part isn't turned if that would split two legs that share a hole" {
  statements = "part J A1; part K B1; part X B2 B2 A2 rigid; net P J.1 X.1; net N K.1 X.3"
  expect not summary(".. ..", statements).contains("reversed")
}
