import ./helpers { summary }

test "a stray cut is left out" {
  expect summary(each(".x...", "..|..."), "part J A1 A5; net P J.1 J.2") == "broken: restore A2"
}

test "a missing link goes straight across, in free holes" {
  expect summary("... ... ... ...", "part J A1 D2; net P J.1 J.2") == "broken: link A3 D3"
}

test "a leg that's one strip off is moved, unless its part is rigid" {
  nets = "part J A1 A2; net P J.1 J.2 R.1"
  expect summary(".... ....", "part R B3; {nets}") == "broken: move B3 A3"
  expect summary(".... ....", "part R B3 rigid; {nets}") == "broken: link A4 B4"
}

test "a link isn't put under a chip" {
  expect summary("....|.. ....|..", "dip U 1=A3 4=A6; net P U.1 U.2") == "broken: link A2 B2"
  expect summary("..|.. ..|..", "dip U 1=A1 4=A4; net P U.1 U.2") == "broken: by hand"
}

test "two links don't share a hole" {
  statements = "part J A1 B1 C1 rigid; net P J.1 J.2 J.3"
  expect summary("... ... ...", statements) == "broken: link A2 B2; broken: link B3 C3"
}

test "a leg with no room for a link is moved to its net" {
  expect summary(".. .. .. .|.", "part J A1 D1; net P J.1 J.2") == "broken: move D1 A2"
}

test "a link that's one strip off is removed, and put in again" {
  statements = "part J A1 B1 C1 rigid; net P J.1 J.3; link A2 B2"
  expect summary(".. .. ..", statements) == "short: unlink A2 B2; broken: link A2 C2"
}

test "leaving out one of two cuts isn't offered as a fix" {
  expect summary("..x|..", "part J A1 A5; net P J.1 J.2") == "broken: link A2 A4"
}
