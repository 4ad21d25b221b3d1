import ./helpers { summary }

test "a second leg moves to the nearest free hole on the same copper" {
  statements = "part R A3; part C A3; net P R.1 C.1"
  expect summary(".....", statements) == "crowded: move A3 A4"
  expect summary(each("...|..", "...x."), statements) == "crowded: move A3 A2"
  expect summary("..|.|..", statements) == "crowded: by hand"
}

test "a rigid leg stays, and everything else goes" {
  statements = "part R A2; part J A2 rigid; link A2 B2; net P R.1 J.1"
  expect summary("... ...", statements) == "crowded: link B2 A3, unlink A2 B2, move A2 A1"
  expect summary("...", "part R A2 rigid; part J A2 rigid; net P R.1 J.1") == "crowded: by hand"
}

test "a link between two rigid legs is moved off them, one end at a time" {
  expect summary(".. ..", "part J A1 B1 rigid; link A1 B1; net P J.1 J.2")
    == "crowded: link B1 A2, unlink A1 B1; crowded: link A2 B2, unlink B1 A2"
}

test "two links can't share a hole" {
  expect summary(".. .. ..", "link A1 B1; link B1 C1") == "crowded: link C1 B2, unlink B1 C1"
}

test "a drilled hole that's in use gets a knife cut on the side that needs one" {
  expect summary(".x.", "part J A1 A2 A3; net P J.1 J.2") == "no copper: restore A2, knife A2"
  expect summary(".x.", "part J A1 A2 A3; net P J.3 J.2") == "no copper: restore A2, knife A1"
  expect summary(".x ..", "part J A1 B1; link A2 B2; net P J.1 J.2") == "no copper: restore A2"
}

test "an unused pin may sit in a drilled hole" { expect summary(".x.", "part J A1 A2 A3") == "" }

test "a symmetric part needs copper at only as many legs as are in a net" {
  (part, used) = ("part R A1 B1 symmetric", "net P R.{each(1, 2)}")
  expect summary(each("x .", ". x"), "{part}; {used}") == ""
  expect summary("x x", "{part}; {used}").count("no copper") == 1
  expect summary("x x", part) == ""
  expect summary(". x", "{part}; net P R.1; net N R.2") == "no copper: restore B1"
}

test "a link that was drawn across a chip isn't a fault" {
  expect summary("..x.. ..x..", "dip U 1=A2 4=A4; link A1 B5; net P U.1 U.3") == ""
}
