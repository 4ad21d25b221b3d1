import ./helpers { summary }

test "a leg on the next net's strip is moved back, and not cut off" {
  statements = "part J A1 rigid; part K B1 rigid; part R B3; net P J.1 R.1"
  expect summary("... ...", statements) == "short: move B3 A3"
}

test "a transistor's crossed legs are swapped" {
  statements =
    "part J A1 B1 C1 rigid; part Q e=A2 c=B2 b=C2; net E J.1 Q.e; net B J.2 Q.b; net C J.3 Q.c"
  expect summary(".. .. ..", statements) == "short: move B2 C2, move C2 B2"
}

test "a rigid part's crossed legs are cut off and linked, and not swapped" {
  parts = "part J A1 B1 C1 rigid; part Q e=A6 c=B6 b=C6 rigid"
  expect summary("...... ".repeat(3), "{parts}; net E J.1 Q.e; net B J.2 Q.b; net C J.3 Q.c")
    == "short: drill B3; short: drill C3; broken: link B2 C4; broken: link C2 B4"
}

test "crossed legs aren't swapped if either is under a rigid part" {
  parts = "part J A1 B1 C1 rigid; part Q e=A4 c=B4 b=C4"
  statements = "{parts}; net E J.1 Q.e; net B J.2 Q.b; net C J.3 Q.c"
  expect summary("..... ".repeat(3), "{statements}; part K B3 B5 rigid; net B K.1 K.2")
    == "short: drill C2; short: by hand; broken: by hand; broken: by hand"
  expect summary("..... ".repeat(3), "{statements}; part K C3 C5 rigid; net C K.1 K.2")
    == "short: drill B2; short: by hand; broken: by hand; broken: by hand"
}

const wedged = "part J A1 rigid; part U A3 rigid; part K A5 rigid; net P J.1 K.1"

test "a leg between two pins of another net moves to spare copper" {
  expect summary("..... .....", wedged.replace("A3 rigid", "A3")) == "short: move A3 B3"
}

test "a rigid pin there is bridged, and then cut out" {
  expect summary(".....", wedged) == "short: link A2 A4, knife A2, knife A3"
}

test "with no room for that, no cut is suggested" {
  expect summary("...", "part J A1 A2 A3 rigid; net P J.1 J.3") == "short: by hand"
}

test "two nets in one hole are a short, and a crowded hole" {
  expect summary(". .", "part R A1; part C A1") == "short: move A1 B1; crowded: above"
}

test "one of two nets in a hole steps toward its own side, and is cut off" {
  statements =
    "part J A1 rigid; part R A3; part C A3; part K A5 rigid; net P J.1 C.1; net N K.1 R.1"
  expect summary(".....", statements) == "short: move A3 A2, knife A2; crowded: above"
}

test "a leg isn't sent further than it could reach" {
  expect summary(".xxxx.", "part R A1; part C A1") == "short: move A1 A6; crowded: above"
  expect summary(".xxxxx.", "part R A1; part C A1") == "short: by hand; crowded: by hand"
}

test "crossed legs are swapped however far apart they are" {
  nets = "net E J.1 Q.e; net B J.2 Q.b; net C J.3 Q.c"
  strips = "......... ".repeat(3)
  expect summary(strips, "part J A1 B1 C1 rigid; part Q e=A4 c=B4 b=C8; {nets}")
    == "short: move B4 C8, move C8 B4"
  expect summary(strips, "part J A1 B1 C1 rigid; part Q e=A4 c=B4 b=C9; {nets}")
    == "short: move B4 C9, move C9 B4"
}

test "a leg that has traded holes can still be moved out of a crowded one" {
  parts = "part J A1 B1 C1 rigid; part K C9; part Q e=A4 c=B2 b=C9; net C K.1"
  expect summary("......... ".repeat(3), "{parts}; net E J.1 Q.e; net B J.2 Q.b; net C J.3 Q.c")
    == "short: move C9 B2, move B2 C9; crowded: move C9 C8"
}

test "two fixes don't take a leg further between them than it could reach" {
  statements = "part R A1; part C A1 rigid; part J A12 rigid; net P R.1 J.1"
  expect summary(".xxxx.xxxx..", statements) == "short: move A1 A6; crowded: above; broken: by hand"
}

test "a fix doesn't add a link in place of the very one that it removes" {
  parts = "part J B4; part Q A2 A8 A4 symmetric 1 2; part R B5 B2 symmetric; part U B7 B6 rigid"
  nets = "net A J.1 Q.2 Q.3; net B Q.1 R.1 U.2; net C R.2 U.1"
  expect summary("........ ........", "{parts}; link A5 B1; link A3 B3; {nets}")
    == "short: knife B2; short: link A7 B8, knife B4, knife A4; short: by hand"
}

test "a bridge goes round a rigid part if it can" {
  statements = "part J A1 rigid; part U A4 rigid; part K A6 rigid; net P J.1 K.1; link A2 B2"
  expect summary("...... ....|..", statements) == "short: link B4 A5, knife A4, knife A3"
}

test "a bridge gets out of the way of one that the same fix adds after it" {
  strips = "x........... ......x|..... .|........... ............"
  links = "link A6 C1; link D8 A12; link A2 C7; link B1 C8"
  parts = "part P C6 B12 B3 symmetric 1 2; part U C4 D9 D6 rigid; part Q C10 A10; part R D1"
  expect summary(strips, "{links}; {parts}; net X P.3 U.1 U.3; net Y Q.1 R.1")
    .starts_with("short: knife D8; short: link B1 A2, link C3 D3, ")
}
