#!/bin/sh
# Checks a board of 40 strips by 200 holes, whose halves are each one island, with 380 rigid pins in
# them and a rigid part right across the middle. All of the 13 million possible links are blocked.
set -eu

awk 'function strip(row) { return (row >= 26 ? "A" : "") sprintf("%c", 65 + row % 26) }
BEGIN {
  print "board"
  for (column = 0; column < 200; column++) holes = holes "."
  for (row = 0; row < 40; row++) print holes
  print "end"
  for (row = 0; row < 40; row++) {
    if (row == 19 || row == 20) continue
    if (row != 18 && row != 39) print "link", strip(row) (row % 2 + 1), strip(row + 1) (row % 2 + 1)
    for (column = 5 + row % 10; column < 200; column += 20) {
      print "part P" row "_" column, strip(row) column, "rigid"
      print "net N P" row "_" column ".1"
    }
  }
  print "part WALL T1 U200 rigid"
}' > layout

code=0
"$PROGRAM" layout > out || code=$?
test "$code" = 1
grep -q 'Fix: add a link .*, since WALL is in the way$' out
grep -q '^1 fault' out

"$PROGRAM" --fix-to fixed layout > out
test "$(grep -c '^link .*  # added, .*, since WALL is in the way$' fixed)" = 1
grep -v '# added' fixed | cmp - layout
