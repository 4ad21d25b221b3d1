#!/bin/sh
# Checks a board as large as any that's sold, 40 strips by 200 holes, with 200 chips and no cuts.
set -eu

awk 'function strip(row) { return (row >= 26 ? "A" : "") sprintf("%c", 65 + row % 26) }
BEGIN {
  print "board"
  for (column = 0; column < 200; column++) holes = holes "."
  for (row = 0; row < 40; row++) print holes
  print "end"
  for (row = 0; row < 40; row += 4)
    for (column = 1; column < 200; column += 10)
      print "dip U" row "_" column, "1=" strip(row) column, "8=" strip(row) (column + 3)
}' > layout

code=0
"$PROGRAM" layout > out || code=$?
test "$code" = 1

# Each of the 40 strips has 40 pins on it, and so needs 39 cuts.
test "$(grep -c 'Fix: drill out' out)" = 1560
grep -q '^1560 faults' out

# With every other cut skipped, the rest are tried again and made.
code=0
"$PROGRAM" --fix-to half --skip "$(seq -s , 1 2 1560)" layout > out || code=$?
test "$code" = 1
grep -qxF "Not made: $(seq -s ', ' 1 2 1560)." out
test "$(tail -n 1 out)" = 'Wrote half: 780 fixes made, 780 faults left.'
test "$(tr -cd x < half | wc -c)" -eq 780

# The same cuts are made in the file itself, and then it passes.
"$PROGRAM" --fix-to layout layout > out
test "$(tail -n 1 out)" = 'Wrote layout: 1560 fixes made, 0 faults left.'
test "$(tr -cd x < layout | wc -c)" -eq 1560
"$PROGRAM" layout > out
