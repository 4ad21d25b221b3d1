#!/bin/sh
# Checks a board that has some of its links and none of its cuts, so that a few webs of copper join
# most of its pins. Each run takes about a second, and is killed after 15 s on the processor.
set -eu
ulimit -t 15

# Writes 31 strips by 110 holes, with 44 chips, 308 nets of two pins, and $1 links in every 10.
write_layout() {
  awk -v keep="$1" '
  function hole(row, column) { return (row >= 26 ? "A" : "") sprintf("%c", 65 + row % 26) column }
  function add_pin(name, free_hole) { names[count] = name; holes[count++] = free_hole }
  BEGIN {
    print "board"
    for (column = 0; column < 110; column++) strip = strip "."
    for (row = 0; row < 31; row++) print strip
    print "end"

    count = 0
    for (part = 0; part < 44; part++) {
      row = int(part / 11) * 8
      column = part % 11 * 10 + 4
      print "dip U" part, "1=" hole(row, column), "14=" hole(row, column + 3)
      for (i = 0; i < 7; i++) {
        add_pin("U" part "." (i + 1), hole(row + i, column - 1))
        add_pin("U" part "." (14 - i), hole(row + i, column + 4))
      }
    }

    # This shuffle is the same with every awk.
    seed = 1
    for (i = 0; i < count; i++) {
      seed = seed * 16807 % 2147483647
      other = seed % (i + 1)
      order[i] = order[other]
      order[other] = i
    }

    for (net = 0; net < count / 2; net++) {
      a = order[2 * net]
      b = order[2 * net + 1]
      print "net N" net, names[a], names[b]
      if (net % 10 < keep) print "link", holes[a], holes[b]
    }
  }' > layout
}

check() {
  code=0
  "$PROGRAM" "$@" > out || code=$?
  test "$code" = 1 || { echo "exit code $code with $(grep -c '^link' layout) links"; exit 1; }
}

write_layout 5
check layout

write_layout 9
check layout
