#!/bin/sh
# Checks boards that have some of their links and none of their cuts, so that a few webs of copper
# join most of their pins. Each run takes about a second, and is killed after 15 s on the processor.
set -eu
ulimit -t 15

# Writes 31 strips by 110 holes, with 308 nets of two pins, and $1 links in every 10. If $2 is
# "chips" the pins are those of 44 chips, and otherwise those of 308 parts of that kind.
write_layout() {
  awk -v keep="$1" -v kind="$2" '
  function hole(row, column) { return (row >= 26 ? "A" : "") sprintf("%c", 65 + row % 26) column }
  function add_pin(name, free_hole) { names[count] = name; holes[count++] = free_hole }
  BEGIN {
    print "board"
    for (column = 0; column < 110; column++) strip = strip "."
    for (row = 0; row < 31; row++) print strip
    print "end"

    count = 0
    for (part = 0; part < 44; part++) {
      row = int(part / 11) * 8
      column = part % 11 * 10 + 4
      if (kind == "chips") print "dip U" part, "1=" hole(row, column), "14=" hole(row, column + 3)
      for (i = 0; i < 7; i++) {
        name = kind == "chips" ? "U" part : "R" part "_" i
        left = "1=" hole(row + i, column)
        right = "2=" hole(row + i, column + 3)
        if (kind != "chips") print "part", name, left, right, (kind == "symmetric" ? kind : "")
        add_pin(name "." (kind == "chips" ? i + 1 : 1), hole(row + i, column - 1))
        add_pin(name "." (kind == "chips" ? 14 - i : 2), hole(row + i, column + 4))
      }
    }

    # This shuffle is the same with every awk.
    seed = 1
    for (i = 0; i < count; i++) {
      seed = seed * 16807 % 2147483647
      other = seed % (i + 1)
      order[i] = order[other]
      order[other] = i
    }

    for (net = 0; net < count / 2; net++) {
      a = order[2 * net]
      b = order[2 * net + 1]
      print "net N" net, names[a], names[b]
      if (net % 10 < keep) print "link", holes[a], holes[b]
    }
  }' > layout
}

check() {
  write_layout "$1" "$2"
  code=0
  "$PROGRAM" layout > out || code=$?
  test "$code" = 1 || { echo "$2 with $1 links in 10: exit code $code"; exit 1; }
}

for keep in 0 1 2 3 4 5 6 7 8 9 10; do check "$keep" chips; done
for keep in 2 5 9; do
  check "$keep" bendable
  check "$keep" symmetric
done

# Time isn't saved by giving advice where a fix can be found.
check 5 chips
test "$(grep -c 'Fix: no safe cut' out)" -le 1
check 9 chips
test "$(grep -c 'Fix: no safe cut' out)" = 0
