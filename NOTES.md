# Notes

## Open questions
None.

## Rules that must always hold
1. Swapping the legs of a part that I declared symmetric is never a fault, and declaring a part
   symmetric never makes a right board fail.
2. Every short comes with a continuous path of copper and wire that I can follow on my board.
3. A suggested cut never separates two pins that should stay connected, and no fix that cuts, links or
   moves a leg makes a new short or a new break.
4. My board passes only if it connects exactly the pins that I listed, and a right board passes.
5. The two coordinates of a hole name the same hole, from the front and from the back.
6. Every turn that I'm told to make can be made with the real part, in the holes that it has.
7. No fix bends a leg of a rigid part, moves a leg to a hole under one, or puts a new end of a link there.
8. Apart from trading holes with another leg of its part, no leg is moved by more than five holes,
   counting down and across, singly or together.
9. I'm never told to add a link over a leg, another link or a rigid part without a warning.
10. What `--fix-to` writes reads back as exactly my layout with the fixes that are counted as made,
    with the same parts and nets. So if none was left out and no finding had only advice, it passes.
11. None of my comments is lost, and a right board is written back byte for byte.
12. A run that exits with 2 changes no file.
13. A fix that I skip is never made, not even in part.

## Other rules
These are the ones that neither SPEC.md nor README.md gives.

### Layouts and findings
- Only the first mistake in a layout file is reported, and `net` lines are read last. Holes may be in
  either case, but names match exactly. A pin can be listed only once.
- Parts don't conduct, even between legs that are joined inside them.
- A link is stray only if it makes a short. A drilled hole is a fault if it holds an end of a link, or
  a leg that's in a net.
- Findings come in this order: reversed parts, shorts, drilled holes that are in use, crowded holes and
  breaks. A short or a break that an earlier fix clears isn't listed again. A crowded hole always is.

### Reversed parts
- A part that can be turned is reversed if that brings more of its legs to their nets than it takes
  away, and leaves most of them on their nets. Only the legs that the turn moves count towards "most
  of them". So a transistor's middle leg doesn't, and if one of its outer legs would still lack a link,
  it gets crossed legs and not a turn. Nor does a leg count if its net stays within the part.
- If either of two parts could be the reversed one, the later in the file is blamed. The pins of a
  part that can't be turned count in judging the others.
- For turning, a strip is a whole lettered row, even if it's cut.

### Symmetric parts
- Findings name the legs the way round that they're read, which may not be the way that they were written.
- If just one of the two legs is in a net, and just one of their holes is drilled, the unused leg is
  read as being in the drilled one, whatever breaks that leaves. If both are drilled, and both ways
  round have as many breaks, the used leg is read as in the later hole.
- The search for the fewest breaks keeps the best 2,048 readings at a time, so it can fall short only if
  more than 12 parts depend on each other, on a board with many faults. There may then be more
  findings than necessary.
- In a tie, the way round that's found first is kept, unless one step mends another and not that one.
  It's then the first such way that's tried. The step may clear several findings, and turns aren't counted.

### Moved legs and new links
- A rigid part covers the smallest rectangle that holds its legs. The copper there may still be cut.
- Two legs of a part that isn't rigid may trade holes at any distance, unless either is under a rigid
  part. A trade leaves what's been used of a leg's five holes as it was, and a move back the way it
  came takes away from that.
- Each hole owns the square around it, out to halfway to its neighbours. A link is the straight line
  between its ends, and only touching a square's edge or corner is clear. These are in its way, and its
  warning names the first, taking parts in the file's order:
  - a rigid part, if the line goes inside a square that it covers, even at an end
  - a part with a leg in a square that the line goes inside, other than at the link's own ends
  - "another link", if their lines cross, even at a corner, or go inside the same square, even at an end.
- A fix with several links picks them one at a time, and then moves any that isn't clear but can be.
  Where a fix moves one end of a link, that goes to the nearest free hole on its copper, clear or not.
  Whether a link is clear has no say in which kind of fix is given.

### Advice
- For a break, it's a wire on the back, between the holes that the two pins are in once every fix is made.
- For a short, a link counts as removed if any fix, above or below, removes it or moves one of its ends.
  One that's written twice has to be removed twice. If no link on the path is left, the advice is to
  move one of the two legs, or the whole of its part if that's rigid.

### `--fix-to`
- A finding counts as one fix made, unless it's left out, or has advice or "nothing more". The faults
  left are those that checking what's written would report.
- Only the net change shows, so a link that's removed and then added again, either way round, leaves
  no trace. New holes are in capitals, from the front.
- A drilled hole becomes `x`, and `.` if that cut is left out. A knife cut's `|` replaces the first
  character between its holes, or is inserted if they touch. One that's left out becomes a space.
- A moved leg or a turned part changes only the holes in its line, which for a `dip` are those of
  pin 1 and its last pin. Whichever symmetric leg the report names, the hole that it leaves is
  replaced. If both were in that hole, it's the named one's.
- `# removed: ` goes before any indent. If the link is written twice, either way round, it goes on the
  first line. So if two findings each remove that link, skipping one keeps one of the two lines.
- New links follow the last `link` line, removed or not, or else end the file. They're in the
  report's order, with its ends. New lines end as the file's first line does, and so does the line
  before them if it had no ending.
- NEW is the layout's own file if the two names lead to one regular file, just before it's read or
  just before the save. It counts as unchanged if it holds the bytes that were read, even if it's been
  saved again.
- If NEW is `-`, the last line begins `Wrote -:`. The layout is printed as it is, with any control
  characters that it has.

### `--skip`
- A list is numbers in digits, with one comma between each two and no spaces. It's looked at once the
  layout has been read.
- Each fix that isn't skipped is tried on the board that the ones made so far leave. It's made, even if
  it no longer clears its fault, unless it would:
  - move a leg that a fix or a turn that's left out would have moved
  - add or remove a link that a fix that's left out would have added
  - make a new short or a new break, even if a later fix would clear it
  - make a crowded hole, or a drilled hole that needs copper, where there wasn't one.
