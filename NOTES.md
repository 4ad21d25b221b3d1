# Notes

## Open questions
- Does a turn count as a fix when symmetric parts tie? It's taken not to, since the other findings
  describe the board with its reversed parts turned. So a board with a reversed diode still gets the
  simpler reading.
- What should a short's advice be if fixes remove or move every link on its printed path, and its pins
  are still joined? The ticket says that other advice stays, so it can still be to move parts "until"
  two pins "are on separate strips" when they already are. Checking again after the fixes names a link.

## Rules that must always hold
1. Swapping the legs of a part that I declared symmetric is never a fault.
2. Every short comes with a continuous path of copper and wire that I can follow on my board.
3. A suggested cut never separates two pins that should stay connected.
4. No fix that cuts, links or moves a leg makes a new short or a new break.
5. My board passes only if it connects exactly the pins that I listed, and a right board passes.
   Declaring a part symmetric never makes a right board fail.
6. The two coordinates of a hole name the same hole, from the front and from the back.
7. Every turn that I'm told to make can be made with the real part, in the holes that it has.
8. No fix bends a leg of a rigid part.
9. No fix moves a leg to a hole under a rigid part, or puts a new end of a link there.
10. Apart from trading holes with another leg of its part, no leg is moved by more than five holes,
    counting down and across, singly or together.
11. I'm never told to add a link over a leg, another link or a rigid part without a warning.
12. What `--fix-to` writes reads back as exactly my layout with the fixes that are counted as made,
    with the same parts and nets. So if none was left out and no finding had only advice, it passes.
13. None of my comments is lost, and a right board is written back byte for byte.
14. A run that exits with 2 changes no file.
15. A fix that I skip is never made, not even in part.

## Other rules
- Reversed parts are reported first, and the other findings describe the board with them turned.
  Then come shorts, drilled holes that are in use, crowded holes and breaks.
- A part that can be turned (README.md says which can) is reversed if that brings more of its legs
  to their nets than it takes away, and leaves most of them on their nets. A part that's declared
  symmetric never is. If either of two such parts could be the reversed one, the later in the file
  is blamed. A part that can't be turned is never blamed, but its pins count in judging the others.
- For turning, a strip is a whole lettered row, even if it's cut. Half a turn fits only if it leaves
  as many legs in each hole as before.
- A short's path is on the board before any fix. If it can be, it's also one that the fixes above it
  leave whole. It can't be when the short then runs through a link that they add or a leg they move.
- A short or a break that an earlier fix clears isn't listed again. A crowded hole always is.
- Findings name a symmetric part's legs the way round that fits the board best, which may not be the
  way that they were written. `--connections` and `--draw` show the board just as it was written.
- If just one of two symmetric legs is in a net, and just one of their holes is drilled, the unused
  leg is read as being in the drilled one, whatever breaks that leaves. If both are drilled, and
  both ways round have as many breaks, the used leg is read as in the later hole.
- Otherwise the way round has the fewest breaks. The search for it keeps the best 2,048 readings at a
  time, so it can fall short only if more than 12 symmetric parts depend on each other, on a board
  with many faults. There may then be more findings than necessary.
- If several ways round have the fewest breaks, and the first that's found isn't mended by one fix of
  one step, one that is takes its place. That fix may clear other findings too. Turns aren't counted.
  Of several such ways, it's the first that's tried.
- Parts don't conduct, even between legs that are joined inside them.
- A link is stray only if it makes a short. One that does nothing isn't a fault, and nor is one that
  runs over a part, a leg or another link.
- A leg or a link in a drilled hole is a fault, except for a pin that's in no net, symmetric or not.
- A rigid part covers the smallest rectangle that holds its legs. The copper there may still be cut.
  When a fix moves one end of a link, the other end stays put, even if it's under a rigid part.
- Two legs of a part that isn't rigid may trade holes at any distance, unless either is under a rigid
  part. A leg's other moves, before a trade or after it, add up to at most five holes. A move back
  the way it came takes away from that total.
- Each hole owns the square around it, out to halfway to its neighbours. A rigid part is in a link's
  way if the straight line between the link's ends goes inside a square that the part covers.
  Touching an edge or a corner is clear. A link with an end under a rigid part never is.
- A leg is in a link's way if that line goes inside its hole's square, other than at the link's own
  ends. Another link is if their lines cross, even at a corner, or go inside the same square, even
  at an end. All this is judged on the board as it stands once the link's whole fix is made.
- Where a fix picks both ends of a link, a clear link comes first, then one straight across the
  strips, then the shortest. Where it moves one end, that goes to the nearest free hole on its
  copper, clear or not. Whether a link is clear has no say in which kind of fix is given.
- A fix with several links picks them one at a time, and then moves any that isn't clear but can be.
- A step that adds a link that isn't clear names the first rigid part in the file that's in its way,
  or else the first part with a leg in its way, or else "another link".
- If no small, safe fix is found, the finding gives advice. For a break that's a wire on the back,
  between the holes that the two pins are in once every fix is made. For a short it's to take out
  the first link on its printed path that no fix removes, above it or below. A link that's written
  twice counts until both are removed, and one whose end a fix moves counts as removed. With no such
  link, it's to move one of the two legs, or the whole of its part if that's rigid.
- Only the first mistake in a layout file is reported, and `net` lines are read last. Holes may be in
  either case, but names match exactly. A pin can be listed only once. A comment begins at a word
  that starts with `#`.

## Rules of `--fix-to`
- It makes the report's turns, cuts, links and moved legs, in order. It acts on no advice, and looks
  for no further fixes. A finding counts as one fix made, unless it's left out, or has advice or
  "nothing more". The faults left are those that checking what's written would report.
- Whatever no fix changes stays byte for byte, and only the net change shows. A link that's removed
  and then added again, either way round, leaves no trace. New holes are in capitals, from the front.
- A drilled hole becomes `x`, and `.` if that cut is left out. A knife cut's `|` replaces the first
  character between its holes, or is inserted if they touch. One that's left out becomes a space.
- A moved leg or a turned part changes only the holes in its line, which for a `dip` are those of
  pin 1 and its last pin. Symmetric legs stay the way round that they were written: whichever the
  report names, the hole that it leaves is replaced. If both were in that hole, it's the named one's.
- A removed link's line gets `# removed: ` in front of it, before any indent. If the link is written
  twice, either way round, that's the first. On a later run, that line is a plain comment.
- New links follow the last `link` line, removed or not, or else end the file. They're in the
  report's order, with its ends and its warnings. New lines end as the file's first line does, and so
  does the line before them if it had no ending.
- NEW is the layout's own file if the two names lead to one regular file, just before it's read or
  just before the save. It's then replaced only if it still holds the bytes that were read, so one
  that's been removed counts as changed, and one that's been saved with the same text doesn't.
- If NEW is `-`, the last line begins `Wrote -:`. The layout is printed as it is, with any control
  characters that it has.

## Rules of `--skip`
- A list is numbers in digits, with one comma between each two and no spaces. Order and repeats don't
  matter, and every list that's given counts. It's looked at once the layout has been read.
- A fix is made whole or left out whole. A turn is left out only if it's skipped.
- The other fixes are tried in order, each on the board that the ones made so far leave, with symmetric
  legs the way round that the report has them. One that isn't skipped is still left out if it would:
  - move a leg that a fix or a turn that's left out would have moved
  - add or remove a link that a fix that's left out would have added
  - make a new short or a new break, even if a later fix would clear it
  - make a crowded hole, or a drilled hole that needs copper, where there wasn't one.
- A fix that does none of those is made, even if it no longer clears its fault.
- A new link's warning is the report's, even if a fix that's left out changes what's in its way.
- If two findings each remove a link that's written twice, skipping one keeps one of the two lines.
- `Not made` never lists a finding with advice or "nothing more", even if the fix above it is left out.
