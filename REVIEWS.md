# Reviews

## 2027-01-09, after `--skip`

Two bugs: one slow case, and one small wrong diagnosis. No crash, lost data or wrong pass was seen.

### Bug 1: a half-wired board with no cuts yet takes minutes

This script writes a board of 31 strips by 110 holes, with 44 chips, 308 two-pin nets and no cuts.
Adding the rest of the cuts and links is the job that README.md offers `--fix-to` for.

```python
import sys, random
keep = int(sys.argv[1])  # how many links in every 10 are drawn
hole = lambda r, c: 'A' * (r // 26) + chr(65 + r % 26) + str(c + 1)
print('board', *['.' * 110] * 31, 'end', sep='\n')
pins = []
for u in range(44):
    r, c = u // 11 * 8, u % 11 * 10 + 3
    print(f'dip U{u} 1={hole(r, c)} 14={hole(r, c + 3)}')
    for i in range(7):
        pins += [(f'U{u}.{i + 1}', hole(r + i, c - 1)), (f'U{u}.{14 - i}', hole(r + i, c + 4))]
random.Random(1).shuffle(pins)
for n, (a, b) in enumerate(zip(pins[::2], pins[1::2])):
    print(f'net N{n} {a[0]} {b[0]}')
    if n % 10 < keep: print(f'link {a[1]} {b[1]}')
```

Run `python3 gen.py 5 > half.txt; tmp/main half.txt`.

| Links drawn | Time |
|-|-|
| none (`gen.py 0`) | 0.2 s |
| half (`gen.py 5`) | **166 s** |
| nine in ten (`gen.py 9`) | 20 s |
| all (`gen.py 10`) | 0.2 s |

- **Right:** a report in seconds, as for the same board with no links or with all of them.
- **Seen:** nearly three minutes with nothing printed. The same pattern on 39 x 200, with 100 chips and
  nine links in ten, was stopped unfinished after 9 minutes. A 39 x 110 board with 200 two-legged parts,
  229 links and no cuts took 227 s. Small boards are fine: 15 chips took 2 s.

### Bug 2 (minor): a reversed transistor isn't called reversed if one outer leg also lacks its link

    board
    ......
    ......
    ......
    ......
    ......
    end
    part J1 e=C1 b=B1 c=E1
    part Q1 e=A5 b=B5 c=C5
    net E J1.e Q1.e
    net B J1.b Q1.b
    net C J1.c Q1.c

- **Right:** `Reversed part: Q1`, and then a missing link for Q1.c. NOTES.md says that a part is reversed
  if turning it "brings more of its legs to their nets than it takes away, and leaves most of them on
  their nets". Turning Q1 brings `e` to its net, takes none away, and leaves two of three on their nets,
  as `--connections` shows for the turned board.
- **Seen:** no reversed part, but a short and a break, with the fixes "move Q1.c from C5 to E5" and
  "move Q1.e from A5 to C5". They give the right circuit, but by crossing the transistor's legs.

### For the owner to decide

Each of these is allowed by README.md or NOTES.md, but could hurt.

1. **A new link can lie right over another joint, with no warning.** On an empty board of 4 strips by 6
   holes, write `part J1 A1 B1 C1 D1 rigid`, `net X J1.1 J1.4` and `net Y J1.2 J1.3`. `--fix-to` adds
   `link A2 D2` and `link B2 C2`, one on top of the other, though four more columns are free. A link is
   taken to touch only its ends, but in bare wire these short X to Y. The same happens over a resistor's
   legs. Should a fix avoid that, or ask for insulated wire?
2. **A part that's drawn under a chip passes.** `part R1 A6 B6` under `dip U1 1=A4 4=A7` gives "No
   faults" if it's wired right. No fix would put a leg there. Should it be a finding?
3. **A turn can make a new short, and `--fix-to` still makes it.** On an empty board of 2 strips by 5
   holes, write `part P0 B4 A4`, `part P1 A2 B2`, `part P2 A3 A1`, `net N0 P2.2 P1.1 P1.2 P0.1`,
   `net N1 P2.1` and `net N2 P0.2`. P0 is turned, which newly joins P0.1 to P2.1, and that short is left,
   with advice and exit code 1. Nor is a turn held back when an earlier one is skipped. NOTES.md's second
   open question says that `--fix-to` has never added a fault, which is true only of the other fixes.
4. **A half-wired board gets poor advice.** In bug 1's half-wired board, 260 findings say to move a whole
   chip, though the usual cuts and the missing links would make it right. Should the advice say to add
   the missing links first?
5. **A report can be lost without a word.** With standard output on a full disk, a faulty board gives
   exit code 1 and no message. A right one gives a message and exit code 101, which README.md doesn't
   list. So does `--fix-to`, after it has saved the file.

### What was tried

- About 100,000 small random boards against a separate model, each with `--fix-to`, and the faulty ones
  with three random `--skip` lists. They had crowded and drilled holes, doubled links, symmetric legs,
  chips, CRLF and comments. The verdict, the board that's written, the counts, `Not made` and the kept
  comments all agreed. The only skipped step that another fix also took was removing a link that's
  written twice, as NOTES.md allows.
- About 260,000 more plausible boards: none crashed, each passed once fixed unless it had advice, and none
  was told to swap symmetric legs.
- Odd `--skip` lists and misplaced options. Unicode spaces, control characters and odd line endings.
- Writing in place, through symbolic, dangling and looping links, to a folder, to devices and to a full
  or closed output, and piping the program into itself.
- Boards of up to 40 x 200, with up to 400 parts or 100 chips, and resistor matrices of up to 20 x 20.
- Not tried: a kill or a power cut during a save, and files that the user may not write.

## 2027-01-09, a second look at the same program

Four more bugs, worst first. The two above are still there. No crash was seen.

### Bug 3: one misplaced leg gets cuts that take the ground pin off its net

An RC filter, right but for R1's second leg, which is in B1 and belongs in A1:

    board
    .........
    .........
    .........
    end
    part J1 C3 B3 rigid
    part R1 C1 B1 symmetric
    part R2 A5 B5 symmetric
    part C1 A7 B7 symmetric
    net IN  J1.1 R1.1
    net GND J1.2 R2.2 C1.2
    net OUT R1.2 R2.1 C1.1

- **Right:** one fault, with the fix "move R1.2 from B1 to A1". That's what the program says if the
  last two lines trade places, or if no part is declared symmetric. SPEC.md asks for a small fix, and
  says that a suggested cut never separates two pins that should stay connected.
- **Seen:** two faults. The first adds an insulated link from B2 to B4, and cuts the strip on both sides
  of J1.2. The second is "R2.2 (GND) doesn't reach J1.2", with advice to solder a wire on the back.
  `--connections` shows the three GND pins joined before, and `J1.2 (alone)` in what `--fix-to` writes,
  which exits with 1.
- The report takes R2 and C1 the other way round, so the proofs hold, and NOTES.md doesn't say which
  way a tie goes. But the order of two `net` lines shouldn't turn a moved leg into all that.

### Bug 4: `--fix-to` in place silently loses an edit that's saved while it runs

Change `range(44)` to `range(15)` in bug 1's script, so that a run takes about 3 s.

    python3 gen.py 5 > b.txt
    tmp/main --fix-to b.txt b.txt & sleep 1; echo '# my note' >> b.txt; wait

- **Right:** the note is kept, or the run stops with a message and changes nothing. Rule 13 says that no
  comment is lost, and README.md offers writing to the layout's own file with no such warning.
- **Seen:** `Wrote b.txt: 143 fixes made, 3 faults left.`, and the note is gone. Most runs are too short
  for this, but bug 1's last for minutes.

### Bug 5 (minor): the advice for a short is to reach separate strips, when the pins are on them already

    board
    .......
    .......
    .......
    end
    part J1 B1 C1 rigid
    part J2 A5 B5 rigid
    link B2 A4
    link A7 C3
    net X J1.1 J1.2
    net Y J2.1 J2.2

- **Right:** advice that would clear the short, which runs through the link from B2 to A4.
- **Seen:** the only fix is "move the whole of J1 or the whole of J2 until J1.1 and J2.1 are on separate
  strips". They're on B and A, so there's nothing to do, and the short stays. Bug 1's script with
  `range(11)` and `gen.py 5` gives "move the whole of U4 until U4.5 and U4.8 are on separate strips", for
  two pins of one chip, on strips E and G.

### Bug 6 (minor): "no leg can move along this strip", when one can

    board
    ............
    ............
    end
    part R1 A2
    part R2 A2
    part J1 A3 A8 rigid
    link A2 B12
    net X R1.1 R2.1 J1.1 J1.2

- **Right:** move R2.1 to A1, which is free, and the link's end to A9. That board passes.
- **Seen:** a crowded hole, with "no leg can move along this strip, so move one of the parts, or solder
  to the joint on the back". Without the link, the program does move R2.1 to A1.

### For the owner to decide

6. **A leg named like `#CS` can vanish, and the board then passes.** On one strip of 4 holes,
   `part U1 a=A1 b=A2 #CS=A3` with `net X U1.a U1.b` gives "No faults", though the third leg is shorted
   to X. NOTES.md says that such a word begins a comment, but README.md doesn't. It's caught only if a
   net names the leg. Should a comment that looks like a leg be refused?
7. **A stray cut may be called a missing link.** Draw the strips `.....x..` and `........`, with
   `part J1 A8 rigid`, `part R1 A1 B1 symmetric`, `part C1 A3 B3 symmetric`, `net OUT R1.2 C1.2` and
   `net IN J1.1 R1.1 C1.1`. The fix is a link from B7 to A7, which works, but the cut at A6 is never
   named. It is without `symmetric`. As in bug 3, both ways round have as many breaks. Should a tie go
   to the one with the smaller fix?

### What was tried

- 190,000 tries at building a right board and then making one to eight mistakes in it. A separate model
  followed each report step by step: both coordinates, paths, turns, moves, the warnings on links and the
  choice of link all agreed, and each board passed afterwards unless it had advice. On the first 40,000,
  the right boards all passed, and `--draw` and `--connections` agreed too.
- A single missing cut, missing link or stray link never gave more than one finding. A single reversed
  part that made a fault was named, but for 23 chips. In the two of those that I read, the chip's nets
  reached no other part, so nothing showed which way round it went.
- Boards of up to 40 x 200 with 400 parts: right, with up to 30 mistakes, with no links, no cuts or
  neither, and with the cuts mirrored. The slowest took 4 s.
- 300 kills at random moments of an in-place save of 8 MB: the file was always whole, old or new. A save
  over the file size limit exits with 2 and changes nothing. File modes are kept. Named pipes, hard
  links, very long names and names that aren't UTF-8 gave no surprise.
- Two layouts in one file, a pin listed twice, and huge hole and pin numbers are refused with a message.
- Not tried: a power cut, and files that the user may not write.
