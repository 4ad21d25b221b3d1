import random { Rng }
import ./checker { Diagnosis }
import ./edits { Edit }
import ./helpers { file_of, layout_of }
import ./holes { row_name }
import ./layout { Part }
import ./model { any_layout, make_edit, right_layout, with_random_swaps }
import ./parser { parse_source }
import ./selection { select_fixes }

fn fixed(text: Str, skipped: [Int] = []) -> Text {
  source = parse_source(text)
  diagnosis = diagnose(source.layout)
  selection = select_fixes(source.layout, diagnosis, Set.of(skipped))
  with_fixes_made(source, diagnosis, selection).text
}

test "cuts are made and left out in the drawing" {
  statements = "part R1 A1 A3; part R2 B1 B2; part J1 C1 C3 rigid; net N J1.1 J1.2"
  expect fixed(file_of("ooo ... .x.", statements)) == file_of("oxo .|.. ...", statements)
}

test "a turned part changes only the holes that differ" {
  rest = "part J A1 B1 C1 rigid; net X J.1 Q.e; net Y J.2 Q.b; net Z J.3 Q.c"
  expect fixed(file_of("... ... ...", "{rest}; part\tQ e=c3  rigid b=b03 c=a3 # c3"))
    == file_of("... ... ...", "{rest}; part\tQ e=A3  rigid b=b03 c=C3 # c3")
}

test "a turned dip gets the new holes of pin 1 and its last pin" {
  rest = "part J A1 B1 rigid; net X J.1 U.1; net Y J.2 U.2"
  expect fixed(file_of("..x. ..x.", "{rest}; dip U 1=b4 04=b2"))
    == file_of("..x. ..x.", "{rest}; dip U 1=A2 04=A4")
}

test "a dip whose turn is skipped keeps its line" {
  text = file_of("..x. ..x.", "part J A1 B1 rigid; net X J.1 U.1; net Y J.2 U.2; dip U 1=b4 04=b2")
  expect fixed(text, skipped: [1]) == text
}

test "the hole that a symmetric leg leaves is replaced, whichever way round it's written" {
  (legs, moved) = each(("a1 b1", "A2 b1"), ("b1 a1", "b1 A2"))
  rest = "part J A1 rigid; net X J.1 R.1"
  expect fixed(file_of(".. ..", "{rest}; part R {legs} symmetric"))
    == file_of(".. ..", "{rest}; part R {moved} symmetric")
}

test "of two symmetric legs in one hole, the one that the report names is moved" {
  expect fixed(file_of("..", "part R a1 a1 symmetric; net N R.1 R.2"))
    == file_of("..", "part R a1 A2 symmetric; net N R.1 R.2")
}

const broken = "part J A1 B1 rigid; net N J.1 J.2"

// One fix moves an end of the link, and the next moves its other end, so no "B2 A3" is written.
test "a removed link's line stays, and if it's written twice that's the first" {
  twice = each("link A2 B2", "link B2 A2")
  expect fixed(file_of("... ...", "{broken};  link a2 b2 # one;{twice}"))
    == file_of("... ...", "{broken};# removed:   link a2 b2 # one;{twice};link A3 B3  # added")
}

test "new links follow the last link line, removed or not" {
  parts = "part J A1 B1 C1 rigid; net N J.1 J.2"
  expect fixed(file_of("... ... ...", "link A3 C3;# next;{parts}"))
    == file_of("... ... ...", "# removed: link A3 C3;link A2 B2  # added;# next;{parts}")
}

test "with no link line, new links end the file, and end as its first line does" {
  (first, other) = each(("\n", "\r\n"), ("\r\n", "\n"))
  text = "\u{feff}board{first}..{other}..{other}end{other}" + broken.replace(";", other)
  expect fixed(text) == "{text}{first}link A2 B2  # added{first}"
  expect fixed("{text}{other}# done{other}")
    == "{text}{other}# done{other}link A2 B2  # added{first}"
}

test "a new link keeps its warning" {
  statements = "part J A1; part K C1; part W B1 B2 rigid; net N J.1 K.1; net M W.1 W.2"
  expect fixed(file_of(".. .. ..", statements))
    .ends_with("\nlink A2 C2  # added, in insulated wire on the back, since W is in the way\n")
}

test "a new link's warning is the report's, whatever a later fix adds or a skipped one leaves out" {
  parts = "part J A1 B1 C1 D1 rigid; net X J.1 J.4; net Y J.2 J.3"
  text = file_of(".. .. .. ..", parts)
  (first, second) = ("link A2 D2  # added", "link B2 C2  # added")
  warning = ", in insulated wire on the back, since another link is in the way"
  expect fixed(text) == "{text}{first}\n{second}{warning}\n"
  expect fixed(text, skipped: [1]) == "{text}{second}{warning}\n"
}

test "a link that's removed and then added again, either way round, leaves no trace" {
  rest = "{each("link B2 A2", "link a2 b2")}; part P B3 A4 A3 B4; net X P.1 P.3; net Z P.2 P.4"
  expect fixed(file_of(".... ....", "link B4 A1;link A3 B2;{rest}"))
    == file_of(".... ...|.", "link B4 A1;# removed: link A3 B2;{rest}")
}

test "reading back lets links change their order and their way round, and nothing else" {
  layout = layout_of("... ...", "part R A1 B1; link A2 B2; link A3 B3")
  expect is_same_layout(layout, layout_of("... ...", "part R A1 B1; link B3 A3; link A2 B2"))

  (strips, statements) = each(
    (".|.. ...", "part R A1 B1; link A2 B2; link A3 B3"),
    ("... ...", "part R B1 A1; link A2 B2; link A3 B3"),
    ("... ...", "part R A1 B1; link A2 B2; link A3 B3; link A3 B3"),
    ("... ...", "part R A1 B1; link A2 B3; link A3 B2"),
    ("... ...", "part R A1 B1; link A2 B2; link A3 B3; net N R.1"),
  )
  expect not is_same_layout(layout, layout_of(strips, statements))
}

// A slow model, which makes the fixes a step at a time. It then writes the whole file afresh, and
// has the same seed pick the same spacing, case, comments and line endings as before.

data LinkLine { link: Link, is_removed: Bool = false }

data Draft {
  layout: Layout,
  links: List<LinkLine>,
  added: List<Link> = [],
  warnings: Map<Link, Text> = Map(),
}

fn Draft.new(layout: Layout) -> Draft {
  Draft { layout, links: layout.board.links.map(link => LinkLine { link }) }
}

fn is_same_wire(a: Link, b: Link) -> Bool { a == b or a == Link { from: b.to, to: b.from } }

fn Draft.make(edit self, change: Edit) {
  match change {
    :add_link(link) => {
      removed = @links.find_last_where(line => line.is_removed and is_same_wire(line.link, link))
      if removed is some(at) { @links[at].is_removed = false } else { @added.push(link) }
    }
    :remove_link(link) => {
      kept = @links.find_where(line => not line.is_removed and is_same_wire(line.link, link))
      if kept is some(at) { @links[at].is_removed = true } else { expect @added.has(link) }
      @added.retain(other => other != link)
    }
    else => make_edit(edit @layout, change)
  }
}

fn model_fixes(written: Layout, diagnosis: Diagnosis, left_out: [Int]) -> Draft {
  var draft = Draft(written)
  for index, reversal in diagnosis.reversals {
    if left_out.has(index + 1) { continue }
    for turn in reversal.turns { draft.layout.pins[turn.pin].hole = turn.to }
  }

  // Symmetric legs take the report's names while its steps are made, and then get their own back.
  var renamed = List<(Size, Size)>()
  for a, pin in written.pins {
    if pin.twin is some(b) and a < b and pin != diagnosis.plan.judged.pins[a] {
      renamed.push((a, b))
    }
  }

  for (a, b) in renamed { draft.layout.swap_legs(a, b) }

  // The warnings are the report's, so they're about a board on which no fix is left out.
  var reported = copy diagnosis.plan.judged
  for index, finding in diagnosis.plan.findings {
    :edits(edits) = finding.fix else continue
    for change in edits { make_edit(edit reported, change) }
    if left_out.has(diagnosis.reversals.size + index + 1) { continue }
    for change in edits {
      draft.make(change)
      if change is :add_link(link) { draft.warnings[link] = model.warning_for(reported, link) }
    }
  }

  for (a, b) in renamed { draft.layout.swap_legs(a, b) }
  draft
}

fn pick(edit rng: Rng, choices: [Text]) -> Text { choices[rng.below(choices.size)] }

fn blank(edit rng: Rng) -> Text { pick(edit rng, [" ", " ", "  ", "\t", " \r", "\u{c}"]) }

fn hole_word(edit rng: Rng, was: Hole, now: Hole) -> Text {
  if rng.chance(0.5) and was == now { was.name().lower_ascii() } else { now.name() }
}

fn strip_text(edit rng: Rng, row: Int, was: Board, now: Board) -> Text {
  var text = pick(edit rng, ["", "-", row_name(row), "{row_name(row)}  "])
  for column in 0..was.columns {
    hole = Hole { row, column }
    (front, back) = (pick(edit rng, ["", " ", "-", "\t"]), pick(edit rng, ["", " ", "--"]))
    gap = front + back
    text += match (was.cuts.has(:knife(hole.left())), now.cuts.has(:knife(hole.left()))) {
      (true, true) => "{front}|{back}"
      (true, false) => "{front} {back}"
      (false, true) => "|{gap.last_bytes(max(gap.size - 1, 0))}"
      (false, false) => gap
    }

    plain = pick(edit rng, [".", "o"])
    text += if now.is_drilled(hole) { "x" } else if was.is_drilled(hole) { "." } else { plain }
  }

  text
}

fn part_text(edit rng: Rng, part: Part, was: Layout, now: Layout) -> Text {
  var words: List<Text> = ["part", part.name]
  for leg, pin in part.pins {
    label = pick(edit rng, ["", "{leg + 1}="])
    words.push(label + hole_word(edit rng, was.pins[pin].hole, now.pins[pin].hole))
  }

  if was.pins[part.pins[0]].twin is not none { words += ["symmetric", "1", "2"] }
  if part.is_rigid { words.insert(rng.between(2, words.size), "rigid") }
  words.join(blank(edit rng))
}

data Statement { text: Text, is_link: Bool = false, is_removed: Bool = false }

fn statements(edit rng: Rng, was: Layout, draft: Draft) -> List<Statement> {
  var found = List<Statement>()
  for part in was.parts {
    found.push(Statement { text: part_text(edit rng, part, was, draft.layout) })
  }

  // The links keep their order, with other lines between them.
  var next: Size = 0
  for line in draft.links {
    ends = [line.link.from, line.link.to].map(end => hole_word(edit rng, end, end))
    text = "link {ends.join(blank(edit rng))}"
    next = rng.between(next, found.size) + 1
    found.insert(next - 1, Statement { text, is_link: true, is_removed: line.is_removed })
  }

  for pin in was.pins {
    net = was.nets[pin.net] else continue
    found.insert(rng.between(0, found.size), Statement { text: "net {net} {pin.name}" })
  }

  found
}

fn added_line(draft: Draft, link: Link) -> Text {
  "link {link.from.name()} {link.to.name()}  # added{draft.warnings[link]}"
}

fn file_text(seed: u64, was: Layout, draft: Draft) -> Text {
  var rng = random.new(seed)
  var all: List<Statement> = [Statement { text: "board" }, Statement { text: "1 2 3" }]
  for row in 0..was.board.rows {
    all.push(Statement { text: strip_text(edit rng, row, was.board, draft.layout.board) })
  }

  all += [Statement { text: "end" }] + statements(edit rng, was, draft)
  ending = pick(edit rng, ["\n", "\r\n"])
  var text = pick(edit rng, ["", "\u{feff}"]) + "# title" + ending
  last_link = all.find_last_where(line => line.is_link) else all.size - 1
  for at, line in all {
    text += pick(edit rng, ["", "", "\n", "# link A1 B1\r\n"])
    if line.is_removed { text += "# removed: " }
    text += pick(edit rng, ["", " ", "\t"]) + line.text
    text += pick(edit rng, ["", " ", " # o.x|-", "\t#A1 k=b2 µ"])

    added: List<Link> = if at == last_link { copy draft.added } else { [] }
    if at + 1 < all.size or rng.chance(0.5) {
      text += pick(edit rng, ["\n", "\r\n"])
    } else if not added.is_empty() {
      text += ending
    }

    for link in added { text += added_line(draft, link) + ending }
  }

  text
}

test "a file changes just as the model's does, with or without skips, and passes if all is fixed" (
  seed: u64,
) {
  var rng = random.new(seed)
  for _ in 0..10 {
    layout = any_layout(edit rng)
    style = u64(rng.below(1_000_000))
    source = parse_source(file_text(style, layout, Draft(layout)))
    diagnosis = diagnose(source.layout)
    has_advice = diagnosis.plan.findings.any(finding => finding.fix is :by_hand)
    for skipped in [Set<Int>(), model.random_numbers(edit rng, diagnosis.fault_count())] {
      selection = select_fixes(source.layout, diagnosis, skipped)
      file = with_fixes_made(source, diagnosis, selection)
      expect file.text
        == file_text(style, layout, model_fixes(source.layout, diagnosis, selection.left_out))
      expect file.faults_left == diagnose(parse(file.text)).fault_count()
      if skipped.is_empty() {
        expect selection.left_out.is_empty() and (has_advice or file.faults_left == 0)
      }
    }
  }
}

test "a right board is written back byte for byte" (seed: u64) {
  var rng = random.new(seed)
  right = right_layout(edit rng)
  layout = with_random_swaps(edit rng, right)
  text = file_text(seed, layout, Draft(layout))
  expect fixed(text) == text
}

fn comments_in(text: Str) -> List<Text> {
  text.lines().filter_map(line => copy try line.cut('#').1)
}

test "no comment is lost" (seed: u64) {
  var rng = random.new(seed)
  layout = any_layout(edit rng)
  text = file_text(seed, layout, Draft(layout))
  var left = comments_in(text).reversed()
  for comment in comments_in(fixed(text)) {
    if left.last() is some(next) and (comment == next or comment.ends_with("#{next}")) {
      _ = left.pop()
    }
  }

  expect left.is_empty()
}
