// Writes a layout file out again with the chosen fixes made. It compares the board before the
// first fix with the board after the last, so what one fix does and another undoes leaves no trace.
import ./board { Board, Link }
import ./checker { Diagnosis, diagnose }
import ./drawing { redraw_strip }
import ./holes { Hole }
import ./layout { Layout, Pin }
import ./parser { Source, parse }
import ./report { link_warning }
import ./selection { Selection, starts_from }
import ./symmetry { has_same_holes }

pub data FixedFile { text: Text, faults_left: Int }

// Whether a layout is the mended one, but for the way round of symmetric legs and of links, and the
// order of the links.
spec fn matches(found: Layout, mended: Layout) -> Bool {
  found.parts == mended.parts
    and found.nets == mended.nets
    and found.board == Board { ..mended.board, links: found.board.links }
    and is_permutation(
      found.board.links.map(link => link.ends()),
      mended.board.links.map(link => link.ends()),
    )
    and has_same_legs(found, mended)
}

spec fn has_same_legs(found: Layout, mended: Layout) -> Bool {
  found.pins.size == mended.pins.size and every i, pin in mended.pins {
    found.pins[i] == Pin { ..pin, hole: found.pins[i].hole }
      and has_same_holes(mended.pins, found.pins, i, pin.twin else i)
  }
}

pub fn with_fixes_made(source: Source, diagnosis: Diagnosis, selection: Selection) -> FixedFile {
  proved require source.layout.is_well_formed()
  proved require starts_from(source.layout, selection)
  claim parse(result.text) returns found and matches(found, selection.mended)

  fixed = fixed_layout(source.layout, selection)
  text = rewritten(source, fixed, link_warnings(diagnosis, selection.left_out))

  // Editing the text isn't proved, and it may replace the user's only copy, so it's read back.
  found = parse(text) catch _ { panic("what's written can be read") }
  if not is_same_layout(found, fixed) { panic("what's written has just the fixes made") }
  FixedFile { text, faults_left: diagnose(found).fault_count() }
}

// Links may be in any order, and either way round.
fn is_same_layout(a: Layout, b: Layout) -> Bool {
  a == Layout { ..b, board: Board { ..b.board, links: a.board.links } }
    and a.board.links.map(link => link.ends()).sorted()
      == b.board.links.map(link => link.ends()).sorted()
}

// The mended board, with its symmetric legs the way round that they were written.
fn fixed_layout(written: Layout, selection: Selection) -> Layout {
  proved require written.is_well_formed()
  proved require starts_from(written, selection)
  claim identical(result, Layout { ..selection.mended, pins: result.pins })
  claim has_same_legs(result, selection.mended)

  // A symmetric part that no fix moves keeps each leg in the hole that it was written with.
  claim every i, pin in written.pins {
    if pin.twin is some(twin) and is_unmoved(selection, i) and is_unmoved(selection, twin) {
      result.pins[i].hole == pin.hole
    }
  }

  (turned, mended) = (selection.turned, selection.mended)
  Layout {
    ..mended,
    pins: List.filled_by(written.pins.size, pin => Pin {
      ..mended.pins[pin],
      hole: mended.pins[reported_as(written, turned, pin)].hole,
    }),
  }
}

spec fn is_unmoved(selection: Selection, pin: Int) -> Bool {
  selection.mended.pins.get(pin) == selection.turned.pins.get(pin)
}

// The pin that the report names for the leg that was written as this one.
fn reported_as(written: Layout, turned: Layout, pin: Size) -> Size {
  twin = written.pins[pin].twin else return pin
  if turned.pins[pin].hole == written.pins[pin].hole { pin } else { twin }
}

// For each link that's added, the report's warning in the last fix that adds it and is made.
fn link_warnings(diagnosis: Diagnosis, left_out: [Int]) -> Map<Link, Text> {
  var warnings = Map<Link, Text>()
  for index, finding in diagnosis.plan.findings {
    :edits(edits) = finding.fix else continue
    if left_out.has(diagnosis.finding_number(index)) { continue }
    for change in edits {
      :add_link(link) = change else continue
      warnings[link] = link_warning(diagnosis.plan.judged, finding, link)
    }
  }

  warnings
}

fn rewritten(source: Source, fixed: Layout, warnings: Map<Link, Text>) -> Text {
  written = source.layout
  var lines = lines_with_endings(source.text)
  for row, number in source.strip_lines {
    lines[number - 1] = redraw_strip(lines[number - 1], row, written.board, fixed.board)
  }

  for word in source.leg_words {
    hole = fixed.pins[word.pin].hole
    if hole != written.pins[word.pin].hole {
      lines[word.line_number - 1] = with_hole(lines[word.line_number - 1], word.position, hole)
    }
  }

  (removed, added) = link_changes(written.board.links, fixed.board.links)
  for link in removed { lines[source.link_lines[link] - 1].insert(0, "# removed: ") }

  ending = if lines[0].ends_with("\r\n") { "\r\n" } else { "\n" }
  last = (source.link_lines.last() else lines.size) - 1
  for link in added {
    if not lines[last].ends_with("\n") { lines[last] += ending }
    lines[last] += "link {link.from.name()} {link.to.name()}  # added{warnings[link]}"
    lines[last] += ending
  }

  lines.join("")
}

// Returns the positions of the written links that are gone, and the links that are new. Matching
// starts from the end, so of a link that's written twice, it's the first that goes.
fn link_changes(written: [Link], fixed: [Link]) -> (List<Size>, List<Link>) {
  var removed = List<Size>(), unmatched = copy fixed
  for position, link in reverse written {
    match unmatched.find_where(other => other.ends() == link.ends()) {
      some(at) => _ = unmatched.remove(at)
      none => removed.push(position)
    }
  }

  (removed, unmatched)
}

fn lines_with_endings(text: Str) -> List<Text> {
  var lines = List<Text>(), rest = text
  while rest.find('\n') is some(end) {
    lines.push(rest[..end + 1])
    rest = rest[end + 1..]
  }

  if not rest.is_empty() { lines.push(rest) }
  lines
}

// Replaces the hole in one word of a line, which is either "C5" or "k=C5".
fn with_hole(line: Str, position: Size, hole: Hole) -> Text {
  words = line.words().list()
  var rest = line
  for word in words[..=position] { rest = rest.trim_start()[word.size..] }

  old_hole = words[position].cut('=').1 else words[position]
  line[..line.size - rest.size - old_hole.size] + hole.name() + rest
}
