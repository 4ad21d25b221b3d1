// Reads the report as its user would, and does what it says to the model's board.
import random
import ./board { Link }
import ./checker { diagnose }
import ./helpers { at }
import ./model {
  Errors, any_layout, any_layouts, conducts, errors_of, make_edit, random_layout, shared_holes,
  turned_legs,
}
import ./views

// Returns the holes that a line names, and expects each to be the same hole from the back.
fn holes_in(board: Board, line: Str) -> List<Hole> {
  words = line.words().list()
  var holes = List<Hole>()
  for i, word in words {
    if word != "(back" { continue }
    (front, back) = (at(words[i - 1]), at(words[i + 1].cut(')').0))
    expect board.has(front) and back == Hole { ..front, column: board.columns - 1 - front.column }
    holes.push(front)
  }

  holes
}

fn pins_in(layout: Layout, line: Str) -> List<Size> {
  line.words().filter_map(word => layout.pins.find_where(pin => pin.name == word))
}

// Returns the hole at the end of a path, having followed it one hole at a time.
fn follow(board: Board, start: Hole, lines: [Text]) -> Hole {
  var here = start
  for line in lines {
    to = holes_in(board, line)[0]
    if line.starts_with("Path: ") {
      expect to == start
    } else if line.starts_with("through the link to ") {
      expect board.links.any(link => [link.from, link.to].sorted() == [here, to].sorted())
      here = to
    } else {
      expect line.starts_with("along the copper to ") and here.row == to.row and here != to
      while here != to {
        next = if here.column < to.column { here.right() } else { here.left() }
        expect conducts(Board { ..board, links: [] }, here, next)
        here = next
      }
    }
  }

  here
}

// Expects what a finding says about the board to be true of it.
fn expect_fault(layout: Layout, lines: [Text]) {
  (title, board) = (lines[0], layout.board)
  (pins, holes) = (pins_in(layout, title), holes_in(board, title))
  ends = pins.map(pin => layout.pins[pin].hole)
  if title.starts_with("Short") {
    expect errors_of(layout).shorts.has((pins[0], pins[1]))
    expect lines.size > 1 and follow(board, ends[0], lines[1..]) == ends[1]
  } else if title.starts_with("Break") {
    expect errors_of(layout).breaks.has((pins[0], pins[1])) and holes_in(board, lines[1]) == ends
  } else {
    expect if title.starts_with("Crowded hole") {
      shared_holes(layout).has(holes[0])
    } else {
      title.starts_with("No copper") and board.cuts.has(:drill(holes[0]))
    }

    expect ends.all(end => end == holes[0])
    expect ends.size == layout.pins.count(pin => pin.hole == holes[0])
    expect holes[1..].all(other => conducts(board, holes[0], other))
  }
}

fn turn_as_told(edit layout: Layout, title: Str, fix: Str) {
  pin = pins_in(layout, title)[0]
  part = copy layout.parts[layout.pins[pin].part]
  expect title.starts_with("Reversed part: {part.name} ") and fix.starts_with("turn {part.name} ")
  expect holes_in(layout.board, title) == [layout.pins[pin].hole]

  legs = turned_legs(part.pins.map(leg => layout.pins[leg].hole), part.is_rigid)
    else panic("the part can be turned")
  for i, leg in part.pins { layout.pins[leg].hole = legs[i] }
  expect pins_in(layout, fix) == [pin] and holes_in(layout.board, fix) == [layout.pins[pin].hole]
}

// Returns the edit that a step of a fix asks for, or none if it's only advice or "nothing more".
fn edit_in(layout: Layout, step: Str) -> Edit? {
  match (step.words().list()[..], holes_in(layout.board, step)[..]) {
    (_, []) | (["no", "safe", "cut", ..], _) => none
    (["drill", "out", ..], [hole]) => :cut(:drill(hole))
    (["leave", "out", ..], [hole]) => :restore(:drill(hole))
    (["cut", "the", ..], [a, b]) if b == a.right() => :cut(:knife(a))
    (["leave", "out", ..], [a, b]) if b == a.right() => :restore(:knife(a))
    (["add", "a", "link", ..], [from, to]) => :add_link(Link { from, to })
    (["remove", "the", "link", ..], [from, to]) => :remove_link(Link { from, to })
    (["move", ..], [from, to]) => :move_leg(pins_in(layout, step)[0], from, to)
    else => panic("a reader can't do this: {step}")
  }
}

data Entry { fault: List<Text>, steps: List<Text> }

fn entries_in(report: [Text]) -> List<Entry> {
  var entries = List<Entry>()
  for line in report[..report.size - 1] {
    text = line.trim()
    if line.strip_prefix("{entries.size + 1}. ") is some(title) {
      entries.push(Entry { fault: [title], steps: [] })
    } else if (text.strip_prefix("Fix: ") else text.strip_prefix("and ")) is some(step) {
      entries[entries.size - 1].steps.push(step)
    } else if not text.is_empty() {
      entries[entries.size - 1].fault.push(text)
    }
  }

  entries
}

// Returns the wire that a break's advice asks for, which may be between "those two joints".
fn wire_in(board: Board, found: Entry) -> Link? {
  step = found.steps[0]
  if not step.contains("solder a wire") { return none }
  [from, to] = holes_in(
    board,
    if step.contains("those two joints") { found.fault[1] } else { step },
  )[..] else panic("a wire has two ends")
  Link { from, to }
}

fn expect_report_to_mend(take layout: Layout) {
  diagnosis = diagnose(layout)
  entries = entries_in(findings(diagnosis))
  expect entries.size == diagnosis.fault_count()

  // The report names symmetric legs whichever way round fits the board best.
  for a in 0..layout.pins.size {
    if layout.pins[a].twin is some(b) and layout.pins[a] != diagnosis.plan.judged.pins[a] {
      layout.swap_legs(a, b)
    }
  }

  turn_count = entries.count(each => each.fault[0].starts_with("Reversed"))
  for turn in entries[..turn_count] { turn_as_told(edit layout, turn.fault[0], turn.steps[0]) }
  for each in entries[turn_count..] { expect_fault(layout, each.fault) }

  var wires = List<Link>(), has_short_left = false, has_crowding_left = false
  for found in entries[turn_count..] {
    if wire_in(layout.board, found) is some(wire) {
      wires.push(wire)
      continue
    }

    for step in found.steps {
      match edit_in(layout, step) {
        some(change) => make_edit(edit layout, change)
        none => if found.fault[0].starts_with("Short") {
          has_short_left = true
        } else if not step.starts_with("nothing more") {
          has_crowding_left = true
        }
      }
    }
  }

  // The wires are on the back, so they take up no holes.
  expect has_crowding_left or shared_holes(layout).is_empty()
  layout.board.links += wires
  errors = errors_of(layout)
  expect errors.breaks.is_empty() and (has_short_left or errors.shorts.is_empty())
}

test "the report is true of the board, and doing what it says mends it" (seed: u64) {
  for layout in any_layouts(seed, 10) { expect_report_to_mend(layout) }
}

test "no step and no advice says to move a rigid part's leg" (seed: u64) {
  var rng = random.new(seed)
  layout = any_layout(edit rng)
  for step in entries_in(findings(diagnose(layout))).flat_map(found => copy found.steps) {
    (_, some(order)) = step.cut_text("move ") else continue
    for pin in pins_in(layout, order.cut_text(" until ").0) {
      expect not layout.parts[layout.pins[pin].part].is_rigid
    }
  }
}

// The links that a printed path goes through, each with its ends in the path's order.
fn links_along(board: Board, lines: [Text]) -> List<Link> {
  stops = lines.map(line => holes_in(board, line)[0])
  List
    .filled_by(lines.size, i => i)
    .filter(i => lines[i].starts_with("through the link"))
    .map(i => Link { from: stops[i - 1], to: stops[i] })
}

test "a short's advice names the first link on its path that no fix removes, if there is one" (
  seed: u64,
) {
  var rng = random.new(seed)
  for round in 0..20 {
    var layout = any_layout(edit rng)

    // Rigid parts have fewer fixes, so more of their shorts get advice.
    for edit part in layout.parts { part.is_rigid = part.is_rigid or round >= 10 }
    (board, entries) = (copy layout.board, entries_in(findings(diagnose(layout))))
    var kept = board.links.map(link => [link.from, link.to].sorted())
    for step in entries.flat_map(found => copy found.steps) {
      if step.starts_with("remove the link")
          and kept.find(holes_in(board, step).sorted()) is some(at) {
        kept.remove(at)
      }
    }

    for found in entries {
      advice = found.steps[0].strip_prefix("no safe cut was found, so ") else continue
      links = links_along(board, found.fault[1..])
      match links.first_where(link => kept.has([link.from, link.to].sorted())) {
        some(link) => expect advice.starts_with("take out the link from ")
          and advice.ends_with(", and check again")
          and holes_in(board, advice) == [link.from, link.to]
        none => expect advice.starts_with("move ")
      }
    }
  }
}

test "a step that adds a link names what's in its way once the whole fix is made" (seed: u64) {
  for written in any_layouts(seed, 10) {
    diagnosis = diagnose(written)
    var layout = copy diagnosis.plan.judged
    for index, found in entries_in(findings(diagnosis))[diagnosis.reversals.size..] {
      :edits(edits) = diagnosis.plan.findings[index].fix else continue
      for change in edits { make_edit(edit layout, change) }
      for step in found.steps {
        some(:add_link(link)) = edit_in(layout, step) else continue
        expect step.ends_with(")" + model.warning_for(layout, link))
      }
    }
  }
}

test "a leg is drawn at each of its two coordinates" (seed: u64) {
  var rng = random.new(seed)
  layout = random_layout(edit rng, is_tidy: true)
  strips = views.drawings(layout).filter_map(line => {
    (label, marks) = line.cut_text("  ")
    if label.is_empty() { none } else { copy try marks }
  })

  for pin in layout.pins {
    [front, _, back] = place(layout.board, pin.hole).trim_suffix(")").words().list()[..]
      else panic("a place has two coordinates")
    expect strips[at(front).row][2 * at(front).column] == '*'
    expect strips[layout.board.rows + at(back).row][2 * at(back).column] == '*'
  }
}
