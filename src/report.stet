// Puts the findings into words, as a list of lines.
part proofs/report

import ./advice { advice }
import ./board { Board, Cut, Link, Trail }
import ./checker { Diagnosis }
import ./clearance { Obstacle, comes_first, is_blocked }
import ./edits { Edit }
import ./holes { Hole }
import ./layout { Layout }
import ./places { both_coordinates, place }
import ./plan { Fault, Finding, Fix, Plan, has_path }
import ./reversals { Reversal }

spec data Paragraph { lines: List<Text> }

// Whether the report has a paragraph that gives the way from one pin of this short to the other.
spec fn shows_path(report: [Text], layout: Layout, short: Fault) -> Bool {
  any paragraph: Paragraph {
    has_paragraph(report, paragraph.lines) and has_directions(paragraph.lines, layout, short)
  }
}

// A short's paragraph has a title, then the path, and then the fix.
spec fn has_directions(paragraph: [Text], layout: Layout, short: Fault) -> Bool {
  short is :short(from, to)
    and from < layout.pins.size
    and to < layout.pins.size
    and any end in 1..=paragraph.size {
      gives_directions(
        layout.board,
        paragraph[1..end],
        layout.pins[from].hole,
        layout.pins[to].hole,
      )
    }
}

// Whether the report has these lines in a row, each after a margin.
spec fn has_paragraph(report: [Text], paragraph: [Text]) -> Bool {
  any start in 0..=report.size { has_paragraph_at(report, paragraph, start) }
}

spec fn has_paragraph_at(report: [Text], paragraph: [Text], start: Int) -> Bool {
  0 <= start
    and start + paragraph.size <= report.size
    and every i, line in paragraph { report[start + i].ends_with(line) }
}

// Whether these lines have a warning for each link that a fix adds with something in its way, on
// the board that the fix leaves.
spec fn warns_of_links(lines: [Text], judged: Layout, after: Layout, fix: Fix) -> Bool {
  :edits(edits) = fix else return true
  every change in edits {
    if change is :add_link(link) and is_blocked(after, link) {
      any obstacle: Obstacle {
        comes_first(after, link, obstacle)
          and any line in lines { line.ends_with(warning(judged, link, obstacle)) }
      }
    }
  }
}

// Whether these lines have a warning for each of a finding's obstacles.
spec fn names_obstacles(lines: [Text], layout: Layout, finding: Finding) -> Bool {
  :edits(edits) = finding.fix else return true
  every change in edits {
    if change is :add_link(link) and finding.obstacles.get(link) is some(obstacle) {
      any line in lines { line.ends_with(warning(layout, link, obstacle)) }
    }
  }
}

spec fn warning(layout: Layout, link: Link, obstacle: Obstacle) -> [u8] {
  opaque
  name: [u8] = match obstacle {
    :rigid_part(at) | :leg(at) => if layout.parts.get(at) is some(part) { part.name } else { "" }
    :link => "another link"
  }

  "add a link from "
    + both_coordinates(layout.board, link.from)
    + " to "
    + both_coordinates(layout.board, link.to)
    + ", in insulated wire on the back, since "
    + name
    + " is in the way"
}

pub fn findings(diagnosis: Diagnosis) -> List<Text> {
  claim every i, finding in diagnosis.plan.findings {
    warns_of_links(result, diagnosis.plan.judged, diagnosis.plan.board_after(i), finding.fix)
  }

  claim every finding in diagnosis.plan.findings {
    if finding.fault is :short(_, _) { shows_path(result, diagnosis.plan.judged, finding.fault) }
  }

  count = diagnosis.fault_count()
  if count == 0 {
    return ["No faults: the board connects exactly the pins that are listed."]
  }

  plan = diagnosis.plan
  entries = diagnosis.reversals.map(reversal => reversal_entry(plan.judged, reversal))
    + plan.findings.map(finding => entry(plan, finding))
  total: Text = if count == 1 {
    "1 fault."
  } else {
    "{count} faults. Each fix assumes the ones above it."
  }

  numbered(entries, total)
}

fn numbered(paragraphs: [List<Text>], last_line: Str) -> List<Text> {
  claim every paragraph in paragraphs { has_paragraph(result, paragraph) }

  var lines = List<Text>()
  spec var starts: List<Int> = []
  for index, paragraph in paragraphs {
    invariant starts.size == index
      and every i in 0..index { has_paragraph_at(lines, paragraphs[i], starts[i]) }

    spec start = lines.size
    number = "{index + 1}. "
    lines.push(number + paragraph[0])
    lines += paragraph[1..].map(line => " ".repeat(number.size) + line)
    lines.push("")
    spec starts = starts + [start]
  }

  lines.push(last_line)
  prove every i in 0..paragraphs.size { has_paragraph_at(lines, paragraphs[i], starts[i]) }
  lines
}

fn reversal_entry(layout: Layout, reversal: Reversal) -> List<Text> {
  part = layout.parts[reversal.part].name
  turn = reversal.turns[0]
  pin = layout.pins[turn.pin].name
  [
    "Reversed part: {part} is the wrong way round, with {pin} at {place(layout.board, turn.from)}",
    "Fix: turn {part} round in the same holes, so that {pin} is at {place(layout.board, turn.to)}",
  ]
}

fn entry(plan: Plan, finding: Finding) -> List<Text> {
  proved require has_path(plan.judged, finding)
  claim if finding.fault is :short(_, _) { has_directions(result, plan.judged, finding.fault) }
  claim names_obstacles(result, plan.judged, finding)

  steps: List<Text> = match finding.fix {
    :edits(edits) => edits.map(change => instruction(plan.judged, finding, change))
    :made_above => ["nothing more, since a fix above clears this too"]
    :by_hand => [advice(plan, finding)]
  }

  description(plan.judged, finding) + List.filled_by(steps.size, i => if i == 0 {
    "Fix: {steps[i]}"
  } else {
    "     and {steps[i]}"
  })
}

fn description(layout: Layout, finding: Finding) -> List<Text> {
  proved require has_path(layout, finding)
  claim if finding.fault is :short(from, to) {
    result.size > 0
      and gives_directions(layout.board, result[1..], layout.pins[from].hole, layout.pins[to].hole)
  }

  board = layout.board
  match finding.fault {
    :short(from, to) => {
      title = "Short{cause(finding)}: {with_net(layout, from)} is joined to {with_net(layout, to)}"
      [title] + route(board, finding.path)
    }
    :broken(from, to) => [
      "Break{cause(finding)}: {with_net(layout, from)} doesn't reach {layout.pins[to].name}",
      "No path from {place(board, layout.pins[from].hole)} to {place(board, layout.pins[to].hole)}",
    ]
    :crowded(hole) => ["Crowded hole: {place(board, hole)} holds {contents(layout, hole)}"]
    :no_copper(hole) => [
      "No copper: {place(board, hole)} is drilled out, but holds {contents(layout, hole)}",
    ]
  }
}

// If one edit clears a fault, that edit shows what went wrong.
fn cause(finding: Finding) -> Str {
  :edits([change]) = finding.fix else return ""
  match change {
    :cut(_) => " (missing cut)"
    :restore(_) => " (stray cut)"
    :add_link(_) => " (missing link)"
    :remove_link(_) => " (stray link)"
    :move_leg(_, _, _) => " (misplaced leg)"
  }
}

// Whether a reader who follows these lines gets from one hole to the other, and finds the copper or
// the link that each line speaks of.
spec fn gives_directions(board: Board, lines: [Text], from: Hole, to: Hole) -> Bool {
  opaque
  (from == to
      and lines.size == 1
      and lines[0] == "Path: both are in " + both_coordinates(board, from))
    or any stops: Trail { leads_through(board, lines, stops.holes, from, to) }
}

spec fn leads_through(board: Board, lines: [Text], stops: [Hole], from: Hole, to: Hole) -> Bool {
  stops.size > 0
    and stops[0] == from
    and stops[stops.size - 1] == to
    and lines.size == stops.size
    and lines[0] == "Path: from " + both_coordinates(board, from)
    and every i in 1..lines.size { is_true_step(board, lines[i], stops[i - 1], stops[i]) }
}

spec fn is_true_step(board: Board, line: [u8], from: Hole, to: Hole) -> Bool {
  opaque
  (line == "      along the copper to " + both_coordinates(board, to)
      and board.has_copper_between(from, to))
    or (line == "      through the link to " + both_coordinates(board, to)
      and board.has_link_between(from, to))
}

// Gives a line to each run of copper and to each link.
fn route(board: Board, path: [Hole]) -> List<Text> {
  proved require path.size > 0 and board.is_path(path, path[0], path[path.size - 1])
  claim gives_directions(board, result, path[0], path[path.size - 1])

  if path is [hole] { return ["Path: both are in {place(board, hole)}"] }

  var lines: List<Text> = ["Path: from {place(board, path[0])}"]
  spec var stops = path[..1]
  spec var last = path[0]
  for i in 1..path.size {
    invariant leads_through(board, lines, stops, path[0], last)
    invariant last == path[i - 1]
      or (i < path.size
        and board.is_copper_step(path[i - 1], path[i])
        and board.has_copper_between(last, path[i - 1]))

    if not board.is_copper_step(path[i - 1], path[i]) {
      lines.push("      through the link to {place(board, path[i])}")
    } else if i + 1 == path.size or not board.is_copper_step(path[i], path[i + 1]) {
      lines.push("      along the copper to {place(board, path[i])}")
    } else {
      continue
    }

    prove is_true_step(board, lines[lines.size - 1], last, path[i])
    spec stops = stops + [path[i]]
    spec last = path[i]
  }

  proof stops_give_directions(board, lines, Trail { holes: stops }, path[0], last)
  lines
}

fn instruction(layout: Layout, finding: Finding, change: Edit) -> Text {
  claim if change is :add_link(link) and finding.obstacles.get(link) is some(obstacle) {
    result == warning(layout, link, obstacle)
  }

  board = layout.board
  match change {
    :cut(:drill(hole)) => "drill out {place(board, hole)}"
    :cut(cut) => "cut the strip {position(board, cut)}"
    :restore(cut) => "leave out the cut {position(board, cut)}"
    :add_link(link) => "add a link from {place(board, link.from)} to {place(board, link.to)}"
      + link_warning(layout, finding, link)
    :remove_link(link) =>
      "remove the link from {place(board, link.from)} to {place(board, link.to)}"
    :move_leg(pin, from, to) =>
      "move {layout.pins[pin].name} from {place(board, from)} to {place(board, to)}"
  }
}

// The words that follow a link that a finding adds, which are none if it's clear.
pub fn link_warning(layout: Layout, finding: Finding, link: Link) -> Text {
  name: Text = match finding.obstacles.get(link) {
    some(:rigid_part(part) | :leg(part)) => layout.parts[part].name
    some(:link) => "another link"
    none => return ""
  }

  ", in insulated wire on the back, since {name} is in the way"
}

fn position(board: Board, cut: Cut) -> Text {
  match cut {
    :drill(hole) => "at {place(board, hole)}"
    :knife(hole) => "between {place(board, hole)} and {place(board, hole.right())}"
  }
}

fn with_net(layout: Layout, index: Size) -> Text {
  pin = layout.pins[index]
  net = layout.nets[pin.net] else "in no net"
  "{pin.name} ({net})"
}

fn contents(layout: Layout, hole: Hole) -> Text {
  found = layout.occupants()[hole]
  links = found.links.map(link => "the link to {place(layout.board, link.other_end(hole))}")
  (found.pins.map(pin => copy layout.pins[pin].name) + links).join(" and ")
}
