// What to do about a fault for which no small, safe fix was found.
import ./board { Link }
import ./holes { Hole }
import ./layout { Layout }
import ./places { place }
import ./plan { Finding, Plan }

pub fn advice(plan: Plan, finding: Finding) -> Text {
  match finding.fault {
    :short(from, to) => {
      remedy = link_advice(plan, finding.path) else moving_advice(plan.judged, from, to)
      "no safe cut was found, so {remedy}"
    }
    :broken(from, to) => wire_advice(plan.judged, plan.current.layout, from, to)
    :crowded(_) => "no leg can move along this strip, so move one of the parts, or solder to the joint on the back"
    :no_copper(_) => panic("a drilled hole can always be given its copper back")
  }
}

// Names the first link that a path is printed as going through, and that no fix removes.
fn link_advice(plan: Plan, path: [Hole]) -> Text? {
  board = plan.judged.board
  for i in 1..path.size {
    step = Link { from: path[i - 1], to: path[i] }
    if not board.is_copper_step(step.from, step.to) and outlasts_the_fixes(plan, step) {
      return "take out the link from {place(board, step.from)} to {place(board, step.to)}, and check again"
    }
  }

  none
}

// A link that's drawn twice has to be removed twice.
fn outlasts_the_fixes(plan: Plan, link: Link) -> Bool {
  ends = link.ends()
  var copies = plan.judged.board.links.count(other => other.ends() == ends)
  for finding in plan.findings {
    :edits(edits) = finding.fix else continue
    copies -= edits.count(change => change is :remove_link(removed) and removed.ends() == ends)
  }

  copies > 0
}

// A rigid part's leg can't be moved by itself.
fn moving_advice(layout: Layout, a: Size, b: Size) -> Text {
  (first, second) = (layout.pins[a].name, layout.pins[b].name)
  if layout.can_bend(a) and layout.can_bend(b) {
    return "move {first} or {second} to a strip of its own"
  }

  var movable = List<Text>()
  for pin in [a, b] {
    part = layout.parts[layout.pins[pin].part]
    movable.push_unique(
      if part.is_rigid { "the whole of {part.name}" } else { layout.pins[pin].name }
    )
  }

  "move {movable.join(" or ")} until {first} and {second} are on separate strips"
}

// A break gives its pins' holes before any fix, but the wire has to go where they end up.
fn wire_advice(judged: Layout, mended: Layout, a: Size, b: Size) -> Text {
  (from, to) = (mended.pins[a].hole, mended.pins[b].hole)
  if from == judged.pins[a].hole and to == judged.pins[b].hole {
    return "once no short is left, solder a wire between those two joints on the back"
  }

  joints = "{place(judged.board, from)} and {place(judged.board, to)}"
  "once the legs are moved and no short is left, solder a wire between {joints} on the back"
}
