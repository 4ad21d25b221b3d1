// Reports the holes that can't be soldered: those that are drilled out, or hold more than one
// thing.
import ./board { Cut, Link }
import ./edits { Edit, are_workable, is_workable }
import ./holes { Hole }
import ./layout { Layout }
import ./plan { Plan }
import ./room { moves_to, taken_holes }
import ./rules { Survey }

pub fn report_drilled_holes(edit plan: Plan) {
  for hole in drilled_in_use(plan.judged) {
    if not drilled_in_use(plan.current.layout).has(hole) {
      plan.note(:no_copper(hole), :made_above)
      continue
    }

    // Of the harmless ways to keep the copper, take the one that leaves the fewest breaks.
    ways = ways_to_keep_copper(plan.current.layout, hole).filter_map(edits => {
      after = try plan.preview(edits)
      (after.layout.contact_count(after.islands), copy edits)
    })

    if not plan.suggest_first(
      :no_copper(hole),
      ways.sorted_by(way => way.0).map(way => copy way.1),
    ) {
      panic("a knife cut on each side of a hole connects the same pins as drilling it")
    }
  }
}

// A pin that's in no net needs no copper, so drilling its hole is a fair way to isolate it.
pub fn drilled_in_use(layout: Layout) -> List<Hole> {
  legs = layout.pins.filter(pin => layout.nets[pin.net] is not none).map(pin => pin.hole)
  ends = layout.board.link_ends()
  Set.of((legs + ends).filter(hole => layout.board.is_drilled(hole))).keys().sorted()
}

fn ways_to_keep_copper(layout: Layout, hole: Hole) -> List<List<Edit>> {
  claim are_workable(layout, result)

  board = layout.board
  var ways: List<List<Edit>> = [[:restore(:drill(hole))]]
  for left in [hole.left(), hole] {
    if board.has(left) and board.has(left.right()) and not board.cuts.has(:knife(left)) {
      ways += ways.map(edits => edits + [Edit.cut(Cut.knife(left))])
    }
  }

  ways
}

pub fn report_crowded_holes(edit plan: Plan) {
  for hole in crowded_holes(plan.judged) {
    if not crowded_holes(plan.current.layout).has(hole) {
      plan.note(:crowded(hole), :made_above)
    } else if not (spread_out(plan.current.layout, hole) is some(edits)
        and plan.suggest(:crowded(hole), edits)) {
      plan.note(:crowded(hole), :by_hand)
    }
  }
}

pub fn crowded_holes(layout: Layout) -> List<Hole> {
  layout.occupants()
    .filter_map((hole, found) => if found.pins.size + found.links.size > 1 { hole } else { none })
    .sorted()
}

// Moves all but one of a hole's occupants along its strip. Links are the first to go.
fn spread_out(layout: Layout, hole: Hole) -> List<Edit>? {
  claim if result is some(edits) { is_workable(layout, edits) }

  found = layout.occupants()[hole]
  var free = free_along_strip(layout, hole).sorted_by(other => -other.distance(hole))
  var edits = List<Edit>()
  for link in if found.pins.is_empty() { found.links[1..] } else { found.links } {
    invariant layout.are_uncovered(free) and is_workable(layout, edits)
    invariant every change in edits { change is :add_link(_) | :remove_link(_) }

    moved = Link { from: link.other_end(hole), to: try free.pop() }
    edits += [:add_link(moved), :remove_link(link)]
  }

  if found.pins.is_empty() { return edits }
  legs = found.pins.sorted_by(pin => layout.can_bend(pin))
  edits + try moves_to(layout, legs[1..], free.reversed())
}

fn free_along_strip(layout: Layout, hole: Hole) -> List<Hole> {
  claim layout.are_uncovered(result)

  var left = hole, right = hole
  while layout.board.has_copper_after(left.left()) { left = left.left() }
  while layout.board.has_copper_after(right) { right = right.right() }

  taken = taken_holes(layout)
  run = List.filled_by(right.column - left.column + 1, i => Hole {
    ..left,
    column: left.column + i,
  })

  run.filter(other => not taken.has(other))
}
