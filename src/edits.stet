// The changes that a fix is made of.
part proofs/edits

import ./board { Board, Cut, Link }
import ./holes { Hole }
import ./layout { Layout, Pin }

pub type Edit =
  | cut(Cut)
  | restore(Cut)
  | add_link(Link)
  | remove_link(Link)
  | move_leg(pin: Size, from: Hole, to: Hole)

// Whether making these edits, in order, turns one layout into the other.
pub spec fn results_from(before: Layout, edits: [Edit], after: Layout) -> Bool {
  after.parts == before.parts
    and after.board.rows == before.board.rows
    and after.board.columns == before.board.columns
    and (every cut: Cut {
      after.board.cuts.has(cut) == has_cut_after(before.board, edits, cut)
    })
    and after.board.links == links_after(before.board, edits)
    and after.pins.size == before.pins.size
    and every i, pin in before.pins {
      after.pins[i] == Pin { ..pin, hole: leg_after(i, pin.hole, edits) }
    }
}

spec fn has_cut_after(board: Board, edits: [Edit], cut: Cut) -> Bool {
  last = edits.last() else return board.cuts.has(cut)
  last == :cut(cut)
    or (last != :restore(cut) and has_cut_after(board, edits[..edits.size - 1], cut))
}

spec fn links_after(board: Board, edits: [Edit]) -> [Link] {
  last = edits.last() else return board.links
  links = links_after(board, edits[..edits.size - 1])
  match last {
    :add_link(link) => links + [link]
    :remove_link(link) => if links.find_where(each => each == link) is some(at) {
      links.without(at)
    } else {
      links
    }
    :cut(_) | :restore(_) | :move_leg(_, _, _) => links
  }
}

spec fn leg_after(pin: Int, start: Hole, edits: [Edit]) -> Hole {
  last = edits.last() else return start
  if last is :move_leg(moved, _, to) and moved == pin {
    to
  } else {
    leg_after(pin, start, edits[..edits.size - 1])
  }
}

pub fn edited(layout: Layout, edits: [Edit]) -> Layout {
  claim results_from(layout, edits, result)

  // No edit changes what should be connected.
  claim has_same_nets(layout, result)
  claim if every change in edits { change is not :move_leg(_, _, _) } { result.pins == layout.pins }

  var changed = copy layout
  for at, change in edits {
    invariant results_from(layout, edits[..at], changed)

    match change {
      :cut(cut) => changed.board.cuts.add(cut)
      :restore(cut) => changed.board.cuts.swap_remove(cut)
      :add_link(link) => changed.board.links.push(link)
      :remove_link(link) => {
        index = changed.board.links.find(link) else panic("a fix removes a link that's there")
        changed.board.links.remove(index)
      }
      :move_leg(pin, _, to) => changed.pins[pin].hole = to
    }
  }

  changed
}

pub fn trades_holes(layout: Layout, edits: [Edit]) -> Bool {
  claim result == is_trade(layout, edits)

  [:move_leg(a, _, _), :move_leg(b, _, _)] = edits else return false
  (first, second) = (layout.pins[a], layout.pins[b])
  trade = [Edit.move_leg(a, first.hole, second.hole), Edit.move_leg(b, second.hole, first.hole)]
  first.part == second.part and edits == trade
}

pub spec fn has_same_nets(before: Layout, after: Layout) -> Bool {
  before.pins.size == after.pins.size
    and every i in 0..before.pins.size { before.pins[i].net == after.pins[i].net }
}

// Whether an edit only takes copper or wire off the board.
pub spec fn takes_away(change: Edit) -> Bool { change is :cut(_) | :remove_link(_) }

// What every search has to prove of a fix, before the plan will try it.
pub spec fn is_workable(layout: Layout, edits: [Edit]) -> Bool {
  spares_rigid_legs(layout, edits)
    and spares_covered_holes(layout, edits)
    and has_cuts_last(edits)
    and (has_short_moves(layout, edits) or is_trade(layout, edits))
}

pub spec fn are_workable(layout: Layout, ways: [List<Edit>]) -> Bool {
  every edits in ways { is_workable(layout, edits) }
}

// Whether all that's added or moved comes before the first cut.
pub spec fn has_cuts_last(edits: [Edit]) -> Bool {
  every i in 0..edits.size {
    every j in i..edits.size { edits[i] is not :cut(_) or takes_away(edits[j]) }
  }
}

// Whether no link that's added is also removed, written either way round.
pub spec fn keeps_its_links(edits: [Edit]) -> Bool {
  every change in edits {
    if change is :add_link(link) {
      not edits.has(:remove_link(link))
        and not edits.has(:remove_link(Link { from: link.to, to: link.from }))
    }
  }
}

// Whether each leg that's moved starts where the fix says, and goes by at most five holes.
pub spec fn has_short_moves(layout: Layout, edits: [Edit]) -> Bool {
  every change in edits {
    if change is :move_leg(pin, from, to) {
      pin < layout.pins.size and layout.pins[pin].hole == from and is_in_reach(from, to)
    }
  }
}

// Whether all that a fix does is to put two legs of one part in each other's holes.
pub spec fn is_trade(layout: Layout, edits: [Edit]) -> Bool {
  edits is [:move_leg(a, a_from, a_to), :move_leg(b, b_from, b_to)]
    and a < layout.pins.size
    and b < layout.pins.size
    and layout.pins[a].part == layout.pins[b].part
    and (a_from == layout.pins[a].hole and a_to == layout.pins[b].hole)
    and (b_from == layout.pins[b].hole and b_to == layout.pins[a].hole)
}

// Whether each leg that's moved lands within five holes of its anchor, wherever earlier fixes have
// put it.
pub spec fn stays_within_reach(anchors: [Hole], edits: [Edit]) -> Bool {
  every change in edits {
    if change is :move_leg(pin, _, to) { pin < anchors.size and is_in_reach(anchors[pin], to) }
  }
}

pub spec fn has_legs_in_reach(anchors: [Hole], layout: Layout) -> Bool {
  anchors.size == layout.pins.size
    and every i, pin in layout.pins { is_in_reach(anchors[i], pin.hole) }
}

spec fn is_in_reach(from: Hole, to: Hole) -> Bool {
  (from.row - to.row).abs() + (from.column - to.column).abs() <= 5
}

pub spec fn spares_rigid_legs(layout: Layout, edits: [Edit]) -> Bool {
  every change in edits {
    if change is :move_leg(pin, _, _) { not layout.is_rigid_leg(pin) }
  }
}

// Whether nothing is put in a hole under a rigid part. A fix moves one end of a link by adding a
// new link and removing the old one, and the end that stays put may be anywhere.
pub spec fn spares_covered_holes(layout: Layout, edits: [Edit]) -> Bool {
  every change in edits {
    match change {
      :move_leg(_, _, to) => not layout.is_covered(to)
      :add_link(link) => not layout.is_covered(link.to)
        and (not layout.is_covered(link.from) or removes_link_at(edits, link.from))
      :cut(_) | :restore(_) | :remove_link(_) => true
    }
  }
}

spec fn removes_link_at(edits: [Edit], end: Hole) -> Bool {
  any change in edits {
    change is :remove_link(link) and (link.from == end or link.to == end)
  }
}

// Whether the parts are the same, with each leg of a rigid one in the same hole.
pub spec fn has_same_rigid_parts(before: Layout, after: Layout) -> Bool {
  after.parts == before.parts
    and after.pins.size == before.pins.size
    and every i, pin in before.pins {
      after.pins[i] == Pin { ..pin, hole: after.pins[i].hole }
        and (after.pins[i].hole == pin.hole or not before.is_rigid_leg(i))
    }
}
