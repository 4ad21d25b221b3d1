// The lemmas about what edits leave alone.
part of edits

proof fn unnamed_legs_stay(pin: Int, start: Hole, edits: [Edit]) {
  require every change in edits {
    if change is :move_leg(moved, _, _) { moved != pin }
  }

  claim leg_after(pin, start, edits) == start
}

pub proof fn rigid_parts_stay(before: Layout, edits: [Edit], after: Layout) {
  require results_from(before, edits, after), spares_rigid_legs(before, edits)
  claim has_same_rigid_parts(before, after)

  prove every i, pin in before.pins {
    if before.is_rigid_leg(i) { after.pins[i].hole == pin.hole }
  } by {
    unnamed_legs_stay(i, pin.hole, edits)
  }
}

// A leg ends up where it began, or where one of the edits put it.
proof fn leg_stays_in_reach(anchors: [Hole], pin: Int, start: Hole, edits: [Edit]) {
  require 0 <= pin < anchors.size,
    is_in_reach(anchors[pin], start),
    stays_within_reach(anchors, edits)
  claim is_in_reach(anchors[pin], leg_after(pin, start, edits))
}

pub proof fn legs_stay_in_reach(anchors: [Hole], before: Layout, edits: [Edit], after: Layout) {
  require results_from(before, edits, after), has_legs_in_reach(anchors, before)
  claim if stays_within_reach(anchors, edits) { has_legs_in_reach(anchors, after) }

  if stays_within_reach(anchors, edits) {
    prove every i, pin in before.pins { is_in_reach(anchors[i], after.pins[i].hole) } by {
      leg_stays_in_reach(anchors, i, pin.hole, edits)
    }
  }
}

pub proof fn covered_holes_stay(before: Layout, after: Layout) {
  require before.is_well_formed(), has_same_rigid_parts(before, after)
  claim every hole: Hole { after.is_covered(hole) == before.is_covered(hole) }
}

// If the edits after the first `count` only take away, they add no cut or link and move no leg.
proof fn late_edits_add_nothing(before: Layout, edits: [Edit], count: Int) {
  require 0 <= count <= edits.size, every i in count..edits.size { takes_away(edits[i]) }
  claim every cut: Cut {
    has_cut_after(before.board, edits, cut) or not has_cut_after(before.board, edits[..count], cut)
  }

  claim every link in links_after(before.board, edits) {
    links_after(before.board, edits[..count]).has(link)
  }

  claim every i, pin in before.pins {
    leg_after(i, pin.hole, edits) == leg_after(i, pin.hole, edits[..count])
  }

  if count < edits.size {
    late_edits_add_nothing(before, edits[..edits.size - 1], count)
  }
}

pub proof fn last_cuts_only_take_away(
  before: Layout,
  edits: [Edit],
  at: Int,
  partway: Layout,
  after: Layout,
) {
  require has_cuts_last(edits), 0 <= at < edits.size, edits[at] is :cut(_)
  require results_from(before, edits[..at + 1], partway), results_from(before, edits, after)
  claim partway.board.includes(after.board) and partway.pins == after.pins

  late_edits_add_nothing(before, edits, at + 1)
}
