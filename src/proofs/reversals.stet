// The lemmas about turning parts.
part of reversals

proof fn one_more_is_made(
  first: Layout,
  before: Layout,
  after: Layout,
  done: [Reversal],
  next: Reversal,
) {
  require first.is_well_formed(),
    differs_only_in_holes(first, before),
    differs_only_in_holes(before, after)
  require are_made(first, done, before), leaves_other_parts(first, done, before)
  require can_be_made(before, next), not names_part(done, next.part)
  require every pin in before.parts[next.part].pins { before.pins[pin].twin is none }
  require every pin in 0..after.pins.size { after.pins[pin].hole == hole_after(before, next, pin) }
  claim are_made(first, done + [next], after) and leaves_other_parts(first, done + [next], after)

  only_own_legs_matter(before, first, next)
  prove every pin in 0..after.pins.size {
    first.pins[pin].part == next.part or after.pins[pin].hole == before.pins[pin].hole
  }
}

// Whether a part can be turned doesn't depend on where the other parts are.
pub proof fn only_own_legs_matter(first: Layout, second: Layout, reversal: Reversal) {
  require first.is_well_formed(), first.parts == second.parts, first.pins.size == second.pins.size
  require can_be_made(first, reversal)
  require every pin in first.parts[reversal.part].pins {
    first.pins[pin].hole == second.pins[pin].hole
  }

  claim can_be_made(second, reversal)
}

proof fn lines_are_reversed(layout: Layout, reversal: Reversal, turns: [Turn]) {
  require has_each_leg(layout, reversal.part, turns), reverses_order(turns)
  require are_moves_of(reversal.turns, turns)
  require (every a in turns {
    every b in turns { a.from.row == b.from.row }
  }) or turns.all_distinct(turn => turn.from.row)

  claim reverses_a_line(layout, reversal)
}
