// The lemmas that tie the board that's judged to the one that was written.
part of checker

proof fn earlier_swaps_keep_turns(
  written: Layout,
  swapped: Layout,
  reversals: [Reversal],
  judged: Layout,
) {
  require written.is_well_formed(), differs_by_swaps(written, swapped)
  require is_judged_as(swapped, reversals, judged)
  claim is_judged_as(written, reversals, judged)

  prove every reversal in reversals { can_be_made(written, reversal) } by {
    only_own_legs_matter(swapped, written, reversal)
  }
}

proof fn later_swaps_keep_turns(
  written: Layout,
  reversals: [Reversal],
  turned: Layout,
  judged: Layout,
) {
  require written.is_well_formed(), differs_only_in_holes(written, turned)
  require are_made(written, reversals, turned), leaves_other_parts(written, reversals, turned)
  require differs_by_swaps(turned, judged)
  claim is_judged_as(written, reversals, judged)
}

proof fn turns_keep_rigid_shapes(written: Layout, reversals: [Reversal], judged: Layout) {
  require written.is_well_formed(), is_judged_as(written, reversals, judged)
  claim keeps_rigid_shapes(written, judged)
}
