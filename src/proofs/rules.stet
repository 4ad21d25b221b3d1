// The lemmas about the cuts within a fix.
part of rules

// Once a fix has begun to cut it adds nothing, so what's connected at its end has been all along.
pub proof fn last_cuts_are_safe(before: Layout, edits: [Edit], after: Layout) {
  require has_cuts_last(edits), results_from(before, edits, after), does_no_harm(before, after)
  claim cuts_separate_nothing(before, edits)
  prove every at, change in edits {
    every partway: Layout {
      if change is :cut(_) and results_from(before, edits[..at + 1], partway) {
        splits_no_net(before, partway)
      }
    }
  } by {
    last_cuts_only_take_away(before, edits, at, partway, after)
    more_copper_splits_no_net(before, partway, after)
  }
}

proof fn more_copper_splits_no_net(before: Layout, more: Layout, less: Layout) {
  require does_no_harm(before, less), more.board.includes(less.board), more.pins == less.pins
  claim splits_no_net(before, more)
  prove every a in 0..less.pins.size {
    every b in 0..less.pins.size {
      if less.connects(a, b) { more.connects(a, b) }
    }
  } by {
    more_copper_keeps_connections(more.board, less.board, less.pins[a].hole, less.pins[b].hole)
  }
}
