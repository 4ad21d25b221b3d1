// Checks a layout against its nets.
import ./breaks { report_breaks }
import ./crowding { report_crowded_holes, report_drilled_holes }
import ./layout { Layout }
import ./plan { Plan }
import ./reversals { Reversal, turn_reversed_parts }
import ./rules { Survey, is_wired_right }
import ./shorts { report_shorts }
import ./symmetry { differs_by_swaps, orient, sorting_forgets_swaps, with_sorted_legs }

// The plan starts from the board as drawn, with the reversed parts turned.
pub data Diagnosis { reversals: List<Reversal>, plan: Plan }

pub fn Diagnosis.fault_count(self) -> Int { @reversals.size + @plan.findings.size }

pub fn diagnose(layout: Layout) -> Diagnosis {
  proved require layout.is_well_formed()

  // A board never passes unless it's right.
  claim if result.plan.findings.is_empty() { is_wired_right(result.plan.drawn) }

  diagnose_sorted(with_sorted_legs(layout))
}

// Swapping the legs of symmetric parts changes nothing that's found.
pub proof fn swaps_are_never_faults(first: Layout, second: Layout) {
  require first.is_well_formed(), differs_by_swaps(first, second)
  claim if diagnose(first) returns a {
    if diagnose(second) returns b { identical(a, b) }
  }

  sorting_forgets_swaps(first, second)
}

fn diagnose_sorted(take layout: Layout) -> Diagnosis {
  proved require layout.is_well_formed()

  reversals = turn_reversed_parts(edit layout)
  orient(edit layout)

  var plan = Plan(layout)
  report_shorts(edit plan)
  report_drilled_holes(edit plan)
  report_crowded_holes(edit plan)

  // Breaks come last, since a link to a shorted island would spread the short.
  report_breaks(edit plan)
  check_nothing_was_missed(plan)
  Diagnosis { reversals, plan }
}

// The searches for faults aren't proved, so their answer is put to a test that is.
fn check_nothing_was_missed(plan: Plan) {
  if plan.findings.is_empty() and not Survey(plan.drawn).is_right() {
    panic("a faulty board has findings")
  }

  if plan.findings.all(finding => finding.fix is not :by_hand) and not plan.current.is_right() {
    panic("the fixes leave a right board")
  }
}
