// Checks a layout against its nets.
part proofs/checker

import ./breaks { report_breaks }
import ./crowding { report_crowded_holes, report_drilled_holes }
import ./layout { Layout, differs_only_in_holes }
import ./plan { Plan }
import ./reversals {
  Reversal, are_made, can_be_made, leaves_other_parts, names_part, only_own_legs_matter,
  turn_reversed_parts,
}
import ./rules { Survey, is_wired_right }
import ./shorts { report_shorts }
import ./symmetry {
  differs_by_swaps, has_same_holes, orient, sorting_forgets_swaps, tied_ways, with_sorted_legs,
}

// The plan starts from the judged board, on which these reversals have already been made.
pub data Diagnosis { reversals: List<Reversal>, plan: Plan }

pub fn Diagnosis.fault_count(self) -> Int { @reversals.size + @plan.findings.size }

// The number that the report gives to the plan's finding at this index. The reversals come first.
pub fn Diagnosis.finding_number(self, index: Size) -> Int { @reversals.size + index + 1 }

// The faults that have a fix of their own, and not just advice or "nothing more".
pub fn Diagnosis.fix_count(self) -> Int {
  @reversals.size + @plan.findings.count(finding => finding.fix is :edits(_))
}

// Whether the board that's judged is the one that was written, but for these reversals and the way
// round of symmetric legs.
pub spec fn is_judged_as(written: Layout, reversals: [Reversal], judged: Layout) -> Bool {
  differs_only_in_holes(written, judged)
    and are_made(written, reversals, judged)
    and every i, pin in written.pins {
      names_part(reversals, pin.part)
        or has_same_holes(written.pins, judged.pins, i, pin.twin else i)
    }
}

// Whether every two legs of a rigid part are as far apart as they were, down and across. Symmetric
// legs are left out, since they only trade names.
spec fn keeps_rigid_shapes(before: Layout, after: Layout) -> Bool {
  every a, first in before.pins {
    every b, second in before.pins {
      if first.part == second.part
          and before.parts[first.part].is_rigid
          and first.twin is none
          and second.twin is none {
        (after.pins[a].hole.row - after.pins[b].hole.row).abs()
            == (first.hole.row - second.hole.row).abs()
          and (after.pins[a].hole.column - after.pins[b].hole.column).abs()
            == (first.hole.column - second.hole.column).abs()
      }
    }
  }
}

pub fn diagnose(layout: Layout) -> Diagnosis {
  proved require layout.is_well_formed()
  claim is_judged_as(layout, result.reversals, result.plan.judged)
  claim keeps_rigid_shapes(layout, result.plan.judged)

  // A board never passes unless it's right.
  claim if result.plan.findings.is_empty() { is_wired_right(result.plan.judged) }
  claim if result.fault_count() == 0 {
    differs_by_swaps(layout, result.plan.judged) and is_wired_right(result.plan.judged)
  }

  sorted = with_sorted_legs(layout)
  spec swapped = sorted
  diagnosis = diagnose_sorted(sorted)
  proof earlier_swaps_keep_turns(layout, swapped, diagnosis.reversals, diagnosis.plan.judged)
  proof turns_keep_rigid_shapes(layout, diagnosis.reversals, diagnosis.plan.judged)
  diagnosis
}

// Swapping the legs of symmetric parts changes nothing that's found.
pub proof fn swaps_are_never_faults(first: Layout, second: Layout) {
  require first.is_well_formed(), differs_by_swaps(first, second)
  claim if diagnose(first) returns a {
    if diagnose(second) returns b { identical(a, b) }
  }

  sorting_forgets_swaps(first, second)
}

fn diagnose_sorted(take layout: Layout) -> Diagnosis {
  proved require layout.is_well_formed()
  claim is_judged_as(old layout, result.reversals, result.plan.judged)

  reversals = turn_reversed_parts(edit layout)
  spec turned = layout
  orient(edit layout)
  plan = simplest_plan(layout)
  proof later_swaps_keep_turns(old layout, reversals, turned, plan.judged)
  check_nothing_was_missed(plan)
  Diagnosis { reversals, plan }
}

// Symmetric parts may have as few breaks another way round. If one step mends that way and not this
// one, it's far likelier to be what was meant.
fn simplest_plan(layout: Layout) -> Plan {
  proved require layout.is_well_formed()
  claim differs_by_swaps(layout, result.judged)

  first = plan_for(layout)
  if first.findings.is_empty() or takes_one_step(first) { return first }
  for way in tied_ways(layout) {
    plan = plan_for(way)
    if takes_one_step(plan) { return plan }
  }

  first
}

// Whether one fix of one step mends the board. It may clear more than one finding.
fn takes_one_step(plan: Plan) -> Bool {
  plan.findings.count(finding => finding.fix is not :made_above) == 1
    and plan.findings.any(finding => finding.fix is :edits([_]))
}

fn plan_for(layout: Layout) -> Plan {
  proved require layout.is_well_formed()
  claim identical(result.judged, layout)

  var plan = Plan(layout)
  report_shorts(edit plan)
  report_drilled_holes(edit plan)
  report_crowded_holes(edit plan)

  // Breaks come last, since a link to a shorted island would spread the short.
  report_breaks(edit plan)
  plan
}

// The searches for faults aren't proved, so their answer is put to a test that is.
fn check_nothing_was_missed(plan: Plan) {
  if plan.findings.is_empty() and not Survey(plan.judged).is_right() {
    panic("a faulty board has findings")
  }

  if plan.findings.all(finding => finding.fix is not :by_hand) and not plan.current.is_right() {
    panic("the fixes leave a right board")
  }
}
