// Decides which of the report's fixes are made. Each assumes the ones above it, so once one is
// skipped, the rest have to be tried again on a board that the report never saw.
import ./checker { Diagnosis }
import ./crowding { crowded_holes, drilled_in_use }
import ./edits { Edit, edited, has_same_rigid_parts }
import ./layout { differs_only_in_holes, Layout, Pin }
import ./rules { Survey }
import ./symmetry { has_same_holes }

// Both boards have their symmetric legs the way round that the report has them.
pub data Selection {
  turned: Layout,       // with the turns that are made, and no other fix
  mended: Layout,       // with every fix that's made
  left_out: List<Int>,  // the numbers of the findings whose fixes aren't made
}

// Whether the boards have the parts that were written, and begin with symmetric legs in their
// holes.
pub spec fn starts_from(written: Layout, selection: Selection) -> Bool {
  differs_only_in_holes(written, selection.turned)
    and has_same_rigid_parts(selection.turned, selection.mended)
    and every i, pin in written.pins {
      if pin.twin is some(twin) { has_same_holes(written.pins, selection.turned.pins, i, twin) }
    }
}

// `skipped` has findings' numbers, which start at 1 with the turns.
pub fn select_fixes(written: Layout, diagnosis: Diagnosis, skipped: Set<Int>) -> Selection {
  if skipped.is_empty() {
    return Selection {
      turned: diagnosis.plan.drawn,
      mended: diagnosis.plan.current.layout,
      left_out: [],
    }
  }

  var left_out = List<Int>(), unmade = List<Edit>()
  for index, reversal in diagnosis.reversals {
    if not skipped.has(index + 1) { continue }
    left_out.push(index + 1)
    unmade += reversal.turns.map(turn => Edit.move_leg(turn.pin, turn.from, turn.to))
  }

  turned = without_skipped_turns(written, diagnosis, skipped)
  var current = Survey(turned)
  for index, finding in diagnosis.plan.findings {
    :edits(edits) = finding.fix else continue
    number = diagnosis.reversals.size + index + 1
    if not skipped.has(number)
        and not edits.any(change => unmade.any(earlier => follows_on(earlier, change)))
        and safely_edited(current, edits) is some(after) {
      current = after
    } else {
      left_out.push(number)
      unmade.extend(edits)
    }
  }

  Selection { turned, mended: current.layout, left_out }
}

fn without_skipped_turns(written: Layout, diagnosis: Diagnosis, skipped: Set<Int>) -> Layout {
  var layout = copy diagnosis.plan.drawn
  for index, reversal in diagnosis.reversals {
    if not skipped.has(index + 1) { continue }
    for pin in layout.parts[reversal.part].pins { layout.pins[pin].hole = written.pins[pin].hole }
  }

  layout
}

// Whether a step is about the leg that an earlier one moves, or the link that it adds. Without the
// earlier step, it either can't be taken, or would do that one's work.
fn follows_on(earlier: Edit, later: Edit) -> Bool {
  match (earlier, later) {
    (:move_leg(first, _, _), :move_leg(second, _, _)) => first == second
    (:add_link(first), :add_link(second) | :remove_link(second)) => first.ends() == second.ends()
    else => false
  }
}

// Returns the board that these edits leave, or none if they'd make a new fault of any kind.
fn safely_edited(before: Survey, edits: [Edit]) -> Survey? {
  after = Survey(edited(before.layout, edits))
  is_safe = before.may_become(after)
    and Set.of(crowded_holes(before.layout)).has_all(Set.of(crowded_holes(after.layout)))
    and Set.of(drilled_in_use(before.layout)).has_all(Set.of(drilled_in_use(after.layout)))
  if is_safe { after } else { none }
}
