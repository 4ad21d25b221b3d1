// Decides which of the report's fixes are made. Each assumes the ones above it, so once one is
// skipped, the rest have to be tried again on a board that the report never saw.
import ./checker { Diagnosis, is_judged_as }
import ./crowding { crowded_holes, drilled_in_use }
import ./edits {
  Edit, edited, has_cuts_last, has_same_rigid_parts, results_from, rigid_parts_stay,
  spares_rigid_legs,
}
import ./layout { Layout, differs_only_in_holes }
import ./rules { Survey, cuts_separate_nothing, does_no_harm, last_cuts_are_safe }
import ./symmetry { has_same_holes }

// Both boards have their symmetric legs the way round that the report has them.
pub data Selection {
  turned: Layout,       // with the turns that are made, and no other fix
  mended: Layout,       // with every fix that's made
  left_out: List<Int>,  // the numbers of the findings whose fixes aren't made
}

// Whether the boards have the parts that were written, and begin with symmetric legs in their
// holes.
pub spec fn starts_from(written: Layout, selection: Selection) -> Bool {
  differs_only_in_holes(written, selection.turned)
    and has_same_rigid_parts(selection.turned, selection.mended)
    and every i, pin in written.pins {
      if pin.twin is some(twin) { has_same_holes(written.pins, selection.turned.pins, i, twin) }
    }
}

// Whether the report has a finding with this number, and it has a fix that could be made.
spec fn has_fix(diagnosis: Diagnosis, number: Int) -> Bool {
  1 <= number <= diagnosis.reversals.size
    or (diagnosis.plan.findings.get(number - diagnosis.reversals.size - 1) is some(finding)
      and finding.fix is :edits(_))
}

// Whether the list has every skipped fix up to the number `last`, once each and in rising order. It
// may have other fixes too, but no other turn, and no advice.
spec fn lists_skipped_fixes(
  diagnosis: Diagnosis,
  skipped: Set<Int>,
  left_out: [Int],
  last: Int,
) -> Bool {
  (every number in 1..=last {
    if skipped.has(number) and has_fix(diagnosis, number) { left_out.has(number) }
  })
    and (every number in left_out {
      number <= last
        and has_fix(diagnosis, number)
        and (skipped.has(number) or number > diagnosis.reversals.size)
    })
    and every i in 1..left_out.size { left_out[i - 1] < left_out[i] }
}

// Whether a board is the judged one, except that each part whose turn is skipped is as written.
spec fn skips_turns(
  written: Layout,
  diagnosis: Diagnosis,
  skipped: Set<Int>,
  turned: Layout,
) -> Bool {
  differs_only_in_holes(diagnosis.plan.judged, turned)
    and turned.pins.size == written.pins.size
    and every i, pin in written.pins {
      is_skipped = any index, reversal in diagnosis.reversals {
        reversal.part == pin.part and skipped.has(index + 1)
      }

      turned.pins[i].hole == if is_skipped { pin.hole } else { diagnosis.plan.judged.pins[i].hole }
    }
}

// The board before each finding's fix, and after the last.
spec data History { boards: List<Layout> }

// Whether the boards go from `first` to `last` by just the fixes that aren't left out, each made
// whole and without harm.
spec fn makes_the_rest(
  diagnosis: Diagnosis,
  left_out: [Int],
  boards: [Layout],
  first: Layout,
  last: Layout,
) -> Bool {
  0 < boards.size <= diagnosis.plan.findings.size + 1
    and identical(boards[0], first)
    and identical(boards[boards.size - 1], last)
    and every i in 0..boards.size - 1 {
      if diagnosis.plan.findings[i].fix is :edits(edits)
          and not left_out.has(diagnosis.reversals.size + i + 1) {
        is_safe_fix(boards[i], edits, boards[i + 1])
      } else {
        identical(boards[i], boards[i + 1])
      }
    }
}

spec fn is_safe_fix(before: Layout, edits: [Edit], after: Layout) -> Bool {
  results_from(before, edits, after)
    and does_no_harm(before, after)
    and cuts_separate_nothing(before, edits)
}

// `skipped` has findings' numbers, which start at 1 with the turns.
pub fn select_fixes(written: Layout, diagnosis: Diagnosis, skipped: Set<Int>) -> Selection {
  proved require written.is_well_formed()
  proved require is_judged_as(written, diagnosis.reversals, diagnosis.plan.judged)
  claim starts_from(written, result) and skips_turns(written, diagnosis, skipped, result.turned)
  claim lists_skipped_fixes(
    diagnosis,
    skipped,
    result.left_out,
    diagnosis.reversals.size + diagnosis.plan.findings.size,
  )

  // Just the fixes that aren't listed are made.
  claim if skipped.is_empty() {
    result.left_out.is_empty() and identical(result.mended, diagnosis.plan.current.layout)
  } else {
    any history: History {
      history.boards.size == diagnosis.plan.findings.size + 1
        and makes_the_rest(diagnosis, result.left_out, history.boards, result.turned, result.mended)
    }
  }

  // Whatever is skipped, the fixes add no short and no break.
  claim does_no_harm(result.turned, result.mended)

  // The plan has already tried each fix on the board that all those above it leave.
  if skipped.is_empty() {
    return Selection {
      turned: diagnosis.plan.judged,
      mended: diagnosis.plan.current.layout,
      left_out: [],
    }
  }

  var left_out = List<Int>(), unmade = List<Edit>()
  for index, reversal in diagnosis.reversals {
    invariant lists_skipped_fixes(diagnosis, skipped, left_out, index)

    if not skipped.has(index + 1) { continue }
    left_out.push(index + 1)
    unmade += reversal.turns.map(turn => Edit.move_leg(turn.pin, turn.from, turn.to))
  }

  turned = without_skipped_turns(written, diagnosis, skipped)
  var current = Survey(turned)
  spec var boards: List<Layout> = [turned]
  for index, finding in diagnosis.plan.findings {
    invariant boards.size == index + 1
      and makes_the_rest(diagnosis, left_out, boards, turned, current.layout)
    invariant does_no_harm(turned, current.layout) and has_same_rigid_parts(turned, current.layout)
    invariant lists_skipped_fixes(diagnosis, skipped, left_out, diagnosis.reversals.size + index)

    if finding.fix is :edits(edits) {
      number = diagnosis.finding_number(index)
      if not skipped.has(number)
          and not edits.any(change => unmade.any(earlier => follows_on(earlier, change)))
          and safely_edited(current, edits) is some(after) {
        current = after
      } else {
        left_out.push(number)
        unmade.extend(edits)
      }
    }

    spec boards = boards + [current.layout]
  }

  // These boards are the history that the claim asks for.
  prove makes_the_rest(diagnosis, left_out, History { boards }.boards, turned, current.layout)
  Selection { turned, mended: current.layout, left_out }
}

fn without_skipped_turns(written: Layout, diagnosis: Diagnosis, skipped: Set<Int>) -> Layout {
  proved require written.is_well_formed()
  proved require is_judged_as(written, diagnosis.reversals, diagnosis.plan.judged)
  claim skips_turns(written, diagnosis, skipped, result)

  var unturned = Set<Size>()
  for index, reversal in diagnosis.reversals {
    if skipped.has(index + 1) { unturned.add(reversal.part) }
  }

  judged = diagnosis.plan.judged
  Layout {
    ..judged,
    pins: List.filled_by(judged.pins.size, i => if unturned.has(judged.pins[i].part) {
      written.pins[i]
    } else {
      judged.pins[i]
    }),
  }
}

// Whether a step is about the leg that an earlier one moves, or the link that it adds. Without the
// earlier step, it either can't be taken, or would do that one's work.
fn follows_on(earlier: Edit, later: Edit) -> Bool {
  match (earlier, later) {
    (:move_leg(first, _, _), :move_leg(second, _, _)) => first == second
    (:add_link(first), :add_link(second) | :remove_link(second)) => first.ends() == second.ends()
    else => false
  }
}

// Returns the board that these edits leave, or none if they'd make a new fault of any kind.
fn safely_edited(before: Survey, edits: [Edit]) -> Survey? {
  proved require has_cuts_last(edits) and spares_rigid_legs(before.layout, edits)
  claim if result is some(after) {
    is_safe_fix(before.layout, edits, after.layout)
      and has_same_rigid_parts(before.layout, after.layout)
  }

  after = Survey(edited(before.layout, edits))
  proof rigid_parts_stay(before.layout, edits, after.layout)
  is_safe = before.may_become(after)
    and Set.of(crowded_holes(before.layout)).has_all(Set.of(crowded_holes(after.layout)))
    and Set.of(drilled_in_use(before.layout)).has_all(Set.of(drilled_in_use(after.layout)))
  if not is_safe { return none }

  proof last_cuts_are_safe(before.layout, edits, after.layout)
  after
}
