import random
import ./board { Link }
import ./checker { diagnose }
import ./helpers { layout_of, names, summary }
import ./model { any_layout, errors_of, holes_lacking_copper, make_edit, shared_holes }

fn left_out(strips: Str, statements: Str, skipped: [Int]) -> List<Int> {
  layout = layout_of(strips, statements)
  select_fixes(layout, diagnose(layout), Set.of(skipped)).left_out
}

test "a link is left out if it would make a short without a cut that's skipped" {
  (strips, statements) = ("..... .....", "part J A1 rigid; part K A5 B5 rigid; net N K.1 K.2")
  expect summary(strips, statements) == "short: drill A3; broken: link A4 B4"
  expect left_out(strips, statements, [1]) == [1, 2]
  expect left_out(strips, statements, [2]) == [2]
}

test "a cut is left out if it would make a break without a link that's skipped" {
  statements = "part P A7 A3; part Q A6 A2 A8 symmetric 1 2; net X P.1 Q.1; net Y Q.2 Q.3"
  expect summary(".........", statements)
    == "short: link A1 A9, knife A2, knife A7; short: drill A4"
  expect left_out(".........", statements, [1]) == [1, 2]
}

test "a link that was never added isn't moved" {
  statements = "link A1 A3; link A1 A3"
  expect summary("....", statements)
    == "crowded: link A3 A2, unlink A1 A3; crowded: link A2 A4, unlink A3 A2"
  expect left_out("....", statements, [1]) == [1, 2]
}

test "a leg isn't moved on from a hole that a skipped turn would have put it in" {
  statements = "part J A1 rigid; part D B1 A1; net N J.1 D.1"
  expect summary(".. ..", statements) == "reversed D; crowded: move A1 A2"
  expect left_out(".. ..", statements, [1]) == [1, 2]
}

test "nothing is put in a hole that a skipped fix would have freed" {
  statements = "part P A5 A2 A3; link A1 A2; net X P.1 P.2; net Y P.3"
  expect summary(".....|.", statements) == "short: move A3 A6; crowded: link A1 A3, unlink A1 A2"
  expect left_out(".....|.", statements, [1]) == [1, 2]
}

test "a hole isn't drilled out under a link that's kept" {
  statements = "part P A4 A1 rigid; part Q A3; link A5 A7; link A2 A6"
  expect summary("......|.", statements) == "short: knife A3; short: unlink A2 A6; short: drill A2"
  expect left_out("......|.", statements, [2]) == [2, 3]
}

test "of a stray link that's written twice, either finding may remove one" {
  statements = "part J A1 B1 rigid; link A2 B2; {each("link A2 B2", "link B2 A2")}"
  layout = layout_of(".. ..", statements)
  number = each(1, 2)
  selection = select_fixes(layout, diagnose(layout), Set.of([number]))
  expect selection.left_out == [number] and selection.mended.board.links.size == 1
}

test "advice and nothing more are never listed" {
  (strips, statements) =
    ("... ...", "part J A1 B1 rigid; part K A1 rigid; link A3 B1; net N J.1 K.1")
  expect summary(strips, statements) == "short: unlink A3 B1; crowded: by hand; crowded: above"
  expect left_out(strips, statements, [2, 3]) == []
  expect left_out(strips, statements, [1, 2, 3]) == [1]
}

// Random boards, with random findings skipped.

data Trial { written: Layout, diagnosis: Diagnosis, skipped: Set<Int>, selection: Selection }

fn trials(seed: u64) -> List<Trial> {
  var rng = random.new(seed)
  List.filled_by(10, _ => {
    written = any_layout(edit rng)
    diagnosis = diagnose(written)
    skipped = model.random_numbers(edit rng, diagnosis.fault_count())
    Trial { written, diagnosis, skipped, selection: select_fixes(written, diagnosis, skipped) }
  })
}

// The steps of each finding that has a fix other than a turn, by its number.
fn steps_of(diagnosis: Diagnosis) -> Map<Int, List<Edit>> {
  var steps = Map<Int, List<Edit>>()
  for index, finding in diagnosis.plan.findings {
    if finding.fix is :edits(edits) { steps[diagnosis.reversals.size + index + 1] = edits }
  }

  steps
}

fn adds_a_fault(before: Layout, after: Layout) -> Bool {
  (was, now) = (errors_of(before), errors_of(after))
  not (was.shorts.has_all(now.shorts)
    and was.breaks.has_all(now.breaks)
    and shared_holes(before).has_all(shared_holes(after))
    and holes_lacking_copper(before).has_all(holes_lacking_copper(after)))
}

// Follows the rules in NOTES.md on the slow model of the board.
fn model_selection(diagnosis: Diagnosis, skipped: Set<Int>) -> Selection {
  var turned = copy diagnosis.plan.judged, left_out = List<Int>()
  var still_legs = List<Size>(), missing_links = List<Text>()
  for number in 1..=diagnosis.reversals.size {
    if not skipped.has(number) { continue }
    left_out.push(number)
    for turn in diagnosis.reversals[number - 1].turns {
      turned.pins[turn.pin].hole = turn.from
      still_legs.push(turn.pin)
    }
  }

  var mended = copy turned
  for number, steps in steps_of(diagnosis) {
    is_blocked = skipped.has(number) or steps.any(step => match step {
      :move_leg(pin, _, _) => still_legs.has(pin)
      :add_link(link) | :remove_link(link) => missing_links.has(names([link.from, link.to]))
      :cut(_) | :restore(_) => false
    })

    if not is_blocked {
      var after = copy mended
      for step in steps { make_edit(edit after, step) }
      if not adds_a_fault(mended, after) {
        mended = after
        continue
      }
    }

    left_out.push(number)
    for step in steps {
      if step is :move_leg(pin, _, _) { still_legs.push(pin) }
      if step is :add_link(link) {
        missing_links += [names([link.from, link.to]), names([link.to, link.from])]
      }
    }
  }

  Selection { turned, mended, left_out }
}

test "the fixes that are made are those that the model makes" (seed: u64) {
  for trial in trials(seed) {
    expect trial.selection == model_selection(trial.diagnosis, trial.skipped)
  }
}

test "nothing above the first skipped fix is left out" (seed: u64) {
  for trial in trials(seed) {
    steps = steps_of(trial.diagnosis)
    with_fixes = trial.skipped.filter(n => n <= trial.diagnosis.reversals.size or steps.has(n))
    expect trial.selection.left_out.first() == with_fixes.keys().min()
  }
}

test "whatever is skipped, no fault is added and no leg is overstretched" (seed: u64) {
  for trial in trials(seed) {
    (turned, mended) = (trial.selection.turned, trial.selection.mended)
    expect not adds_a_fault(turned, mended)

    made = steps_of(trial.diagnosis).filter((number, _) => not trial.selection.left_out.has(number))
    model.expect_within_reach_and_uncovered(turned, made.values())
  }
}

// A fix above it may have the same step, so the board is compared with the one at its turn.
test "no step of a skipped fix is taken by a fix below it" (seed: u64) {
  for trial in trials(seed) {
    (diagnosis, mended) = (trial.diagnosis, trial.selection.mended)
    for index, reversal in diagnosis.reversals {
      if not trial.skipped.has(index + 1) { continue }
      for turn in reversal.turns { expect mended.pins[turn.pin].hole == turn.from }
    }

    var board = copy trial.selection.turned
    for number, steps in steps_of(diagnosis) {
      for step in steps {
        if trial.skipped.has(number) {
          expect is_left_undone(step, board, mended)
        } else if not trial.selection.left_out.has(number) {
          make_edit(edit board, step)
        }
      }
    }
  }
}

fn is_left_undone(step: Edit, before: Layout, after: Layout) -> Bool {
  match step {
    :cut(cut) => not after.board.cuts.has(cut)
    :restore(cut) => after.board.cuts.has(cut)
    :add_link(link) => copies(after, link) <= copies(before, link)
    :remove_link(link) => copies(after, link) > 0 or copies(before, link) == 0
    :move_leg(pin, _, _) => after.pins[pin] == before.pins[pin]
  }
}

fn copies(layout: Layout, link: Link) -> Int {
  layout.board.links.count(other => other == link or other == Link { from: link.to, to: link.from })
}
