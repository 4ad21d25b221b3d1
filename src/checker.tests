// Compares the checker with the model, on random boards.
import random { Rng }
import ./board { Link }
import ./edits { Edit }
import ./helpers { layout_of }
import ./holes { Hole }
import ./model {
  Errors, any_layouts, conducts, errors_of, make_edit, random_layout, right_layout, shared_holes,
  with_random_swaps,
}
import ./report

fn layout_from(seed: u64) -> Layout { any_layouts(seed, 1)[0] }

test "a right board passes, whichever way round its symmetric parts are" (seed: u64) {
  var rng = random.new(seed)
  layout = right_layout(edit rng)
  expect diagnose(with_random_swaps(edit rng, layout)).fault_count() == 0
}

test "declaring parts symmetric never makes a right board fail" (seed: u64) {
  var rng = random.new(seed)
  for _ in 0..10 {
    var layout = model.right_layout_with_unused_legs(edit rng)
    expect diagnose(with_random_swaps(edit rng, layout)).fault_count() == 0
    for edit pin in layout.pins { pin.twin = none }
    expect diagnose(layout).fault_count() == 0
  }
}

test "a drilled hole is a fault just when something in it needs copper" (seed: u64) {
  var rng = random.new(seed)
  for _ in 0..10 {
    plan = diagnose(random_layout(edit rng, is_tidy: false)).plan
    judged = plan.judged
    reported =
      plan.findings.filter_map(each => if each.fault is :no_copper(hole) { hole } else { none })
    expect Set.of(reported) == model.holes_lacking_copper(judged)

    // Of a used and an unused symmetric leg, it's never only the used one that's in a drilled hole.
    for pin in judged.pins {
      twin = judged.pins[pin.twin else continue]
      if judged.nets[pin.net] is not none and judged.nets[twin.net] is none {
        expect judged.board.cuts.has(:drill(twin.hole))
          or not judged.board.cuts.has(:drill(pin.hole))
      }
    }
  }
}

test "swapping symmetric legs doesn't change a word of the findings" (seed: u64) {
  var rng = random.new(seed)
  layout = layout_from(seed)
  expect report.findings(diagnose(with_random_swaps(edit rng, layout)))
    == report.findings(diagnose(layout))
}

test "the board that's judged is the one drawn, but for swapped and turned legs" (seed: u64) {
  var layout = layout_from(seed)
  diagnosis = diagnose(layout)
  for reversal in diagnosis.reversals {
    expect reversal.turns.map(turn => turn.from).sorted()
      == reversal.turns.map(turn => turn.to).sorted()
    for turn in reversal.turns {
      expect layout.pins[turn.pin].hole == turn.from and layout.pins[turn.pin].twin is none
      layout.pins[turn.pin].hole = turn.to
    }
  }

  for a in 0..layout.pins.size {
    if layout.pins[a].twin is some(b) and layout.pins[a] != diagnosis.plan.judged.pins[a] {
      layout.swap_legs(a, b)
    }
  }

  expect layout == diagnosis.plan.judged
}

test "every turn can be made with the real part" (seed: u64) {
  layout = layout_from(seed)
  for reversal in diagnose(layout).reversals {
    part = layout.parts[reversal.part]
    var turned = copy layout
    for turn in reversal.turns { turned.pins[turn.pin].hole = turn.to }
    expect model.turned_legs(part.pins.map(pin => layout.pins[pin].hole), part.is_rigid)
      == part.pins.map(pin => turned.pins[pin].hole)
  }
}

test "every finding is real, and every short's path is continuous" (seed: u64) {
  plan = diagnose(layout_from(seed)).plan
  (pins, errors) = (plan.judged.pins, errors_of(plan.judged))
  var crowded = shared_holes(plan.judged)
  for finding in plan.findings {
    match finding.fault {
      :short(a, b) => {
        path = finding.path
        expect errors.shorts.has((a, b))
          and path.first() == pins[a].hole
          and path.last() == pins[b].hole
        for i in 1..path.size { expect conducts(plan.judged.board, path[i - 1], path[i]) }
      }
      :broken(a, b) => expect errors.breaks.has((a, b))
      :crowded(hole) => expect crowded.swap_remove(hole)
      :no_copper(hole) => expect plan.judged.board.cuts.has(:drill(hole))
    }
  }

  expect crowded.is_empty()
}

// Whether a path runs over the copper or the link that an edit takes away.
fn crosses(path: [Hole], change: Edit) -> Bool {
  match change {
    :cut(:drill(hole)) => path.has(hole)
    :cut(:knife(hole)) => path.has(hole) and path.has(hole.right())
    :remove_link(link) => path.has(link.from) and path.has(link.to)
    else => false
  }
}

test "a short's path is still there when its turn comes, and its cut is on it" (seed: u64) {
  plan = diagnose(layout_from(seed)).plan

  // `remains` is what's left of the board that was drawn, with nothing added to it or moved.
  var layout = copy plan.judged, remains = copy plan.judged
  for finding in plan.findings {
    path = finding.path
    if finding.fault is :short(a, b) and errors_of(remains).shorts.has((a, b)) {
      for i in 1..path.size { expect conducts(layout.board, path[i - 1], path[i]) }
      if layout == remains
          and finding.fix is :edits([change])
          and change is :cut(_) | :remove_link(_) {
        expect crosses(path, change)
      }
    }

    :edits(edits) = finding.fix else continue
    for change in edits {
      make_edit(edit layout, change)
      if change is :cut(cut) { remains.board.cuts.add(cut) }
      if change is :remove_link(link) and remains.board.links.has(link) {
        make_edit(edit remains, change)
      }
    }
  }
}

test "no cut makes a break, no fix does harm, and together the fixes mend the board" (seed: u64) {
  plan = diagnose(layout_from(seed)).plan
  var layout = copy plan.judged
  for finding in plan.findings {
    :edits(edits) = finding.fix else continue
    before = errors_of(layout)
    for change in edits {
      make_edit(edit layout, change)
      if change is :cut(_) | :remove_link(_) {
        expect before.breaks.has_all(errors_of(layout).breaks)
      }
    }

    after = errors_of(layout)
    expect before.shorts.has_all(after.shorts) and before.breaks.has_all(after.breaks)
    expect shared_holes(plan.judged).has_all(shared_holes(layout))
  }

  if plan.findings.all(finding => finding.fix is not :by_hand) {
    expect errors_of(layout) == Errors {}
    expect diagnose(layout).fault_count() == 0
  }
}

test "no fix puts anything under a rigid part, or moves a leg out of reach" (seed: u64) {
  // Few boards have a fix that comes near a rigid part, so each seed tries several.
  for layout in any_layouts(seed, 20) {
    plan = diagnose(layout).plan
    fixes =
      plan.findings.filter_map(each => if each.fix is :edits(edits) { copy edits } else { none })
    model.expect_within_reach_and_uncovered(plan.judged, fixes)
  }
}

// Expects that a board with one mistake in it gets one finding, which one edit clears.
fn expect_one_small_fix(layout: Layout) {
  if errors_of(layout) == Errors {} { return }
  diagnosis = diagnose(layout)
  expect diagnosis.reversals.is_empty()

  // Now and then, symmetric parts can be read another way that puts the short on another island.
  // With no break in either reading, nothing tells the two apart.
  expect errors_of(diagnosis.plan.judged).breaks.is_empty()
  if model.pin_colors(diagnosis.plan.judged) != model.pin_colors(layout) { return }

  fixes = diagnosis.plan.findings.map(finding => copy finding.fix)

  // A short that runs through several links which no net needs is blamed on those links.
  expect fixes is [:edits([_])]
    or (fixes.size > 1 and fixes.all(fix => fix is :edits([:remove_link(_)])))
}

test "one forgotten cut gets one small fix" (seed: u64) {
  var rng = random.new(seed)
  right = right_layout(edit rng)
  for cut in right.board.cuts {
    var layout = copy right
    make_edit(edit layout, :restore(cut))
    expect_one_small_fix(layout)
  }
}

test "one stray link gets one small fix" (seed: u64) {
  var rng = random.new(seed)
  var layout = right_layout(edit rng)
  [from, to] = rng.sample(model.empty_holes(layout), 2)[..] else return
  make_edit(edit layout, :add_link(Link { from, to }))
  expect_one_small_fix(layout)
}

// A right board with a mistake or two in it, on which most parts are symmetric.
fn nearly_right_layout(edit rng: Rng) -> Layout {
  var layout = if rng.chance(0.8) {
    right_layout(edit rng)
  } else {
    model.right_layout_with_unused_legs(edit rng)
  }

  for part in layout.parts {
    if part.pins is [a, b, ..] and rng.chance(0.8) {
      layout.pins[a].twin = b
      layout.pins[b].twin = a
    }
  }

  for _ in 0..if rng.chance(0.8) { 1 } else { 2 } {
    [hole, other] = rng.sample(model.all_holes(layout.board), 2)[..] else break
    match rng.below(6) {
      0 => layout.board.links.push(Link { from: hole, to: other })
      1 => _ = layout.board.links.pop()
      2 => layout.board.cuts.add(:drill(hole))
      3 => if rng.choice(layout.board.cuts.keys()) is some(cut) {
        layout.board.cuts.swap_remove(cut)
      }
      else => if not layout.pins.is_empty() { layout.pins[rng.below(layout.pins.size)].hole = hole }
    }
  }

  layout
}

// Every way round of the symmetric parts, but for those with a used leg in a drilled hole where the
// unused one could be.
fn all_ways_round(layout: Layout) -> List<Layout> {
  var ways: List<Layout> = [layout]
  for a, pin in layout.pins {
    b = pin.twin else continue
    if b < a { continue }
    for way in copy ways {
      var swapped = copy way
      (swapped.pins[a].hole, swapped.pins[b].hole) = (way.pins[b].hole, way.pins[a].hole)
      ways.push(swapped)
    }
  }

  ways.filter(way => not way.pins.any(pin => {
    twin = way.pins[pin.twin else return false]
    way.nets[pin.net] is not none
      and way.nets[twin.net] is none
      and way.board.cuts.has(:drill(pin.hole))
      and not way.board.cuts.has(:drill(twin.hole))
  }))
}

// Each net has one piece more than it has breaks.
fn piece_count(layout: Layout) -> Int {
  colors = model.pin_colors(layout)
  Set.of(List.filled_by(colors.size, pin => (layout.pins[pin].net, colors[pin]))).size
}

fn has_one_step(plan: Plan) -> Bool {
  plan.findings.map(finding => copy finding.fix).filter(fix => fix is not :made_above)
    is [:edits([_])]
}

test "a tie goes to a way round that one step mends, and otherwise stays as it's first read" (
  seed: u64,
) {
  var rng = random.new(seed)
  for _ in 0..20 {
    layout = nearly_right_layout(edit rng)
    plan = diagnose(layout).plan
    var first = with_sorted_legs(layout)
    _ = turn_reversed_parts(edit first)
    orient(edit first)

    ways = all_ways_round(first)
    fewest = ways.map(way => piece_count(way)).min()
    ties = ways.filter(way => piece_count(way) == fewest)
    if has_one_step(plan_for(first)) or not ties.any(way => has_one_step(plan_for(way))) {
      expect plan.judged == first
    } else {
      expect has_one_step(plan) and ties.has(plan.judged)
    }
  }
}

test "a finding counts as a fix unless it has advice or nothing more" {
  // The stray link's removal also clears a crowded hole, and nothing can be done about A1.
  diagnosis =
    diagnose(layout_of("... ...", "part J A1 B1 rigid; part K A1 rigid; link A3 B1; net N J.1 K.1"))
  expect diagnosis.plan.findings.map(finding => copy finding.fix)
    is [:edits(_), :by_hand, :made_above]
  expect diagnosis.fix_count() == 1
}
