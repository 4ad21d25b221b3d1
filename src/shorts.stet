// Reports each short, with the smallest fix that we can find for it.
import ./cutting { Stretch, Wiring }
import ./edits { Edit, edited, takes_away }
import ./layout { Layout }
import ./plan { Plan }
import ./rework { ways_to_evict, ways_to_return }
import ./rules { Survey }

// What's been tried in vain since the last fix. Thousands of pairs of pins can be joined by the
// same few stretches, so this saves trying each again for every pair.
data DeadEnds {
  finding_count: Size = 0,
  stretches: Set<Stretch> = Set(),  // that can't be severed
  pins: Set<Size> = Set(),          // with no way to be evicted
}

fn DeadEnds.catch_up(edit self, plan: Plan) {
  if @finding_count != plan.findings.size { self = DeadEnds { finding_count: plan.findings.size } }
}

// One fix can make way for another, so this goes round until it finds no more. It ends, because
// each fix takes away copper or a link, or separates two pins that no later fix may join again.
pub fn report_shorts(edit plan: Plan) {
  var dead_ends = DeadEnds {}
  loop {
    count = plan.findings.size
    pairs = Wiring(plan.current.layout).touching_pins()
    for (a, b) in pairs { separate_simply(edit plan, edit dead_ends, a, b) }
    if plan.findings.size > count { continue }

    for (a, b) in pairs {
      separate_simply(edit plan, edit dead_ends, a, b)
      separate_by_rework(edit plan, edit dead_ends, a, b)
    }

    if plan.findings.size == count { break }
  }

  note_remaining(edit plan)
}

fn separate_by_rework(edit plan: Plan, edit dead_ends: DeadEnds, a: Size, b: Size) {
  if not plan.current.connects(a, b) { return }
  dead_ends.catch_up(plan)
  var ways = List<List<Edit>>()
  for pin in [b, a] {
    if dead_ends.pins.has(pin) { continue }
    found = ways_to_evict(plan.current, pin)
    if found.is_empty() { dead_ends.pins.add(pin) }
    ways += found
  }

  _ = plan.suggest_first(:short(a, b), ways.sorted_by(edits => edits.size))
}

fn separate_simply(edit plan: Plan, edit dead_ends: DeadEnds, a: Size, b: Size) {
  if not plan.current.connects(a, b) { return }
  _ = plan.suggest_first(
    :short(a, b),
    ways_to_return(plan.current, b) + ways_to_return(plan.current, a),
  )

  // Two pins may be joined in several ways, and each way is a finding.
  while plan.current.connects(a, b) {
    cut = best_cut(plan, edit dead_ends, a, b) else return
    if not plan.suggest(:short(a, b), [cut]) { panic("the cut was previewed") }
  }
}

// Prefers a cut that separates the pins to one that only opens a loop.
fn best_cut(plan: Plan, edit dead_ends: DeadEnds, a: Size, b: Size) -> Edit? {
  claim if result is some(cut) { takes_away(cut) }

  dead_ends.catch_up(plan)
  wiring = Wiring(plan.current.layout)
  var opens_loop: Edit? = none
  for stretch in wiring.stretches_between(a, b) {
    if dead_ends.stretches.has(stretch) { continue }
    cut = stretch.severed()
    after = (if wiring.is_needed(stretch) { none } else { plan.preview([cut]) }) else {
      dead_ends.stretches.add(stretch)
      continue
    }

    if not after.connects(a, b) { return cut }
    if cut is :remove_link(_) and only_spare_links_join(copy plan.current.layout, a, b) {
      return cut
    }

    opens_loop = opens_loop else cut
  }

  opens_loop
}

// One cut beside a pin can hide several stray links, but it's the links that are at fault.
fn only_spare_links_join(take layout: Layout, a: Size, b: Size) -> Bool {
  loop {
    wiring = Wiring(layout)
    stretches = wiring.stretches_between(a, b)
    if stretches.is_empty() { return not Survey(layout).connects(a, b) }
    spare = stretches.first_where(each => each.link is not none and not wiring.is_needed(each))
      else return false
    layout = edited(layout, [spare.severed()])
  }
}

// Reports two nets only once for each island that they still share.
fn note_remaining(edit plan: Plan) {
  survey = copy plan.current
  var noted = Set<(Size, Size, Size)>()
  for (a, b) in Wiring(survey.layout).touching_pins() {
    (first, second) = (survey.layout.pins[a].net, survey.layout.pins[b].net)
    if noted.add((survey.islands[a], min(first, second), max(first, second))) {
      plan.note(:short(a, b), :by_hand)
    }
  }
}
