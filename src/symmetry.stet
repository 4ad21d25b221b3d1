// Decides which leg of each symmetric part is which, in the way that's kindest to the board.
import ./cutting { Wiring }
import ./edits { edited }
import ./holes { Hole }
import ./layout { Contact, Layout, Pin, has_paired_twins }
import ./rules { mixed_keys }
import ./swaps { Choice, best_swaps, tied_swaps }
import ./tracing { explore, find_path }

data Twins { a: Size, b: Size }

spec fn are_twins(pins: [Pin], parts: [Twins]) -> Bool {
  every twins in parts { twins.a < pins.size and pins[twins.a].twin == twins.b }
}

// Forgets which way round the symmetric legs were written, by putting their holes in reading order.
pub fn with_sorted_legs(layout: Layout) -> Layout {
  claim identical(result, Layout { ..layout, pins: result.pins })
  claim result.pins.size == layout.pins.size
  claim every i in 0..layout.pins.size { result.pins[i] == sorted_leg(layout.pins, i) }
  claim if has_paired_twins(layout.pins) { differs_by_swaps(layout, result) }

  Layout {
    ..layout,
    pins: List.filled_by(layout.pins.size, index => sorted_leg(layout.pins, index)),
  }
}

fn sorted_leg(pins: [Pin], index: Int) -> Pin {
  pin = pins[index]
  twin = pin.twin else return pin
  other = pins[twin].hole
  comes_first = (pin.hole.row, pin.hole.column) < (other.row, other.column)
  Pin { ..pin, hole: if comes_first == (index < twin) { pin.hole } else { other } }
}

// Whether the layouts differ only in that some symmetric parts have their legs swapped.
pub spec fn differs_by_swaps(first: Layout, second: Layout) -> Bool {
  identical(second, Layout { ..first, pins: second.pins }) and only_swaps(first.pins, second.pins)
}

spec fn only_swaps(first: [Pin], second: [Pin]) -> Bool {
  first.size == second.size and every i in 0..first.size {
    second[i] == Pin { ..first[i], hole: second[i].hole }
      and has_same_holes(first, second, i, first[i].twin else i)
  }
}

pub spec fn has_same_holes(first: [Pin], second: [Pin], a: Int, b: Int) -> Bool {
  0 <= a < first.size
    and 0 <= b < first.size
    and first.size == second.size
    and ((second[a].hole == first[a].hole and second[b].hole == first[b].hole)
      or (second[a].hole == first[b].hole and second[b].hole == first[a].hole))
}

pub proof fn sorting_forgets_swaps(first: Layout, second: Layout) {
  require differs_by_swaps(first, second)
  claim if with_sorted_legs(first) returns a {
    if with_sorted_legs(second) returns b { identical(a, b) }
  }
}

// Swaps symmetric legs so that there are as few contacts as it can find. A swap doesn't change
// which islands have pins, so that gives both the fewest breaks and the fewest shorts. A part whose
// unused leg belongs in a drilled hole has only one way round, and is left out of the search.
pub fn orient(edit layout: Layout) {
  proved require has_paired_twins(layout.pins)
  claim differs_by_swaps(old layout, layout)

  parts = symmetric_parts(layout)
  swap_all(edit layout, parts.backward)
  orient_by_votes(edit layout, parts.apart)
  orient_by_search(edit layout, parts.apart)
  orient_by_distance(edit layout, parts.together)
  orient_across_cuts(edit layout, parts.together)
}

// Each way round that's tried takes a whole plan, so there's a limit, which README.md gives.
const max_tied_ways = 128

// Returns other ways round that have as few breaks as an oriented layout, and that one step might
// mend.
pub fn tied_ways(layout: Layout) -> List<Layout> {
  proved require has_paired_twins(layout.pins)
  claim every way in result { differs_by_swaps(layout, way) }

  // One step parts at most two nets. It joins at most three pieces of a net, when it gives back the
  // copper at a drilled leg.
  islands = layout.islands()
  contacts = layout.contact_count(islands)
  shorts = contacts - Set.of(islands).size
  breaks = contacts - Set.of(layout.pins.map(pin => pin.net)).size
  if shorts > 1 or breaks > 2 { return [] }

  // Legs in one net connect alike either way, but their order can decide which fix is found first.
  parts = symmetric_parts(layout)
  free = parts.apart + parts.in_one_net
  is_faulty = faulty_pins(layout, islands)
  is_suspect = free.map(twins => is_faulty[twins.a] or is_faulty[twins.b])
  (choices, certain) = choices_for(layout, free)

  // Each tie is tried as it is, and with the parts that have both legs on one island swapped.
  var ways = all_swapped(layout, parts.together)
  for swaps in tied_swaps(choices, certain, is_suspect, limit: max_tied_ways / 2) {
    invariant every way in ways { differs_by_swaps(layout, way) }

    var way = copy layout
    swap_all(edit way, swaps.map(index => free[index]))
    orient_across_cuts(edit way, parts.together)
    flipped = all_swapped(way, parts.together)
    ways.push(way)
    ways += flipped
  }

  // There's one too many only if better ties crowded out the layout's own. No one step can then
  // mend the first, so that's the one to go.
  if ways.size > max_tied_ways { ways.remove(0) }
  ways
}

// One cut can only part the legs of all of these if they face the same way, so they swap as one.
// That gives one more way round, or none if there are no such parts.
fn all_swapped(layout: Layout, together: [Twins]) -> List<Layout> {
  proved require has_paired_twins(layout.pins) and are_twins(layout.pins, together)
  claim every way in result { differs_by_swaps(layout, way) }

  if together.is_empty() { return [] }
  var way = copy layout
  swap_all(edit way, together)
  [way]
}

// For each pin, whether its net is broken, its island is shorted or its hole is drilled.
fn faulty_pins(layout: Layout, islands: [Size]) -> List<Bool> {
  nets = layout.pins.map(pin => pin.net)
  (broken, shorted) = (mixed_keys(nets, islands), mixed_keys(islands, nets))
  List.filled_by(
    nets.size,
    pin => broken.has(nets[pin])
      or shorted.has(islands[pin])
      or layout.board.is_drilled(layout.pins[pin].hole),
  )
}

// The symmetric parts, apart from those that have only one way round and are in it.
data Parts {
  in_one_net: List<Twins> = [],
  // with the used leg in the drilled hole, where the unused one belongs
  backward: List<Twins> = [],
  together: List<Twins> = [],  // with both legs on one island
  apart: List<Twins> = [],
}

fn symmetric_parts(layout: Layout) -> Parts {
  claim are_twins(layout.pins, result.in_one_net) and are_twins(layout.pins, result.backward)
  claim are_twins(layout.pins, result.together) and are_twins(layout.pins, result.apart)

  islands = layout.islands()
  var parts = Parts {}
  for a, pin in layout.pins {
    if pin.twin is some(b) and a < b {
      if pin.net == layout.pins[b].net {
        parts.in_one_net.push(Twins { a, b })
      } else if layout.possible_places(a) is [place] {
        if place == b { parts.backward.push(Twins { a, b }) }
      } else if islands[a] == islands[b] {
        parts.together.push(Twins { a, b })
      } else {
        parts.apart.push(Twins { a, b })
      }
    }
  }

  parts
}

fn swap_all(edit layout: Layout, parts: [Twins]) {
  proved require has_paired_twins(layout.pins) and are_twins(layout.pins, parts)
  claim differs_by_swaps(old layout, layout)

  for twins in parts {
    invariant differs_by_swaps(old layout, layout)

    layout.swap_legs(twins.a, twins.b)
  }
}

// The contacts that a part makes as it is, or would make if its legs were swapped.
fn Twins.contacts(self, layout: Layout, islands: [Size], is_swapped: Bool) -> [Contact; 2] {
  (first, second) = if is_swapped { (@b, @a) } else { (@a, @b) }
  [
    Contact { net: layout.pins[@a].net, island: islands[first] },
    Contact { net: layout.pins[@b].net, island: islands[second] },
  ]
}

// Puts each leg where most of its net could be. This alone orients a right board of any size: there
// the right way round gets every vote, and a tie means that both nets hold only parts in parallel,
// which the tie-break turns alike.
fn orient_by_votes(edit layout: Layout, parts: [Twins]) {
  proved require has_paired_twins(layout.pins) and are_twins(layout.pins, parts)
  claim differs_by_swaps(old layout, layout)

  islands = layout.islands()
  votes = layout.possible_contacts(islands)
  for twins in parts {
    [a, b] = twins.contacts(layout, islands, false)
    gain =
      twins.contacts(layout, islands, true).sum(contact => votes[contact]) - votes[a] - votes[b]
    if gain > 0 or (gain == 0 and (a.net < b.net) != (a.island < b.island)) {
      layout.swap_legs(twins.a, twins.b)
    }
  }
}

// Votes can mislead on a faulty board, so search for a better way round.
fn orient_by_search(edit layout: Layout, parts: [Twins]) {
  proved require has_paired_twins(layout.pins) and are_twins(layout.pins, parts)
  claim differs_by_swaps(old layout, layout)

  (choices, certain) = choices_for(layout, parts)
  swap_all(edit layout, best_swaps(choices, certain).map(index => parts[index]))
}

// Returns a choice for each of these parts, and the contacts that the other pins make.
fn choices_for(layout: Layout, parts: [Twins]) -> (List<Choice>, Set<Contact>) {
  islands = layout.islands()
  legs = legs_of(parts)
  var certain = Set<Contact>()
  for index, pin in layout.pins {
    if not legs.has(index) {
      certain.add(Contact { net: pin.net, island: islands[index] })
    }
  }

  choices = parts.map(twins => Choice {
    kept: twins.contacts(layout, islands, false),
    swapped: twins.contacts(layout, islands, true),
  })

  (choices, certain)
}

fn legs_of(parts: [Twins]) -> Set<Size> { Set.of(parts.flat_map(twins => [twins.a, twins.b])) }

// A part with both legs on one island is shorted either way round. Give each net the leg that's
// on its side, so that a cut can go between them.
fn orient_by_distance(edit layout: Layout, parts: [Twins]) {
  proved require has_paired_twins(layout.pins) and are_twins(layout.pins, parts)
  claim differs_by_swaps(old layout, layout)

  var undecided = legs_of(parts)
  for twins in parts {
    invariant differs_by_swaps(old layout, layout)

    var nets = Map<Hole, Size>()
    for index, pin in layout.pins {
      if not undecided.has(index) { nets[pin.hole] = pin.net }
    }

    as_written = remoteness(layout, twins, nets)
    layout.swap_legs(twins.a, twins.b)
    if remoteness(layout, twins, nets) >= as_written { layout.swap_legs(twins.a, twins.b) }
    undecided.swap_remove(twins.a)
    undecided.swap_remove(twins.b)
  }
}

// Lower is better. What counts first is how many pins of their own nets the legs reach without
// passing another net's pin, and then how near the closest are.
fn remoteness(layout: Layout, twins: Twins, nets: Map<Hole, Size>) -> (Int, Int) {
  var reached = 0, distance = 0
  for (leg, twin) in [(twins.a, twins.b), (twins.b, twins.a)] {
    (pin, blocked) = (layout.pins[leg], layout.pins[twin].hole)
    visits = explore(
      layout.board,
      pin.hole,
      hole => hole != blocked and (nets.get(hole) else pin.net) == pin.net,
    )
    mates = visits.filter(visit => nets.get(visit.hole) == pin.net)
    reached += mates.size
    if mates.first() is some(closest) { distance += closest.steps }
  }

  (-reached, distance)
}

// Distance can mislead, as when parts in parallel have a net to themselves. So if one cut could
// part the legs without making a break, orient the parts as they'd be with that cut made.
fn orient_across_cuts(edit layout: Layout, parts: [Twins]) {
  proved require has_paired_twins(layout.pins) and are_twins(layout.pins, parts)
  claim differs_by_swaps(old layout, layout)

  var trial = copy layout
  for twins in parts {
    if with_legs_parted(trial, twins, parts) is some(parted) { trial = parted }
  }

  layout.pins = trial.pins
}

fn with_legs_parted(layout: Layout, twins: Twins, parts: [Twins]) -> Layout? {
  proved require has_paired_twins(layout.pins) and are_twins(layout.pins, parts)
  claim if result is some(parted) { only_swaps(layout.pins, parted.pins) }

  path =
    try find_path(layout.board, layout.pins[twins.a].hole, layout.pins[twins.b].hole, _ => true)
  contacts = layout.contact_count(layout.islands())
  for stretch in Wiring(layout).stretches_along(path) {
    var trial = edited(layout, [stretch.severed()])
    islands = trial.islands()
    if islands[twins.a] == islands[twins.b] { continue }
    orient_by_votes(edit trial, parts.filter(each => islands[each.a] != islands[each.b]))
    if trial.contact_count(trial.islands()) <= contacts { return trial }
  }

  none
}
