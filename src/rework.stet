// Fixes for a short that a single cut can't clear, or that comes from a leg in the wrong hole.
import ./airspace { Airspace }
import ./board { Link }
import ./cutting { Stretch, Wiring }
import ./edits { Edit, are_workable, edited, is_workable, keeps_its_links, takes_away }
import ./layout { Layout }
import ./room { Room, covered_holes, max_moved_legs, moves_to, taken_holes }
import ./rules { Survey }

// A fix with more cuts than this isn't small.
const max_cuts = 4

// Ways to put a leg that's strayed from the rest of its net back: it may be crossed with another
// leg of its part, or have just missed its strip.
pub fn ways_to_return(survey: Survey, pin: Size) -> List<List<Edit>> {
  proved require survey.layout.is_well_formed()
  claim are_workable(survey.layout, result)

  layout = survey.layout
  mates = distant_mates(survey, pin)
  if mates.is_empty() or survey.piece_of(pin).size > 1 or not layout.can_bend(pin) { return [] }

  covered = covered_holes(layout)
  var ways = List<List<Edit>>()
  for other in layout.parts[layout.pins[pin].part].pins {
    (here, there) = (layout.pins[pin].hole, layout.pins[other].hole)
    if covered.has(here) or covered.has(there) { continue }
    if mates.any(mate => survey.connects(mate, other)) {
      ways.push([:move_leg(pin, here, there), :move_leg(other, there, here)])
    }
  }

  room = Room(layout)
  ways + mates.filter_map(mate => room.nudge(pin, mate))
}

// Ways to take a pin's net off the island that the pin is on.
pub fn ways_to_evict(survey: Survey, pin: Size) -> List<List<Edit>> {
  claim are_workable(survey.layout, result)

  ways_to_move(survey, pin)
    + ways_to_step_aside(survey.layout, pin)
    + [false, true].filter_map(is_tight => cut_and_bridge(survey, pin, is_tight))
}

// One pin of this pin's net from each of the other islands that the net is on.
fn distant_mates(survey: Survey, pin: Size) -> List<Size> {
  mates = survey.net_of(pin).filter(mate => not survey.connects(pin, mate))
  Map.of(mates, mate => (survey.islands[mate], mate)).values()
}

// The legs could go to another piece of their net, or to the nearest copper that nothing uses.
fn ways_to_move(survey: Survey, pin: Size) -> List<List<Edit>> {
  claim are_workable(survey.layout, result)

  layout = survey.layout
  piece = survey.piece_of(pin)
  if piece.size > max_moved_legs or not piece.all(leg => layout.can_bend(leg)) { return [] }

  room = Room(layout)
  var targets = distant_mates(survey, pin).map(mate => copy room.free_with(mate))
  if room.spare_copper(layout.pins[pin].hole, piece.size) is some(holes) { targets.push(holes) }
  targets.filter_map(holes => moves_to(layout, piece, holes))
}

// A leg that shares a hole with another net could go to the next hole, with a cut between the two.
fn ways_to_step_aside(layout: Layout, pin: Size) -> List<List<Edit>> {
  claim are_workable(layout, result)

  if not layout.can_bend(pin) { return [] }
  from = layout.pins[pin].hole
  taken = taken_holes(layout)
  var ways = List<List<Edit>>()
  for (to, gap) in [(from.left(), from.left()), (from.right(), from)] {
    if layout.board.has_copper_after(gap) and not taken.has(to) {
      ways.push([:move_leg(pin, from, to), :cut(:knife(gap))])
    }
  }

  ways
}

// Cuts the pin's net free of all that it touches on its island, and bridges whatever those cuts
// would separate. The links are listed first, so that no cut separates anything even for a moment.
fn cut_and_bridge(survey: Survey, pin: Size, is_tight: Bool) -> List<Edit>? {
  claim if result is some(edits) { is_workable(survey.layout, edits) and keeps_its_links(edits) }

  var cuts = try cuts_around(survey, survey.piece_of(pin), is_tight)
  var links = List<Edit>()
  for bridge in try bridges_over(survey, cuts) {
    invariant is_workable(survey.layout, links) and every link in links { link is :add_link(_) }
    invariant (every cut in cuts { takes_away(cut) }) and keeps_its_links(links + cuts)

    // If the bridge is a link that was to be removed, that link just stays.
    if cuts.find_where(cut => undoes(cut, bridge.link)) is some(at) {
      cuts.remove(at)
    } else {
      links.push(:add_link(bridge.link))
    }
  }

  links + cuts
}

// A link that joins two pins again.
data Bridge { a: Size, b: Size, link: Link }

spec fn are_in_the_open(layout: Layout, bridges: [Bridge]) -> Bool {
  every bridge in bridges {
    not layout.is_covered(bridge.link.from) and not layout.is_covered(bridge.link.to)
  }
}

fn bridges_over(survey: Survey, cuts: [Edit]) -> List<Bridge>? {
  proved require every cut in cuts { takes_away(cut) }
  claim if result is some(bridges) { are_in_the_open(survey.layout, bridges) }

  var trial = Survey(edited(survey.layout, cuts)), bridges = List<Bridge>()
  var first_of_piece = Map<(Size, Size), Size>()
  for index, each in survey.layout.pins {
    invariant trial.layout.pins == survey.layout.pins and trial.layout.parts == survey.layout.parts
    invariant are_in_the_open(survey.layout, bridges)

    first = first_of_piece.get_or_insert((each.net, survey.islands[index]), index)
    if not trial.connects(first, index) {
      link = try Room(trial.layout).link(first, index)
      trial = Survey(edited(trial.layout, [:add_link(link)]))
      bridges.push(Bridge { a: first, b: index, link })
    }
  }

  // A later bridge may be in an earlier one's way. Each move leaves fewer that aren't clear.
  var bridged = copy trial.layout
  while bridges.size > 1 and clearer_bridge(bridged, bridges, cuts) is some((at, link)) {
    invariant bridged.pins == survey.layout.pins and bridged.parts == survey.layout.parts
    invariant are_in_the_open(survey.layout, bridges)

    bridged = edited(bridged, [:remove_link(bridges[at].link), :add_link(link)])
    bridges[at].link = link
  }

  bridges
}

// Returns the position of a new link that has something in its way, and a clear one to replace it.
fn clearer_bridge(bridged: Layout, bridges: [Bridge], cuts: [Edit]) -> (Size, Link)? {
  claim if result is some((_, link)) {
    not bridged.is_covered(link.from) and not bridged.is_covered(link.to)
  }

  for at, bridge in bridges {
    if cuts.any(cut => undoes(cut, bridge.link)) { continue }
    rest = edited(bridged, [:remove_link(bridge.link)])
    space = Airspace(rest)
    if space.is_clear(bridge.link) { continue }
    if Room(rest).link(bridge.a, bridge.b) is some(link) and space.is_clear(link) {
      return (at, link)
    }
  }

  none
}

fn undoes(removal: Edit, added: Link) -> Bool {
  removal is :remove_link(removed) and removed.ends() == added.ends()
}

fn cuts_around(survey: Survey, piece: [Size], is_tight: Bool) -> List<Edit>? {
  claim if result is some(cuts) {
    every cut in cuts { takes_away(cut) }
  }

  // No cut can part two legs that share a hole.
  pins = survey.layout.pins
  pairs = Wiring(survey.layout).touched_by(piece).filter(((a, b)) => pins[a].hole != pins[b].hole)
  var cuts = List<Edit>(), trial = copy survey.layout
  loop {
    wiring = Wiring(trial)
    still_touching = Set.of(wiring.touched_by(piece))
    (inner, outer) = pairs.first_where(pair => still_touching.has(pair)) else return cuts
    if cuts.size == max_cuts { return none }

    stretches = wiring.stretches_between(inner, outer)
    stretch = stretches.first_where(each => not wiring.is_needed(each)) else stretches[0]
    cut = if is_tight { tight_cut(stretch) } else { stretch.severed() }
    trial = edited(trial, [cut])
    cuts.push(cut)
  }
}

// A knife cut at the start of a stretch leaves all of its free holes to the far side.
fn tight_cut(stretch: Stretch) -> Edit {
  if stretch.link is not none { return stretch.severed() }
  :cut(:knife(if stretch.from < stretch.to { stretch.from } else { stretch.from.left() }))
}
