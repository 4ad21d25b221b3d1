// Finds the parts that were put in the wrong way round. A reversed chip makes a dozen shorts and
// breaks, so it's turned before those are looked for.
part proofs/reversals

import ./holes { Hole }
import ./layout { Contact, Layout, differs_only_in_holes }
import ./tracing { explore }

// Turning a part takes this pin from one hole to another.
pub data Turn { pin: Size, from: Hole, to: Hole }

pub data Reversal { part: Size, turns: List<Turn> }

// Whether each reversal is of a different part, which isn't symmetric, can be turned that way from
// where it was `before`, and has been `after`.
pub spec fn are_made(before: Layout, reversals: [Reversal], after: Layout) -> Bool {
  reversals.all_distinct(reversal => reversal.part)
    and every reversal in reversals { is_made(before, reversal, after) }
}

spec fn is_made(before: Layout, reversal: Reversal, after: Layout) -> Bool {
  can_be_made(before, reversal) and every pin in before.parts[reversal.part].pins {
    before.pins[pin].twin is none and after.pins[pin].hole == hole_after(before, reversal, pin)
  }
}

pub spec fn names_part(reversals: [Reversal], part: Int) -> Bool {
  any reversal in reversals { reversal.part == part }
}

// Whether the real part could be turned like this, in the holes that it has.
pub spec fn can_be_made(layout: Layout, reversal: Reversal) -> Bool {
  opaque
  reversal.part < layout.parts.size
    and trades_own_holes(layout, reversal)
    and (bends_no_leg(layout, reversal)
      or (not layout.parts[reversal.part].is_rigid and reverses_a_line(layout, reversal)))
}

// Each turn takes a different leg of the part from where it is, and trades holes with another.
spec fn trades_own_holes(layout: Layout, reversal: Reversal) -> Bool {
  reversal.turns.all_distinct(turn => turn.pin) and every turn in reversal.turns {
    layout.parts[reversal.part].pins.has(turn.pin)
      and turn.from == layout.pins[turn.pin].hole
      and turn.from != turn.to
      and any other in reversal.turns { other.from == turn.to and other.to == turn.from }
  }
}

// Whether the part turns as one piece: each leg ends up in one of the part's holes, straight across
// the same point from where it began. So a leg that doesn't move has to be at that point.
spec fn bends_no_leg(layout: Layout, reversal: Reversal) -> Bool {
  pins = layout.parts[reversal.part].pins
  every turn in reversal.turns {
    pins.has(turn.pin)
      and turn.from == layout.pins[turn.pin].hole
      and (any pin in pins { turn.to == layout.pins[pin].hole })
      and (every other in reversal.turns { has_middle_of(turn, other.from, other.to) })
      and every pin in pins {
        (any other in reversal.turns { other.pin == pin })
          or has_middle_of(turn, layout.pins[pin].hole, layout.pins[pin].hole)
      }
  }
}

// Whether the legs are all on one strip or each on its own, and end up in the opposite order.
spec fn reverses_a_line(layout: Layout, reversal: Reversal) -> Bool {
  pins = layout.parts[reversal.part].pins
  ((every a in pins {
    every b in pins { layout.pins[a].hole.row == layout.pins[b].hole.row }
  })
      or every a in pins {
        every b in pins { a == b or layout.pins[a].hole.row != layout.pins[b].hole.row }
      })
    and every a in pins {
      every b in pins {
        not (comes_before(layout.pins[a].hole, layout.pins[b].hole)
          and comes_before(hole_after(layout, reversal, a), hole_after(layout, reversal, b)))
      }
    }
}

// Where a pin is once the part has been turned.
pub spec fn hole_after(layout: Layout, reversal: Reversal, pin: Int) -> Hole {
  match reversal.turns.find_where(turn => turn.pin == pin) {
    some(at) => reversal.turns[at].to
    none => layout.pins[pin].hole
  }
}

spec fn has_middle_of(turn: Turn, a: Hole, b: Hole) -> Bool {
  turn.from.row + turn.to.row == a.row + b.row
    and turn.from.column + turn.to.column == a.column + b.column
}

// Turns each reversed part, the clearest case first, since it may be why another looks reversed.
pub fn turn_reversed_parts(edit layout: Layout) -> List<Reversal> {
  proved require layout.is_well_formed()
  claim differs_only_in_holes(old layout, layout) and are_made(old layout, result, layout)
  claim leaves_other_parts(old layout, result, layout)

  var reversals = List<Reversal>()
  while clearest_reversal(layout, Set.of(reversals.map(done => done.part))) is some(reversal) {
    invariant differs_only_in_holes(old layout, layout) and are_made(old layout, reversals, layout)

    spec before = layout
    turn_part(edit layout, reversal)
    proof one_more_is_made(old layout, before, layout, reversals, reversal)
    reversals.push(reversal)
  }

  reversals
}

pub spec fn leaves_other_parts(before: Layout, reversals: [Reversal], after: Layout) -> Bool {
  every i in 0..before.pins.size {
    names_part(reversals, before.pins[i].part) or after.pins[i].hole == before.pins[i].hole
  }
}

fn turn_part(edit layout: Layout, reversal: Reversal) {
  proved require reversal.turns.all_distinct(turn => turn.pin)
  claim differs_only_in_holes(old layout, layout)
  claim every pin in 0..layout.pins.size {
    layout.pins[pin].hole == hole_after(old layout, reversal, pin)
  }

  for at, turn in reversal.turns {
    invariant every done in reversal.turns[..at] {
      done.pin < layout.pins.size and layout.pins[done.pin].hole == done.to
    }

    invariant every pin in 0..layout.pins.size {
      layout.pins[pin].hole == (old layout).pins[pin].hole
        or any done in reversal.turns[..at] { done.pin == pin }
    }

    layout.pins[turn.pin].hole = turn.to
  }
}

fn clearest_reversal(layout: Layout, turned: Set<Size>) -> Reversal? {
  proved require layout.is_well_formed()
  claim if result is some(reversal) { may_be_next(layout, turned, reversal) }

  evidence = Evidence(layout)
  var best: Reversal? = none, best_gain = 0
  for index, part in layout.parts {
    if turned.has(index) or part.pins.any(pin => layout.pins[pin].twin is not none) { continue }
    reversal = half_turn(layout, index) else continue

    // In a tie we blame the later part, since layouts tend to begin with connectors and chips.
    if evidence.gain(reversal) is some(gain) and gain >= best_gain {
      best = reversal
      best_gain = gain
    }
  }

  best
}

spec fn may_be_next(layout: Layout, turned: Set<Size>, reversal: Reversal) -> Bool {
  can_be_made(layout, reversal)
    and not turned.has(reversal.part)
    and every pin in layout.parts[reversal.part].pins { layout.pins[pin].twin is none }
}

// Returns none if the part wouldn't go back in its holes after half a turn.
fn half_turn(layout: Layout, part: Size) -> Reversal? {
  proved require layout.is_well_formed()
  claim if result is some(reversal) { reversal.part == part and can_be_made(layout, reversal) }

  turns = opposite_holes(layout, part)
  if not (has_one_middle(turns) or (not layout.parts[part].is_rigid and is_in_line(turns))) {
    return none
  }

  reversal = Reversal { part, turns: without_still_legs(turns) }
  prove if is_in_line(turns) { reverses_a_line(layout, reversal) } by {
    lines_are_reversed(layout, reversal, turns)
  }

  reversal
}

// Half a turn takes the first hole in reading order to the last, the second to the last but one,
// and so on.
fn opposite_holes(layout: Layout, part: Size) -> List<Turn> {
  proved require layout.is_well_formed()
  claim has_each_leg(layout, part, result) and reverses_order(result)

  pins = layout.parts[part].pins.sorted_by(
    pin => (layout.pins[pin].hole.row, layout.pins[pin].hole.column)
  )
  List.filled_by(pins.size, i => {
    Turn {
      pin: pins[i],
      from: layout.pins[pins[i]].hole,
      to: layout.pins[pins[pins.size - 1 - i]].hole,
    }
  })
}

fn without_still_legs(turns: [Turn]) -> List<Turn> {
  claim are_moves_of(result, turns)
  claim if turns.all_distinct(turn => turn.pin) { result.all_distinct(turn => turn.pin) }

  turns.filter(turn => turn.from != turn.to).sorted_by(turn => turn.pin)
}

spec fn has_each_leg(layout: Layout, part: Int, turns: [Turn]) -> Bool {
  0 <= part < layout.parts.size
    and turns.all_distinct(turn => turn.pin)
    and (every turn in turns {
      layout.parts[part].pins.has(turn.pin)
        and turn.pin < layout.pins.size
        and turn.from == layout.pins[turn.pin].hole
    })
    and every pin in layout.parts[part].pins {
      any turn in turns { turn.pin == pin }
    }
}

spec fn reverses_order(turns: [Turn]) -> Bool {
  (every turn in turns {
    any other in turns { other.from == turn.to and other.to == turn.from }
  })
    and every a in turns {
      every b in turns {
        not (comes_before(a.from, b.from) and comes_before(a.to, b.to))
      }
    }
}

spec fn comes_before(a: Hole, b: Hole) -> Bool {
  a.row < b.row or (a.row == b.row and a.column < b.column)
}

spec fn are_moves_of(moves: [Turn], turns: [Turn]) -> Bool {
  (every turn in moves { turn.from != turn.to and turns.has(turn) })
    and every turn in turns { turn.from == turn.to or moves.has(turn) }
}

// Whether every leg crosses the same point, halfway to its new hole. Then none has to be bent.
fn has_one_middle(turns: [Turn]) -> Bool {
  turns.all(turn => turn.doubled_middle() == turns[0].doubled_middle())
}

// The middle may lie between holes, so its row and column are doubled to keep them whole.
fn Turn.doubled_middle(self) -> (Int, Int) { (@from.row + @to.row, @from.column + @to.column) }

// Legs that are all on one strip, or each on its own, have an order that they can be bent to
// reverse.
fn is_in_line(turns: [Turn]) -> Bool {
  claim if result {
    (every a in turns {
      every b in turns { a.from.row == b.from.row }
    }) or turns.all_distinct(turn => turn.from.row)
  }

  strips = Set.of(turns.map(turn => turn.from.row)).size
  strips == 1 or strips == turns.size
}

// Where each net's pins are.
type Evidence {
  layout: read Layout,
  islands: Map<Hole, Size>,  // of the holes that have a pin
  contacts: Map<Contact, Int>,
  net_sizes: Map<Size, Int>,
}

fn Evidence.new(layout: Layout) -> Evidence {
  pin_islands = layout.islands()
  var islands = Map<Hole, Size>(), net_sizes = Map<Size, Int>()
  for index, pin in layout.pins {
    islands[pin.hole] = pin_islands[index]
    net_sizes.increment(pin.net)
  }

  Evidence { layout, islands, contacts: layout.possible_contacts(pin_islands), net_sizes }
}

// How many more of the right pins the part would meet if it were turned, or none if it doesn't look
// reversed.
fn Evidence.gain(self, reversal: Reversal) -> Int? {
  // A leg whose net stays within its own part can't show which way round the part goes.
  turns =
    reversal.turns.filter(turn => @net_sizes[@layout.pins[turn.pin].net] > @own_legs(turn.pin).size)
  gains = turns.map(turn => @mates_at(turn.pin, turn.to) - @mates_at(turn.pin, turn.from))

  // A part that's merely one strip off gains by turning too, but leaves half of its legs stranded.
  if turns.count(turn => @mates_at(turn.pin, turn.to) > 0) * 2 <= turns.size { return none }
  if gains.count(gain => gain > 0) > gains.count(gain => gain < 0) {
    return gains.filter(gain => gain > 0).sum()
  }

  // If the cuts under it are missing too, turning changes no connection, but it does uncross the
  // legs.
  is_crossed = turns.size > 1
    and turns.all(turn => @islands[turn.from] == @islands[turn.to])
    and turns.all(
      turn => @has_clear_way(turn.pin, turn.to) and not @has_clear_way(turn.pin, turn.from)
    )
  if is_crossed { 0 } else { none }
}

// The legs of this pin's part that are in its net, itself among them.
fn Evidence.own_legs(self, index: Size) -> List<Size> {
  pin = @layout.pins[index]
  @layout.parts[pin.part].pins.filter(leg => @layout.pins[leg].net == pin.net)
}

// How many pins of its net, on other parts, this pin could be connected to if it were in this hole.
fn Evidence.mates_at(self, pin: Size, hole: Hole) -> Int {
  island = @islands[hole]
  all = @contacts.get(Contact { net: @layout.pins[pin].net, island }) else 0
  all - @own_legs(pin).count(leg => @islands[@layout.pins[leg].hole] == island)
}

// Whether it could reach one of them from there, with no other pin on the way.
fn Evidence.has_clear_way(self, index: Size, start: Hole) -> Bool {
  pins = @layout.pins
  reached =
    Set.of(explore(@layout.board, start, hole => not @islands.has(hole)).map(visit => visit.hole))
  for at, mate in pins {
    if mate.net == pins[index].net
        and mate.part != pins[index].part
        and @layout.possible_places(at).any(place => reached.has(pins[place].hole)) {
      return true
    }
  }

  false
}
