// Finds the parts that were put in the wrong way round. A reversed chip makes a dozen shorts and
// breaks, so it's turned before those are looked for.
import ./holes { Hole }
import ./layout { Contact, Layout }
import ./tracing { explore }

// Turning a part takes this pin from one hole to another.
pub data Turn { pin: Size, from: Hole, to: Hole }

pub data Reversal { part: Size, turns: List<Turn> }

// Whether the part turns as one piece: each leg ends up in one of the part's holes, straight across
// the same point from where it began. So a leg that doesn't move has to be at that point.
spec fn bends_no_leg(layout: Layout, reversal: Reversal) -> Bool {
  pins = layout.parts[reversal.part].pins
  every turn in reversal.turns {
    pins.has(turn.pin)
      and turn.from == layout.pins[turn.pin].hole
      and (any pin in pins { turn.to == layout.pins[pin].hole })
      and (every other in reversal.turns { has_middle_of(turn, other.from, other.to) })
      and every pin in pins {
        (any other in reversal.turns { other.pin == pin })
          or has_middle_of(turn, layout.pins[pin].hole, layout.pins[pin].hole)
      }
  }
}

spec fn has_middle_of(turn: Turn, a: Hole, b: Hole) -> Bool {
  turn.from.row + turn.to.row == a.row + b.row
    and turn.from.column + turn.to.column == a.column + b.column
}

// Turns each reversed part, the clearest case first, since it may be why another looks reversed.
pub fn turn_reversed_parts(edit layout: Layout) -> List<Reversal> {
  proved require layout.is_well_formed()
  claim layout.is_well_formed()

  var reversals = List<Reversal>()
  while clearest_reversal(layout, Set.of(reversals.map(done => done.part))) is some(reversal) {
    for turn in reversal.turns { layout.pins[turn.pin].hole = turn.to }
    reversals.push(reversal)
  }

  reversals
}

fn clearest_reversal(layout: Layout, turned: Set<Size>) -> Reversal? {
  claim if result is some(reversal) and layout.parts[reversal.part].is_rigid {
    bends_no_leg(layout, reversal)
  }

  evidence = Evidence(layout)
  var best: Reversal? = none, best_gain = 0
  for index, part in layout.parts {
    invariant if best is some(found) and layout.parts[found.part].is_rigid {
      bends_no_leg(layout, found)
    }

    if turned.has(index) or part.pins.any(pin => layout.pins[pin].twin is not none) { continue }
    reversal = half_turn(layout, index) else continue

    // In a tie we blame the later part, since layouts tend to begin with connectors and chips.
    if evidence.gain(reversal) is some(gain) and gain >= best_gain {
      best = reversal
      best_gain = gain
    }
  }

  best
}

// Half a turn takes the first hole in reading order to the last, the second to the last but one,
// and so on. Returns none if the part wouldn't go back in its holes that way.
fn half_turn(layout: Layout, part: Size) -> Reversal? {
  claim if result is some(reversal) and layout.parts[reversal.part].is_rigid {
    bends_no_leg(layout, reversal)
  }

  pins = layout.parts[part].pins.sorted_by(pin => layout.pins[pin].hole)
  turns = List.filled_by(pins.size, i => {
    Turn {
      pin: pins[i],
      from: layout.pins[pins[i]].hole,
      to: layout.pins[pins[pins.size - 1 - i]].hole,
    }
  })

  if not (has_one_middle(turns) or (not layout.parts[part].is_rigid and is_in_line(turns))) {
    return none
  }

  moved = turns.filter(turn => turn.from != turn.to).sorted_by(turn => turn.pin)

  // Sorting loses no leg and adds no hole, and the filter drops only the legs that stay put.
  spec own = layout.parts[part].pins
  prove every turn in turns {
    own.has(turn.pin) and turn.from == layout.pins[turn.pin].hole
  }

  prove every turn in turns {
    any pin in own { turn.to == layout.pins[pin].hole }
  }

  prove every i in 0..pins.size { turns[i].pin == pins[i] }
  prove every pin in own {
    any turn in turns { turn.pin == pin }
  }

  prove every turn in moved { turns.has(turn) }
  prove every turn in turns { turn.from == turn.to or moved.has(turn) }

  Reversal { part, turns: moved }
}

// Whether every leg crosses the same point, halfway to its new hole. Then none has to be bent.
fn has_one_middle(turns: [Turn]) -> Bool {
  turns.all(turn => turn.doubled_middle() == turns[0].doubled_middle())
}

// The middle may lie between holes, so its row and column are doubled to keep them whole.
fn Turn.doubled_middle(self) -> (Int, Int) { (@from.row + @to.row, @from.column + @to.column) }

// Legs that are all on one strip, or each on its own, have an order that they can be bent to
// reverse.
fn is_in_line(turns: [Turn]) -> Bool {
  strips = Set.of(turns.map(turn => turn.from.row)).size
  strips == 1 or strips == turns.size
}

// Where each net's pins are.
type Evidence {
  layout: read Layout,
  islands: Map<Hole, Size>,  // of the holes that have a pin
  contacts: Map<Contact, Int>,
  net_sizes: Map<Size, Int>,
}

fn Evidence.new(layout: Layout) -> Evidence {
  pin_islands = layout.islands()
  var islands = Map<Hole, Size>(), net_sizes = Map<Size, Int>()
  for index, pin in layout.pins {
    islands[pin.hole] = pin_islands[index]
    net_sizes.increment(pin.net)
  }

  Evidence { layout, islands, contacts: layout.possible_contacts(pin_islands), net_sizes }
}

// How many more of the right pins the part would meet if it were turned, or none if it doesn't look
// reversed.
fn Evidence.gain(self, reversal: Reversal) -> Int? {
  // A leg whose net stays within its own part can't show which way round the part goes.
  turns =
    reversal.turns.filter(turn => @net_sizes[@layout.pins[turn.pin].net] > @own_legs(turn.pin).size)
  gains = turns.map(turn => @mates_at(turn.pin, turn.to) - @mates_at(turn.pin, turn.from))

  // A part that's merely one strip off gains by turning too, but leaves half of its legs stranded.
  if turns.count(turn => @mates_at(turn.pin, turn.to) > 0) * 2 <= turns.size { return none }
  if gains.count(gain => gain > 0) > gains.count(gain => gain < 0) {
    return gains.filter(gain => gain > 0).sum()
  }

  // If the cuts under it are missing too, turning changes no connection, but it does uncross the
  // legs.
  is_crossed = turns.size > 1
    and turns.all(turn => @islands[turn.from] == @islands[turn.to])
    and turns.all(
      turn => @has_clear_way(turn.pin, turn.to) and not @has_clear_way(turn.pin, turn.from)
    )
  if is_crossed { 0 } else { none }
}

// The legs of this pin's part that are in its net, itself among them.
fn Evidence.own_legs(self, index: Size) -> List<Size> {
  pin = @layout.pins[index]
  @layout.parts[pin.part].pins.filter(leg => @layout.pins[leg].net == pin.net)
}

// How many pins of its net, on other parts, this pin could be connected to if it were in this hole.
fn Evidence.mates_at(self, pin: Size, hole: Hole) -> Int {
  island = @islands[hole]
  all = @contacts.get(Contact { net: @layout.pins[pin].net, island }) else 0
  all - @own_legs(pin).count(leg => @islands[@layout.pins[leg].hole] == island)
}

// Whether it could reach one of them from there, with no other pin on the way.
fn Evidence.has_clear_way(self, index: Size, start: Hole) -> Bool {
  pins = @layout.pins
  reached =
    Set.of(explore(@layout.board, start, hole => not @islands.has(hole)).map(visit => visit.hole))
  pins.any(mate => {
    mate.net == pins[index].net
      and mate.part != pins[index].part
      and (reached.has(mate.hole) or (mate.twin is some(twin) and reached.has(pins[twin].hole)))
  })
}
