// A board with its parts in place, and the circuit that it's meant to make.
import ./board { Board, Link }
import ./holes { Hole }
import ./islands { islands_of }

pub data Pin {
  name: Text,  // as in "R1.2"
  part: Size,
  net: Size,
  hole: Hole,
  twin: Size? = none,  // the leg of a symmetric part that this one may be swapped with
}

// A rigid part's legs can't be bent into other holes, and its body hides the holes between them.
pub data Part { name: Text, pins: List<Size>, is_rigid: Bool }

// A net is a set of pins that should be connected. A pin that no `net` line lists has a nameless
// net to itself.
pub data Layout { board: Board, parts: List<Part>, pins: List<Pin>, nets: List<Text?> }

// Each pin is listed once, by its own part, and symmetric legs come in pairs within a part.
pub spec fn Layout.is_well_formed(self) -> Bool {
  parts_list_their_pins(@parts, @pins) and has_paired_twins(@pins)
}

pub spec fn parts_list_their_pins(parts: [Part], pins: [Pin]) -> Bool {
  (every i in 0..pins.size {
    pins[i].part < parts.size and parts[pins[i].part].pins.any(leg => leg == i)
  })
    and every p in 0..parts.size {
      parts[p].pins.all_distinct(leg => leg)
        and every leg in parts[p].pins { leg < pins.size and pins[leg].part == p }
    }
}

pub spec fn has_paired_twins(pins: [Pin]) -> Bool {
  every i in 0..pins.size {
    if pins[i].twin is some(twin) {
      twin < pins.size
        and pins[twin].twin is some(back)
        and back == i
        and pins[twin].part == pins[i].part
    }
  }
}

// Whether two layouts are the same, apart from which holes the pins are in.
pub spec fn differs_only_in_holes(first: Layout, second: Layout) -> Bool {
  identical(second, Layout { ..first, pins: second.pins })
    and first.pins.size == second.pins.size
    and every i in 0..first.pins.size {
      second.pins[i] == Pin { ..first.pins[i], hole: second.pins[i].hole }
    }
}

// Whether a path of copper and wire runs between two pins.
pub spec fn Layout.connects(self, a: Int, b: Int) -> Bool {
  0 <= a < @pins.size and 0 <= b < @pins.size and @board.connects(@pins[a].hole, @pins[b].hole)
}

// Returns the island that each pin is on.
pub fn Layout.islands(self) -> List<Size> {
  claim result.size == @pins.size
  claim every a in 0..@pins.size {
    every b in 0..@pins.size { (result[a] == result[b]) == @connects(a, b) }
  }

  islands_of(@board, @pins.map(pin => pin.hole))
}

pub spec fn Layout.is_rigid_leg(self, pin: Int) -> Bool {
  @pins.get(pin) is some(leg) and @parts.get(leg.part) is some(part) and part.is_rigid
}

// Whether a hole is under a rigid part.
pub spec fn Layout.is_covered(self, hole: Hole) -> Bool {
  any part in @parts { part.is_rigid and @lies_over(part, hole) }
}

// Whether the part has a leg level with the hole, or beyond it, in each of the four directions.
pub spec fn Layout.lies_over(self, part: Part, hole: Hole) -> Bool {
  opaque
  (any leg in part.pins { leg < @pins.size and @pins[leg].hole.row <= hole.row })
    and (any leg in part.pins { leg < @pins.size and @pins[leg].hole.row >= hole.row })
    and (any leg in part.pins { leg < @pins.size and @pins[leg].hole.column <= hole.column })
    and (any leg in part.pins { leg < @pins.size and @pins[leg].hole.column >= hole.column })
}

pub spec fn Layout.are_uncovered(self, holes: [Hole]) -> Bool {
  every hole in holes { not @is_covered(hole) }
}

pub fn Layout.can_bend(self, pin: Size) -> Bool {
  claim result == not @is_rigid_leg(pin)

  not @parts[@pins[pin].part].is_rigid
}

pub fn Layout.is_in_a_net(self, pin: Size) -> Bool { @nets[@pins[pin].net] is not none }

// The pins whose holes this one may be read as being in. A symmetric leg could be in its twin's,
// but if just one of the two is in no net, and just one hole is drilled, those two go together.
pub fn Layout.possible_places(self, pin: Size) -> List<Size> {
  twin = @pins[pin].twin else return [pin]
  is_drilled = @board.is_drilled(@pins[pin].hole)
  if @is_in_a_net(pin) == @is_in_a_net(twin) or is_drilled == @board.is_drilled(@pins[twin].hole) {
    return [pin, twin]
  }

  if @is_in_a_net(pin) == is_drilled { [twin] } else { [pin] }
}

pub fn Layout.swap_legs(edit self, a: Size, b: Size) {
  (hole_a, hole_b) = (@pins[a].hole, @pins[b].hole)
  @pins[a].hole = hole_b
  @pins[b].hole = hole_a
}

// A net that has a pin on an island. On a right board each net has one contact, and each one more
// is a break.
pub data Contact { net: Size, island: Size }

pub Contact is Ordered

pub fn Layout.contact_count(self, islands: [Size]) -> Size {
  Set.of(List.filled_by(@pins.size, pin => Contact {
    net: @pins[pin].net,
    island: islands[pin],
  })).size
}

// Counts the pins that could make each contact, from any hole that they may be read as being in.
pub fn Layout.possible_contacts(self, islands: [Size]) -> Map<Contact, Int> {
  var counts = Map<Contact, Int>()
  for index, pin in @pins {
    var reached = @possible_places(index).map(place => islands[place])
    reached.dedup()
    for island in reached { counts.increment(Contact { net: pin.net, island }) }
  }

  counts
}

// What's in one hole: the legs of these pins, and an end of each of these links.
pub data Occupants { pins: List<Size> = [], links: List<Link> = [] }

// Returns the holes that have something in them.
pub fn Layout.occupants(self) -> Map<Hole, Occupants> {
  var found = Map<Hole, Occupants>()
  for index, pin in @pins { found.get_or_insert(pin.hole, Occupants {}).pins.push(index) }
  for link in @board.links {
    for end in [link.from, link.to] { found.get_or_insert(end, Occupants {}).links.push(link) }
  }

  found
}
