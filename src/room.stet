// Finds free holes for a new link or a moved leg.
import ./airspace { Airspace }
import ./board { Link }
import ./clearance { body_of }
import ./edits { Edit, has_short_moves, is_workable }
import ./holes { Hole }
import ./islands { islands_of }
import ./layout { Layout }

// The holes that a fix can't use: those with something in them, and those under a rigid part.
pub fn taken_holes(layout: Layout) -> Set<Hole> {
  claim every hole: Hole {
    if layout.is_covered(hole) { result.has(hole) }
  }

  var taken = covered_holes(layout)
  taken.extend(layout.pins.map(pin => pin.hole))
  taken.extend(layout.board.link_ends())
  taken
}

// The holes that are under a rigid part.
pub fn covered_holes(layout: Layout) -> Set<Hole> {
  claim every hole: Hole {
    if layout.is_covered(hole) { result.has(hole) }
  }

  var covered = Set<Hole>()
  for at, part in layout.parts {
    invariant every done in layout.parts[..at] {
      every hole: Hole {
        if done.is_rigid and layout.lies_over(done, hole) { covered.has(hole) }
      }
    }

    if part.is_rigid { covered.extend(body_of(layout, part).holes()) }
  }

  covered
}

pub type Room {
  pub readonly layout: read Layout,
  islands: List<Size>,          // of every hole, in reading order
  free: Map<Size, List<Hole>>,  // by island
}
  claim every _, holes in @free { @layout.are_uncovered(holes) }

pub fn Room.new(layout: Layout) -> Room {
  claim identical(result.layout, layout)

  board = layout.board
  holes = board.holes()
  islands = islands_of(board, holes)
  taken = taken_holes(layout)
  var free = Map<Size, List<Hole>>()
  for i, hole in holes {
    invariant every _, found in free { layout.are_uncovered(found) }

    if not (taken.has(hole) or board.is_drilled(hole)) {
      free.get_or_insert(islands[i], []).push(hole)
    }
  }

  Room { layout, islands, free }
}

pub fn Room.island(self, hole: Hole) -> Size? {
  if @layout.board.has(hole) { @islands[hole.index(@layout.board.columns)] } else { none }
}

pub fn Room.island_of_pin(self, pin: Size) -> Size {
  @island(@layout.pins[pin].hole) else panic("every pin is on the board")
}

// The free holes that are connected to a pin.
pub fn Room.free_with(self, pin: Size) -> [Hole] {
  claim @layout.are_uncovered(result)

  if @free.get(@island_of_pin(pin)) is some(holes) { holes } else { [] }
}

// The free holes of the nearest island that has no pin on it, and room for `count`.
pub fn Room.spare_copper(self, near: Hole, count: Size) -> List<Hole>? {
  claim if result is some(holes) { @layout.are_uncovered(holes) }

  used = Set.of(List.filled_by(@layout.pins.size, pin => @island_of_pin(pin)))
  spare = @free.filter((island, holes) => holes.size >= count and not used.has(island)).values()
  spare.min_by(holes => holes.map(hole => hole.distance(near)).sorted())
}

// The best link that would join two pins. It's clear if any is.
pub fn Room.link(self, a: Size, b: Size) -> Link? {
  claim if result is some(link) {
    not @layout.is_covered(link.from) and not @layout.is_covered(link.to)
  }

  (starts, ends, near) = (@free_with(a), @free_with(b), @layout.pins[b].hole)
  space = Airspace(@layout)
  cheapest_link(starts, ends, near, link => space.is_clear(link))
    else cheapest_link(starts, ends, near, _ => true)
}

// Of the links that are allowed, returns the cheapest, and in a tie the one that ends nearest to a
// hole.
fn cheapest_link(
  starts: [Hole],
  ends: [Hole],
  near: Hole,
  is_allowed: pure fn(Link) -> Bool,
) -> Link? {
  claim if result is some(link) { starts.has(link.from) and ends.has(link.to) }

  var options = List<Link>()
  for from in starts {
    // Looking for obstacles is slow, so it's only done for a link that could win.
    limit = options.last().map(link => link_cost(link.from, link.to))
    rivals = ends.filter(to => not (limit is some(cost) and link_cost(from, to) > cost))
    allowed = rivals.filter(to => is_allowed(Link { from, to }))
    if allowed.min_by(to => link_cost(from, to)) is some(to) { options.push(Link { from, to }) }
  }

  options.min_by(link => (link_cost(link.from, link.to), link.to.distance(near)))
}

// A link straight across the strips is the easiest to fit, so it's preferred to a shorter one.
fn link_cost(from: Hole, to: Hole) -> (Bool, Int) { (from.column != to.column, from.distance(to)) }

// A leg isn't long enough to be moved by more holes than this.
pub const max_reach = 5

// Moves each pin to the nearest of these holes, if the legs bend and enough holes are within reach.
pub fn moves_to(layout: Layout, pins: [Size], holes: [Hole]) -> List<Edit>? {
  proved require layout.are_uncovered(holes)
  claim if result is some(moves) {
    is_workable(layout, moves)
      and has_short_moves(layout, moves)
      and every move in moves { move is :move_leg(_, _, _) }
  }

  var left = copy holes, moves = List<Edit>()
  for pin in pins {
    invariant layout.are_uncovered(left)
      and is_workable(layout, moves)
      and has_short_moves(layout, moves)

    if not layout.can_bend(pin) { return none }
    from = layout.pins[pin].hole
    nearest = try left.find_min_by(hole => hole.distance(from))
    if left[nearest].distance(from) > max_reach { return none }
    moves.push(:move_leg(pin, from, left.remove(nearest)))
  }

  moves
}

// A leg this close to its net's copper was probably meant to be on it.
const max_slip = 2

// Moves a leg that just missed the island of `mate` onto it.
pub fn Room.nudge(self, pin: Size, mate: Size) -> List<Edit>? {
  claim if result is some(moves) { is_workable(@layout, moves) }

  from = @layout.pins[pin].hole
  moves_to(@layout, [pin], @free_with(mate).filter(hole => hole.distance(from) <= max_slip))
}

// A fix that moves more legs than this isn't small.
pub const max_moved_legs = 3
