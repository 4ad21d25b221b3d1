// Finds where two nets touch, and the places where they could be parted.
import ./board { Board, Link }
import ./edits { Edit, edited }
import ./holes { Hole }
import ./layout { Layout }
import ./lookup { HoleLookup }
import ./tracing { explore, find_path }

// A piece of a path with nothing attached along it: one link, or copper between two used holes.
pub data Stretch { from: Hole, to: Hole, link: Link? }

// Drilling is easier than a knife cut, and the middle hole leaves room on both sides.
pub fn Stretch.severed(self) -> Edit {
  if @link is some(link) { return :remove_link(link) }
  middle = Hole { row: @from.row, column: (@from.column + @to.column) / 2 }
  :cut(if @from.distance(@to) == 1 { :knife(middle) } else { :drill(middle) })
}

// A layout, indexed by what's in each hole.
pub type Wiring { layout: read Layout, legs: HoleLookup, link_ends: HoleLookup }

pub fn Wiring.new(layout: Layout) -> Wiring {
  Wiring {
    layout,
    legs: HoleLookup(layout.board, layout.pins.map(pin => pin.hole)),
    link_ends: HoleLookup(layout.board, layout.board.link_ends()),
  }
}

fn Wiring.pins_at(self, hole: Hole) -> List<Size> { @legs.positions(hole) }

// Returns the pairs of pins from different nets that are joined with no other pin on the way, the
// closest first. An island with two nets on it always has such a pair.
pub fn Wiring.touching_pins(self) -> List<(Size, Size)> {
  @touched_by(List.filled_by(@layout.pins.size, pin => Size(pin))).filter(((a, b)) => a < b)
}

// Returns those pairs that begin with one of these pins.
pub fn Wiring.touched_by(self, pins: [Size]) -> List<(Size, Size)> {
  var found = List<(Int, Size, Size)>()
  for a in pins {
    pin = @layout.pins[a]
    for visit in explore(@layout.board, pin.hole, hole => not @legs.has(hole)) {
      for b in @pins_at(visit.hole) {
        if @layout.pins[b].net != pin.net { found.push((visit.steps, a, b)) }
      }
    }
  }

  found.sorted().map(((_, a, b)) => (a, b))
}

// Returns the stretches of a path from pin a to pin b that passes no other pin.
pub fn Wiring.stretches_between(self, a: Size, b: Size) -> List<Stretch> {
  (start, end) = (@layout.pins[a].hole, @layout.pins[b].hole)
  path = find_path(@layout.board, start, end, hole => not @legs.has(hole)) else return []
  @stretches_along(path)
}

// Links come first, since a link that can be spared is the likeliest culprit, and then the longest
// copper.
pub fn Wiring.stretches_along(self, path: [Hole]) -> List<Stretch> {
  var stretches = List<Stretch>(), from = path[0]
  for i in 1..path.size {
    if @legs.has(path[i]) or @link_ends.has(path[i]) {
      stretches.push(Stretch { from, to: path[i], link: @link_between(path[i - 1], path[i]) })
      from = path[i]
    }
  }

  stretches.sorted_by(stretch => (stretch.link is none, -stretch.from.distance(stretch.to)))
}

fn Wiring.link_between(self, a: Hole, b: Hole) -> Link? {
  links = @link_ends.positions(a).map(end => @layout.board.link_with_end(end))
  links.first_where(link => link.other_end(a) == b)
}

// Whether some net has no other way round this stretch, except through another net's pins. Severing
// it might be harmless now, but would leave a short that no cut could clear.
pub fn Wiring.is_needed(self, stretch: Stretch) -> Bool {
  // The parts are left out, since they're slow to copy.
  bare = Layout { board: @layout.board, parts: [], pins: [], nets: [] }
  board = edited(bare, [stretch.severed()]).board
  far_side = @nearest_pins(board, stretch.to)
  @nearest_pins(board, stretch.from).any((net, hole) => {
    other = far_side.get(net) else return false
    find_path(board, hole, other, on => @pins_at(on).all(pin => @layout.pins[pin].net == net))
      is none
  })
}

// For each net that a hole leads to with no other pin on the way, the hole of one of its pins.
fn Wiring.nearest_pins(self, board: Board, start: Hole) -> Map<Size, Hole> {
  pins: List<Size> = if @pins_at(start).is_empty() {
    explore(board, start, hole => not @legs.has(hole)).flat_map(visit => @pins_at(visit.hole))
  } else {
    @pins_at(start)
  }

  Map.of(pins, pin => (@layout.pins[pin].net, @layout.pins[pin].hole))
}
