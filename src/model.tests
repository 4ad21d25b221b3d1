// A slow model of a stripboard, which calls none of the code that it checks, and random boards.
import random { Rng }
import ./board { Board, Link }
import ./edits { Edit }
import ./holes { Hole }
import ./layout { Layout, Part, Pin }

pub fn conducts(board: Board, a: Hole, b: Hole) -> Bool {
  if board.links.any(link => (link.from, link.to) == (a, b) or (link.from, link.to) == (b, a)) {
    return true
  }

  left = Hole { row: a.row, column: min(a.column, b.column) }
  a.row == b.row
    and (a.column - b.column).abs() == 1
    and not board.cuts.any(cut => cut == :drill(a) or cut == :drill(b) or cut == :knife(left))
}

pub fn all_holes(board: Board) -> List<Hole> {
  var holes = List<Hole>()
  for row in 0..board.rows {
    for column in 0..board.columns { holes.push(Hole { row, column }) }
  }

  holes
}

// Gives each hole a color, and repaints until all that conducts matches. Returns each pin's color.
pub fn pin_colors(layout: Layout) -> List<Hole> {
  holes = all_holes(layout.board)
  var colors = Map.of(holes, hole => (hole, hole))
  pairs = List.filled_by(holes.size - 1, i => (holes[i], holes[i + 1]))
    + layout.board.links.map(link => (link.from, link.to))
  for (a, b) in pairs {
    if not conducts(layout.board, a, b) { continue }
    (kept, lost) = (colors[a], colors[b])
    for _, edit color in colors {
      if color == lost { color = kept }
    }
  }

  layout.pins.map(pin => colors[pin.hole])
}

// The pairs of pins that are wrongly connected, and those that are wrongly apart.
pub data Errors { shorts: Set<(Int, Int)> = Set(), breaks: Set<(Int, Int)> = Set() }

pub fn errors_of(layout: Layout) -> Errors {
  colors = pin_colors(layout)
  var errors = Errors {}
  for a, first in layout.pins {
    for b, second in layout.pins {
      if first.net != second.net and colors[a] == colors[b] { errors.shorts.add((a, b)) }
      if first.net == second.net and colors[a] != colors[b] { errors.breaks.add((a, b)) }
    }
  }

  errors
}

fn used_holes(layout: Layout) -> List<Hole> {
  layout.pins.map(pin => pin.hole) + layout.board.links.flat_map(link => [link.from, link.to])
}

pub fn empty_holes(layout: Layout) -> List<Hole> {
  used = used_holes(layout)
  all_holes(layout.board)
    .filter(hole => not (used.has(hole) or layout.board.cuts.has(:drill(hole))))
}

pub fn shared_holes(layout: Layout) -> Set<Hole> {
  used = used_holes(layout)
  Set.of(used.filter(hole => used.count(other => other == hole) > 1))
}

// The drilled holes that hold an end of a link, or a leg that's in a net.
pub fn holes_lacking_copper(layout: Layout) -> Set<Hole> {
  wired = Layout { ..layout, pins: layout.pins.filter(pin => layout.nets[pin.net] is not none) }
  Set.of(used_holes(wired).filter(hole => layout.board.cuts.has(:drill(hole))))
}

pub fn is_under_rigid_part(layout: Layout, hole: Hole) -> Bool {
  layout.parts.any(part => covers(layout, part, hole))
}

fn covers(layout: Layout, part: Part, hole: Hole) -> Bool {
  if not part.is_rigid { return false }
  legs = part.pins.map(pin => layout.pins[pin].hole)
  (rows, columns) = (legs.map(leg => leg.row).sorted(), legs.map(leg => leg.column).sorted())
  rows[0] <= hole.row <= rows[legs.size - 1] and columns[0] <= hole.column <= columns[legs.size - 1]
}

// What a new link's warning would name, on a board that has all else but not that link.
pub fn first_in_way(layout: Layout, link: Link) -> Text? {
  squares = squares_along(link)
  for part in layout.parts {
    if squares.any(hole => covers(layout, part, hole)) { return part.name }
  }

  between = squares.filter(hole => hole != link.from and hole != link.to)
  for part in layout.parts {
    if part.pins.any(pin => between.has(layout.pins[pin].hole)) { return part.name }
  }

  corners = corners_along(link)
  for other in layout.board.links {
    if squares_along(other).any(hole => squares.has(hole))
        or corners_along(other).any(corner => corners.has(corner)) {
      return "another link"
    }
  }

  none
}

// The words that should follow a link that a fix adds, given the board once that whole fix is made.
pub fn warning_for(after: Layout, link: Link) -> Text {
  var others = copy after
  make_edit(edit others, :remove_link(link))
  name = first_in_way(others, link) else return ""
  ", in insulated wire on the back, since {name} is in the way"
}

// Where a link goes from one square to another that's diagonally next to it, as the sum of the two.
// That's the only place where two links can cross without sharing a square.
fn corners_along(link: Link) -> List<(Int, Int)> {
  squares = squares_along(link)
  List
    .filled_by(squares.size - 1, i => (squares[i], squares[i + 1]))
    .filter(((a, b)) => a.row != b.row and a.column != b.column)
    .map(((a, b)) => (a.row + b.row, a.column + b.column))
}

// Walks along a link, and returns the holes whose squares it goes inside. The steps are so short
// that it can only meet an edge after an even number of them, so it looks after each odd one.
fn squares_along(link: Link) -> List<Hole> {
  (down, across) = (link.to.row - link.from.row, link.to.column - link.from.column)
  steps = 4 * max(down.abs(), 1) * max(across.abs(), 1)
  var squares = List<Hole>()
  for step in 1..steps by 2 {
    squares.push_unique(Hole {
      row: (link.from.row * steps + down * step + steps / 2) / steps,
      column: (link.from.column * steps + across * step + steps / 2) / steps,
    })
  }

  squares
}

// The holes that a fix puts something in. If it moves one end of a link, the other end stays put.
fn filled_holes(edits: [Edit]) -> List<Hole> {
  var filled = List<Hole>()
  for change in edits {
    match change {
      :move_leg(_, _, to) => filled.push(to)
      :add_link(link) => filled.extend([link.from, link.to])
      :remove_link(link) => for end in [link.from, link.to] {
        if filled.find(end) is some(index) { filled.remove(index) }
      }
      :cut(_) | :restore(_) => {}
    }
  }

  filled
}

fn swaps_own_legs(layout: Layout, edits: [Edit]) -> Bool {
  edits is [:move_leg(a, from, to), :move_leg(b, back_from, back_to)]
    and layout.parts.any(part => part.pins.has(a) and part.pins.has(b))
    and (back_from, back_to) == (to, from)
}

// Expects that these fixes put nothing under a rigid part, and that apart from trades they move no
// leg by more than five holes, in one step or in total.
pub fn expect_within_reach_and_uncovered(layout: Layout, fixes: [List<Edit>]) {
  var totals = List.filled(layout.pins.size, (0, 0))
  for edits in fixes {
    expect not filled_holes(edits).any(hole => is_under_rigid_part(layout, hole))
    if swaps_own_legs(layout, edits) { continue }
    for change in edits {
      :move_leg(pin, from, to) = change else continue
      (down, across) = (to.row - from.row, to.column - from.column)
      totals[pin] = (totals[pin].0 + down, totals[pin].1 + across)
      expect down.abs() + across.abs() <= 5 and totals[pin].0.abs() + totals[pin].1.abs() <= 5
    }
  }
}

pub fn make_edit(edit layout: Layout, change: Edit) {
  match change {
    :cut(cut) => expect layout.board.cuts.add(cut)
    :restore(cut) => expect layout.board.cuts.swap_remove(cut)
    :add_link(link) => layout.board.links.push(link)
    :remove_link(link) =>
      layout.board.links.remove(layout.board.links.find(link) else panic("no such link"))
    :move_leg(pin, from, to) => {
      expect layout.pins[pin].hole == from and not layout.parts[layout.pins[pin].part].is_rigid
      layout.pins[pin].hole = to
    }
  }
}

// Where each leg of a part goes when it's turned round, or none if it can't be.
pub fn turned_legs(legs: [Hole], is_rigid: Bool) -> List<Hole>? {
  (rows, columns) = (legs.map(leg => leg.row).sorted(), legs.map(leg => leg.column).sorted())
  spun = legs.map(leg => Hole {
    row: rows[0] + rows[legs.size - 1] - leg.row,
    column: columns[0] + columns[legs.size - 1] - leg.column,
  })

  if spun.sorted() == legs.sorted() { return spun }
  if is_rigid { return none }

  strips = Set.of(rows).size
  if strips != 1 and strips != legs.size { return none }

  // The legs line up along their strip or across the strips, and are bent to the opposite order.
  order = List
    .filled_by(legs.size, i => i)
    .sorted_by(i => if strips == 1 { legs[i].column } else { legs[i].row })
  var bent = copy legs
  for place, i in order { bent[i] = legs[order[legs.size - 1 - place]] }
  bent
}

// A board with up to 18 pins in random nets. If it's tidy, no hole is shared or drilled and in use.
pub fn random_layout(edit rng: Rng, is_tidy: Bool) -> Layout {
  var board = Board { rows: rng.between(1, 6), columns: rng.between(1, 10) }
  var free = List<Hole>()
  rarity = rng.between(6, 30)
  for hole in all_holes(board) {
    if hole.column + 1 < board.columns and rng.below(rarity) == 0 { board.cuts.add(:knife(hole)) }
    if rng.below(rarity) == 0 { board.cuts.add(:drill(hole)) } else { free.push(hole) }
    if not is_tidy { free.extend([hole, hole]) }
  }

  rng.shuffle(edit free)
  for _ in 0..rng.below(7) {
    (some(from), some(to)) = (free.pop(), free.pop()) else break
    if from != to { board.links.push(Link { from, to }) }
  }

  var layout = Layout { board, parts: [], pins: [], nets: ["A", "B", "C", "D"] }
  for _ in 0..rng.below(7) {
    holes = free.split_off(max(free.size - rng.between(1, 3), 0))
    if not holes.is_empty() { add_part(edit rng, edit layout, holes) }
  }

  layout
}

// A random board, which is as likely to be tidy as not.
pub fn any_layout(edit rng: Rng) -> Layout {
  is_tidy = rng.chance(0.5)
  random_layout(edit rng, is_tidy)
}

pub fn any_layouts(seed: u64, count: Size) -> List<Layout> {
  var rng = random.new(seed)
  List.filled_by(count, _ => any_layout(edit rng))
}

fn add_part(edit rng: Rng, edit layout: Layout, holes: [Hole]) {
  first = layout.pins.size
  var part = Part { name: "P{layout.parts.size}", pins: [], is_rigid: rng.chance(0.2) }
  for leg, hole in holes {
    net = if rng.chance(0.2) { layout.nets.size } else { rng.below(4) }
    layout.nets.push(none)
    part.pins.push(layout.pins.size)
    layout.pins.push(Pin { name: "{part.name}.{leg + 1}", part: layout.parts.size, net, hole })
  }

  if holes.size > 1 and rng.chance(0.5) {
    layout.pins[first].twin = first + 1
    layout.pins[first + 1].twin = first
  }

  layout.parts.push(part)
}

// A random board whose nets are just what it connects.
pub fn right_layout(edit rng: Rng) -> Layout {
  layout = random_layout(edit rng, is_tidy: true)
  with_nets_as_wired(edit rng, layout)
}

// A right board on which some legs are in no net, and some of those are in drilled holes.
pub fn right_layout_with_unused_legs(edit rng: Rng) -> Layout {
  var layout = random_layout(edit rng, is_tidy: true)
  drilled = layout.pins.map(pin => pin.hole).filter(_ => rng.chance(0.25))
  for hole in drilled { layout.board.cuts.add(:drill(hole)) }

  layout = with_nets_as_wired(edit rng, layout)
  for pin in layout.pins {
    is_alone = layout.pins.count(other => other.net == pin.net) == 1
    if drilled.has(pin.hole) or (is_alone and rng.chance(0.5)) { layout.nets[pin.net] = none }
  }

  layout
}

fn with_nets_as_wired(edit rng: Rng, take layout: Layout) -> Layout {
  colors = pin_colors(layout)
  var palette = Set.of(colors).keys()
  rng.shuffle(edit palette)
  layout.nets = List.filled_by(palette.size, net => some("N{net}"))
  for pin, color in colors {
    layout.pins[pin].net = palette.find(color) else panic("it's listed")
  }

  layout
}

pub fn with_random_swaps(edit rng: Rng, layout: Layout) -> Layout {
  var swapped = copy layout
  for a, pin in layout.pins {
    if pin.twin is some(b) and a < b and rng.chance(0.5) {
      swapped.pins[a].hole = layout.pins[b].hole
      swapped.pins[b].hole = pin.hole
    }
  }

  swapped
}

// About a quarter of the numbers from 1 to `last`.
pub fn random_numbers(edit rng: Rng, last: Int) -> Set<Int> {
  Set.of(List.filled_by(last, i => i + 1).filter(_ => rng.chance(0.25)))
}
