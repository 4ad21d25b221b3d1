// What's in a link's way: a rigid part, a leg or another link. Each hole owns the square around it,
// out to halfway to its neighbours.
part proofs/clearance

import ./board { Link }
import ./holes { Hole }
import ./layout { Layout, Part }

// Whether the straight line between a link's ends goes inside a square that a rigid part covers.
pub spec fn has_rigid_body_in_way(layout: Layout, part: Part, link: Link) -> Bool {
  opaque
  part.is_rigid and any hole: Hole {
    layout.lies_over(part, hole) and any point: Fraction { is_inside(link, point, hole) }
  }
}

// Whether the line goes inside the square of one of a part's legs, other than at its own ends.
spec fn has_leg_in_way(layout: Layout, part: Part, link: Link) -> Bool {
  opaque
  any leg in part.pins {
    layout.pins.get(leg) is some(pin)
      and pin.hole != link.from
      and pin.hole != link.to
      and enters(link, pin.hole)
  }
}

// The link is on the board itself, so one copy of it doesn't count.
spec fn has_link_in_way(layout: Layout, link: Link) -> Bool {
  opaque
  layout.board.links.count(other => other == link) > 1 or any other in layout.board.links {
    other != link
      and (lines_meet(link, other) or any hole: Hole { enters(link, hole) and enters(other, hole) })
  }
}

pub spec fn is_blocked(layout: Layout, link: Link) -> Bool {
  has_link_in_way(layout, link) or any part in layout.parts {
    has_rigid_body_in_way(layout, part, link) or has_leg_in_way(layout, part, link)
  }
}

// What a warning names. The first two cases hold the index of a part.
pub type Obstacle = rigid_part(Size) | leg(Size) | link

// Whether nothing is in the link's way that should be named ahead of this obstacle.
pub spec fn comes_first(layout: Layout, link: Link, obstacle: Obstacle) -> Bool {
  match obstacle {
    :rigid_part(at) => at < layout.parts.size
      and layout.parts[at].is_rigid
      and every i in 0..at { not has_rigid_body_in_way(layout, layout.parts[i], link) }
    :leg(at) => at < layout.parts.size
      and (every part in layout.parts { not has_rigid_body_in_way(layout, part, link) })
      and every i in 0..at { not has_leg_in_way(layout, layout.parts[i], link) }
    :link => every part in layout.parts {
      not (has_rigid_body_in_way(layout, part, link) or has_leg_in_way(layout, part, link))
    }
  }
}

// How far a point is along a link.
spec data Fraction { along: Int, whole: Int }

// Whether a point of the link is less than half a hole from this one, both down and across.
spec fn is_inside(link: Link, point: Fraction, hole: Hole) -> Bool {
  (from, to) = (link.from, link.to)
  down = (from.row - hole.row) * point.whole + (to.row - from.row) * point.along
  across = (from.column - hole.column) * point.whole + (to.column - from.column) * point.along
  0 <= point.along <= point.whole
    and 2 * down.abs() < point.whole
    and 2 * across.abs() < point.whole
}

spec fn enters(link: Link, hole: Hole) -> Bool {
  any point: Fraction { is_inside(link, point, hole) }
}

spec fn lines_meet(a: Link, b: Link) -> Bool {
  any on_a: Fraction {
    any on_b: Fraction { is_same_point(a, on_a, b, on_b) }
  }
}

// Any two fractions can be written with the same `whole`.
spec fn is_same_point(a: Link, on_a: Fraction, b: Link, on_b: Fraction) -> Bool {
  whole = on_a.whole
  0 < whole == on_b.whole
    and 0 <= on_a.along <= whole
    and 0 <= on_b.along <= whole
    and a.from.row * whole + (a.to.row - a.from.row) * on_a.along
      == b.from.row * whole + (b.to.row - b.from.row) * on_b.along
    and a.from.column * whole + (a.to.column - a.from.column) * on_a.along
      == b.from.column * whole + (b.to.column - b.from.column) * on_b.along
}

// The squares of a block of holes, by its top left and bottom right ones.
pub data Rectangle { first: Hole, last: Hole }

pub spec fn Rectangle.has(self, hole: Hole) -> Bool {
  @first.row <= hole.row <= @last.row and @first.column <= hole.column <= @last.column
}

pub fn Rectangle.holes(self) -> List<Hole> {
  claim every hole: Hole {
    if @has(hole) { result.has(hole) }
  }

  var holes = List<Hole>()
  for row in @first.row..@last.row + 1 {
    for column in @first.column..@last.column + 1 { holes.push(Hole { row, column }) }
  }

  holes
}

// The smallest rectangle that holds a part's legs.
pub fn body_of(layout: Layout, part: Part) -> Rectangle {
  claim every hole: Hole {
    if layout.lies_over(part, hole) { result.has(hole) }
  }

  rows = part.pins.map(pin => layout.pins[pin].hole.row).sorted()
  columns = part.pins.map(pin => layout.pins[pin].hole.column).sorted()

  // The ends of the sorted lists bound every leg.
  prove every leg in part.pins { rows[0] <= layout.pins[leg].hole.row <= rows[rows.size - 1] }
  prove every leg in part.pins {
    columns[0] <= layout.pins[leg].hole.column <= columns[columns.size - 1]
  }

  Rectangle {
    first: Hole { row: rows[0], column: columns[0] },
    last: Hole { row: rows[rows.size - 1], column: columns[columns.size - 1] },
  }
}

// A link is clear of a rectangle if it stays to one side of it, or if its line, drawn on for ever,
// does.
pub fn Rectangle.blocks(self, link: Link) -> Bool {
  claim if not result { is_clear_of(self, link) }

  proof inside_points_are_near(self, link)
  (from, to) = (link.from, link.to)
  if max(from.row, to.row) < @first.row or min(from.row, to.row) > @last.row { return false }
  if max(from.column, to.column) < @first.column or min(from.column, to.column) > @last.column {
    return false
  }

  // Square to the link, this is how far the rectangle's middle is from the line, and how far it
  // spreads from its middle. Both are scaled by twice the link's length, to keep them whole.
  (down, across) = (to.row - from.row, to.column - from.column)
  offset = down * (@first.column + @last.column - 2 * from.column)
    - across * (@first.row + @last.row - 2 * from.row)
  spread =
    down.abs() * (@last.column - @first.column + 1) + across.abs() * (@last.row - @first.row + 1)
  from == to or offset.abs() < spread
}

fn goes_inside(link: Link, hole: Hole) -> Bool {
  claim if enters(link, hole) { result }

  Rectangle { first: hole, last: hole }.blocks(link)
}

fn squares_entered(link: Link) -> List<Hole> {
  claim every hole: Hole {
    if enters(link, hole) { result.has(hole) }
  }

  (from, to) = (link.from, link.to)
  bounds = Rectangle {
    first: Hole { row: min(from.row, to.row), column: min(from.column, to.column) },
    last: Hole { row: max(from.row, to.row), column: max(from.column, to.column) },
  }

  bounds.holes().filter(hole => goes_inside(link, hole))
}

// Whether neither link lies wholly to one side of the other. Two slanting links can cross like this
// at a corner, with no square in common.
fn crosses(a: Link, b: Link) -> Bool {
  claim if lines_meet(a, b) { result }

  proof meeting_lines_reach_each_other(a, b)
  reaches(a, b) and reaches(b, a)
}

// Whether the first link gets as far as the second's top row and left column, and as far as its
// line.
fn reaches(a: Link, b: Link) -> Bool {
  (down, across) = (b.to.row - b.from.row, b.to.column - b.from.column)
  first = down * (a.from.column - b.from.column) - across * (a.from.row - b.from.row)
  second = down * (a.to.column - b.from.column) - across * (a.to.row - b.from.row)
  max(a.from.row, a.to.row) >= min(b.from.row, b.to.row)
    and max(a.from.column, a.to.column) >= min(b.from.column, b.to.column)
    and min(first, second) <= 0 <= max(first, second)
}

// Returns what a warning should name, for a link that's on this board.
pub fn first_in_way(layout: Layout, link: Link) -> Obstacle? {
  claim match result {
    some(obstacle) => comes_first(layout, link, obstacle)
    none => not is_blocked(layout, link)
  }

  if first_rigid_part_in_way(layout, link) is some(part) { return :rigid_part(part) }
  if first_part_with_leg_in_way(layout, link) is some(part) { return :leg(part) }
  if meets_another_link(layout, link) { :link } else { none }
}

fn first_rigid_part_in_way(layout: Layout, link: Link) -> Size? {
  claim if result is some(found) { found < layout.parts.size and layout.parts[found].is_rigid }
  claim every i, part in layout.parts {
    if has_rigid_body_in_way(layout, part, link) { result is some(found) and found <= i }
  }

  layout.parts.find_where(part => part.is_rigid and body_of(layout, part).blocks(link))
}

fn first_part_with_leg_in_way(layout: Layout, link: Link) -> Size? {
  claim if result is some(found) { found < layout.parts.size }
  claim every i, part in layout.parts {
    if has_leg_in_way(layout, part, link) { result is some(found) and found <= i }
  }

  layout.parts.find_where(part => part.pins.any(leg => {
    hole = layout.pins[leg].hole
    hole != link.from and hole != link.to and goes_inside(link, hole)
  }))
}

fn meets_another_link(layout: Layout, link: Link) -> Bool {
  claim if has_link_in_way(layout, link) { result }

  (links, squares) = (layout.board.links, squares_entered(link))
  links.count(other => other == link) > 1
    or links.any(
      other => other != link
        and (crosses(link, other) or squares.any(hole => goes_inside(other, hole)))
    )
}
