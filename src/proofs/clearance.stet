// The lemmas that tie the quick tests of rectangles and links to the points that they cover.
part of clearance

spec fn is_clear_of(area: Rectangle, link: Link) -> Bool {
  every hole: Hole {
    every point: Fraction { not (area.has(hole) and is_inside(link, point, hole)) }
  }
}

spec fn is_near(area: Rectangle, link: Link) -> Bool {
  (from, to, first, last) = (link.from, link.to, area.first, area.last)
  (down, across) = (to.row - from.row, to.column - from.column)
  offset = down * (first.column + last.column - 2 * from.column)
    - across * (first.row + last.row - 2 * from.row)
  spread = down.abs() * (last.column - first.column + 1) + across.abs() * (last.row - first.row + 1)
  max(from.row, to.row) >= first.row
    and min(from.row, to.row) <= last.row
    and max(from.column, to.column) >= first.column
    and min(from.column, to.column) <= last.column
    and (from == to or offset.abs() < spread)
}

proof fn inside_points_are_near(area: Rectangle, link: Link) {
  claim is_near(area, link) or is_clear_of(area, link)

  prove every hole: Hole {
    every point: Fraction {
      if area.has(hole) and is_inside(link, point, hole) { is_near(area, link) }
    }
  } by {
    inside_point_is_near(area, link, point, hole)
  }
}

proof fn inside_point_is_near(area: Rectangle, link: Link, point: Fraction, hole: Hole) {
  require area.has(hole), is_inside(link, point, hole)
  claim is_near(area, link)

  // The point is `x` across and `y` down from the area's middle, in units of 1 / (2 * whole).
  (from, first, last, whole) = (link.from, area.first, area.last, point.whole)
  (down, across) = (link.to.row - from.row, link.to.column - from.column)
  (width, height) = (last.column - first.column + 1, last.row - first.row + 1)
  x = 2 * across * point.along - (first.column + last.column - 2 * from.column) * whole
  y = 2 * down * point.along - (first.row + last.row - 2 * from.row) * whole
  prove x.abs() < width * whole
  prove y.abs() < height * whole
  offset = down * (first.column + last.column - 2 * from.column)
    - across * (first.row + last.row - 2 * from.row)
  prove offset * whole == across * y - down * x
  product_is_bounded(down, x, width * whole)
  product_is_bounded(across, y, height * whole)
  spread = down.abs() * width + across.abs() * height
  prove spread * whole == down.abs() * (width * whole) + across.abs() * (height * whole)
  prove from == link.to or (offset * whole).abs() < spread * whole
}

proof fn product_is_bounded(factor: Int, value: Int, bound: Int) {
  require value.abs() < bound
  claim (factor * value).abs() <= factor.abs() * bound - factor.abs()
}

// This is above 0 on one side of a link's line, drawn on for ever, and below 0 on the other.
spec fn side(link: Link, hole: Hole) -> Int {
  (link.to.row - link.from.row) * (hole.column - link.from.column)
    - (link.to.column - link.from.column) * (hole.row - link.from.row)
}

spec fn gets_to(a: Link, b: Link) -> Bool {
  max(a.from.row, a.to.row) >= min(b.from.row, b.to.row)
    and max(a.from.column, a.to.column) >= min(b.from.column, b.to.column)
    and min(side(b, a.from), side(b, a.to)) <= 0 <= max(side(b, a.from), side(b, a.to))
}

proof fn meeting_lines_reach_each_other(a: Link, b: Link) {
  claim if lines_meet(a, b) { gets_to(a, b) and gets_to(b, a) }

  prove every on_a: Fraction {
    every on_b: Fraction {
      if is_same_point(a, on_a, b, on_b) { gets_to(a, b) and gets_to(b, a) }
    }
  } by {
    // The same holds with the two links the other way round.
    shared_point_is_reached(a, on_a, b, on_b)
    shared_point_is_reached(b, on_b, a, on_a)
  }
}

proof fn shared_point_is_reached(a: Link, on_a: Fraction, b: Link, on_b: Fraction) {
  require is_same_point(a, on_a, b, on_b)
  claim gets_to(a, b)

  ranges_overlap(a.from.row, a.to.row, on_a, b.from.row, b.to.row, on_b)
  ranges_overlap(a.from.column, a.to.column, on_a, b.from.column, b.to.column, on_b)

  // `side` changes evenly along the first link, and is 0 at the point that's on the second.
  (down, across) = (b.to.row - b.from.row, b.to.column - b.from.column)
  y = (a.from.row - b.from.row) * on_a.whole + (a.to.row - a.from.row) * on_a.along
  x = (a.from.column - b.from.column) * on_a.whole + (a.to.column - a.from.column) * on_a.along
  prove y == down * on_b.along and x == across * on_b.along
  (first, second) = (side(b, a.from), side(b, a.to))
  prove first * on_a.whole + (second - first) * on_a.along == down * x - across * y
  prove down * x - across * y == 0

  // So 0 lies between its values at the two ends.
  ranges_overlap(first, second, on_a, 0, 0, on_b)
  ranges_overlap(0, 0, on_b, first, second, on_a)
}

proof fn ranges_overlap(a: Int, a_end: Int, on_a: Fraction, b: Int, b_end: Int, on_b: Fraction) {
  require 0 < on_a.whole == on_b.whole, 0 <= on_a.along <= on_a.whole, 0 <= on_b.along <= on_b.whole
  require a * on_a.whole + (a_end - a) * on_a.along == b * on_b.whole + (b_end - b) * on_b.along
  claim max(a, a_end) >= min(b, b_end)
}
