// The lemmas that tie the quick test of a body to the squares that it covers.
part of clearance

spec fn is_clear_of(body: Body, link: Link) -> Bool {
  every hole: Hole {
    every point: Fraction { not (body.has(hole) and is_inside(link, point, hole)) }
  }
}

spec fn is_near(body: Body, link: Link) -> Bool {
  (from, to, first, last) = (link.from, link.to, body.first, body.last)
  (down, across) = (to.row - from.row, to.column - from.column)
  offset = down * (first.column + last.column - 2 * from.column)
    - across * (first.row + last.row - 2 * from.row)
  spread = down.abs() * (last.column - first.column + 1) + across.abs() * (last.row - first.row + 1)
  max(from.row, to.row) >= first.row
    and min(from.row, to.row) <= last.row
    and max(from.column, to.column) >= first.column
    and min(from.column, to.column) <= last.column
    and (from == to or offset.abs() < spread)
}

proof fn inside_points_are_near(body: Body, link: Link) {
  claim is_near(body, link) or is_clear_of(body, link)

  prove every hole: Hole {
    every point: Fraction {
      if body.has(hole) and is_inside(link, point, hole) { is_near(body, link) }
    }
  } by {
    inside_point_is_near(body, link, point, hole)
  }
}

proof fn inside_point_is_near(body: Body, link: Link, point: Fraction, hole: Hole) {
  require body.has(hole), is_inside(link, point, hole)
  claim is_near(body, link)

  // The point is `x` across and `y` down from the body's middle, in units of 1 / (2 * whole).
  (from, first, last, whole) = (link.from, body.first, body.last, point.whole)
  (down, across) = (link.to.row - from.row, link.to.column - from.column)
  (width, height) = (last.column - first.column + 1, last.row - first.row + 1)
  x = 2 * across * point.along - (first.column + last.column - 2 * from.column) * whole
  y = 2 * down * point.along - (first.row + last.row - 2 * from.row) * whole
  prove x.abs() < width * whole
  prove y.abs() < height * whole
  offset = down * (first.column + last.column - 2 * from.column)
    - across * (first.row + last.row - 2 * from.row)
  prove offset * whole == across * y - down * x
  product_is_bounded(down, x, width * whole)
  product_is_bounded(across, y, height * whole)
  spread = down.abs() * width + across.abs() * height
  prove spread * whole == down.abs() * (width * whole) + across.abs() * (height * whole)
  prove from == link.to or (offset * whole).abs() < spread * whole
}

proof fn product_is_bounded(factor: Int, value: Int, bound: Int) {
  require value.abs() < bound
  claim (factor * value).abs() <= factor.abs() * bound - factor.abs()
}
