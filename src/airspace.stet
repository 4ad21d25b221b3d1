// Tells quickly whether a new link would be clear, since a search may try millions of them. The
// warnings don't rest on this, but on `clearance`.
import ./board { Link }
import ./clearance { body_of }
import ./holes { Hole }
import ./layout { Layout }

// A hole's square, or a corner where four squares meet. It's measured in half holes, so a square's
// numbers are both even and a corner's are both odd.
data Spot { down: Int, across: Int }

fn square_of(hole: Hole) -> Spot { Spot { down: 2 * hole.row, across: 2 * hole.column } }

// The spots that a link's line passes through, in order.
type Walk { link: Link, gone: Spot? = Spot { down: 0, across: 0 } }

Walk is Iterator {
  fn next(edit self) -> Spot? {
    Spot { down, across } = try @gone
    (rows, columns) = (@link.to.row - @link.from.row, @link.to.column - @link.from.column)

    // The line leaves a square by the edge that it gets to first, or by a corner in a tie.
    lead = (across + 1) * rows.abs() - (down + 1) * columns.abs()
    @gone = if down == 2 * rows.abs() and across == 2 * columns.abs() {
      none
    } else if down % 2 == 1 or lead == 0 {
      Spot { down: down + 1, across: across + 1 }
    } else if lead > 0 {
      Spot { down: down + 2, across }
    } else {
      Spot { down, across: across + 2 }
    }

    start = square_of(@link.from)
    Spot { down: start.down + down * rows.sign(), across: start.across + across * columns.sign() }
  }
}

// The spots that have a rigid part, a leg or a link in them. Only links take up corners.
pub type Airspace { width: Size, is_taken: List<Bool> }

pub fn Airspace.new(layout: Layout) -> Airspace {
  board = layout.board
  var space = Airspace {
    width: 2 * board.columns,
    is_taken: List.filled(4 * board.rows * board.columns, false),
  }

  for part in layout.parts {
    if not part.is_rigid { continue }
    for hole in body_of(layout, part).holes() { space.fill(square_of(hole)) }
  }

  for pin in layout.pins { space.fill(square_of(pin.hole)) }
  for link in board.links {
    for spot in (Walk { link }) { space.fill(spot) }
  }

  space
}

fn Airspace.fill(edit self, spot: Spot) { @is_taken[spot.down * @width + spot.across] = true }

// Whether nothing would be in the way of a link between two free holes.
pub fn Airspace.is_clear(self, link: Link) -> Bool {
  for spot in (Walk { link }) {
    if @is_taken[spot.down * @width + spot.across] { return false }
  }

  true
}
