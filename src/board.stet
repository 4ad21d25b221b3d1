// The copper and the wire links of a stripboard, and what it means for two holes to be connected.
import ./holes { Hole }

pub type Cut =
  | drill(Hole)  // The copper around this hole is gone.
  | knife(Hole)  // The strip is cut between this hole and the one to its right.

pub data Link { from: Hole, to: Hole }

pub fn Link.other_end(self, end: Hole) -> Hole {
  if end == @from { @to } else { @from }
}

// The same for a link whichever way round it's written.
pub fn Link.ends(self) -> (Hole, Hole) {
  claim result == (@from, @to) or result == (@to, @from)

  if @from < @to { (@from, @to) } else { (@to, @from) }
}

pub data Board { rows: Size, columns: Size, cuts: Set<Cut> = Set(), links: List<Link> = [] }

pub fn Board.has(self, hole: Hole) -> Bool { 0 <= hole.row < @rows and 0 <= hole.column < @columns }

pub fn Board.hole_count(self) -> Size { @rows * @columns }

// Every hole, in the order of `Hole.index`.
pub fn Board.holes(self) -> List<Hole> {
  List.filled_by(@hole_count(), index => Hole { row: index / @columns, column: index % @columns })
}

pub fn Board.is_drilled(self, hole: Hole) -> Bool { @cuts.has(:drill(hole)) }

// Whether copper runs from this hole to the one on its right.
pub fn Board.has_copper_after(self, hole: Hole) -> Bool {
  @has(hole)
    and @has(hole.right())
    and not (@cuts.has(:knife(hole)) or @is_drilled(hole) or @is_drilled(hole.right()))
}

// Whether two holes are side by side, with copper between them.
pub fn Board.is_copper_step(self, a: Hole, b: Hole) -> Bool {
  (a.right() == b and @has_copper_after(a)) or (b.right() == a and @has_copper_after(b))
}

// `has_copper_after` for every hole at once, by strip and then by column.
pub fn Board.spans(self) -> List<List<Bool>> {
  claim @has_spans(result)

  var spans = List.filled(@rows, List.filled_by(@columns, column => column + 1 < @columns))
  for cut in @cuts {
    invariant spans.size == @rows and every strip in spans { strip.size == @columns }
    invariant every hole: Hole {
      if @has(hole) {
        spans[hole.row][hole.column]
          == (@has(hole.right())
            and every made in [Cut.knife(hole), Cut.drill(hole), Cut.drill(hole.right())] {
              _rest.has(made) or not @cuts.has(made)
            })
      }
    }

    :drill(hole) | :knife(hole) = cut
    if @has(hole) { spans[hole.row][hole.column] = false }
    if cut is :drill(_) and @has(hole.left()) { spans[hole.row][hole.column - 1] = false }
  }

  spans
}

pub spec fn Board.has_spans(self, spans: [List<Bool>]) -> Bool {
  spans.size == @rows and (every strip in spans { strip.size == @columns }) and every hole: Hole {
    if @has(hole) { spans[hole.row][hole.column] == @has_copper_after(hole) }
  }
}

// Each link's two ends in turn.
pub fn Board.link_ends(self) -> List<Hole> {
  List.filled_by(2 * @links.size, i => if i % 2 == 0 {
    @links[i / 2].from
  } else {
    @links[i / 2].to
  })
}

// The link that has the end at this position in `link_ends`.
pub fn Board.link_with_end(self, position: Size) -> Link { @links[position / 2] }

// The copper and wire of this board that the other has too.
pub fn Board.shared_with(self, other: Board) -> Board {
  claim @includes(result)

  Board {
    ..self,
    cuts: @cuts.union(other.cuts),
    links: @links.filter(link => other.links.has(link)),
  }
}

// The definitions that the claims about connections rest on.

pub spec fn Board.copper_runs(self, left: Hole, right: Hole) -> Bool {
  left.row == right.row
    and left.column + 1 == right.column
    and not @cuts.has(:knife(left))
    and not @cuts.has(:drill(left))
    and not @cuts.has(:drill(right))
}

// Whether one span of copper, or one link, leads from a hole to another.
pub spec fn Board.joins(self, a: Hole, b: Hole) -> Bool {
  @has(a)
    and @has(b)
    and (@copper_runs(a, b)
      or @copper_runs(b, a)
      or @links.has(Link { from: a, to: b })
      or @links.has(Link { from: b, to: a }))
}

// Whether two holes are on one strip, with no cut anywhere between them.
pub spec fn Board.has_copper_between(self, a: Hole, b: Hole) -> Bool {
  @has(a) and @has(b) and a.row == b.row and every left: Hole {
    if left.row == a.row and min(a.column, b.column) <= left.column < max(a.column, b.column) {
      not @cuts.has(:knife(left))
        and not @cuts.has(:drill(left))
        and not @cuts.has(:drill(left.right()))
    }
  }
}

pub spec fn Board.has_link_between(self, a: Hole, b: Hole) -> Bool {
  @links.has(Link { from: a, to: b }) or @links.has(Link { from: b, to: a })
}

pub spec fn Board.is_path(self, path: [Hole], from: Hole, to: Hole) -> Bool {
  path.size > 0
    and path[0] == from
    and path[path.size - 1] == to
    and every i in 1..path.size { @joins(path[i - 1], path[i]) }
}

// A list of holes of any length.
pub spec data Trail { holes: List<Hole> }

pub spec fn Board.connects(self, from: Hole, to: Hole) -> Bool {
  opaque
  any trail: Trail { @is_path(trail.holes, from, to) }
}

pub proof fn paths_connect(board: Board, path: [Hole], from: Hole, to: Hole) {
  require board.is_path(path, from, to)
  claim board.connects(from, to)
}

pub proof fn joined_holes_connect(board: Board, a: Hole, b: Hole) {
  require board.joins(a, b)
  claim board.connects(a, b) and board.connects(b, a)

  paths_connect(board, [a, b], a, b)
  paths_connect(board, [b, a], b, a)
}

pub proof fn connections_chain(board: Board, a: Hole, b: Hole, c: Hole) {
  claim if board.connects(a, b) and board.connects(b, c) { board.connects(a, c) }
  prove every first: Trail {
    every second: Trail {
      if board.is_path(first.holes, a, b) and board.is_path(second.holes, b, c) {
        board.connects(a, c)
      }
    }
  } by {
    paths_connect(board, first.holes + second.holes[1..], a, c)
  }
}

// Whether this board has all the copper and wire that the other has.
pub spec fn Board.includes(self, other: Board) -> Bool {
  @rows == other.rows
    and @columns == other.columns
    and (every cut: Cut { other.cuts.has(cut) or not @cuts.has(cut) })
    and every link in other.links { @links.has(link) }
}

pub proof fn more_copper_keeps_connections(more: Board, less: Board, from: Hole, to: Hole) {
  require more.includes(less), less.connects(from, to)
  claim more.connects(from, to)
}
