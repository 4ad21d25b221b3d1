// Works out what a board really connects. An island is a set of holes joined by copper and wire.
import graph { UnionFind }
import ./board { Board, Trail, connections_chain, joined_holes_connect, paths_connect }
import ./holes { Hole }

// Returns a number for the island of each of these holes.
pub fn islands_of(board: Board, holes: [Hole]) -> List<Size> {
  claim result.size == holes.size

  // Two holes get the same number exactly when a path of copper and wire runs between them.
  claim every i in 0..holes.size {
    every j in 0..holes.size {
      (result[i] == result[j]) == board.connects(holes[i], holes[j])
    }
  }

  var sets = merge_board(board), islands = List<Size>()
  spec merged = sets
  for at, hole in holes {
    invariant islands.size == at and sets.has_same_roots(merged)
    invariant every i in 0..at {
      board.has(holes[i]) and islands[i] == root(board, merged, holes[i])
    }

    islands.push(sets.find(number(board, hole)))
  }

  prove every i in 0..holes.size {
    every j in 0..holes.size {
      if board.connects(holes[i], holes[j]) { islands[i] == islands[j] }
    }
  } by {
    connected_holes_share_a_root(board, merged, holes[i], holes[j])
  }

  islands
}

fn merge_board(board: Board) -> UnionFind {
  claim merges_only_connected(board, result) and merges_all_joined(board, result)

  spans = board.spans()
  var sets = UnionFind.new()
  proof separate_holes_are_sound(board, sets)
  for row in 0..board.rows {
    invariant merges_only_connected(board, sets) and merges_copper_before(board, sets, row, 0)

    for column in 0..board.columns {
      invariant merges_only_connected(board, sets)
        and merges_copper_before(board, sets, row, column)

      hole = Hole { row, column }
      if spans[row][column] { merge(board, edit sets, hole, hole.right()) }
    }
  }

  for at, link in board.links {
    invariant merges_only_connected(board, sets)
      and merges_copper_before(board, sets, board.rows, 0)
    invariant every done in board.links[..at] {
      root(board, sets, done.from) == root(board, sets, done.to)
    }

    merge(board, edit sets, link.from, link.to)
  }

  sets
}

fn merge(board: Board, edit sets: UnionFind, a: Hole, b: Hole) {
  require board.has(a), board.has(b)
  proved require if board.has(a) and board.has(b) { board.joins(a, b) }
  proved require merges_only_connected(board, sets)

  claim merges_only_connected(board, sets)
  claim root(board, sets, a) == root(board, sets, b)
  claim every x: Hole {
    every y: Hole {
      if root(board, old sets, x) == root(board, old sets, y) {
        root(board, sets, x) == root(board, sets, y)
      }
    }
  }

  prove every x: Hole {
    every y: Hole {
      if (board.connects(x, a) and board.connects(b, y))
          or (board.connects(x, b) and board.connects(a, y)) {
        board.connects(x, y)
      }
    }
  } by {
    joined_holes_connect(board, a, b)

    // A path from x runs to one end of the new join, across it, and on to y.
    connections_chain(board, x, a, b)
    connections_chain(board, x, b, a)
    connections_chain(board, x, a, y)
    connections_chain(board, x, b, y)
  }

  _ = sets.union(number(board, a), number(board, b))
}

// A hole's number in the sets, which the proofs know as its `position`.
fn number(board: Board, hole: Hole) -> Size {
  require board.has(hole)
  claim result == position(board, hole)

  hole.index(board.columns)
}

spec fn position(board: Board, hole: Hole) -> Int {
  opaque
  hole.row * board.columns + hole.column
}

spec fn root(board: Board, sets: UnionFind, hole: Hole) -> Int {
  sets.smallest_in_set(position(board, hole))
}

spec fn merges_only_connected(board: Board, sets: UnionFind) -> Bool {
  every a: Hole {
    every b: Hole {
      if board.has(a) and board.has(b) and root(board, sets, a) == root(board, sets, b) {
        board.connects(a, b)
      }
    }
  }
}

spec fn merges_all_joined(board: Board, sets: UnionFind) -> Bool {
  every a: Hole {
    every b: Hole {
      if board.joins(a, b) { root(board, sets, a) == root(board, sets, b) }
    }
  }
}

spec fn merges_copper_before(board: Board, sets: UnionFind, row: Int, column: Int) -> Bool {
  every a: Hole {
    every b: Hole {
      if board.has(a)
          and board.has(b)
          and board.copper_runs(a, b)
          and (a.row < row or (a.row == row and a.column < column)) {
        root(board, sets, a) == root(board, sets, b)
      }
    }
  }
}

proof fn separate_holes_are_sound(board: Board, sets: UnionFind) {
  require every k: Int { sets.smallest_in_set(k) == k }
  claim merges_only_connected(board, sets)
  prove every a: Hole {
    every b: Hole {
      if board.has(a) and board.has(b) and root(board, sets, a) == root(board, sets, b) {
        board.connects(a, b)
      }
    }
  } by {
    paths_connect(board, [a], a, a)
  }
}

proof fn paths_keep_their_root(board: Board, sets: UnionFind, path: [Hole], from: Hole, to: Hole) {
  require merges_all_joined(board, sets), board.is_path(path, from, to)
  claim root(board, sets, from) == root(board, sets, to)

  if path.size > 1 {
    paths_keep_their_root(board, sets, path[..path.size - 1], from, path[path.size - 2])
  }
}

proof fn connected_holes_share_a_root(board: Board, sets: UnionFind, from: Hole, to: Hole) {
  require merges_all_joined(board, sets), board.connects(from, to)
  claim root(board, sets, from) == root(board, sets, to)
  prove every trail: Trail {
    if board.is_path(trail.holes, from, to) { root(board, sets, from) == root(board, sets, to) }
  } by {
    paths_keep_their_root(board, sets, trail.holes, from, to)
  }
}
