// Follows copper and wire from a hole, as a hobbyist would with a finger.
import ./board { Board }
import ./holes { Hole }
import ./lookup { HoleLookup }

// A hole that a search got to, and the index of the visit that it came from.
pub data Visit { hole: Hole, previous: Size, steps: Int }

// Returns the holes that can be reached from `start`, nearest first. The search goes on from a hole
// only if it `can_pass`, and may end once it has found `goal`.
pub fn explore(
  board: Board,
  start: Hole,
  can_pass: pure fn(Hole) -> Bool,
  goal: Hole? = none,
) -> List<Visit> {
  claim leads_back_to(board, result, start)

  (spans, ends) = (board.spans(), HoleLookup(board, board.link_ends()))
  var visits: List<Visit> = [Visit { hole: start, previous: 0, steps: 0 }]
  var seen = List.filled(board.hole_count(), false), next: Size = 0
  seen[start.index(board.columns)] = true
  while next < visits.size and visits[next].hole != goal {
    invariant leads_back_to(board, visits, start)

    visit = visits[next]
    if next == 0 or can_pass(visit.hole) {
      for hole in neighbors(board, spans, ends, visit.hole) {
        if not replace(edit seen[hole.index(board.columns)], true) {
          visits.push(Visit { hole, previous: next, steps: visit.steps + 1 })
        }
      }
    }

    next += 1
  }

  visits
}

// Returns a shortest path, with both of its ends, through holes that it `can_pass`.
pub fn find_path(
  board: Board,
  from: Hole,
  to: Hole,
  can_pass: pure fn(Hole) -> Bool,
) -> List<Hole>? {
  claim if result is some(path) { board.is_path(path, from, to) }

  visits = explore(board, to, can_pass, goal: from)
  var at = try visits.find_where(visit => visit.hole == from)
  var path: List<Hole> = [from]
  while at > 0 {
    invariant 0 <= at < visits.size and board.is_path(path, from, visits[at].hole)

    at = visits[at].previous
    path.push(visits[at].hole)
  }

  path
}

fn neighbors(board: Board, spans: [List<Bool>], ends: HoleLookup, hole: Hole) -> List<Hole> {
  require board.has(hole)
  proved require board.has_spans(spans)
  claim every other in result { board.joins(other, hole) }

  var found = List<Hole>()
  if hole.column > 0 and spans[hole.row][hole.column - 1] { found.push(hole.left()) }
  if spans[hole.row][hole.column] { found.push(hole.right()) }
  for end in ends.positions(hole) {
    link = board.link_with_end(end)
    if link.from == hole and board.has(link.to) { found.push(link.to) }
    if link.to == hole and board.has(link.from) { found.push(link.from) }
  }

  found
}

spec fn leads_back_to(board: Board, visits: [Visit], start: Hole) -> Bool {
  visits.size > 0 and visits[0].hole == start and every i in 1..visits.size {
    visits[i].previous < i and board.joins(visits[i].hole, visits[visits[i].previous].hole)
  }
}
