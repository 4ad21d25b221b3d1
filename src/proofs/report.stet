// The lemmas about printed paths.
part of report

proof fn stops_give_directions(board: Board, lines: [Text], stops: Trail, from: Hole, to: Hole) {
  require leads_through(board, lines, stops.holes, from, to)
  claim gives_directions(board, lines, from, to)
}
