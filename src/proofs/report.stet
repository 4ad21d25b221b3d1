// The lemmas about printed paths.
part of report

proof fn paragraphs_show_paths(report: [Text], paragraph: Paragraph, layout: Layout, short: Fault) {
  require has_paragraph(report, paragraph.lines), has_directions(paragraph.lines, layout, short)
  claim shows_path(report, layout, short)
}

proof fn stops_give_directions(board: Board, lines: [Text], stops: Trail, from: Hole, to: Hole) {
  require leads_through(board, lines, stops.holes, from, to)
  claim gives_directions(board, lines, from, to)
}
