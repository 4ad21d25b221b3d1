// What --draw and --connections show, each as a list of lines.
import ./drawing { draw }
import ./holes { Hole }
import ./layout { Layout }

pub fn drawings(layout: Layout) -> List<Text> {
  var marks = Map<Hole, Char>()
  for end in layout.board.link_ends() { marks[end] = '+' }
  for pin in layout.pins { marks[pin.hole] = '*' }

  var lines: List<Text> = ["Front (* leg, + link end, x drilled hole, | knife cut):"]
  lines += draw(layout.board, :front, hole => marks.get(hole) else '.')
  lines += ["", "Back (the copper, turned over left to right):"]
  lines += draw(layout.board, :back, hole => marks.get(hole) else '.')
  lines + [""]
}

pub fn connections(layout: Layout) -> List<Text> {
  var groups = Map<Size, List<Text>>()
  for pin, island in layout.islands() {
    groups.get_or_insert(island, []).push(layout.pins[pin].name)
  }

  var lines: List<Text> = ["Connections on the board:"]
  for _, names in groups {
    lines.push("  " + names.join(" ") + if names.size == 1 { " (alone)" } else { "" })
  }

  lines + [""]
}
