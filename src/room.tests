import random
import ./checker { diagnose }
import ./layout { Pin }
import ./model

// Lower is better.
fn rank(layout: Layout, link: Link) -> (Bool, Bool, Int) {
  (down, across) = (link.to.row - link.from.row, link.to.column - link.from.column)
  (model.first_in_way(layout, link) is not none, across != 0, down.abs() + across.abs())
}

// The free holes that are connected to a hole.
fn holes_for(layout: Layout, start: Hole) -> List<Hole> {
  holes = model.empty_holes(layout).filter(hole => not model.is_under_rigid_part(layout, hole))
  probes = ([start] + holes).map(hole => Pin { name: "probe", part: 0, net: 0, hole })
  colors = model.pin_colors(Layout { ..layout, pins: probes })
  List.filled_by(holes.size, i => i).filter(i => colors[i + 1] == colors[0]).map(i => holes[i])
}

test "no other link between two pins is better than the one that's picked" (seed: u64) {
  var rng = random.new(seed)
  for _ in 0..10 {
    layout = model.random_layout(edit rng, is_tidy: true)
    (room, colors) = (Room(layout), model.pin_colors(layout))
    holes = layout.pins.map(pin => holes_for(layout, pin.hole))
    for b in 1..layout.pins.size {
      a = rng.below(b)
      if colors[a] == colors[b] { continue }
      links = holes[a].flat_map(from => holes[b].map(to => Link { from, to }))
      match room.link(a, b) {
        some(link) => expect links.has(link)
          and rank(layout, link) == links.map(each => rank(layout, each)).min()
        else => expect links.is_empty()
      }
    }
  }
}

test "a link that a fix picks is clear if any could be, with the rest of that fix made" (
  seed: u64,
) {
  for written in model.any_layouts(seed, 10) {
    plan = diagnose(written).plan
    var layout = copy plan.judged
    for finding in plan.findings {
      :edits(edits) = finding.fix else continue
      for change in edits { model.make_edit(edit layout, change) }

      // A crowded hole's fix picks just one end.
      if finding.fault is :crowded(_) { continue }
      for change in edits {
        :add_link(link) = change else continue
        var rest = copy layout
        model.make_edit(edit rest, :remove_link(link))
        if model.first_in_way(rest, link) is none { continue }
        ends = holes_for(rest, link.to)
        for from in holes_for(rest, link.from) {
          expect ends.all(to => model.first_in_way(rest, Link { from, to }) is not none)
        }
      }
    }
  }
}
