import random
import ./layout { Pin }
import ./model

// Lower is better.
fn rank(layout: Layout, link: Link) -> (Bool, Bool, Int) {
  (down, across) = (link.to.row - link.from.row, link.to.column - link.from.column)
  (model.first_in_way(layout, link) is not none, across != 0, down.abs() + across.abs())
}

// The free holes that are connected to a pin.
fn holes_for(layout: Layout, pin: Size) -> List<Hole> {
  holes = model.empty_holes(layout).filter(hole => not model.is_under_rigid_part(layout, hole))
  probes = holes.map(hole => Pin { ..layout.pins[pin], hole })
  colors = model.pin_colors(Layout { ..layout, pins: [copy layout.pins[pin]] + probes })
  List.filled_by(holes.size, i => i).filter(i => colors[i + 1] == colors[0]).map(i => holes[i])
}

test "no other link between two pins is better than the one that's picked" (seed: u64) {
  var rng = random.new(seed)
  for _ in 0..10 {
    layout = model.random_layout(edit rng, is_tidy: true)
    (room, colors) = (Room(layout), model.pin_colors(layout))
    holes = List.filled_by(layout.pins.size, pin => holes_for(layout, pin))
    for b in 1..layout.pins.size {
      a = rng.below(b)
      if colors[a] == colors[b] { continue }
      links = holes[a].flat_map(from => holes[b].map(to => Link { from, to }))
      match room.link(a, b) {
        some(link) => expect links.has(link)
          and rank(layout, link) == links.map(each => rank(layout, each)).min()
        else => expect links.is_empty()
      }
    }
  }
}
