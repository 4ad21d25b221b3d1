// The changes that a fix is made of.
import ./board { Cut, Link }
import ./holes { Hole }
import ./layout { Layout }

pub type Edit =
  | cut(Cut)
  | restore(Cut)
  | add_link(Link)
  | remove_link(Link)
  | move_leg(pin: Size, from: Hole, to: Hole)

pub fn edited(layout: Layout, edits: [Edit]) -> Layout {
  // No edit changes what should be connected.
  claim has_same_nets(layout, result)
  claim if every change in edits { change is not :move_leg(_, _, _) } { result.pins == layout.pins }

  var changed = copy layout
  for change in edits {
    match change {
      :cut(cut) => changed.board.cuts.add(cut)
      :restore(cut) => changed.board.cuts.swap_remove(cut)
      :add_link(link) => changed.board.links.push(link)
      :remove_link(link) => {
        index = changed.board.links.find(link) else panic("a fix removes a link that's there")
        changed.board.links.remove(index)
      }
      :move_leg(pin, _, to) => changed.pins[pin].hole = to
    }
  }

  changed
}

pub spec fn has_same_nets(before: Layout, after: Layout) -> Bool {
  before.pins.size == after.pins.size
    and every i in 0..before.pins.size { before.pins[i].net == after.pins[i].net }
}

pub fn spares_rigid_legs(layout: Layout, edits: [Edit]) -> Bool {
  edits.all(change => if change is :move_leg(pin, _, _) { layout.can_bend(pin) } else { true })
}
