// Reports each piece of a net that's cut off from the rest, with the smallest fix that we can find.
import ./board { Cut }
import ./edits { Edit, are_workable }
import ./layout { Layout }
import ./plan { Plan }
import ./room { Room, max_moved_legs, moves_to }

pub fn report_breaks(edit plan: Plan) {
  var nets = Map<Size, List<Size>>()
  for index, pin in plan.judged.pins { nets.get_or_insert(pin.net, []).push(index) }

  for _, pins in nets {
    pieces =
      pins.group_by(pin => plan.current.islands[pin]).values().sorted_by(piece => -piece.size)
    var joined = copy pieces[0]
    for piece in pieces[1..] {
      (a, b) = closest_pins(plan.current.layout, joined, piece)
      if not plan.suggest_first(:broken(a, b), ways_to_join(plan, a, b)) {
        plan.note(:broken(a, b), :by_hand)
      }

      joined.extend(piece)
    }
  }
}

fn closest_pins(layout: Layout, firsts: [Size], seconds: [Size]) -> (Size, Size) {
  pairs = firsts.flat_map(a => seconds.map(b => (a, b)))
  closest = pairs.min_by(((a, b)) => layout.pins[a].hole.distance(layout.pins[b].hole))
  closest else panic("each piece of a net has a pin")
}

// The likeliest mistakes come first.
fn ways_to_join(plan: Plan, a: Size, b: Size) -> List<List<Edit>> {
  claim are_workable(plan.current.layout, result)

  survey = plan.current
  room = Room(survey.layout)
  var ways = List<List<Edit>>()
  for cut in plan.judged.board.cuts {
    if lies_between(room, cut, a, b) or lies_between(room, cut, b, a) { ways.push([:restore(cut)]) }
  }

  for (pin, mate) in [(b, a), (a, b)] {
    if survey.piece_of(pin).size == 1 and room.nudge(pin, mate) is some(moves) { ways.push(moves) }
  }

  if room.link(a, b) is some(link) { ways.push([:add_link(link)]) }
  for (pin, mate) in [(b, a), (a, b)] {
    piece = survey.piece_of(pin)
    if piece.size <= max_moved_legs
        and moves_to(survey.layout, piece, room.free_with(mate)) is some(moves) {
      ways.push(moves)
    }
  }

  ways
}

fn lies_between(room: Room, cut: Cut, left_pin: Size, right_pin: Size) -> Bool {
  (left, right) = match cut {
    :drill(hole) => (hole.left(), hole.right())
    :knife(hole) => (hole, hole.right())
  }

  room.island(left) == room.island_of_pin(left_pin)
    and room.island(right) == room.island_of_pin(right_pin)
}
