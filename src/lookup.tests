import random
import ./model

test "each hole has just its own positions, in order" (seed: u64) {
  var rng = random.new(seed)
  layout = model.random_layout(edit rng, is_tidy: false)
  holes = layout.pins.map(pin => pin.hole) + layout.board.link_ends()
  lookup = HoleLookup(layout.board, holes)
  for hole in model.all_holes(layout.board) {
    expect lookup.positions(hole)
      == List.filled_by(holes.size, i => Size(i)).filter(i => holes[i] == hole)
    expect lookup.has(hole) == holes.has(hole)
  }
}
