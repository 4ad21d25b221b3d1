import random
import ./model

test "a link between free holes is clear just when the model finds nothing in its way" (seed: u64) {
  var rng = random.new(seed)
  layout = model.any_layout(edit rng)
  space = Airspace(layout)
  holes = rng.sample(model.empty_holes(layout), 12)
  for link in holes.flat_map(from => holes.map(to => Link { from, to })) {
    expect space.is_clear(link) == (model.first_in_way(layout, link) is none)
  }
}
