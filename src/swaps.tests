import random

// Counts the contacts that are made with the parts swapped whose bits are set.
fn contact_count(choices: [Choice], swapped: Int) -> Int {
  var made = 0
  for i, choice in choices {
    for contact in if ((swapped >> i) & 1) == 1 { choice.swapped } else { choice.kept } {
      made |= 1 << (contact.net * 7 + contact.island)
    }
  }

  made.count_ones()
}

// With few nets and islands, and no other pins, each part depends on many of the others.
test "no other way round of 12 parts has fewer breaks" (seed: u64) {
  var rng = random.new(seed)
  numbers = List.filled_by(rng.between(4, 7), i => Size(i))
  choices = List.filled_by(12, _ => {
    (nets, islands) = (rng.sample(numbers, 2), rng.sample(numbers, 2))
    Choice {
      kept: [
        Contact { net: nets[0], island: islands[0] },
        Contact { net: nets[1], island: islands[1] },
      ],
      swapped: [
        Contact { net: nets[0], island: islands[1] },
        Contact { net: nets[1], island: islands[0] },
      ],
    }
  })

  chosen = best_swaps(choices, Set()).sum(index => 1 << index)
  expect contact_count(choices, chosen)
    == List.filled_by(1 << 12, way => contact_count(choices, way)).min()
}
