import random { Rng }

// Counts the contacts that are made with the parts swapped whose bits are set.
fn contact_count(choices: [Choice], swapped: Int) -> Int {
  var made = 0
  for i, choice in choices {
    for contact in if ((swapped >> i) & 1) == 1 { choice.swapped } else { choice.kept } {
      made |= 1 << (contact.net * 7 + contact.island)
    }
  }

  made.count_ones()
}

// With few nets and islands, and no other pins, each part depends on many of the others.
fn random_choices(edit rng: Rng, count: Size) -> List<Choice> {
  numbers = List.filled_by(rng.between(4, 7), i => Size(i))
  List.filled_by(count, _ => {
    (nets, islands) = (rng.sample(numbers, 2), rng.sample(numbers, 2))
    Choice {
      kept: [
        Contact { net: nets[0], island: islands[0] },
        Contact { net: nets[1], island: islands[1] },
      ],
      swapped: [
        Contact { net: nets[0], island: islands[1] },
        Contact { net: nets[1], island: islands[0] },
      ],
    }
  })
}

test "no other way round of 12 parts has fewer breaks" (seed: u64) {
  var rng = random.new(seed)
  choices = random_choices(edit rng, 12)
  chosen = best_swaps(choices, Set()).sum(index => 1 << index)
  expect contact_count(choices, chosen)
    == List.filled_by(1 << 12, way => contact_count(choices, way)).min()
}

test "the ties of 11 parts are all the other ways round that have as few breaks" (seed: u64) {
  var rng = random.new(seed)
  var choices = random_choices(edit rng, 11)
  for index in best_swaps(choices, Set()) {
    choices[index] = Choice { kept: choices[index].swapped, swapped: choices[index].kept }
  }

  fewest = contact_count(choices, 0)
  others = List.filled_by((1 << 11) - 1, way => way + 1)
  ties = tied_swaps(choices, Set(), is_suspect: List.filled(11, true), limit: 1 << 11)
  expect ties.map(swaps => swaps.sum(index => 1 << index)).sorted()
    == others.filter(way => contact_count(choices, way) == fewest)
}
