// Searches for the way round of symmetric parts that leaves the fewest breaks.
import ./layout { Contact }

// The contacts that a part makes as it is, and those that it would make with its legs swapped.
pub data Choice { kept: [Contact; 2], swapped: [Contact; 2] }

fn Choice.possible_contacts(self) -> [Contact; 4] { [@kept[0], @kept[1], @swapped[0], @swapped[1]] }

// Returns the choices to swap, given the contacts that are made whatever is chosen.
pub fn best_swaps(choices: [Choice], certain: Set<Contact>) -> List<Size> {
  groups_of(choices, certain).flat_map(group => {
    if readings_of(group, choices, certain, :best).first() is some(best) { best.swaps } else { [] }
  })
}

// `tied_ways` makes up to two ways round of each of these, which is the 128 that README.md gives.
const max_ties = 64

// Returns the sets of choices to swap that leave no more breaks than swapping none, which is first.
// A group with no suspect in it stays as it is, since it's wired right whichever way it goes.
pub fn tied_swaps(
  choices: [Choice],
  certain: Set<Contact>,
  is_suspect: [Bool],
) -> List<List<Size>> {
  var ways: List<List<Size>> = [[]]
  for group in groups_of(choices, certain) {
    if not group.any(index => is_suspect[index]) { continue }
    ties = readings_of(group, choices, certain, :ties)
    ways = ties.first_items(max_ties).flat_map(tie => ways.map(way => way + tie.swaps))
    ways.truncate(max_ties)
  }

  ways
}

// Groups the parts that could share a contact, apart from the certain ones. In a group, each part
// comes soon after one that it could share with.
fn groups_of(choices: [Choice], certain: Set<Contact>) -> List<List<Size>> {
  var makers = Map<Contact, List<Size>>()
  for index, choice in choices {
    for contact in choice.possible_contacts() { makers.get_or_insert(contact, []).push(index) }
  }

  var groups = List<List<Size>>(), seen = Set<Size>()
  for first in 0..choices.size {
    if not seen.add(first) { continue }
    var group: List<Size> = [first], next: Size = 0
    while next < group.size {
      for contact in choices[group[next]].possible_contacts() {
        if certain.has(contact) { continue }
        for other in makers[contact] {
          if seen.add(other) { group.push(other) }
        }
      }

      next += 1
    }

    groups.push(group)
  }

  groups
}

// One way round for the parts so far.
data Reading {
  breaks: Int = 0,
  swaps: List<Size> = [],    // the last in the file first
  open: List<Contact> = [],  // those that it has made and a later part could share, sorted
}

// In a tie, the later parts stay as they are.
fn Reading.rank(self) -> (Int, [Size]) { (@breaks, @swaps[..]) }

// This is enough for every way round of 12 parts, since the last part's aren't carried forward.
const max_readings = 2048

// What to look for: the best reading if it has fewer breaks than the parts as they are, or all that
// have no more.
type Goal = best | ties

// Adds one part at a time, both ways round. The search is exact unless more than `max_readings` are
// left.
fn readings_of(
  group: [Size],
  choices: [Choice],
  certain: Set<Contact>,
  goal: Goal,
) -> List<Reading> {
  var last_maker = Map<Contact, Size>()
  for index in group {
    for contact in choices[index].possible_contacts() { last_maker[contact] = index }
  }

  var placed_nets = Set.of(certain.map(contact => contact.net))
  kept = Set.of(group.flat_map(index => choices[index].kept)).difference(certain)
  breaks_now = kept.size - Set.of(kept.map(contact => contact.net)).difference(placed_nets).size

  var readings: List<Reading> = [Reading {}]
  for index in group {
    choice = choices[index]

    // A net's first contact isn't a break.
    var new_nets = 0
    for contact in choice.kept {
      if placed_nets.add(contact.net) { new_nets += 1 }
    }

    var next = List<Reading>()
    for reading in readings {
      with_swap = (reading.swaps + [index]).sorted_by(swap => -swap)
      for (contacts, swaps) in [(choice.kept, copy reading.swaps), (choice.swapped, with_swap)] {
        var made =
          contacts.filter(contact => not (certain.has(contact) or reading.open.has(contact)))
        made.dedup()  // Two legs in one net may make the same contact.
        next.push(Reading {
          breaks: reading.breaks + made.size - new_nets,
          swaps,
          open: (made + copy reading.open).filter(contact => last_maker[contact] != index).sorted(),
        })
      }
    }

    // Breaks only add up, so one that already has too many can be dropped.
    next.retain(
      reading => reading.breaks < breaks_now or (goal is :ties and reading.breaks == breaks_now)
    )
    next.sort_by(reading => reading.rank())

    // Of the readings that leave the same contacts open, only the first can be the best.
    var seen = Set<List<Contact>>()
    readings = []
    for reading in take next {
      if readings.size < max_readings and (goal is :ties or seen.add(reading.open)) {
        readings.push(reading)
      }
    }
  }

  readings
}
