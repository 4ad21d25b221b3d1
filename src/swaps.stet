// Searches for the way round of symmetric parts that leaves the fewest breaks.
import ./layout { Contact }

// The contacts that a part makes as it is, and those that it would make with its legs swapped.
pub data Choice { kept: [Contact; 2], swapped: [Contact; 2] }

fn Choice.possible_contacts(self) -> [Contact; 4] { [@kept[0], @kept[1], @swapped[0], @swapped[1]] }

// Returns the choices to swap, given the contacts that are made whatever is chosen.
pub fn best_swaps(choices: [Choice], certain: Set<Contact>) -> List<Size> {
  groups_of(choices, certain).flat_map(group => {
    if Search(group, choices, certain).best_reading() is some(best) { best.swaps } else { [] }
  })
}

// Returns other ways round that leave no more breaks than the parts as they are, each as the
// choices to swap. Of the ties, it looks at the first `limit`, counting the parts as they are. A
// group with no suspect in it is left alone, since it's wired right whichever way it goes.
pub fn tied_swaps(
  choices: [Choice],
  certain: Set<Contact>,
  is_suspect: [Bool],
  limit: Size,
) -> List<List<Size>> {
  var ways: List<List<Size>> = [[]]
  for group in groups_of(choices, certain) {
    if not group.any(index => is_suspect[index]) { continue }
    ties = Search(group, choices, certain).tied_readings()
    ways = ties.first_items(limit).flat_map(tie => ways.map(way => way + tie.swaps))
    ways.truncate(limit)
  }

  ways.filter(swaps => not swaps.is_empty())
}

// Groups the parts that could share a contact, apart from the certain ones. In a group, each part
// comes soon after one that it could share with.
fn groups_of(choices: [Choice], certain: Set<Contact>) -> List<List<Size>> {
  var makers = Map<Contact, List<Size>>()
  for index, choice in choices {
    for contact in choice.possible_contacts() { makers.get_or_insert(contact, []).push(index) }
  }

  var groups = List<List<Size>>(), seen = Set<Size>()
  for first in 0..choices.size {
    if not seen.add(first) { continue }
    var group: List<Size> = [first], next: Size = 0
    while next < group.size {
      for contact in choices[group[next]].possible_contacts() {
        if certain.has(contact) { continue }
        for other in makers[contact] {
          if seen.add(other) { group.push(other) }
        }
      }

      next += 1
    }

    groups.push(group)
  }

  groups
}

// One way round for the parts so far.
data Reading {
  breaks: Int = 0,
  swaps: List<Size> = [],    // the last in the file first
  open: List<Contact> = [],  // those that it has made and a later part could share, sorted
}

// In a tie, the later parts stay as they are.
fn Reading.rank(self) -> (Int, [Size]) { (@breaks, @swaps[..]) }

// The most readings that a search carries from one part to the next. It's 2 to the power of 11, so
// `tied_readings` misses none in a group of 11 parts, which is the number that README.md gives.
// `best_reading` is exact for 12, since it needs only the first of the last part's readings.
const max_readings = 2048

// A part's turn in a search, and how many nets it's the first to place.
data Step { part: Size, new_nets: Int }

// A search of one group, which adds a part at a time, both ways round.
type Search {
  choices: [Choice],
  certain: read Set<Contact>,
  steps: List<Step>,
  last_maker: Map<Contact, Size>,  // the last part in the group that could make each contact
  breaks_now: Int,                 // with no part swapped
}

fn Search.new(group: [Size], choices: [Choice], certain: Set<Contact>) -> Search {
  var placed_nets = Set.of(certain.map(contact => contact.net))
  var steps = List<Step>(), last_maker = Map<Contact, Size>()
  for part in group {
    var new_nets = 0
    for contact in choices[part].kept {
      if placed_nets.add(contact.net) { new_nets += 1 }
    }

    steps.push(Step { part, new_nets })
    for contact in choices[part].possible_contacts() { last_maker[contact] = part }
  }

  // A net's first contact isn't a break.
  kept = Set.of(group.flat_map(part => choices[part].kept)).difference(certain)
  breaks_now = kept.size - steps.sum(step => step.new_nets)
  Search { choices, certain, steps, last_maker, breaks_now }
}

// Returns the best reading, if it has fewer breaks than the parts as they are.
fn Search.best_reading(self) -> Reading? {
  var readings: List<Reading> = [Reading {}]
  for step in @steps {
    next = @extended(readings, step, max_breaks: @breaks_now - 1)

    // Of the readings that leave the same contacts open, only the first can be the best.
    var seen = Set<List<Contact>>()
    readings = []
    for reading in take next {
      if readings.size < max_readings and seen.add(reading.open) { readings.push(reading) }
    }
  }

  readings.first()
}

// Returns the readings that have no more breaks than the parts as they are, best first.
fn Search.tied_readings(self) -> List<Reading> {
  var readings: List<Reading> = [Reading {}]
  for step in @steps {
    readings = @extended(readings, step, max_breaks: @breaks_now)
    readings.truncate(max_readings)
  }

  readings
}

// Adds a part to each reading, both ways round, and returns the best first. Breaks only add up, so
// a reading that already has too many is dropped.
fn Search.extended(self, readings: [Reading], step: Step, max_breaks: Int) -> List<Reading> {
  choice = @choices[step.part]
  var next = List<Reading>()
  for reading in readings {
    with_swap = (reading.swaps + [step.part]).sorted_by(swap => -swap)
    for (contacts, swaps) in [(choice.kept, copy reading.swaps), (choice.swapped, with_swap)] {
      var made =
        contacts.filter(contact => not (@certain.has(contact) or reading.open.has(contact)))
      made.dedup()  // Two legs in one net may make the same contact.
      breaks = reading.breaks + made.size - step.new_nets
      if breaks > max_breaks { continue }
      open = (made + copy reading.open).filter(contact => @last_maker[contact] != step.part)
      next.push(Reading { breaks, swaps, open: open.sorted() })
    }
  }

  next.sort_by(reading => reading.rank())
  next
}
