// When a board is right and when a fix is safe. Each rule is stated in terms of paths of copper and
// wire, and has a fast test that works on island numbers.
part proofs/rules

import ./board { more_copper_keeps_connections }
import ./edits { Edit, has_cuts_last, has_same_nets, last_cuts_only_take_away, results_from }
import ./layout { Layout }

// Two pins are connected exactly when they're in the same net.
pub spec fn is_wired_right(layout: Layout) -> Bool {
  every a in 0..layout.pins.size {
    every b in 0..layout.pins.size {
      layout.connects(a, b) == (layout.pins[a].net == layout.pins[b].net)
    }
  }
}

// Pins that should be connected aren't separated, and pins that shouldn't be aren't joined.
pub spec fn does_no_harm(before: Layout, after: Layout) -> Bool {
  has_same_nets(before, after) and every a in 0..before.pins.size {
    every b in 0..before.pins.size {
      if before.pins[a].net == before.pins[b].net {
        after.connects(a, b) or not before.connects(a, b)
      } else {
        before.connects(a, b) or not after.connects(a, b)
      }
    }
  }
}

// Whether each cut within a fix, at the moment that it's made, leaves every two pins of a net
// connected if they were before the fix.
pub spec fn cuts_separate_nothing(before: Layout, edits: [Edit]) -> Bool {
  opaque
  every at, change in edits {
    every partway: Layout {
      if change is :cut(_) and results_from(before, edits[..at + 1], partway) {
        splits_no_net(before, partway)
      }
    }
  }
}

spec fn splits_no_net(before: Layout, after: Layout) -> Bool {
  every a in 0..before.pins.size {
    every b in 0..before.pins.size {
      if before.pins[a].net == before.pins[b].net and before.connects(a, b) { after.connects(a, b) }
    }
  }
}

// A layout, along with the island that each of its pins is on.
pub type Survey { pub readonly layout: Layout, pub readonly islands: List<Size> }
  claim @islands.size == @layout.pins.size
  claim every a in 0..@islands.size {
    every b in 0..@islands.size { (@islands[a] == @islands[b]) == @layout.connects(a, b) }
  }

pub fn Survey.new(take layout: Layout) -> Survey {
  claim identical(result.layout, old layout)

  islands = layout.islands()
  Survey { layout, islands }
}

pub fn Survey.connects(self, a: Size, b: Size) -> Bool { @islands[a] == @islands[b] }

// The pins of this pin's net, itself among them.
pub fn Survey.net_of(self, pin: Size) -> List<Size> {
  var pins = List<Size>()
  for index, other in @layout.pins {
    if other.net == @layout.pins[pin].net { pins.push(index) }
  }

  pins
}

// The pins of this pin's net that it's connected to, itself among them.
pub fn Survey.piece_of(self, pin: Size) -> List<Size> {
  @net_of(pin).filter(other => @connects(pin, other))
}

pub fn Survey.is_right(self) -> Bool {
  claim result == is_wired_right(@layout)

  nets = @layout.pins.map(pin => pin.net)
  determines(nets, @islands) and determines(@islands, nets)
}

pub fn Survey.may_become(self, after: Survey) -> Bool {
  proved require has_same_nets(@layout, after.layout)
  claim result == does_no_harm(@layout, after.layout)

  nets = @layout.pins.map(pin => pin.net)
  contacts = List.filled_by(nets.size, pin => (nets[pin], @islands[pin]))

  // An island with several nets on it has to have been in one piece already.
  determines(contacts, after.islands)
    and not mixed_keys(after.islands, nets).has_any(mixed_keys(after.islands, @islands))
}

// Whether equal keys always have equal values.
fn determines<K: Key + Copy + Plain>(keys: [K], values: [Size]) -> Bool {
  require keys.size == values.size
  claim result == every a in 0..keys.size {
    every b in 0..keys.size { keys[a] != keys[b] or values[a] == values[b] }
  }

  mixed_keys(keys, values).is_empty()
}

// Returns the keys that appear with more than one value.
pub fn mixed_keys<K: Key + Copy + Plain>(keys: [K], values: [Size]) -> Set<K> {
  require keys.size == values.size
  claim are_mixed(result, keys, values, keys.size)

  var first_index = Map<K, Size>(), mixed = Set<K>()
  for index, key in keys {
    invariant every known, first in first_index { first < index and keys[first] == known }
    invariant every i in 0..index {
      first_index.get(keys[i]) is some(first)
        and first < index
        and (values[first] == values[i] or mixed.has(keys[i]))
    }

    invariant are_mixed(mixed, keys, values, index)

    match first_index.get(key) {
      some(first) => if values[first] != values[index] { mixed.add(key) }
      none => first_index[key] = index
    }
  }

  mixed
}

spec fn are_mixed<K: Key>(mixed: Set<K>, keys: [K], values: [Size], end: Int) -> Bool {
  end <= keys.size
    and end <= values.size
    and (every a in 0..end {
      every b in 0..end {
        keys[a] != keys[b] or values[a] == values[b] or mixed.has(keys[a])
      }
    })
    and every key in mixed {
      any a in 0..end {
        any b in 0..end { keys[a] == key and keys[b] == key and values[a] != values[b] }
      }
    }
}
