// Which positions of the current chart are which in the proposed one.

// `forward` has each current position's counterpart, and `backward` each proposed one's.
pub type Pairing { pub readonly forward: List<Size?>, pub readonly backward: List<Size?> }
  // Nobody has two counterparts.
  claim every current in 0..@forward.size {
    if @forward[current] is some(proposed) {
      proposed < @backward.size and @backward[proposed] == current
    }
  }
  claim every proposed in 0..@backward.size {
    if @backward[proposed] is some(current) {
      current < @forward.size and @forward[current] == proposed
    }
  }

pub fn Pairing.new(current_size: Size, proposed_size: Size) -> Pairing {
  Pairing {
    forward: List<Size?>.filled(current_size, none),
    backward: List<Size?>.filled(proposed_size, none),
  }
}

// Pairs two positions, unless either is paired already.
pub fn Pairing.add(edit self, current: Size, proposed: Size) -> Bool {
  if @forward[current] is not none or @backward[proposed] is not none { return false }
  @forward[current] = proposed
  @backward[proposed] = current
  true
}

// Leaves a current position, and any counterpart that it had, unpaired.
pub fn Pairing.remove(edit self, current: Size) {
  proposed = @forward[current] else return
  @forward[current] = none
  @backward[proposed] = none
}

// Each current position that has a counterpart, with that counterpart.
pub fn Pairing.list(self) -> List<(Size, Size)> {
  var pairs = List<(Size, Size)>()
  for one, other in @forward { pairs.push((one, other else continue)) }
  pairs
}

// Pairs as many positions with the same key as can be, and follows `preferred` wherever it may.
pub fn by_keys(ones: [Size], others: [Size], preferred: Pairing) -> Pairing {
  require preferred.forward.size == ones.size and preferred.backward.size == others.size
  claim result.forward.size == ones.size and result.backward.size == others.size
  claim has_equal_keys(result, ones, others)
  claim every one in 0..ones.size {
    every other in 0..others.size {
      if result.forward[one] is none and result.backward[other] is none {
        ones[one] != others[other]
      }
    }
  }

  claim every one in 0..ones.size {
    if preferred.forward[one] is some(other) and ones[one] == others[other] {
      result.forward[one] == other
    }
  }

  var pairs = copy preferred
  for one, key in ones {
    invariant pairs.forward.size == ones.size and pairs.backward.size == others.size
    invariant every id in 0..ones.size {
      is_dropped = id < one and preferred.forward[id] is some(other) and others[other] != ones[id]
      pairs.forward[id] == if is_dropped { none } else { preferred.forward[id] }
    }

    if pairs.forward[one] is some(other) and others[other] != key { pairs.remove(one) }
  }

  var free = unpaired_by_key(others, pairs.backward)
  for one, key in ones {
    invariant pairs.forward.size == ones.size and pairs.backward.size == others.size
    invariant has_equal_keys(pairs, ones, others)
    invariant lists_unpaired(free, others, pairs.backward)
    invariant every id in 0..one {
      if pairs.forward[id] is none and free.get(ones[id]) is some(ids) { ids.is_empty() }
    }

    invariant every id in 0..ones.size {
      if preferred.forward[id] is some(other) and ones[id] == others[other] {
        pairs.forward[id] == other
      }
    }

    if pairs.forward[one] is not none { continue }
    edit alike = free.get(key) else continue
    if alike.pop() is some(other) { _ = pairs.add(one, other) }
  }

  pairs
}

spec fn has_equal_keys(pairs: Pairing, ones: [Size], others: [Size]) -> Bool {
  every one, counterpart in pairs.forward {
    if counterpart is some(other) { ones.get(one) == others.get(other) }
  }
}

fn unpaired_by_key(keys: [Size], counterparts: [Size?]) -> Map<Size, List<Size>> {
  require keys.size == counterparts.size
  claim lists_unpaired(result, keys, counterparts)

  var free = Map<Size, List<Size>>()
  for id, key in keys {
    invariant lists_unpaired(free, keys[..id], counterparts)

    if counterparts[id] is none { free.get_or_insert(key, []).push(id) }
  }

  free
}

// Whether `free` has just the positions with no counterpart, each once and under its key.
spec fn lists_unpaired(free: Map<Size, List<Size>>, keys: [Size], counterparts: [Size?]) -> Bool {
  (every key, ids in free {
    every at, id in ids {
      keys.get(id) == key
        and counterparts.get(id) == some(none)
        and every before in 0..at { ids[before] < id }
    }
  })
    and every id, key in keys {
      if counterparts.get(id) == some(none) { free.get(key) is some(ids) and ids.has(id) }
    }
}

test "a pair with different keys is undone, and those who are left over are paired" {
  var preferred = Pairing(4, 4)
  expect preferred.add(0, 0) and preferred.add(1, 1)
  expect by_keys([7, 8, 7, 5], [7, 7, 8, 6], preferred).forward == [0, 2, 1, none]
}
