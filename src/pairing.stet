// Which positions of the current chart are which in the proposed one.

// `forward` has each current position's counterpart, and `backward` each proposed one's.
pub type Pairing { pub readonly forward: List<Size?>, pub readonly backward: List<Size?> }
  // Nobody has two counterparts.
  claim every current in 0..@forward.size {
    if @forward[current] is some(proposed) {
      proposed < @backward.size and @backward[proposed] == current
    }
  }
  claim every proposed in 0..@backward.size {
    if @backward[proposed] is some(current) {
      current < @forward.size and @forward[current] == proposed
    }
  }

pub fn Pairing.new(current_size: Size, proposed_size: Size) -> Pairing {
  Pairing {
    forward: List<Size?>.filled(current_size, none),
    backward: List<Size?>.filled(proposed_size, none),
  }
}

// Pairs two positions, unless either is paired already.
pub fn Pairing.add(edit self, current: Size, proposed: Size) -> Bool {
  if @forward[current] is not none or @backward[proposed] is not none { return false }
  @forward[current] = proposed
  @backward[proposed] = current
  true
}

// Leaves a current position, and any counterpart that it had, unpaired.
pub fn Pairing.remove(edit self, current: Size) {
  proposed = @forward[current] else return
  @forward[current] = none
  @backward[proposed] = none
}
