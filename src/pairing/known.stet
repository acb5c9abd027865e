// The positions whose counterparts are settled before any labels are compared.
import ../org { Org }

// A position that maps to none is removed or added. One that isn't here is still open.
pub type Known {
  pub readonly forward: Map<Size, Size?> = Map(),
  pub readonly backward: Map<Size, Size?> = Map(),
}
  claim every one, counterpart in @forward {
    if counterpart is some(other) { @backward.get(other) == some(some(one)) }
  }
  claim every other, counterpart in @backward {
    if counterpart is some(one) { @forward.get(one) == some(some(other)) }
  }

pub fn Known.new() -> Known { Known {} }

// Says that a current position is a proposed one, or that either has no counterpart.
pub fn Known.add(edit self, current: Size?, proposed: Size?) {
  require not (current is some(one) and @forward.has(one))
  require not (proposed is some(other) and @backward.has(other))

  if current is some(one) { @forward[one] = proposed }
  if proposed is some(other) { @backward[other] = current }
}

pub fn Known.leaves_open(self, one: Size, other: Size) -> Bool {
  not @forward.has(one) and not @backward.has(other)
}

pub fn Known.is_within(self, current: Org, proposed: Org) -> Bool {
  @forward.all((one, _) => one < current.size())
    and @backward.all((other, _) => other < proposed.size())
}

// What a position is matched by. A known pair is told from the rest by its current position.
pub type Identity = label(Text) | pair(Size) | removed | added

pub fn Known.current_identity(self, id: Size, key: Str) -> Identity {
  match @forward.get(id) {
    none => :label(key)
    some(none) => :removed
    some(some(_)) => :pair(id)
  }
}

pub fn Known.proposed_identity(self, id: Size, key: Str) -> Identity {
  match @backward.get(id) {
    none => :label(key)
    some(none) => :added
    some(some(one)) => :pair(one)
  }
}
