// What's known of each position in the two charts that are compared, before any are paired.
import ../org { DottedLine, Org, Position }
import ./fingerprints
import ./known { Identity, Known }

// The numbers in the first six lists mean the same in both charts.
pub data Side {
  org: read Org,
  keys: List<Size>,         // The same for the same label, or for a known pair.
  patterns: List<Size>,     // The same if two positions and their whole teams look the same.
  shapes: List<Size>,       // The same if their own roles are too.
  looks: List<Size>,        // The same if their teams' dotted lines also lead to the same labels.
  bearings: List<Size>,     // The same if those lines also have the same directions.
  fingerprints: List<u64>,  // These tell apart the same looks, by just where those lines lead.
  by_key: Map<Size, List<Size>>,
  reports: List<List<Size>>,
  dotted: List<List<DottedLine>>,  // The lines that end at each position.
  positions_below: List<Int>,
}

// `distinctive` has the managers of the teams whose pattern is in each chart just once.
pub data Sides { before: Side, after: Side, distinctive: Map<Size, Size> }

pub fn Sides.new(current: Org, proposed: Org, given: Known = Known()) -> Sides {
  claim result.before.keys.size == current.size() and result.after.keys.size == proposed.size()
  claim every one, was in current.positions {
    every other, now in proposed.positions {
      (result.before.keys[one] == result.after.keys[other])
        == (given.current_identity(one, was.label.key())
          == given.proposed_identity(other, now.label.key()))
    }
  }

  ones = List.filled_by(
    current.size(),
    id => given.current_identity(id, current.positions[id].label.key()),
  )
  others = List.filled_by(
    proposed.size(),
    id => given.proposed_identity(id, proposed.positions[id].label.key()),
  )
  Sides.with_keys(current, proposed, numbered(ones + others))
}

// `keys` has those of the current positions, and then those of the proposed ones.
pub fn Sides.with_keys(current: Org, proposed: Org, keys: [Size]) -> Sides {
  from current, proposed

  var numbers = Numbers {}
  before = Side(current, keys[..current.size()], edit numbers)
  after = Side(proposed, keys[current.size()..], edit numbers)
  once = once_in_each(before.patterns, after.patterns) + once_in_each(before.shapes, after.shapes)
  distinctive = Map.of_pairs(once.filter(((id, _)) => before.positions_below[id] > 0))
  Sides { before, after, distinctive }
}

// A number for each identity: the place where it first comes.
fn numbered(identities: [Identity]) -> List<Size> {
  claim result.size == identities.size
  claim every one in 0..identities.size {
    every other in 0..identities.size {
      (result[one] == result[other]) == (identities[one] == identities[other])
    }
  }

  var firsts = Map<Identity, Size>(), numbers = List<Size>()
  for index, identity in identities {
    invariant numbers.size == index
    invariant every key, first in firsts { first < index and identities[first] == key }
    invariant every done in 0..index { firsts.get(identities[done]) == numbers[done] }

    numbers.push(firsts.get_or_insert(identity, index))
  }

  numbers
}

// For each number that's in both lists just once, where it is.
pub fn once_in_each(ones: [Size], others: [Size]) -> List<(Size, Size)> {
  places = places_of(others)
  places_of(ones).filter_map((number, ids) => {
    if ids is [one] and places.get(number) is some([other]) { some((one, other)) } else { none }
  })
}

fn places_of(numbers: [Size]) -> Map<Size, List<Size>> {
  var places = Map<Size, List<Size>>()
  for id, number in numbers { places.get_or_insert(number, []).push(id) }
  places
}

data Numbers { patterns: Map<(Size, List<Size>, List<Size>), Size> = Map() }

// The number for a label, with the numbers for its reports and for its dotted lines.
fn Numbers.pattern(edit self, key: Size, below: [Size], dotted: [Size] = []) -> Size {
  @patterns.get_or_insert((key, below.sorted(), dotted.sorted()), @patterns.size)
}

fn Side.new(whole: Org, take keys: List<Size>, edit numbers: Numbers) -> Side {
  from whole
  claim result.keys == old keys

  reports = whole.reports()
  var dotted = List.filled(whole.size(), List<DottedLine>())
  for _, line in whole.dotted {
    dotted[line.manager].push(line)
    dotted[line.report].push(line)
  }

  var patterns = List<Size>.filled(whole.size(), 0), shapes = copy patterns
  var looks = copy patterns, bearings = copy patterns
  for id, position in reverse whole.positions {
    ends = dotted[id].map(line => keys[far_end(line, id)])
    ways = dotted[id].map(line => with_direction(keys[far_end(line, id)], line, id))
    patterns[id] = numbers.pattern(keys[id], reports[id].map(report => shapes[report]))
    shapes[id] = with_role(patterns[id], position)
    looks[id] =
      with_role(numbers.pattern(keys[id], reports[id].map(report => looks[report]), ends), position)
    bearings[id] = with_role(
      numbers.pattern(keys[id], reports[id].map(report => bearings[report]), ways),
      position,
    )
  }

  Side {
    org: whole,
    keys,
    patterns,
    shapes,
    looks,
    bearings,
    fingerprints: fingerprints.of(whole, looks),
    by_key: places_of(keys),
    reports,
    dotted,
    positions_below: whole.positions_below(),
  }
}

fn far_end(line: DottedLine, id: Size) -> Size {
  if line.report == id { line.manager } else { line.report }
}

// One number for a team and its manager's role together. There are two roles, so doubling the
// team's number leaves room for both, and no two combinations share a number.
fn with_role(team: Size, manager: Position) -> Size {
  2 * team + if manager.is_assistant { 1 } else { 0 }
}

// The same for the label at a line's far end, and the three ways that the line can meet `id`.
fn with_direction(far_key: Size, line: DottedLine, id: Size) -> Size {
  3 * far_key + if line.is_between_peers { 0 } else if line.report == id { 1 } else { 2 }
}

pub type Feature = fingerprint | bearing | look | shape | key

pub fn Side.feature(self, id: Size, feature: Feature) -> u64 {
  match feature {
    :fingerprint => @fingerprints[id]
    :bearing => u64(@bearings[id])
    :look => u64(@looks[id])
    :shape => u64(@shapes[id])
    :key => u64(@keys[id])
  }
}

pub fn Side.manager(self, id: Size) -> Size? { @org.positions[id].manager }

pub fn Side.is_assistant(self, id: Size) -> Bool { @org.positions[id].is_assistant }

// Whether a label leaves a choice of who is who: it's in both charts, and twice in one of them.
pub fn Sides.is_in_doubt(self, key: Size) -> Bool {
  ones = @before.by_key.get(key) else return false
  others = @after.by_key.get(key) else return false
  ones.size + others.size > 2
}

// How many more positions have a label in the current chart than in the proposed one.
pub fn Sides.surplus(self, key: Size) -> Int {
  (@before.by_key.get(key)?.size else 0) - (@after.by_key.get(key)?.size else 0)
}
