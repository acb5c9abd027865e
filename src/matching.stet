// Finds each position's counterpart in a proposed chart. Only positions with the same label are
// paired. Where several share a label, the pairs are chosen to keep people with their managers, and
// teams together.
import ./org { Org, top }
import ./pairing { Pairing }

pub fn pair_up(current: Org, proposed: Org) -> Pairing {
  var numbers = Numbers {}
  before = Side(current, edit numbers)
  after = Side(proposed, edit numbers)
  var matcher = Matcher { before, after, pairs: Pairing(current.size(), proposed.size()) }

  for key, ids in before.by_key {
    if ids is [one] and after.by_key.get(key) is some([other]) { matcher.pair(one, other) }
  }

  matcher.pair_alike([top], [top])
  matcher.settle()

  // What's left has moved. Managers go first, so that no team loses a member to a lookalike.
  for wants_managers in [true, false] {
    matcher.pair_bundles(wants_managers)
    (ones, others) =
      (before.unpaired(matcher.pairs.forward), after.unpaired(matcher.pairs.backward))
    matcher.pair_alike(
      ones.filter(id => not wants_managers or before.team_sizes[id] > 0),
      others.filter(id => not wants_managers or after.team_sizes[id] > 0),
    )
    matcher.settle()
  }

  matcher.pairs
}

// Numbers labels and shapes, in the same way for both charts.
data Numbers { keys: Map<Text, Size> = Map(), shapes: Map<(Size, Bool, List<Size>), Size> = Map() }

// Two positions have the same shape if they and their whole teams look the same.
data Side {
  keys: List<Size>,
  shapes: List<Size>,
  by_key: Map<Size, List<Size>>,
  reports: List<List<Size>>,
  team_sizes: List<Int>,
}

fn Side.new(whole: Org, edit numbers: Numbers) -> Side {
  reports = whole.reports()
  var keys = List<Size>(), by_key = Map<Size, List<Size>>()
  for id, position in whole.positions {
    keys.push(numbers.keys.get_or_insert(position.label.key(), numbers.keys.size))
    by_key.get_or_insert(keys[id], []).push(id)
  }

  var shapes = List<Size>.filled(whole.size(), 0)
  for id, position in reverse whole.positions {
    below = reports[id].map(report => shapes[report]).sorted()
    shapes[id] =
      numbers.shapes.get_or_insert((keys[id], position.is_assistant, below), numbers.shapes.size)
  }

  Side { keys, shapes, by_key, reports, team_sizes: whole.team_sizes() }
}

// The positions with no counterpart yet, those with the largest teams first.
fn Side.unpaired(self, counterparts: [Size?]) -> List<Size> {
  var ids = List<Size>()
  for id, counterpart in counterparts {
    if counterpart is none { ids.push(id) }
  }

  ids.sorted_by(id => -@team_sizes[id])
}

// The groups that may have moved as one: each manager's unpaired reports together, and each of
// them alone. The largest come first.
fn Side.bundles(self, counterparts: [Size?], other: Side) -> List<List<Size>> {
  var bundles = List<List<Size>>()
  for direct in @reports {
    loose = direct.filter(id => counterparts[id] is none and other.by_key.has(@keys[id]))
    if loose.size > 1 { bundles.push(loose) }
    for id in loose { bundles.push([id]) }
  }

  weighed = bundles.map(ids => (ids.sum(id => @team_sizes[id] + 1), ids))
  weighed.sorted_by(((weight, _)) => -weight).map(((_, ids)) => ids)
}

fn Side.shapes_of(self, ids: [Size]) -> List<Size> { ids.map(id => @shapes[id]).sorted() }

// How many direct reports have each label.
fn Side.staffing(self, id: Size) -> Map<Size, Int> {
  var counts = Map<Size, Int>()
  for report in @reports[id] { counts.increment(@keys[report]) }
  counts
}

data Matcher {
  before: Side,
  after: Side,
  pairs: Pairing,
  unsettled: List<(Size, Size)> = [],  // Pairs whose reports haven't been compared yet.
}

fn Matcher.pair(edit self, one: Size, other: Size) {
  if @pairs.add(one, other) { @unsettled.push((one, other)) }
}

// Pairs everyone who can be taken to have kept their manager.
fn Matcher.settle(edit self) {
  while @unsettled.pop() is some((one, other)) {
    @pair_alike(@before.reports[one], @after.reports[other])
  }
}

// Pairs as many as have the same label: the same shape first, and then the most similar reports.
fn Matcher.pair_alike(edit self, ones: [Size], others: [Size]) {
  @pair_equal(ones, others, :shape)
  @pair_similar(
    ones.filter(id => @pairs.forward[id] is none),
    others.filter(id => @pairs.backward[id] is none),
  )
  @pair_equal(ones, others, :key)
}

type Feature = shape | key

fn Side.feature(self, id: Size, feature: Feature) -> Size {
  match feature {
    :shape => @shapes[id]
    :key => @keys[id]
  }
}

fn Matcher.pair_equal(edit self, ones: [Size], others: [Size], feature: Feature) {
  var free = Map<Size, List<Size>>()
  for _, other in reverse others {
    if @pairs.backward[other] is none {
      free.get_or_insert(@after.feature(other, feature), []).push(other)
    }
  }

  for one in ones {
    if @pairs.forward[one] is not none { continue }
    edit alike = free.get(@before.feature(one, feature)) else continue
    if alike.pop() is some(other) { @pair(one, other) }
  }
}

fn Matcher.pair_similar(edit self, ones: [Size], others: [Size]) {
  // For a manager's label and a report's, the managers who have such reports, and how many.
  var employers = Map<(Size, Size), List<(Size, Int)>>()
  for other in others {
    for key, count in @after.staffing(other) {
      employers.get_or_insert((@after.keys[other], key), []).push((other, count))
    }
  }

  var candidates = List<(Int, Size, Size)>()
  for one in ones {
    var in_common = Map<Size, Int>()
    for key, own_count in @before.staffing(one) {
      alike = employers.get((@before.keys[one], key)) else continue
      for (other, count) in alike { in_common.get_or_insert(other, 0) += min(own_count, count) }
    }

    for other, count in in_common { candidates.push((-count, one, other)) }
  }

  for (_, one, other) in candidates.sorted() { @pair(one, other) }
}

// Pairs the groups that look exactly the same in their new places.
fn Matcher.pair_bundles(edit self, wants_managers: Bool) {
  var free = Map<List<Size>, List<List<Size>>>()
  for others in @after.bundles(@pairs.backward, @before).reversed() {
    free.get_or_insert(@after.shapes_of(others), []).push(others)
  }

  for ones in @before.bundles(@pairs.forward, @after) {
    if wants_managers and ones.all(id => @before.team_sizes[id] == 0) { continue }
    if ones.any(id => @pairs.forward[id] is not none) { continue }
    edit alike = free.get(@before.shapes_of(ones)) else continue
    while alike.pop() is some(others) {
      if others.any(id => @pairs.backward[id] is not none) { continue }
      @pair_equal(ones, others, :shape)
      @settle()
      break
    }
  }
}
