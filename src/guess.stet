// A quick way to pair two charts, from the top down. Where several positions share a label, it
// keeps people with their managers, and then looks for teams that have moved together.
import ./org { top }
import ./pairing { Pairing }
import ./side { Feature, Side, Sides }

// Pairs the `given` positions, and then as many others with the same label as can be.
pub fn complete(sides: Sides, given: [(Size, Size)]) -> Pairing {
  (before, after) = (sides.before, sides.after)
  var matcher = Matcher { before, after, pairs: Pairing(before.org.size(), after.org.size()) }
  for (one, other) in side.once_in_each(before.keys, after.keys) { matcher.pair(one, other) }
  for (one, other) in given { matcher.pair(one, other) }
  matcher.pair_alike([top], [top])
  matcher.settle()

  // What's left has moved. Managers go first, so that no team loses a member to a lookalike.
  for wants_managers in [true, false] {
    matcher.pair_bundles(wants_managers)
    (ones, others) =
      (unpaired(before, matcher.pairs.forward), unpaired(after, matcher.pairs.backward))
    matcher.pair_alike(
      ones.filter(id => not wants_managers or before.positions_below[id] > 0),
      others.filter(id => not wants_managers or after.positions_below[id] > 0),
    )
    matcher.settle()
  }

  matcher.pairs
}

// The positions with no counterpart yet, those with the largest teams first.
fn unpaired(chart: Side, counterparts: [Size?]) -> List<Size> {
  var ids = List<Size>()
  for id, counterpart in counterparts {
    if counterpart is none { ids.push(id) }
  }

  ids.sorted_by(id => -chart.positions_below[id])
}

// The groups that may have moved as one: each manager's unpaired reports together, and each of
// them alone. The largest come first.
fn bundles_of(chart: Side, counterparts: [Size?], other: Side) -> List<List<Size>> {
  var bundles = List<List<Size>>()
  for direct in chart.reports {
    loose = direct.filter(id => counterparts[id] is none and other.by_key.has(chart.keys[id]))
    if loose.size > 1 { bundles.push(loose) }
    for id in loose { bundles.push([id]) }
  }

  weighed = bundles.map(ids => (ids.sum(id => chart.positions_below[id] + 1), ids))
  weighed.sorted_by(((weight, _)) => -weight).map(((_, ids)) => ids)
}

fn shapes_of(chart: Side, ids: [Size]) -> List<Size> { ids.map(id => chart.shapes[id]).sorted() }

// How many direct reports have each label, and how many people lead or are in teams of each shape.
fn staffing(chart: Side, id: Size) -> Map<(Feature, Size), Int> {
  var counts = Map<(Feature, Size), Int>()
  for report in chart.reports[id] {
    counts.increment((:key, chart.keys[report]))
    size = chart.positions_below[report]
    if size > 0 {
      counts.get_or_insert((:shape, chart.shapes[report]), 0) += size + 1
    }
  }

  counts
}

data Matcher {
  before: read Side,
  after: read Side,
  pairs: Pairing,
  unsettled: List<(Size, Size)> = [],  // Pairs whose reports haven't been compared yet.
}

fn Matcher.pair(edit self, one: Size, other: Size) {
  if @pairs.add(one, other) { @unsettled.push((one, other)) }
}

// Pairs everyone who can be taken to have kept their manager.
fn Matcher.settle(edit self) {
  while @unsettled.pop() is some((one, other)) {
    @pair_alike(@before.reports[one], @after.reports[other])
  }
}

// Pairs as many as have the same label: the same shape first, and then the most similar reports.
fn Matcher.pair_alike(edit self, ones: [Size], others: [Size]) {
  @pair_same(ones, others)
  @pair_similar(
    ones.filter(id => @pairs.forward[id] is none),
    others.filter(id => @pairs.backward[id] is none),
  )
  @pair_equal(ones, others, :key)
}

// Pairs those whose teams are the same, as their dotted lines suggest if there's a choice.
fn Matcher.pair_same(edit self, ones: [Size], others: [Size]) {
  for feature in [Feature.fingerprint, :bearing, :look, :shape] {
    @pair_equal(ones, others, feature)
  }
}

fn Matcher.pair_equal(edit self, ones: [Size], others: [Size], feature: Feature) {
  var free = Map<u64, List<Size>>()
  for _, other in reverse others {
    if @pairs.backward[other] is none {
      free.get_or_insert(@after.feature(other, feature), []).push(other)
    }
  }

  for one in ones {
    if @pairs.forward[one] is not none { continue }
    edit alike = free.get(@before.feature(one, feature)) else continue
    if alike.pop() is some(other) { @pair(one, other) }
  }
}

// Pairs those with the most reports in common first, and otherwise in the order of the charts.
fn Matcher.pair_similar(edit self, ones: [Size], others: [Size]) {
  // Those who are equally like each of `ones` are weighed once, or thousands would be slow.
  wanted = Set.of(ones.flat_map(one => staffing(@before, one).keys()))
  var groups = others.sorted()
    .reversed()
    .group_by(other => {
      shared = staffing(@after, other).map((kind, count) => (kind, count))
      (@after.keys[other], shared.filter(((kind, _)) => wanted.has(kind)))
    })
    .values()

  // For a manager's label and a kind of report, the groups that have such reports, and how many.
  var employers = Map<(Size, (Feature, Size)), List<(Size, Int)>>()
  for group, members in groups {
    for kind, count in staffing(@after, members[0]) {
      employers.get_or_insert((@after.keys[members[0]], kind), []).push((group, count))
    }
  }

  var candidates = List<(Int, Size, Size)>()
  for one in ones {
    var in_common = Map<Size, Int>()
    for kind, own_count in staffing(@before, one) {
      alike = employers.get((@before.keys[one], kind)) else continue
      for (group, count) in alike { in_common.get_or_insert(group, 0) += min(own_count, count) }
    }

    for group, count in in_common { candidates.push((-count, one, group)) }
  }

  candidates.sort()
  for tied in candidates.chunks_by(((count, one, _)) => (count, one)) {
    one = tied[0].1
    if @pairs.forward[one] is not none { continue }
    (other, first) = tied
        .filter_map(((_, _, group)) => some((try groups[group].last(), group)))
        .min()
      else continue
    _ = groups[first].pop()
    @pair(one, other)
  }
}

// Pairs the groups that look exactly the same in their new places.
fn Matcher.pair_bundles(edit self, wants_managers: Bool) {
  var free = Map<List<Size>, List<List<Size>>>()
  for others in bundles_of(@after, @pairs.backward, @before).reversed() {
    free.get_or_insert(shapes_of(@after, others), []).push(others)
  }

  for ones in bundles_of(@before, @pairs.forward, @after) {
    if wants_managers and ones.all(id => @before.positions_below[id] == 0) { continue }
    if ones.any(id => @pairs.forward[id] is not none) { continue }
    edit alike = free.get(shapes_of(@before, ones)) else continue
    while alike.pop() is some(others) {
      if others.any(id => @pairs.backward[id] is not none) { continue }
      @pair_same(ones, others)
      @settle()
      break
    }
  }
}
