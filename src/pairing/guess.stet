// A quick way to pair two charts, from the top down. Where several positions share a label, it
// keeps people with their managers, and then looks for teams that have moved together.
import ../org { top }
import ./descent { Descent }
import ./pairing { Pairing }
import ./side { Feature, Side, Sides }

// Pairs the `given` positions, and then as many others with the same label as can be.
pub fn complete(sides: Sides, given: [(Size, Size)]) -> Pairing {
  (before, after) = (sides.before, sides.after)
  var descent = Descent(sides)
  for (one, other) in given { descent.pair(one, other) }
  pair_alike(edit descent, [top], [top])
  descent.settle(pair_alike)

  // What's left has moved. Managers go first, so that no team loses a member to a lookalike.
  for wants_managers in [true, false] {
    pair_bundles(edit descent, wants_managers)
    (ones, others) =
      (unpaired(before, descent.pairs.forward), unpaired(after, descent.pairs.backward))
    pair_alike(
      edit descent,
      ones.filter(id => not wants_managers or before.positions_below[id] > 0),
      others.filter(id => not wants_managers or after.positions_below[id] > 0),
    )
    descent.settle(pair_alike)
  }

  descent.pairs
}

// The positions with no counterpart yet, those with the largest teams first.
fn unpaired(chart: Side, counterparts: [Size?]) -> List<Size> {
  var ids = List<Size>()
  for id, counterpart in counterparts {
    if counterpart is none { ids.push(id) }
  }

  ids.sorted_by(id => -chart.positions_below[id])
}

// The groups that may have moved as one: each manager's unpaired reports together, and each of
// them alone. The largest come first.
fn bundles_of(chart: Side, counterparts: [Size?], other: Side) -> List<List<Size>> {
  var bundles = List<List<Size>>()
  for direct in chart.reports {
    loose = direct.filter(id => counterparts[id] is none and other.by_key.has(chart.keys[id]))
    if loose.size > 1 { bundles.push(loose) }
    for id in loose { bundles.push([id]) }
  }

  weighed = bundles.map(ids => (ids.sum(id => chart.positions_below[id] + 1), ids))
  weighed.sorted_by(((weight, _)) => -weight).map(((_, ids)) => ids)
}

fn shapes_of(chart: Side, ids: [Size]) -> List<Size> { ids.map(id => chart.shapes[id]).sorted() }

// How many direct reports have each label, and how many people lead or are in teams of each shape.
fn staffing(chart: Side, id: Size) -> Map<(Feature, Size), Int> {
  var counts = Map<(Feature, Size), Int>()
  for report in chart.reports[id] {
    counts.increment((:key, chart.keys[report]))
    size = chart.positions_below[report]
    if size > 0 {
      counts.get_or_insert((:shape, chart.shapes[report]), 0) += size + 1
    }
  }

  counts
}

// Pairs as many as have the same label: the same shape first, and then the most similar reports.
fn pair_alike(edit descent: Descent, ones: [Size], others: [Size]) {
  pair_same(edit descent, ones, others)
  pair_similar(
    edit descent,
    ones.filter(id => descent.pairs.forward[id] is none),
    others.filter(id => descent.pairs.backward[id] is none),
  )
  pair_equal(edit descent, ones, others, :key)
}

// Pairs those whose teams are the same, as their dotted lines suggest if there's a choice.
fn pair_same(edit descent: Descent, ones: [Size], others: [Size]) {
  for feature in [Feature.fingerprint, :bearing, :look, :shape] {
    pair_equal(edit descent, ones, others, feature)
  }
}

fn pair_equal(edit descent: Descent, ones: [Size], others: [Size], feature: Feature) {
  (before, after) = (descent.sides.before, descent.sides.after)
  var free = Map<u64, List<Size>>()
  for _, other in reverse others {
    if descent.pairs.backward[other] is none {
      free.get_or_insert(after.feature(other, feature), []).push(other)
    }
  }

  for one in ones {
    if descent.pairs.forward[one] is not none { continue }
    edit alike = free.get(before.feature(one, feature)) else continue
    if alike.pop() is some(other) { descent.pair(one, other) }
  }
}

// Pairs those with the most reports in common first, and otherwise in the order of the charts.
fn pair_similar(edit descent: Descent, ones: [Size], others: [Size]) {
  (before, after) = (descent.sides.before, descent.sides.after)

  // Those who are equally like each of `ones` are weighed once, or thousands would be slow.
  wanted = Set.of(ones.flat_map(one => staffing(before, one).keys()))
  var groups = others.sorted()
    .reversed()
    .group_by(other => {
      shared = staffing(after, other).map((kind, count) => (kind, count))
      (after.keys[other], shared.filter(((kind, _)) => wanted.has(kind)))
    })
    .values()

  // For a manager's label and a kind of report, the groups that have such reports, and how many.
  var employers = Map<(Size, (Feature, Size)), List<(Size, Int)>>()
  for group, members in groups {
    for kind, count in staffing(after, members[0]) {
      employers.get_or_insert((after.keys[members[0]], kind), []).push((group, count))
    }
  }

  var candidates = List<(Int, Size, Size)>()
  for one in ones {
    var in_common = Map<Size, Int>()
    for kind, own_count in staffing(before, one) {
      alike = employers.get((before.keys[one], kind)) else continue
      for (group, count) in alike { in_common.get_or_insert(group, 0) += min(own_count, count) }
    }

    for group, count in in_common { candidates.push((-count, one, group)) }
  }

  candidates.sort()
  for tied in candidates.chunks_by(((count, one, _)) => (count, one)) {
    one = tied[0].1
    if descent.pairs.forward[one] is not none { continue }
    (other, first) = tied
        .filter_map(((_, _, group)) => some((try groups[group].last(), group)))
        .min()
      else continue
    _ = groups[first].pop()
    descent.pair(one, other)
  }
}

// Pairs the groups that look exactly the same in their new places.
fn pair_bundles(edit descent: Descent, wants_managers: Bool) {
  (before, after) = (descent.sides.before, descent.sides.after)
  var free = Map<List<Size>, List<List<Size>>>()
  for others in bundles_of(after, descent.pairs.backward, before).reversed() {
    free.get_or_insert(shapes_of(after, others), []).push(others)
  }

  for ones in bundles_of(before, descent.pairs.forward, after) {
    if wants_managers and ones.all(id => before.positions_below[id] == 0) { continue }
    if ones.any(id => descent.pairs.forward[id] is not none) { continue }
    edit alike = free.get(shapes_of(before, ones)) else continue
    while alike.pop() is some(others) {
      if others.any(id => descent.pairs.backward[id] is not none) { continue }
      pair_same(edit descent, ones, others)
      descent.settle(pair_alike)
      break
    }
  }
}
