// Tells apart lookalikes that have dotted lines. Each gets a fingerprint of its own, which doesn't
// depend on the chart's left-to-right order, so it has the same fingerprint when the chart is drawn
// again.
import graph { UnionFind }
import splitmix { mix }
import ../org { Org }

// This is enough for a row of 1,000 lookalikes that each have a dotted line to the next.
const max_steps = 10_000_000

type Relation = manager | report | dotted_manager | dotted_report | dotted_peer

data Link { relation: Relation, to: Size }

// Fingerprints are hashes, which start from each position's look, and take in its neighbors'
// fingerprints until no two are the same. A position with no dotted line in its team keeps the
// fingerprint of its look.
pub fn of(whole: Org, looks: [Size]) -> List<u64> {
  var refiner = Refiner { links: links_of(whole), fingerprints: looks.map(look => mix(u64(look))) }
  ids = List<Size>.filled_by(whole.size(), id => id)
  var alike = refiner.refine(ids.filter(id => not refiner.links[id].is_empty()))
  while not alike.is_empty() and refiner.steps < max_steps {
    refiner.single_out(alike)
    alike = refiner.refine(alike)
  }

  refiner.fingerprints
}

// The dotted lines, and the solid ones that lead from their ends to the top.
fn links_of(whole: Org) -> List<List<Link>> {
  var links = List.filled(whole.size(), List<Link>())
  for _, line in whole.dotted {
    (up, down): (Relation, Relation) = if line.is_between_peers {
      (:dotted_peer, :dotted_peer)
    } else {
      (:dotted_manager, :dotted_report)
    }

    links[line.report].push(Link { relation: up, to: line.manager })
    links[line.manager].push(Link { relation: down, to: line.report })
  }

  for id, position in reverse whole.positions {
    if position.manager is some(boss) and not links[id].is_empty() {
      links[id].push(Link { relation: :manager, to: boss })
      links[boss].push(Link { relation: :report, to: id })
    }
  }

  links
}

data Refiner { links: List<List<Link>>, fingerprints: List<u64>, steps: Int = 0 }

// Takes in neighbors' fingerprints until that tells no more apart, and returns those who are still
// alike.
fn Refiner.refine(edit self, take ids: List<Size>) -> List<Size> {
  var alike = ids
  loop {
    var counts = Map<u64, Int>()
    for id in alike { counts.increment(@fingerprints[id]) }
    alike.retain(id => counts.get(@fingerprints[id]) != 1)
    refined = alike.map(id => @with_neighbors(id))
    for index, id in alike { @fingerprints[id] = refined[index] }
    @steps += alike.sum(id => @links[id].size)
    is_stable = Set.of(refined).size == counts.count((_, count) => count > 1)
    if is_stable or @steps >= max_steps { return alike }
  }
}

fn Refiner.with_neighbors(self, id: Size) -> u64 {
  var sum = @fingerprints[id]
  for link in @links[id] {
    sum = sum +% mix(@fingerprints[link.to] +% u64(Int(link.relation) + 1))
  }

  mix(sum)
}

// Gives a new fingerprint to one of each connected group, and numbers the groups that are the same.
fn Refiner.single_out(edit self, alike: [Size]) {
  var counts = Map<u64, Int>()
  for group in @groups(alike) {
    // The choice can't depend on the order, so it goes by what would come of each.
    var outcomes = List<(u64, Size)>()
    for id in group {
      if @fingerprints[id] != @fingerprints[group[0]] { break }
      outcomes.push((@outcome(group, id), id))
      if @steps >= max_steps / 2 { break }
    }

    (outcome, chosen) = outcomes.min() else panic("a group's first position is always tried")
    counts.increment(outcome)
    @fingerprints[chosen] =
      mix(outcome +% u64(counts.get(outcome) else panic("it was just counted")))
  }
}

// The groups that lines join, each in the order of its fingerprints.
fn Refiner.groups(self, alike: [Size]) -> List<List<Size>> {
  members = Set.of(alike)
  var joined = UnionFind(), groups = Map<Size, List<Size>>()
  for id in alike {
    for link in @links[id] {
      if members.has(link.to) { _ = joined.union(id, link.to) }
    }
  }

  for id in alike.sorted_by(each => @fingerprints[each]) {
    groups.get_or_insert(joined.find(id), []).push(id)
  }

  groups.values()
}

// A hash of the fingerprints and lines that a group would have if one of it were singled out.
fn Refiner.outcome(edit self, group: [Size], chosen: Size) -> u64 {
  saved = group.map(id => @fingerprints[id])
  @fingerprints[chosen] = mix(@fingerprints[chosen])
  _ = @refine(group)
  var sum: u64 = 0
  for id in group { sum = sum +% @with_neighbors(id) }
  for index, id in group { @fingerprints[id] = saved[index] }
  sum
}
