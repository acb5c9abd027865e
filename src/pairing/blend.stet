// Takes the best parts of two pairings. Unlike a search, this works for teams of any size.
import graph { UnionFind }
import ./pairing { Pairing }
import ./tally { Tally }

// Adopts the pairs of `rival` in each region where that lowers the cost.
pub fn improve(edit tally: Tally, rival: Pairing) {
  for region in regions(tally, rival) {
    (cost, own) = (tally.cost(), region.map(one => tally.pairs.forward[one]))
    adopt(edit tally, region, region.map(one => rival.forward[one]))
    if tally.cost() >= cost { adopt(edit tally, region, own) }
  }
}

fn adopt(edit tally: Tally, ones: [Size], counterparts: [Size?]) {
  for one in ones { tally.set(one, none) }
  for index, one in ones { tally.set(one, counterparts[index]) }
}

// The current positions on which the two pairings differ, in groups that have to change together:
// those who compete for a counterpart, and those who report to one another in either chart.
fn regions(tally: Tally, rival: Pairing) -> List<List<Size>> {
  (sides, own) = (tally.sides, tally.pairs)
  offset = own.forward.size  // The proposed positions are numbered after the current ones.
  var joined = UnionFind(), differing = List<Size>()
  for one, counterpart in own.forward {
    if counterpart == rival.forward[one] { continue }
    differing.push(one)
    if sides.before.manager(one) is some(boss) and own.forward[boss] != rival.forward[boss] {
      _ = joined.union(one, boss)
    }

    for other in [counterpart, rival.forward[one]].filter_map(each => each) {
      _ = joined.union(one, offset + other)
      if sides.after.manager(other) is some(boss) and own.backward[boss] != rival.backward[boss] {
        _ = joined.union(one, offset + boss)
      }
    }
  }

  var groups = Map<Size, List<Size>>()
  for one in differing { groups.get_or_insert(joined.find(one), []).push(one) }
  groups.values()
}
