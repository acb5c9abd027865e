// What a reorganization changes. A position that keeps its manager hasn't moved, wherever that
// manager goes, which is what makes a whole team's move a single change.
import ./org { DottedLine, Org }
import ./pairing/pairing { Pairing }

// A manager in the current chart, and one in the proposed chart. The top has none.
pub data Route { from: Size?, to: Size? }

// `added` and `dotted_added` are in the proposed chart's indexes, and the rest in the current
// one's.
pub data Changes {
  moves: Map<Route, List<Size>>,  // All who take one route are one move.
  added: List<Size>,
  removed: List<Size>,
  relabeled: List<Size>,
  recast: List<Size>,  // These become assistants, or stop being assistants.
  dotted_added: List<DottedLine>,
  dotted_removed: List<DottedLine>,
}

pub fn Changes.is_empty(self) -> Bool {
  claim result
    == (@moves.size
        + @added.size
        + @removed.size
        + @relabeled.size
        + @recast.size
        + @dotted_added.size
        + @dotted_removed.size
      == 0)

  @moves.is_empty()
    and @added.is_empty()
    and @removed.is_empty()
    and @relabeled.is_empty()
    and @recast.is_empty()
    and @dotted_added.is_empty()
    and @dotted_removed.is_empty()
}

pub fn find(current: Org, proposed: Org, pairs: Pairing) -> Changes {
  require pairs.forward.size == current.size() and pairs.backward.size == proposed.size()

  // A position that keeps its manager is in no move.
  claim every route, ids in result.moves {
    every id in ids {
      has_new_manager(current, proposed, pairs, id)
        and is_route_of(current, proposed, pairs, id, route)
    }
  }

  // Every other one that's in both charts is in the move from its old manager to its new one.
  claim every id in 0..current.size() {
    if has_new_manager(current, proposed, pairs, id) {
      any _, ids in result.moves { ids.has(id) }
    }
  }

  claim every id in 0..current.size() { result.removed.has(id) == (pairs.forward[id] is none) }
  claim every id in 0..proposed.size() { result.added.has(id) == (pairs.backward[id] is none) }
  claim every id in 0..current.size() {
    result.recast.has(id)
      == (pairs.forward[id] is some(other)
        and current.positions[id].is_assistant != proposed.positions[other].is_assistant)
  }

  claim every id in 0..current.size() {
    result.relabeled.has(id)
      == (pairs.forward[id] is some(other)
        and current.positions[id].label.key() != proposed.positions[other].label.key())
  }

  claim every line: DottedLine {
    result.dotted_added.has(line)
      == (proposed.dotted.values().has(line) and not is_drawn_in(current, line, pairs.backward))
  }

  claim every line: DottedLine {
    result.dotted_removed.has(line)
      == (current.dotted.values().has(line) and not is_drawn_in(proposed, line, pairs.forward))
  }

  // No move is empty, and no position is listed twice, or made up.
  claim every _, ids in result.moves { ids.size > 0 and is_rising(ids, current.size()) }
  claim is_rising(result.removed, current.size()) and is_rising(result.added, proposed.size())
  claim is_rising(result.recast, current.size()) and is_rising(result.relabeled, current.size())

  var moves = Map<Route, List<Size>>(), recast = List<Size>()
  for id, position in current.positions {
    // The proof is slow and unsteady without this.
    invariant every _, ids in moves { ids.size > 0 and is_rising(ids, id) }

    other = pairs.forward[id] else continue
    counterpart = proposed.positions[other]
    if position.is_assistant != counterpart.is_assistant { recast.push(id) }
    if not keeps_manager(current, proposed, pairs, id) {
      moves.get_or_insert(Route { from: position.manager, to: counterpart.manager }, []).push(id)
    }
  }

  Changes {
    moves,
    added: unpaired(pairs.backward),
    removed: unpaired(pairs.forward),
    relabeled: relabeled(current, proposed, pairs),
    recast,
    dotted_added: proposed.dotted.values()
      .filter(line => not has_dotted(current, line, pairs.backward)),
    dotted_removed: current.dotted.values()
      .filter(line => not has_dotted(proposed, line, pairs.forward)),
  }
}

// Whoever makes just the listed moves leaves nobody under the wrong manager, or under one who has
// been removed.
pub proof fn moves_are_complete(current: Org, proposed: Org, pairs: Pairing, id: Size) {
  require pairs.forward.size == current.size() and pairs.backward.size == proposed.size()
  require id < current.size()
  claim if pairs.forward[id] is some(other) and find(current, proposed, pairs) returns found {
    wanted = proposed.positions[other].manager
    if any _, ids in found.moves { ids.has(id) } {
      every route, ids in found.moves {
        if ids.has(id) { route.to == wanted }
      }
    } else if current.positions[id].manager is some(boss) {
      not found.removed.has(boss) and pairs.forward[boss] == wanted
    } else {
      wanted is none
    }
  }
}

// However large a team is, it makes one move if only its head has a new manager.
pub proof fn intact_team_is_one_move(current: Org, proposed: Org, pairs: Pairing, head: Size) {
  require pairs.forward.size == current.size() and pairs.backward.size == proposed.size()
  require head < current.size()
  require every id in 0..current.size() {
    has_new_manager(current, proposed, pairs, id) == (id == head)
  }

  claim find(current, proposed, pairs).moves.values() == [[head]]
}

// Whether a position is in both charts, under the same manager or at the top of both.
pub fn keeps_manager(current: Org, proposed: Org, pairs: Pairing, id: Size) -> Bool {
  other = pairs.forward[id] else return false
  new_manager = proposed.positions[other].manager
  old_manager = current.positions[id].manager else return new_manager is none
  new_manager is not none and pairs.forward[old_manager] == new_manager
}

// Whether a position is in both charts, and its proposed manager isn't its current one.
spec fn has_new_manager(current: Org, proposed: Org, pairs: Pairing, id: Int) -> Bool {
  some(some(other)) = pairs.forward.get(id) else return false
  (some(was), some(now)) =
    (current.positions.get(id), proposed.positions.get(other)) else return false
  match (was.manager, now.manager) {
    (none, none) => false
    (some(old_boss), some(new_boss)) => pairs.backward.get(new_boss) != some(some(old_boss))
    else => true
  }
}

spec fn is_route_of(current: Org, proposed: Org, pairs: Pairing, id: Int, route: Route) -> Bool {
  some(some(other)) = pairs.forward.get(id) else return false
  (some(was), some(now)) =
    (current.positions.get(id), proposed.positions.get(other)) else return false
  route.from == was.manager and route.to == now.manager
}

// Whether `whole` has a dotted line between the counterparts of this one's ends, and the two lines
// name the same manager, or are both between peers.
spec fn is_drawn_in(whole: Org, line: DottedLine, counterparts: [Size?]) -> Bool {
  (some(some(manager)), some(some(report))) =
    (counterparts.get(line.manager), counterparts.get(line.report)) else return false
  any _, twin in whole.dotted {
    twin.is_between_peers == line.is_between_peers
      and ((twin.manager == manager and twin.report == report)
        or (twin.manager == report and twin.report == manager and line.is_between_peers))
  }
}

// Whether each id is above the one before it, and below `end`.
spec fn is_rising(ids: [Size], end: Int) -> Bool {
  every at, id in ids {
    id < end and every before in 0..at { ids[before] < id }
  }
}

fn unpaired(counterparts: [Size?]) -> List<Size> {
  claim is_rising(result, counterparts.size)
  claim every id in 0..counterparts.size { result.has(id) == (counterparts[id] is none) }

  var ids = List<Size>()
  for id, counterpart in counterparts {
    if counterpart is none { ids.push(id) }
  }

  ids
}

// The current positions whose counterparts have other labels.
pub fn relabeled(current: Org, proposed: Org, pairs: Pairing) -> List<Size> {
  claim is_rising(result, current.size())
  claim every id in 0..current.size() {
    result.has(id)
      == (pairs.forward[id] is some(other)
        and current.positions[id].label.key() != proposed.positions[other].label.key())
  }

  var ids = List<Size>()
  for id, was in current.positions {
    now = proposed.positions[pairs.forward[id] else continue]

    // Keys are slow to work out, and most labels are typed the same in both charts.
    if was.label != now.label and was.label.key() != now.label.key() { ids.push(id) }
  }

  ids
}

// Whether `whole` has a line from the other chart, with the same direction or lack of one.
pub fn has_dotted(whole: Org, line: DottedLine, counterparts: [Size?]) -> Bool {
  claim result == is_drawn_in(whole, line, counterparts)

  (some(manager), some(report)) =
    (counterparts[line.manager], counterparts[line.report]) else return false
  twin = whole.dotted.get(org.pair(manager, report)) else return false
  twin.is_between_peers == line.is_between_peers
    and (line.is_between_peers or twin.manager == manager)
}
