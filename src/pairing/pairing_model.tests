// A slow model of the rules for labels that repeat. It tries every way to pair two small charts.
import ../org { Org }

pub data Outcome {
  moves: Int,
  broken: Set<Int>,  // The managers of the distinctive teams that aren't kept whole.
  is_only_moves: Bool,
}

// A position's label and those below it, as text that's the same in any left-to-right order.
fn pattern(whole: Org, id: Int) -> Text {
  var below = List<Text>()
  for report, position in whole.positions {
    if position.manager == id {
      below.push("{position.is_assistant} {pattern(whole, report)}")
    }
  }

  "{whole.positions[id].label.text()}({below.sorted().join(",")})"
}

// The managers of the distinctive teams, in both charts. A team is distinctive if it's so either
// with its manager's own role in the pattern or without it.
fn distinctive(current: Org, proposed: Org) -> Map<Int, Int> {
  var found = Map<Int, Int>()
  for with_role in [false, true] {
    (ones, others) = (patterns(current, with_role), patterns(proposed, with_role))
    for id, text in ones {
      is_once = ones.count(each => each == text) == 1 and others.count(each => each == text) == 1
      if is_once and not text.ends_with("()") and others.find(text) is some(other) {
        found[id] = other
      }
    }
  }

  found
}

fn patterns(whole: Org, with_role: Bool) -> List<Text> {
  List.filled_by(
    whole.size(),
    id => "{with_role and whole.positions[id].is_assistant} {pattern(whole, id)}",
  )
}

fn is_team_kept(current: Org, proposed: Org, forward: [Size?], id: Int) -> Bool {
  for report, was in current.positions {
    if was.manager != id { continue }
    now = proposed.positions[forward[report] else return false]
    if now.manager != forward[id] or now.is_assistant != was.is_assistant { return false }
    if not is_team_kept(current, proposed, forward, report) { return false }
  }

  true
}

fn judged(current: Org, proposed: Org, teams: Map<Int, Int>, forward: [Size?]) -> Outcome {
  var routes = Set<(Size?, Size?)>(), broken = Set<Int>()
  var is_only_moves = current.size() == proposed.size() and not forward.has(none)
  for id, was in current.positions {
    now = proposed.positions[forward[id] else continue]
    stays = match was.manager {
      some(boss) => now.manager is not none and forward[boss] == now.manager
      none => now.manager is none
    }

    if not stays { routes.add((was.manager, now.manager)) }
    if now.is_assistant != was.is_assistant { is_only_moves = false }
  }

  for id, other in teams {
    if forward[id] != other or not is_team_kept(current, proposed, forward, id) { broken.add(id) }
  }

  Outcome { moves: routes.size, broken, is_only_moves }
}

pub fn outcome(current: Org, proposed: Org, forward: [Size?]) -> Outcome {
  judged(current, proposed, distinctive(current, proposed), forward)
}

// Every way to pair as many positions with the same label as can be.
fn pairings(current: Org, proposed: Org) -> List<List<Size?>> {
  var all: List<List<Size?>> = [[]]
  for position in current.positions {
    spare = current.positions.count(each => each.label == position.label)
      > proposed.positions.count(each => each.label == position.label)
    var longer = List<List<Size?>>()
    for start in all {
      if spare { longer.push(start + [none]) }
      for other, counterpart in proposed.positions {
        if counterpart.label == position.label and not start.has(other) {
          longer.push(start + [some(other)])
        }
      }
    }

    all = longer
  }

  fewest = all.map(forward => forward.count(other => other is none)).min()
  all.filter(forward => forward.count(other => other is none) == fewest)
}

// The outcomes that the report could have. If one move or none explains everything, it's those.
pub fn rivals(current: Org, proposed: Org) -> List<Outcome> {
  teams = distinctive(current, proposed)
  all = pairings(current, proposed).map(forward => judged(current, proposed, teams, forward))
  simple = all.filter(each => each.is_only_moves and each.moves <= 1)
  if simple.is_empty() { all } else { simple }
}
