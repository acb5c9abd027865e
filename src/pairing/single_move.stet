// Finds the ways that one move turns the current chart into the proposed one.
//
// A move changes only the teams that hold the old manager or the new one. So under each position,
// the reports whose teams are the same in both charts can be set aside. What's left is one path
// down from the top, which forks at most once, toward those two managers.
import ../org { top }
import ./side { Feature, Side, Sides }

// Each way lists the managers along its paths, and those who move. The rest keep their managers.
// Teams are the same if they have the same `feature`.
pub fn find(sides: Sides, feature: Feature) -> List<List<(Size, Size)>> {
  forward = Direction { from: sides.before, to: sides.after, feature }
  trunk = forward.follow(top, top) else return []
  downward = forward.moves_down(trunk.lost, trunk.gained)
  upward = forward.reversed()
    .moves_down(trunk.gained, trunk.lost)
    .map(pairs => pairs.map(((other, one)) => (one, other)))
  (downward + upward + forward.moves_across(trunk.lost, trunk.gained)).map(
    pairs => trunk.path + pairs
  )
}

// A move up is found as a move down, from the proposed chart to the current one.
data Direction { from: read Side, to: read Side, feature: Feature }

fn Direction.reversed(self) -> Direction { Direction { from: @to, to: @from, feature: @feature } }

// Pairs of managers, each below the one before, and the reports that the last has lost and gained.
data Trail { path: List<(Size, Size)>, lost: List<Size>, gained: List<Size> }

// Goes down from a pair for as long as just one report's team differs.
fn Direction.follow(self, first: Size, first_other: Size) -> Trail? {
  var path = List<(Size, Size)>(), one = first, other = first_other
  loop {
    if @from.keys[one] != @to.keys[other] { return none }
    if @from.is_assistant(one) != @to.is_assistant(other) { return none }
    path.push((one, other))
    lost = @unmatched(@from.reports[one], @to.reports[other])
    gained = @reversed().unmatched(@to.reports[other], @from.reports[one])
    ([next], [next_other]) = (lost, gained) else return Trail { path, lost, gained }
    one = next
    other = next_other
  }
}

// What's left of `ones`, once each of `others` has canceled out one with the same team.
fn Direction.unmatched(self, ones: [Size], others: [Size]) -> List<Size> {
  var counts = Map<u64, Int>(), rest = List<Size>()
  for other in others { counts.increment(@to.feature(other, @feature)) }
  for one in ones {
    edit count = counts.get_or_insert(@from.feature(one, @feature), 0)
    if count > 0 { count -= 1 } else { rest.push(one) }
  }

  rest
}

// The pairs for a move of `movers` to the end of `trail`, if they're all that changes there.
fn Direction.arrival(self, movers: [Size], trail: Trail) -> List<(Size, Size)>? {
  if not trail.lost.is_empty() or movers.size != trail.gained.size { return none }
  if not @unmatched(movers, trail.gained).is_empty() { return none }
  ones = movers.sorted_by(id => @from.feature(id, @feature))
  others = trail.gained.sorted_by(id => @to.feature(id, @feature))
  trail.path + List.filled_by(ones.size, index => (ones[index], others[index]))
}

// The moves in which all but one of `lost` go somewhere into that one's team.
fn Direction.moves_down(self, lost: [Size], gained: [Size]) -> List<List<(Size, Size)>> {
  [grown] = gained else return []

  // The one who stays is the only one missing from the new manager's reports.
  var hosts = Set<Size>()
  for reports in @to.reports {
    if reports.size + 1 >= lost.size and @unmatched(lost, reports) is [host] { hosts.add(host) }
  }

  hosts.keys().filter_map(host => @arrival(lost.filter(id => id != host), try @follow(host, grown)))
}

// The moves from somewhere in one of two teams to somewhere in the other.
fn Direction.moves_across(self, lost: [Size], gained: [Size]) -> List<List<(Size, Size)>> {
  if lost.size != 2 or gained.size != 2 { return [] }
  [(0, 0), (0, 1), (1, 0), (1, 1)].filter_map(((one, other)) => {
    source = try @follow(lost[one], gained[other])
    if not source.gained.is_empty() { return none }
    source.path + try @arrival(source.lost, try @follow(lost[1 - one], gained[1 - other]))
  })
}
