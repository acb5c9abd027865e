// A pairing, with running counts of the changes that it would report. They let a search change a
// few pairs in a large chart, and see at once whether that helped.
import ../changes { Route }
import ./pairing { Pairing }
import ./side { Sides }

// Of two pairings, the better has the lower cost. Each field only breaks ties in those before it.
pub data Cost {
  is_complex: Bool,  // False if the report has at most one move, and nothing else.
  moves: Int,
  broken_teams: Int,  // Distinctive teams that aren't kept whole with their managers.
  other_changes: Int,
  movers: Int,  // Positions that get a new manager.
}

Cost is Ordered

// Those who take one route, and how many of them keep their role and their whole team.
data Traffic { count: Int = 0, whole: Int = 0 }

pub type Tally {
  pub readonly sides: read Sides,
  pub readonly pairs: Pairing,
  routes: Map<Route, Traffic> = Map(),  // This includes those who keep their managers.
  pub readonly moves: Int = 0,
  movers: Int = 0,
  broken_teams: Int,
  other_changes: Int,
  pub readonly steps: Int = 0,  // The work done so far, by which a search limits its time.
}

pub fn Tally.new(sides: Sides, pairs: Pairing) -> Tally {
  from sides

  (current, proposed) = (sides.before.org, sides.after.org)
  var tally = Tally {
    sides,
    pairs: Pairing(current.size(), proposed.size()),
    broken_teams: sides.distinctive.size,
    // With nobody paired, every position and dotted line is removed or added.
    other_changes: current.size() + proposed.size() + current.dotted.size + proposed.dotted.size,
  }

  for one, other in pairs.forward { tally.set(one, other) }
  tally
}

pub fn Tally.cost(self) -> Cost {
  Cost {
    is_complex: @moves > 1 or @other_changes > 0,
    moves: @moves,
    broken_teams: @broken_teams,
    other_changes: @other_changes,
    movers: @movers,
  }
}

// Gives a current position another counterpart, which has to be free, or none.
pub fn Tally.set(edit self, one: Size, counterpart: Size?) {
  if @pairs.forward[one] is some(other) {
    @count_whole(one, -1)
    @count_pair(one, other, -1)
    @pairs.remove(one)
  }

  if counterpart is some(other) {
    if not @pairs.add(one, other) { panic("a counterpart is freed before it's given to another") }
    @count_pair(one, other, 1)
    @count_whole(one, 1)
  }
}

fn Tally.route(self, one: Size, other: Size) -> Route {
  Route { from: @sides.before.manager(one), to: @sides.after.manager(other) }
}

// What becomes of those who report to both `one` and `other`.
fn Tally.traffic(self, one: Size, other: Size) -> Traffic {
  @routes.get(Route { from: one, to: other }) else Traffic {}
}

pub fn Tally.shares_reports(self, one: Size, other: Size) -> Bool { @traffic(one, other).count > 0 }

fn Tally.keeps_role(self, one: Size, other: Size) -> Bool {
  @sides.before.is_assistant(one) == @sides.after.is_assistant(other)
}

// Counts a pair in, with a `step` of 1, or out, with -1.
fn Tally.count_pair(edit self, one: Size, other: Size, step: Int) {
  (current, proposed) = (@sides.before.org, @sides.after.org)
  edit traffic = @routes.get_or_insert(@route(one, other), Traffic {})
  is_alone = min(traffic.count, traffic.count + step) == 0
  traffic.count += step
  if not changes.keeps_manager(current, proposed, @pairs, one) {
    @movers += step
    if is_alone { @moves += step }
  }

  // Their shared reports count as a move whenever these two aren't paired.
  staying = @traffic(one, other).count
  @movers -= step * staying
  if staying > 0 { @moves -= step }

  dotted =
    @sides.before.dotted[one].count(line => changes.has_dotted(proposed, line, @pairs.forward))
  @steps += 1 + @sides.before.dotted[one].size
  @other_changes -= step * (2 + 2 * dotted - if @keeps_role(one, other) { 0 } else { 1 })
}

// Whether a position's team and its counterpart's are the same people, in the same places.
fn Tally.is_whole(self, one: Size) -> Bool {
  other = @pairs.forward[one] else return false
  @sides.before.patterns[one] == @sides.after.patterns[other]
    and @traffic(one, other).whole == @sides.before.reports[one].size
}

// Counts a position's team in or out if it's whole, and so too each team above that depends on it.
fn Tally.count_whole(edit self, first: Size, step: Int) {
  if not @is_whole(first) { return }
  var one = first
  while @pairs.forward[one] is some(other) {
    if @sides.distinctive.get(one) == other { @broken_teams -= step }
    boss = @sides.before.manager(one) else return
    if not @keeps_role(one, other) { return }
    was_whole = @is_whole(boss)
    @routes.get_or_insert(@route(one, other), Traffic {}).whole += step
    if @is_whole(boss) == was_whole { return }
    one = boss
    @steps += 1
  }
}
