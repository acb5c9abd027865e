// An organization: a tree of positions, and the numbers that describe it.
import ./grid { Spot }
import ./label { Label }

// Positions are known by their indexes in `Org.positions`.
pub const top = 0

pub data Position {
  label: Label,
  manager: Size? = none,
  is_assistant: Bool = false,
  is_counted: Bool = true,                  // False for a vacancy that --filled-only keeps.
  spot: Spot = Spot { row: 0, column: 0 },  // Where it hangs from its manager.
  page: Int = 1,
}

// Between peers neither is the manager, and the order of the two means nothing.
pub data DottedLine { manager: Size, report: Size, is_between_peers: Bool }

pub type Org {
  pub readonly positions: List<Position>,
  pub readonly dotted: Map<(Size, Size), DottedLine> = Map(),  // Keyed by `pair`.
}
  // Everyone but the top has a manager. Managers come first, so no chain of them is a loop.
  claim if @positions.size > 0 { @positions[top].manager is none }
  claim every id in 1..@positions.size { @positions[id].manager is some(boss) and boss < id }

  // A dotted line joins two of the positions, and no others join the same two.
  claim every ends, line in @dotted {
    ends == pair(line.manager, line.report) and ends.1 < @positions.size
  }

pub fn Org.new(take first: Position) -> Org {
  require first.manager is none

  Org { positions: [first] }
}

// What's left of a chart in which every position is vacant. It's the only one with no top.
pub fn Org.empty() -> Org { Org { positions: [] } }

pub fn Org.size(self) -> Size { @positions.size }

// Adds the top, or a position below one that's already there, and returns its index.
pub fn Org.add(edit self, take position: Position) -> Size {
  require if position.manager is some(boss) {
    boss < @positions.size
  } else {
    @positions.is_empty()
  }

  claim @positions == old @positions + [old position] and result == old @positions.size

  @positions.push(position)
  @positions.size - 1
}

// The same for a dotted line's two ends in either order.
pub fn pair(one: Size, other: Size) -> (Size, Size) { (min(one, other), max(one, other)) }

// A line that's drawn twice is kept once, with its direction if either drawing gives one.
pub fn Org.add_dotted(edit self, line: DottedLine) {
  require line.manager < @positions.size and line.report < @positions.size
  claim @positions == old @positions
  claim @dotted.has(pair(line.manager, line.report))
  claim every ends, kept in old @dotted {
    @dotted.get(ends) == kept or (ends == pair(line.manager, line.report) and kept.is_between_peers)
  }

  edit kept = @dotted.get_or_insert(pair(line.manager, line.report), line)
  if kept.is_between_peers { kept = line }
}

// Each position's direct reports, in the order that they were added.
pub fn Org.reports(self) -> List<List<Size>> {
  claim result.size == @positions.size
  claim every boss, direct in result {
    every id: Size {
      direct.count_of(id)
        == if id < @positions.size and @positions[id].manager == boss { 1 } else { 0 }
    }
  }

  var reports = List.filled(@size(), List<Size>())
  for id, position in @positions {
    if position.manager is some(boss) { reports[boss].push(id) }
  }

  reports
}

// Every position, each followed by its whole team. A manager's assistants come first.
pub fn Org.reading_order(self) -> List<Size> {
  // Nobody is left out, or comes twice.
  claim every id in 0..@positions.size { result.count_of(id) == 1 }
  claim every id in result { id < @positions.size }

  if @positions.is_empty() { return [] }
  reports = @reports()
  var order = List<Size>(), waiting: List<Size> = [top]
  while waiting.pop() is some(id) {
    // A position has been reached as often as its manager has been listed.
    invariant every each, position in @positions {
      order.count_of(each) + waiting.count_of(each)
        == if position.manager is some(boss) { order.count_of(boss) } else { 1 }
    }

    invariant every each in order { each < @positions.size }

    order.push(id)
    waiting.extend(reports[id].sorted_by(report => not @positions[report].is_assistant).reversed())
  }

  proof each_comes_once(self, order, @positions.size)
  order
}

proof fn each_comes_once(org: Org, order: [Size], end: Int) {
  require 0 <= end <= org.positions.size
  require every id, position in org.positions {
    order.count_of(id) == if position.manager is some(boss) { order.count_of(boss) } else { 1 }
  }

  claim every id in 0..end { order.count_of(id) == 1 }

  if end > 0 { each_comes_once(org, order, end - 1) }
}

// The number of solid lines between each position and the top.
pub fn Org.depths(self) -> List<Int> {
  claim result.size == @positions.size
  claim if @positions.size > 0 { result[top] == 0 }
  claim every id, position in @positions {
    if position.manager is some(boss) { result[id] == result[boss] + 1 }
  }

  var depths = List<Int>()
  for position in @positions {
    depths.push(if position.manager is some(boss) { depths[boss] + 1 } else { 0 })
  }

  depths
}

// The length of the longest chain of solid lines.
pub fn Org.depth(self) -> Int {
  claim if @positions.is_empty() { result == 0 } else { @depths().has(result) }
  claim every depth in @depths() { depth <= result }

  @depths().max() else 0
}

pub fn Org.head_count(self) -> Int { @positions.count(position => position.is_counted) }

// The number of counted positions below each one, at any depth. This is the list's Team.
pub fn Org.head_counts(self) -> List<Int> {
  claim result.size == @positions.size
  claim every boss in 0..@positions.size {
    result[boss] == count_below(@positions, :counted, boss, 0, @positions.size)
  }

  @totals_below(:counted)
}

// The same for all positions, whether they're counted or not. This is the shape of the tree.
pub fn Org.positions_below(self) -> List<Int> {
  claim result.size == @positions.size
  claim every boss in 0..@positions.size {
    result[boss] == count_below(@positions, :everyone, boss, 0, @positions.size)
  }

  // Nobody is left out of the whole organization, or counted in it twice.
  claim if @positions.size > 0 { result[top] == @positions.size - 1 }

  if @positions.size > 0 {
    proof all_below_top(self, @positions.size)
  }

  @totals_below(:everyone)
}

// Which positions a total takes in.
type Scope = everyone | counted

fn Scope.weight(self, position: Position) -> Int {
  if self == :everyone or position.is_counted { 1 } else { 0 }
}

fn Org.totals_below(self, scope: Scope) -> List<Int> {
  claim result.size == @positions.size
  claim every boss in 0..@positions.size {
    result[boss] == count_below(@positions, scope, boss, 0, @positions.size)
  }

  var sizes = List.filled(@size(), 0)
  for id in reverse 0..@size() {
    invariant every boss in 0..sizes.size {
      sizes[boss] == count_below(@positions, scope, boss, id, sizes.size)
    }

    with_team = sizes[id] + scope.weight(@positions[id])
    prove every boss in 0..sizes.size {
      count_below(@positions, scope, boss, id, sizes.size)
        == count_below(@positions, scope, boss, id + 1, sizes.size)
          + if @positions[id].manager == boss { with_team } else { 0 }
    } by {
      one_more_line(@positions, scope, boss, id, sizes.size)
    }

    if @positions[id].manager is some(boss) { sizes[boss] += with_team }
  }

  sizes
}

// Dotted lines never add to a head count: the solid lines alone settle every team's size.
pub proof fn dotted_lines_count_for_nothing(one: Org, other: Org) {
  require one.positions == other.positions
  claim one.positions_below() == other.positions_below()
  claim one.head_counts() == other.head_counts() and one.head_count() == other.head_count()
}

// Whether solid lines lead up from `id` to `boss`, using only those of the positions from `first`
// on.
spec fn is_below(positions: [Position], id: Int, boss: Int, first: Int) -> Bool {
  decreases max(id, 0)
  claim if result { boss < id and first <= id }

  if not (0 <= id < positions.size and first <= id) { return false }
  manager = positions[id].manager else return false
  manager < id and (manager == boss or is_below(positions, manager, boss, first))
}

// How many of the positions before `end` are in `scope`, and below `boss` in that way.
spec fn count_below(positions: [Position], scope: Scope, boss: Int, first: Int, end: Int) -> Int {
  claim if end <= first { result == 0 }

  if end <= 0 { return 0 }
  is_in_scope = scope == :everyone or positions.get(end - 1)?.is_counted == true
  count_below(positions, scope, boss, first, end - 1)
    + if is_in_scope and is_below(positions, end - 1, boss, first) { 1 } else { 0 }
}

// Taking in the line from `first` to its manager puts `first` and its team below that manager.
proof fn one_more_line(positions: [Position], scope: Scope, boss: Int, first: Int, end: Int) {
  require 0 <= first < positions.size
  require if positions[first].manager is some(manager) { manager < first }
  claim count_below(positions, scope, boss, first, end)
    == count_below(positions, scope, boss, first + 1, end)
      + if positions[first].manager == boss and first < end {
        count_below(positions, scope, first, first + 1, end) + scope.weight(positions[first])
      } else {
        0
      }

  if end > 0 {
    one_more_line(positions, scope, boss, first, end - 1)
    one_more_line_for(positions, end - 1, boss, first)
  }
}

proof fn one_more_line_for(positions: [Position], id: Int, boss: Int, first: Int) {
  decreases max(id, 0)
  require 0 <= first < positions.size
  require if positions[first].manager is some(manager) { manager < first }

  spec is_joined =
    positions[first].manager == boss and (id == first or is_below(positions, id, first, first + 1))
  claim is_below(positions, id, boss, first)
    == (is_below(positions, id, boss, first + 1) or is_joined)
  claim not (is_below(positions, id, boss, first + 1) and is_joined)

  if 0 <= id < positions.size and positions[id].manager is some(manager) and manager < id {
    one_more_line_for(positions, manager, boss, first)
  }
}

proof fn all_below_top(org: Org, end: Int) {
  require 1 <= end <= org.positions.size
  claim every id in 1..end { is_below(org.positions, id, top, 0) }
  claim count_below(org.positions, :everyone, top, 0, end) == end - 1

  if end > 1 { all_below_top(org, end - 1) }
}
