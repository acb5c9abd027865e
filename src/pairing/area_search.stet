// Looks for a better pairing than a guess, by searching among the positions whose labels repeat:
// first those near each move, and then all of them, if they're few.
import ../changes
import ../org { top }
import ./pairing { Pairing }
import ./search
import ./side { Side, Sides }
import ./tally { Tally }

// How many positions near a move are searched in each round, counting both charts.
const area_sizes = [16, 32, 64]
const max_positions = 120  // A search of more would seldom get far.

// The steps for each round take about a fifth of a second, and are shared among its searches.
const round_steps = 2_000_000
const max_area_steps = 50_000

// With `keeps_teams`, it leaves alone everyone in a distinctive team.
pub fn improve(edit tally: Tally, keeps_teams: Bool) {
  sides = tally.sides
  atlas = Atlas(sides, if keeps_teams { sides.distinctive } else { Map() })
  for size in area_sizes {
    moves = changes.find(sides.before.org, sides.after.org, tally.pairs).moves
    for route, movers in moves {
      ends: List<Place?> = [
        route.from.map(id => Place.current(id)),
        route.to.map(id => Place.proposed(id)),
      ]
      starts = ends.filter_map(end => end) + movers.first_items(size).map(id => Place.current(id))
      area = atlas.around(starts, tally.pairs, size)
      atlas.search(edit tally, area, min(round_steps / moves.size, max_area_steps))
    }
  }

  if atlas.in_doubt.size <= max_positions {
    atlas.search(edit tally, atlas.in_doubt.keys(), round_steps)
  }
}

type Place = current(Size) | proposed(Size)

data Atlas {
  in_doubt: Set<Place>,
  neighbors: Map<Place, List<Place>>,  // A position's manager and reports, if they're in doubt.
  ranks: List<Int>,                    // The order in which a search takes the current positions.
}

// The teams of the managers in `kept` aren't in doubt.
fn Atlas.new(sides: Sides, kept: Map<Size, Size>) -> Atlas {
  var atlas = Atlas { in_doubt: Set(), neighbors: Map(), ranks: search_ranks(sides) }
  atlas.add(sides.before, doubts(sides, sides.before, kept.keys()), id => Place.current(id))
  atlas.add(sides.after, doubts(sides, sides.after, kept.values()), id => Place.proposed(id))
  atlas
}

// Whether each position's label leaves a choice, and it's outside the teams of `kept`.
fn doubts(sides: Sides, chart: Side, kept: [Size]) -> List<Bool> {
  var is_kept = List.filled(chart.org.size(), false)
  for id in kept { is_kept[id] = true }
  for id in 0..is_kept.size {
    if chart.manager(id) is some(boss) and is_kept[boss] { is_kept[id] = true }
  }

  List.filled_by(is_kept.size, id => not is_kept[id] and sides.is_in_doubt(chart.keys[id]))
}

fn Atlas.add(edit self, chart: Side, is_in_doubt: [Bool], place: fn(Size) -> Place) {
  for id, reports in chart.reports {
    if is_in_doubt[id] { @in_doubt.add(place(id)) }
    var near = reports.sorted_by(report => -chart.positions_below[report])
    if chart.manager(id) is some(boss) { near.insert(0, boss) }
    @neighbors[place(id)] = near.filter(each => is_in_doubt[each]).map(each => place(each))
  }
}

// About `size` positions that are nearest to `starts` by solid lines, each with its counterpart.
fn Atlas.around(self, starts: [Place], pairs: Pairing, size: Int) -> List<Place> {
  var area = List<Place>(), next = 0
  for start in starts { add_pair(edit area, start, pairs) }
  while next < area.size < size {
    near = @neighbors.get(area[next]) else panic("every position is in the atlas")
    for place in near {
      if area.size >= size { break }
      add_pair(edit area, place, pairs)
    }

    next += 1
  }

  area.filter(place => @in_doubt.has(place))
}

fn add_pair(edit area: List<Place>, place: Place, pairs: Pairing) {
  area.push_unique(place)
  match place {
    :current(id) => if pairs.forward[id] is some(other) { area.push_unique(:proposed(other)) }
    :proposed(id) => if pairs.backward[id] is some(one) { area.push_unique(:current(one)) }
  }
}

fn Atlas.search(self, edit tally: Tally, area: [Place], max_steps: Int) {
  var ones = List<Size>(), others = List<Size>()
  for place in area {
    match place {
      :current(id) => ones.push(id)
      :proposed(id) => others.push(id)
    }
  }

  search.improve(edit tally, ones.sorted_by(id => @ranks[id]), others, max_steps)
}

// Each current position is followed by its team. Teams that have changed come first, so that a
// search soon finds the moves that it can't avoid.
fn search_ranks(sides: Sides) -> List<Int> {
  (before, unchanged) = (sides.before, Set.of(sides.after.shapes))
  var ranks = List.filled(before.org.size(), 0), waiting: List<Size> = [top], rank = 0
  while waiting.pop() is some(id) {
    ranks[id] = rank
    rank += 1
    waiting.extend(
      before.reports[id].sorted_by(
        each => (not unchanged.has(before.shapes[each]), before.positions_below[each])
      )
    )
  }

  ranks
}
