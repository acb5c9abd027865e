// Looks for a better pairing than a guess, by searching among the positions whose labels repeat.
import ./org { top }
import ./search
import ./side { Side, Sides }
import ./tally { Tally }

const max_positions = 60  // A search of more would seldom get far.
const max_steps = 3_000_000

pub fn improve(edit tally: Tally) {
  sides = tally.sides
  ones = search_order(sides).filter(id => sides.is_in_doubt(sides.before.keys[id]))
  others = List<Size>
    .filled_by(sides.after.org.size(), id => id)
    .filter(id => sides.is_in_doubt(sides.after.keys[id]))
  if ones.size <= max_positions { search.improve(edit tally, ones, others, max_steps) }
}

// Each current position, followed by its team. Teams that have changed come first, so that a search
// soon finds the moves that it can't avoid.
fn search_order(sides: Sides) -> List<Size> {
  (before, unchanged) = (sides.before, Set.of(sides.after.shapes))
  var order = List<Size>(), waiting: List<Size> = [top]
  while waiting.pop() is some(id) {
    order.push(id)
    waiting.extend(
      before.reports[id].sorted_by(
        each => (not unchanged.has(before.shapes[each]), before.team_sizes[each])
      )
    )
  }

  order
}
