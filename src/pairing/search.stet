// Tries every way to pair a few positions, while the rest keep their counterparts.
import ./side { Side }
import ./tally { Cost, Tally }

// Pairs `ones` with `others` in the best way that's found in `max_steps`, if that's better than
// how they're paired now. Each list has the other's counterparts, and `ones` is from the top down.
pub fn improve(edit tally: Tally, ones: [Size], others: [Size], max_steps: Int) {
  best = ones.map(one => tally.pairs.forward[one])
  best_cost = tally.cost()
  var spare = Map<Size, Int>()
  for one in ones {
    if tally.pairs.forward[one] is none { spare.increment(tally.sides.before.keys[one]) }
    tally.set(one, none)
  }

  slots = slots_of(tally, ones, others)
  var search = Search { slots, spare, best, best_cost, last_step: tally.steps + max_steps }

  // Few moves are quick to rule out, so those come first. One can be better than none.
  var max_moves = tally.moves - slots.sum(slot => slot.saving)
  while max_moves <= max(search.best_cost.moves, 1) and tally.steps < search.last_step {
    search.place(edit tally, 0, max_moves + slots.sum(slot => slot.saving))
    max_moves += 1
  }

  for index, one in ones { tally.set(one, search.best[index]) }
}

// A current position that's to be paired.
data Slot {
  one: Size,
  choices: List<Choice>,
  saving: Int,  // 1 if pairing it could undo a move by reports who are paired already.
  twin: Size?,  // An earlier position that could swap with it, and nothing would change.
}

data Choice { other: Size, twin: Size? }

fn slots_of(tally: Tally, ones: [Size], others: [Size]) -> List<Slot> {
  (before, after) = (tally.sides.before, tally.sides.after)
  (twins, other_twins) = (
    twins_of(before, ones),
    twins_of(after, others.filter(id => after.positions_below[id] == 0).sorted()),
  )
  ones.map(one => {
    alike = others.filter(other => after.keys[other] == before.keys[one])
    Slot {
      one,
      choices: alike
        .sorted_by(other => after.looks[other] != before.looks[one])
        .map(other => Choice { other, twin: other_twins.get(other) }),
      saving: if alike.any(other => tally.shares_reports(one, other)) { 1 } else { 0 },
      twin: twins.get(one),
    }
  })
}

// For each of `ids` that has one, the last before it with the same manager and the same team. Both
// teams have to be among `ids`, and have no dotted lines.
fn twins_of(chart: Side, ids: [Size]) -> Map<Size, Size> {
  var free = Set<Size>()
  for _, id in reverse ids {
    if chart.dotted[id].is_empty() and chart.reports[id].all(report => free.has(report)) {
      free.add(id)
    }
  }

  var twins = Map<Size, Size>(), last = Map<(Size?, Size), Size>()
  for id in ids.filter(each => free.has(each)) {
    kind = (chart.manager(id), chart.shapes[id])
    if last.get(kind) is some(twin) { twins[id] = twin }
    last[kind] = id
  }

  twins
}

data Search {
  slots: List<Slot>,
  spare: Map<Size, Int>,  // For each label, how many more positions are to be removed.
  best: List<Size?>,
  best_cost: Cost,
  last_step: Int,
}

// Pairs the slots from `index` on in every way. The tally may have `allowed` moves now, since some
// of those may yet be saved.
fn Search.place(edit self, edit tally: Tally, index: Size, allowed: Int) {
  if tally.moves > allowed or tally.steps >= @last_step { return }
  if index == @slots.size {
    if tally.cost() < @best_cost {
      @best_cost = tally.cost()
      @best = @slots.map(slot => tally.pairs.forward[slot.one])
    }

    return
  }

  (one, saving) = (@slots[index].one, @slots[index].saving)
  for other in @slots[index].open_choices(tally) {
    tally.set(one, other)
    @place(edit tally, index + 1, allowed - saving)
    tally.set(one, none)
  }

  key = tally.sides.before.keys[one]
  if @spare.get(key) is some(count) and count > 0 {
    @spare[key] = count - 1
    @place(edit tally, index + 1, allowed - saving)
    @spare[key] = count
  }
}

// The counterparts that are worth trying. Twins are only paired in the order that they come.
fn Slot.open_choices(self, tally: Tally) -> List<Size> {
  var first = 0
  if @twin is some(twin) { first = (tally.pairs.forward[twin] else return []) + 1 }
  @choices.filter_map(choice => {
    is_next = not (choice.twin is some(twin) and tally.pairs.backward[twin] is none)
    is_open = choice.other >= first and tally.pairs.backward[choice.other] is none and is_next
    if is_open { some(choice.other) } else { none }
  })
}
