// Chooses among lookalikes with --names. Who shares a seat depends on how the lookalikes above are
// paired, and that in turn depends on the seats above them. So a walk down both charts settles the
// two together. Only its pairs of equal labels are kept, and `seats.follow` adds the rest.
import ../changes
import ../org { top }
import ./descent { Descent }
import ./guess
import ./pairing { Pairing }
import ./seats { Clues }
import ./side { Feature, Side, Sides }
import ./single_move
import ./tally { Cost, Tally }

// How many positions may be walked, in each round of trying single pairs.
const max_steps = 200_000
const max_rounds = 3

// Adds the pairs whose labels differ to `equal`, or to a better pairing of the equal labels.
pub fn best(sides: Sides, clues: Clues, equal: Pairing) -> Pairing {
  pairs = seats.follow(sides, clues, equal)
  var choice = Choice { score: score(sides, pairs), pairs }
  if choice.score.is_perfect() { return choice.pairs }

  hints = Hints(sides, clues)
  choice.improve(hints, hints.starts())

  // A pair may only help once another has been mended.
  for _ in 0..max_rounds {
    last_score = choice.score
    choice.improve(hints, single_pairs(sides, choice.pairs))
    if choice.score == last_score { break }
  }

  choice.pairs
}

// The best pairing so far, and the pairs that its walk started from.
data Choice { pairs: Pairing, score: Score, start: List<(Size, Size)> = [] }

fn Choice.improve(edit self, hints: Hints, ideas: [List<(Size, Size)>]) {
  for idea in ideas {
    if @score.is_perfect() { return }
    start = idea + copy @start
    pairs = hints.walk(start)
    rival = Choice { score: score(hints.sides, pairs), pairs, start }
    if rival.score < @score { self = rival }
  }
}

// The usual cost chooses among lookalikes, but the number left unpaired only breaks a tie. So no
// move is made up just to free a seat. The lower score is the better.
pub data Score { cost: Cost, unpaired: Int }

Score is Ordered

fn Score.is_perfect(self) -> Bool { @cost.moves + @cost.other_changes + @unpaired == 0 }

pub fn score(sides: Sides, pairs: Pairing) -> Score {
  var cost = Tally(sides, pairs).cost()
  unpaired = (pairs.forward + pairs.backward).count(counterpart => counterpart is none)
  cost.other_changes -= unpaired
  if cost.moves + cost.other_changes == 0 { cost.is_complex = false }
  Score { cost, unpaired }
}

// Other counterparts for the lookalikes at or above a change, as many as there's time to try.
fn single_pairs(sides: Sides, pairs: Pairing) -> List<List<(Size, Size)>> {
  found = changes.find(sides.before.org, sides.after.org, pairs)
  var suspects = Set.of(found.moves.values().join([]) + found.removed + found.recast)
  for line in found.dotted_removed { suspects.extend([line.manager, line.report]) }
  for id in reverse 0..pairs.forward.size {
    if suspects.has(id) and sides.before.manager(id) is some(boss) { suspects.add(boss) }
  }

  limit = max_steps / (pairs.forward.size + pairs.backward.size)
  var starts = List<List<(Size, Size)>>()
  for one, key in sides.before.keys {
    if not (suspects.has(one) and sides.is_in_doubt(key)) { continue }
    others = sides.after.by_key.get(key) else panic("a label in doubt is in both charts")
    for other in others {
      if starts.size == limit { return starts }
      starts.push([(one, other)])
    }
  }

  starts
}

data Hints {
  sides: read Sides,
  clues: read Clues,
  // Two views in which a team looks the same after its labels change. In the first, each label that
  // may change is just its title, and in the second they're all alike.
  blurred: List<Sides>,
  leads: Pairing,  // Who is who, going by those below them.
}

fn Hints.new(sides: Sides, clues: Clues) -> Hints {
  from sides, clues

  (keys, titles) = (sides.before.keys + sides.after.keys, clues.titles())
  blurred = [true, false].map(has_titles => {
    blurred_keys = List<Size>.filled_by(keys.size, id => match titles[id] {
      some(title) if sides.surplus(keys[id]) != 0 => keys.size + if has_titles { title } else { 0 }
      else => keys[id]
    })

    Sides.with_keys(sides.before.org, sides.after.org, blurred_keys)
  })

  Hints { sides, clues, blurred, leads: leads(sides, clues) }
}

// Starts from the labels, titles and names that are unique, and pairs each manager with the one who
// has most of the same reports.
fn leads(sides: Sides, clues: Clues) -> Pairing {
  (before, after) = (sides.before, sides.after)
  var pairs = Pairing(before.keys.size, after.keys.size)
  for (one, other) in side.once_in_each(before.keys, after.keys) + clues.unique {
    _ = pairs.add(one, other)
  }

  for one, reports in reverse before.reports {
    var votes = Map<Size, Int>()
    for report in reports {
      if after.manager(pairs.forward[report] else continue) is some(boss) { votes.increment(boss) }
    }

    if votes.entry_list().max_by(entry => entry.value) is some(most) {
      _ = pairs.add(one, most.key)
    }
  }

  pairs
}

// A walk trusts where people sit, unless it starts from pairs that say who has moved.
fn Hints.starts(self) -> List<List<(Size, Size)>> {
  var starts: List<List<(Size, Size)>> = [[], @leads.list()]
  for view in @blurred {
    for feature in [Feature.bearing, :shape] { starts.extend(single_move.find(view, feature)) }
  }

  Set.of(starts).keys()
}

fn Hints.walk(self, start: [(Size, Size)]) -> Pairing {
  (before, after) = (@sides.before, @sides.after)
  var descent = Descent(@sides)
  for (one, other) in start {
    if before.keys[one] == after.keys[other] { descent.pair(one, other) }
  }

  @pair_among(edit descent, [top], [top])
  @pair_below(edit descent)
  for (one, other) in @clues.unique { descent.pair(one, other) }
  @pair_below(edit descent)

  // What's left has moved.
  (ones, others) =
    (heads(before, descent.pairs.forward, after), heads(after, descent.pairs.backward, before))
  @pair_among(edit descent, ones, others)
  @pair_below(edit descent)

  equal = descent.pairs.list().filter(((one, other)) => before.keys[one] == after.keys[other])
  seats.follow(@sides, @clues, guess.complete(@sides, equal))
}

fn Hints.pair_below(self, edit descent: Descent) {
  descent.settle((edit so_far, ones, others) => @pair_among(edit so_far, ones, others))
}

// The managers who could yet be paired by their labels, but whose own managers couldn't.
fn heads(chart: Side, counterparts: [Size?], other: Side) -> List<Size> {
  var open = Set<Size>()
  for id, counterpart in counterparts {
    if counterpart is none and chart.positions_below[id] > 0 and other.by_key.has(chart.keys[id]) {
      open.add(id)
    }
  }

  open.keys().filter(id => not (chart.manager(id) is some(boss) and open.has(boss)))
}

fn Hints.pair_among(self, edit descent: Descent, ones: [Size], others: [Size]) {
  if ones.is_empty() or others.is_empty() { return }
  sides = @sides
  @pair_teams(edit descent, ones, others, sides)
  for view in @blurred { @pair_teams(edit descent, ones, others, view) }
  @pair_equal(edit descent, ones, others, sides, :key)

  // A label can only change if its chart has more of it than the other does.
  found = @clues.same_seats(
    ones.filter(
      id => descent.pairs.forward[id] is none and sides.surplus(sides.before.keys[id]) > 0
    ),
    others.filter(
      id => descent.pairs.backward[id] is none and sides.surplus(sides.after.keys[id]) < 0
    ),
  )
  for (one, other) in found { descent.pair(one, other) }
}

fn Hints.pair_teams(self, edit descent: Descent, ones: [Size], others: [Size], view: Sides) {
  for feature in [Feature.fingerprint, :bearing, :shape] {
    @pair_equal(edit descent, ones, others, view, feature)
  }
}

// Pairs those with the same label and the same feature, as the leads suggest if there's a choice.
fn Hints.pair_equal(
  self,
  edit descent: Descent,
  ones: [Size],
  others: [Size],
  view: Sides,
  feature: Feature,
) {
  (sides, led) = (@sides, @leads.forward)
  free = others
    .filter(
      id => descent.pairs.backward[id] is none and sides.before.by_key.has(sides.after.keys[id])
    )
    .group_by(id => (sides.after.keys[id], view.after.feature(id, feature)))
  if free.is_empty() { return }
  kinds = ones.group_by(id => (sides.before.keys[id], view.before.feature(id, feature)))
  for kind, alike in kinds {
    choices = Set.of(free.get(kind) else continue)
    for one in alike {
      if led[one] is some(other) and choices.has(other) { descent.pair(one, other) }
    }

    rest = choices.keys().filter(id => descent.pairs.backward[id] is none)
    for index, one in alike.filter(id => descent.pairs.forward[id] is none) {
      descent.pair(one, rest.get(index) else break)
    }
  }
}
