import ./helpers/compare { compared }
import ./helpers/outline { from_outline }
import ./helpers/plan { Plan, Seats, Steps, plan_of, reorganization }
import ./pairing/matching

test "a chart that's only drawn in another order has no changes" (seats: Seats, seed: u8) {
  plan = plan_of(seats)
  expect compared(plan.build(0), plan.build(seed)).is_empty()
}

test "a team that moves intact is one move" (seats: Seats, head: u8, target: u8, seed: u8) {
  var plan = plan_of(seats)
  (mover, boss) = (Int(head) % plan.names.size, Int(target) % plan.names.size)
  if plan.is_within(boss, mover) or plan.bosses[mover] == boss { return }

  // The old and new managers and those above them have names, or no one answer would be right.
  old_boss = plan.bosses[mover] else panic("the top has everyone within its team")
  for id in 0..plan.names.size {
    if plan.is_within(boss, id) or plan.is_within(old_boss, id) { plan.names[id] = "M{id}" }
  }

  var moved = copy plan
  moved.bosses[mover] = boss
  (current, proposed) = (plan.build(0), moved.build(seed))
  found = compared(current, proposed)
  [(route, ids)] =
    found.moves.map((key, value) => (key, value)) else panic("{found.moves.size} moves")
  expect ids.map(id => current.positions[id].label.text()) == [plan.names[mover]]
  expect route.from.map(id => current.positions[id].label.text()) == "M{old_boss}"
  expect route.to.map(id => proposed.positions[id].label.text()) == "M{boss}"
  expect Changes { ..found, moves: Map() }.is_empty()
}

test "making the changes to the current chart gives the proposed one" (
  before: Seats,
  after: Seats,
) {
  check_changes(plan_of(before), plan_of(after))
}

test "so does making those of a reorganization, with its dotted lines" (
  seed: u32,
  steps: Steps,
  has_lookalikes: Bool,
) {
  (before, after) = reorganization(seed, steps, has_lookalikes)
  check_changes(before, after)
}

fn check_changes(before: Plan, after: Plan) {
  (current, proposed) = (before.build(0), after.build(1))
  pairs = matching.pair_up(current, proposed)
  found = find(current, proposed, pairs)

  // The added positions go after the current ones.
  places = List.filled_by(
    proposed.size(),
    id => pairs.backward[id] else (current.size() + (found.added.find(id) else panic("not added"))),
  )
  all = current.positions + found.added.map(id => proposed.positions[id])
  var plan = Plan {
    names: all.map(position => position.label.text()),
    bosses: List<Int?>(),
    assistants: all.map(position => position.is_assistant),
  }

  for position in current.positions { plan.bosses.push(position.manager) }
  for id in found.added {
    plan.bosses.push(proposed.positions[id].manager.map(boss => places[boss]))
  }

  for route, ids in found.moves {
    for id in ids { plan.bosses[id] = route.to.map(boss => places[boss]) }
  }

  for id in found.recast { plan.assistants[id] = not plan.assistants[id] }
  for id in found.removed { plan.bosses[id] = -1 }
  expect plan.canonical() == after.canonical()
  expect current.size() + found.added.size - found.removed.size == proposed.size()

  // A position that's only somewhere else isn't called removed.
  expect not found.removed.any(
    id => found.added.any(other => proposed.positions[other].label == current.positions[id].label)
  )

  var lines = current.dotted.values()
  for line in found.dotted_removed { _ = lines.remove(lines.find(line) else panic("not a line")) }
  for line in found.dotted_added {
    lines.push(DottedLine { ..line, manager: places[line.manager], report: places[line.report] })
  }

  expect lines.size == proposed.dotted.size
  for _, wanted in proposed.dotted {
    (manager, report) = (places[wanted.manager], places[wanted.report])
    [line] = lines.filter(
      each => [each.manager, each.report].sorted() == [manager, report].sorted()
    ) else panic("there isn't just one line between {manager} and {report}")

    expect line.is_between_peers == wanted.is_between_peers
    expect line.manager == manager or line.is_between_peers
  }
}

test "dotted lines are compared by their ends" {
  found =
    compared(from_outline("A(B(D) C(E)) D>C E>B B~C"), from_outline("A(C(E) B(D)) C>D E>A B>C"))
  expect found.moves.is_empty()
  expect found.dotted_removed.map(line => (line.report, line.manager)) == [(2, 3), (4, 1), (3, 1)]
  expect found.dotted_added.map(line => (line.report, line.manager)) == [(1, 4), (2, 0), (3, 1)]
  expect compared(from_outline("A(B C) B~C"), from_outline("A(C B) C~B")).is_empty()
}
