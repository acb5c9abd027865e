import random
import ../changes { Changes }
import ../helpers/compare { compared }
import ../helpers/outline { from_outline }
import ../helpers/plan { Plan, random_plan }
import ./matching
import ./pairing_model

// A plan that's full of lookalikes, and a copy with some moves, in which each seat that can be
// followed may get a new holder or a new title. Vacancies are filled or made, but not both.
fn succession(seed: u32, max_size: Int, moves: Int) -> (Plan, Plan) {
  var rng = random.new(seed)
  var plan = random_plan(edit rng, rng.between(2, max_size))
  var next = copy plan
  for _ in 0..moves { next.move_team(edit rng) }
  (titles, vacancies) = (copy plan.names, if rng.chance(0.5) { 0.6 } else { 0.95 })
  for id, title in titles {
    is_vacant = rng.chance(vacancies)
    plan.names[id] = if is_vacant { "Vacant / {title}" } else { "P{id} / {title}" }
    next.names[id] = plan.names[id]
    boss = plan.bosses[id]
    if next.bosses[id] != boss { continue }
    is_alone =
      (plan.under(boss) + next.under(boss)).all(peer => peer == id or titles[peer] != title)
    if is_alone and rng.chance(0.6) {
      next.names[id] = "Q{id} / {title}"
    } else if not is_vacant and rng.chance(0.3) {
      next.names[id] = "P{id} / Senior"
    }
  }

  if rng.chance(0.5) { (plan, next) } else { (next, plan) }
}

test "nobody moves just because their manager is relabeled" (seed: u32) {
  set_time_limit(120s)
  (before, after) = succession(seed, 120, moves: 0)
  expect Changes { ..compared(before.build(0), after.build(1), :first), relabeled: [] }.is_empty()
}

// It's no move if the charts could also show a lookalike removed, and a newcomer added elsewhere.
test "a team that moves intact is at most one move, whoever in it is relabeled" (seed: u32) {
  (before, after) = succession(seed, 30, moves: 1)
  found = compared(before.build(0), after.build(1), :first)
  expect found.moves.size <= 1
  if found.moves.size == 1 {
    expect Changes { ..found, moves: Map(), relabeled: [] }.is_empty()
  }
}

test "a vacancy that moves doesn't take the seat of a holder who leaves" {
  (before, after) = succession(5945, 25, moves: 1)
  var was = before, now = after, rng = random.new(5945)
  was.add_dotted(edit rng, rng.below(5))
  now.dotted = was.dotted
  found = compared(was.build(0), now.build(1), :first)
  expect found.moves.size == 1 and found.removed.is_empty()
}

test "a pair is one position for both rules on labels that repeat" (seed: u32) {
  (before, after) = succession(seed, 7, moves: 3)
  (current, proposed) = (before.build(0), after.build(1))
  forward = matching.pair_up(current, proposed, naming: :first).forward
  var was = copy before, now = copy after
  for one, other in forward {
    (from, to) = (current.positions[one].spot.row, proposed.positions[other else continue].spot.row)
    if was.names[from] == now.names[to] { continue }
    was.names[from] = "Pair {one}"
    now.names[to] = "Pair {one}"
  }

  chosen = pairing_model.outcome(was.build(0), now.build(1), forward)
  for rival in pairing_model.rivals(was.build(0), now.build(1)) {
    expect (chosen.moves, chosen.broken.size) <= (rival.moves, rival.broken.size)
  }
}

// How many moves there are, and how many positions are removed and relabeled.
fn totals(current: Str, proposed: Str) -> (Int, Int, Int) {
  found = compared(from_outline(current), from_outline(proposed), :first)
  (found.moves.size, found.removed.size, found.relabeled.size)
}

test "the vacancy that's filled is the one in that seat" {
  proposed = each("T(C/x(TBD/z) D/y(E/z))", "T(D/y(E/z) C/x(TBD/z))", "T(C/x(E/z) D/y(TBD/z))")
  expect totals("T(A/x(TBD/z) B/y(TBD/z))", proposed) == (0, 0, 3)
}

test "lookalike managers are known by the titles in their teams" {
  expect totals("T(L(A/x) L(B/y) C/x D/y)", "T(L(E/y) L(F/x) C/x D/y)") == (0, 0, 2)
}

test "no move is made up to free a seat" {
  expect totals("T(L(TBD/x A/x) M)", "T(L(TBD/x) M(TBD/x))") == (0, 1, 0)
}

test "in a large chart, lookalikes who trade places are known by their teams' names" {
  [current, proposed] = [
    "A#(L(P#/x Q#/z)) B#(L(R#/x S#/w))",
    "A#(L(R#/y U#/w)) B#(L(P#/y V#/z))",
  ].map(pair => List.filled_by(100, index => pair.replace("#", "{index}")).join(" "))
    else panic("there are two")
  expect totals("T({current})", "T({proposed})") == (200, 0, 400)
}
