import random
import ../changes { Changes }
import ../helpers/compare { compared, report_on }
import ../helpers/outline { from_outline }
import ../helpers/plan { Plan, plan_of, random_plan }
import ./pairing_model

// Each position's counterpart, counting the names of an outline from 0.
fn counterparts(current: Str, proposed: Str, lines: [(Size?, Size?)] = []) -> Text {
  var given = Known()
  for (one, other) in lines { given.add(one, other) }
  pairs = pair_up(from_outline(current), from_outline(proposed), given)
  pairs.forward.map(other => if other is some(id) { "{id}" } else { "-" }).join(" ")
}

test "a label that's in each chart once is paired wherever it is" {
  expect counterparts("A(B(C) D)", "c(E(B) A)") == "3 2 0 -"
}

test "positions that share a label stay with their managers" {
  expect counterparts("A(B(E E) C(E))", "A(C(E) B(E))") == "0 3 4 - 1 2"
}

test "managers who share a label are known by their teams" {
  expect counterparts("A(L(X Y) L(Z W))", "A(L(Z))") == "0 - - - 1 2 -"
  expect counterparts("A(B(L(E) L(E E)) C)", "A(B(L(E)) C(L(E E)))") == "0 1 2 3 5 6 7 4"
}

test "two teams of lookalikes that move are kept apart" {
  expect counterparts("A(B(E E E) C(E E))", "A(X(E E) Y(E E E))") == "0 - 5 6 7 - 2 3"
}

test "a team that moves doesn't lose a member to a lookalike" {
  expect counterparts("A(E B(L(E F)) C(L(G)) D)", "A(B C(L(G)) D(L(E)))") == "0 - 1 6 7 - 2 3 4 5"
}

test "what's given comes before equal labels" {
  expect counterparts("A(B C)", "A(B C)", [(1, 2)]) == "0 2 -"
  expect counterparts("A(B C)", "A(B C)", [(1, none), (none, 2)]) == "0 - -"
}

test "lookalikes stay with managers who are given new labels" {
  expect counterparts("A(B(E) C(E))", "A(X(E) Y(E))", [(1, 3), (3, 1)]) == "0 3 4 1 2"
}

test "lookalikes in another order have no changes, even with dotted lines" (seed: u32) {
  var rng = random.new(seed), plan = random_plan(edit rng, rng.between(2, 120))
  plan.add_dotted(edit rng, rng.below(12))
  expect compared(plan.build(0), plan.build(1)).is_empty()
}

// `pair_up` would mend such a slip in silence, at the price of a worse pairing.
test "the search itself pairs only the same labels, and as many as can be" (seed: u32) {
  var rng = random.new(seed), plan = random_plan(edit rng, rng.between(2, 14))
  var other = random_plan(edit rng, rng.between(2, 14))
  plan.add_dotted(edit rng, rng.below(4))
  other.add_dotted(edit rng, rng.below(4))
  (current, proposed) = (plan.build(0), other.build(1))
  sides = Sides(current, proposed)
  found = best_found(sides)
  expect pairing.by_keys(sides.before.keys, sides.after.keys, found).forward == found.forward
}

// A company of identical departments.
fn franchise(seed: u32) -> Plan {
  var rng = random.new(seed), plan = plan_of([])
  department = random_plan(edit rng, rng.between(1, 6))
  (size, copies) = (department.names.size, rng.between(2, 12))
  for index in 0..copies {
    plan.names.extend(department.names)
    plan.assistants.extend(department.assistants)
    for boss in department.bosses {
      plan.bosses.push(boss.map(id => 1 + index * size + id) else 0)
    }
  }

  // Each has the same dotted lines, to itself or to another department.
  var targets = List.filled_by(copies, index => index)
  for _ in 0..rng.between(1, 4) {
    (from, to) = (rng.below(size), rng.below(size))
    for index, target in targets {
      (report, boss) = (1 + index * size + from, 1 + target * size + to)
      if report != boss { plan.dotted.push((report, boss)) }
    }

    rng.shuffle(edit targets)
  }

  plan
}

test "identical departments in another order have no changes" (seed: u32) {
  plan = franchise(seed)
  expect compared(plan.build(0), plan.build(1)).is_empty()
}

test "departments that differ only in which others they have lines to are told apart" {
  plan = franchise(481_476_545)
  expect compared(plan.build(0), plan.build(u8(each(1..20)))).is_empty()
}

test "a line to one's own manager is told from a line to a lookalike" {
  // Twelve Ls each have two Es, with a line to that L and to one further along.
  var plan = plan_of([])
  for index in 0..12 {
    boss = 1 + 3 * index
    plan.names.extend(["L", "E", "E"])
    plan.bosses.extend([0, boss, boss])
    plan.assistants.extend([false; 3])
    plan.dotted.extend([(boss + 1, boss), (boss + 2, 1 + 3 * ((index + 4) % 12))])
  }

  expect compared(plan.build(0), plan.build(u8(each(1..20)))).is_empty()
}

test "one move is reported as one, whatever the labels" (seed: u32, is_group: Bool) {
  var rng = random.new(seed), plan = random_plan(edit rng, rng.between(2, 120)), moved = copy plan
  moved.move_team(edit rng, is_group)
  (current, proposed) = (plan.build(0), moved.build(1))
  pairs = pair_up(current, proposed)
  found = changes.find(current, proposed, pairs)
  expect found.moves.size == if plan.canonical() == moved.canonical() { 0 } else { 1 }
  expect Changes { ..found, moves: Map() }.is_empty()

  // One team's move is told as a group's only if that keeps more distinctive teams whole.
  expect is_group
    or found.moves.all((_, ids) => ids.size == 1)
    or pairing_model.outcome(current, proposed, pairs.forward).broken.size
      < pairing_model.outcome(current, proposed, plan.counterparts(moved)).broken.size
}

test "of two lookalikes, the one that moves is known by its dotted line" {
  // In each chart, the first E has the line.
  found = compared(from_outline("A(X L(E E) L(E)) E>X"), from_outline("A(X L(E) L(E E)) E>X"))
  expect found.moves.values() == [[4]] and Changes { ..found, moves: Map() }.is_empty()
}

// Many of these lookalikes differ only in the direction of a dotted line to the top.
fn plan_with_directions(edit rng: random.Rng) -> Plan {
  var plan = random_plan(edit rng, rng.between(2, 120))
  for id in 1..plan.names.size {
    match rng.below(4) {
      0 => plan.dotted.push((id, 0))
      1 => plan.dotted.push((0, id))
      2 => plan.peers.push((id, 0))
      else => {}
    }
  }

  plan
}

test "lookalikes are told apart by the directions of their dotted lines" (seed: u32) {
  var rng = random.new(seed), plan = plan_with_directions(edit rng), moved = copy plan
  expect compared(plan.build(0), plan.build(1)).is_empty()

  moved.move_team(edit rng)
  found = compared(plan.build(0), moved.build(1))
  expect found.moves.size <= 1 and Changes { ..found, moves: Map() }.is_empty()
}

test "among lookalikes, a line that loses its direction is the only change" (seed: u32) {
  var rng = random.new(seed), plan = plan_with_directions(edit rng), leveled = copy plan
  leveled.peers.push(leveled.dotted.pop() else return)
  found = compared(plan.build(0), leveled.build(1))
  expect found.dotted_removed.map(line => line.is_between_peers) == [false]
  expect found.dotted_added.map(line => line.is_between_peers) == [true]
  expect Changes { ..found, dotted_added: [], dotted_removed: [] }.is_empty()
}

test "of two ways to make one move, the one that keeps a distinctive team whole is taken" {
  // The lone L could go below L(L), but it's L(L) that goes below the lone one.
  expect counterparts("A(L(L) L B(L))", "A(L(L(L)) B(L))") == "0 2 3 1 4 5"
}

test "one move comes before no moves and two changes of role" {
  found = compared(from_outline("A(L(*E E) L(E))"), from_outline("A(L(*E) L(E E))"))
  expect found.moves.size == 1 and found.recast.is_empty()
}

// Two small charts, with a few moves between them and perhaps a new title or role.
fn small_reorganization(edit rng: random.Rng) -> (Org, Org) {
  plan = random_plan(edit rng, rng.between(4, 7))
  var moved = copy plan
  for _ in 0..rng.between(2, 5) { moved.move_team(edit rng, rng.chance(0.3)) }
  if rng.chance(0.3) { moved.names[rng.below(plan.names.size)] = "T{rng.below(4)}" }
  if rng.chance(0.2) { moved.assistants[rng.between(1, plan.names.size - 1)] = true }
  (plan.build(0), moved.build(1))
}

test "a distinctive team is broken up only to save a move" (seed: u32) {
  var rng = random.new(seed)
  for _ in 0..10 {
    (current, proposed) = small_reorganization(edit rng)
    chosen = pairing_model.outcome(current, proposed, pair_up(current, proposed).forward)
    if chosen.broken.is_empty() { continue }
    for rival in pairing_model.rivals(current, proposed) {
      keeps_more = rival.broken.size < chosen.broken.size and chosen.broken.has_all(rival.broken)
      if keeps_more { expect rival.moves > chosen.moves }
    }
  }
}

test "a small chart gets the fewest moves that it could" (seed: u32) {
  var rng = random.new(seed)
  (current, proposed) = small_reorganization(edit rng)
  chosen = pairing_model.outcome(current, proposed, pair_up(current, proposed).forward)
  expect chosen.moves == pairing_model.rivals(current, proposed).map(rival => rival.moves).min()
}

// A large chart, with `count` copies of some departments. Each copy has its number in place of #.
fn company(departments: Str, count: Int) -> Org {
  copies = List.filled_by(count, index => departments.replace("#", "{index}"))
  from_outline("Top({copies.join(" ")})")
}

// The labels of those who move, without their numbers, and how many there are of each.
fn movers(current: Org, proposed: Org) -> List<(Text, Int)> {
  var counts = Map<Text, Int>()
  for _, ids in compared(current, proposed).moves {
    for id in ids {
      counts.increment(current.positions[id].label.text().trim_chars(digits))
    }
  }

  counts.map((name, count) => (name, count)).sorted()
}

const digits = ascii_set("0123456789")

test "in a large chart, each team that moves between lookalikes is one move" {
  current = company("VP#(M(S(A#)) M(S(C#) S(C# A#)))", 40)
  proposed = company("VP#(M(S(A#) S(C# A#)) M(S(C#)))", 40)
  expect movers(current, proposed) == [("S", 40)]
}

test "in a large chart, some teams are broken up to save moves while others stay whole" {
  current = company("A#(S(C# C#)) B#(S(C#)) D#(V(W# X#)) E#(V(Y# Z#))", 40)
  proposed = company("A#(S(C#)) B#(S(C# C#)) D#(V(Y# Z#)) E#(V(W# X#))", 40)
  expect movers(current, proposed) == [("C", 40), ("V", 80)]
}

test "the same goes for teams too large to search, even if three of them trade places" {
  (few, some_more, many) = ("C# ".repeat(70), "C# ".repeat(71), "C# ".repeat(72))
  current =
    company("A#(S({many})) B#(S({some_more})) D#(S({few})) E#(V(X#)) F#(V(Y#)) G#(V(Z#))", 3)
  proposed =
    company("A#(S({few})) B#(S({many})) D#(S({some_more})) E#(V(Y#)) F#(V(Z#)) G#(V(X#))", 3)
  expect movers(current, proposed) == [("C", 6), ("V", 9)]
}

test "among many managers with one title, each is known by the teams that it keeps" {
  current = company("M(S(A#) S(B#) S(C#)) M(S(D#) S(E#))", 60)
  proposed = company("M(S(D#) S(E#) S(C#)) M(S(A#) S(B#))", 60)
  expect movers(current, proposed) == [("S", 60)]
}

test "two supervisors' teams that move are two moves" {
  current = """
                        President
                            |
           +----------------+----------------+
           |                |                |
     Sales Manager    Plant Manager   Finance Manager
           |                |                |
      Supervisor         Planner        Supervisor
           |                                 |
       +---+----+                         Cashier
       |        |
    Analyst   Clerk
    """
  proposed = """
                            President
                                |
          +-------------------+-+----------------------+
          |                   |                        |
    Sales Manager       Plant Manager           Finance Manager
          |                   |
     Supervisor        +------+------+
          |            |             |
       Cashier      Planner     Supervisor
                                     |
                                 +---+----+
                                 |        |
                              Analyst   Clerk
    """
  expect report_on(current, proposed) == """
    2 moves, 0 positions added, 0 removed
    Head count stays 10, management depth stays 3

    Moved
      Supervisor, with a team of 2 intact
        from Sales Manager
        to   Plant Manager
      Supervisor, with a team of 1 intact
        from Finance Manager
        to   Sales Manager

    """
}

test "one supervisor's team moves between managers who share a title" {
  current = """
               VP Plant
                   |
         +---------+---------+
         |                   |
      Manager             Manager
         |                   |
    Supervisor        +------+------+
         |            |             |
      Analyst    Supervisor    Supervisor
                      |             |
                    Clerk       +---+----+
                                |        |
                              Clerk   Analyst
    """
  proposed = """
                        VP Plant
                            |
                +-----------+-----------+
                |                       |
             Manager                 Manager
                |                       |
         +------+------+           Supervisor
         |             |                |
    Supervisor    Supervisor          Clerk
         |             |
      Analyst      +---+----+
                   |        |
                 Clerk   Analyst
    """
  expect report_on(current, proposed) == """
    1 move, 0 positions added, 0 removed
    Head count stays 10, management depth stays 3

    Moved
      Supervisor (at 9:28 in the current chart), with a team of 2 intact
        from Manager (at 5:23 in the current chart)
        to   Manager (at 5:10 in the proposed chart)

    """
}

test "a clerk changes supervisors, though that breaks up two distinctive teams" {
  current = """
              President
                  |
          +-------+-------+
          |               |
    Sales Manager   Plant Manager
          |               |
     Supervisor      Supervisor
          |               |
      +---+---+         Clerk
      |       |
    Clerk   Clerk
    """
  proposed = """
              President
                  |
          +-------+-------+
          |               |
    Sales Manager   Plant Manager
          |               |
     Supervisor      Supervisor
          |               |
        Clerk         +---+---+
                      |       |
                    Clerk   Clerk
    """
  expect report_on(current, proposed) == """
    1 move, 0 positions added, 0 removed
    Head count stays 8, management depth stays 3

    Moved
      Clerk
        from Supervisor (at 7:2 in the current chart)
        to   Supervisor (at 7:18 in the proposed chart)

    """
}

test "distinctive teams stay whole on a tie" {
  current = """
                    President
                        |
            +-----------+------------+
            |                        |
      Sales Manager            Plant Manager
            |                        |
         Vacant                   Vacant
            |                        |
       +----+----+          +--------++-------+
       |         |          |         |       |
    Ann Fox   Bob Day   Raj Nair   Jo Tan   Al Ng
    """
  proposed = """
                        President
                            |
                 +----------+-----------+
                 |                      |
           Sales Manager          Plant Manager
                 |                      |
              Vacant                 Vacant
                 |                      |
        +--------++-------+        +----+----+
        |         |       |        |         |
    Raj Nair   Jo Tan   Al Ng   Ann Fox   Bob Day
    """
  expect report_on(current, proposed) == """
    2 moves, 0 positions added, 0 removed
    Head count stays 10, management depth stays 3

    Moved
      Vacant, with a team of 2 intact
        from Sales Manager
        to   Plant Manager
      Vacant, with a team of 3 intact
        from Plant Manager
        to   Sales Manager

    """
}

test "distinctive teams stay whole while others are added and removed" {
  current = """
                             President
                                 |
              +------------------+--+----------------+
              |                     |                |
        Sales Manager         Plant Manager   Finance Manager
              |                     |                |
         Supervisor              Planner        Supervisor
              |                                      |
      +-------+--------+                        +----+----+
      |       |        |                        |         |
    Clerk   Clerk   Analyst                   Clerk   Operator
    """
  proposed = """
                              President
                                  |
            +---------------------+---------------------+
            |                     |                     |
      Sales Manager         Plant Manager        Finance Manager
            |                     |                     |
       Supervisor            Supervisor              Auditor
            |                     |
        +---+----+        +-------++-------+
        |        |        |        |       |
    Operator   Clerk   Analyst   Clerk   Clerk
    """
  expect report_on(current, proposed) == """
    2 moves, 1 position added, 1 removed
    Head count stays 12, management depth stays 3

    Moved
      Supervisor, with a team of 3 intact
        from Sales Manager
        to   Plant Manager
      Supervisor, with a team of 2 intact
        from Finance Manager
        to   Sales Manager

    Added
      Auditor, under Finance Manager

    Removed
      Planner, under Plant Manager

    """
}

test "managers who share a title are only drawn in another order" {
  current = """
               VP Plant
                   |
         +---------+---------+
         |                   |
      Manager             Manager
         |                   |
    Supervisor        +------+------+
         |            |             |
      Analyst    Supervisor    Supervisor
                      |             |
                    Clerk       +---+----+
                                |        |
                              Clerk   Analyst
    """
  proposed = """
                         VP Plant
                             |
                   +---------+----------+
                   |                    |
                Manager              Manager
                   |                    |
           +-------+-------+       Supervisor
           |               |            |
      Supervisor      Supervisor     Analyst
           |               |
       +---+----+        Clerk
       |        |
    Analyst   Clerk
    """
  expect report_on(current, proposed) == "No changes.\n"
}
