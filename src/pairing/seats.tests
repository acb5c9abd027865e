import server/scenarios { CommandResult }
import ../helpers/command { changes_only, without_notes }
import ../helpers/outline { from_outline }
import ../helpers/plan { Steps, random_known, staffed_reorganization }
import ./matching
import ./seats_model

// The pairs whose labels differ, as "OLD=NEW".
fn followed(before: Str, after: Str, removed: Size? = none) -> Text {
  (current, proposed) = (from_outline(before), from_outline(after))
  var given = Known(), found = List<Text>()
  given.add(removed, none)
  for one, other in matching.pair_up(current, proposed, given, :first).forward {
    (was, now) = (current.positions[one].label, proposed.positions[other else continue].label)
    if was != now { found.push("{was.lines.join("/")}={now.lines.join("/")}") }
  }

  found.join(" ")
}

test "a title comes before a name, and a seat before anywhere else" {
  expect followed("T(A/x B/y)", "T(A/y B/x)") == "A/x=B/x B/y=A/y"
  expect followed("T(L(A/x) M)", "T(L M(A/y B/x))") == "A/x=B/x"
  expect followed("T(L(A/x) M)", "T(L(A/y) M(B/x))") == "A/x=A/y"
}

test "each pair may leave just one more on each side" {
  expect followed("T(A/x B/x)", "T(A/y C/x)") == "A/x=A/y B/x=C/x"
  expect followed("T(A/x B/x M)", "T(C/x M(A/y))") == "A/x=A/y B/x=C/x"
}

test "away from its seat, a title has to be the only one in the whole chart" {
  expect followed("T(L(A/x) M C/x)", "T(L M(B/x) C/x)") == ""
}

test "one who is removed competes for no seat, but counts in the whole chart" {
  expect followed("T(A/x B/x)", "T(C/x)", removed: 1) == "B/x=C/x"
  expect followed("T(A/x B/x M)", "T(M(C/x))", removed: 1) == ""
}

test "the tops are a seat, and their reports share seats only if they're paired" {
  expect followed("A/x(B/x C/y)", "D/x(E/x C/y)") == "A/x=D/x B/x=E/x"
  expect followed("A/y(B/x M(C/x))", "D/z(E/x M(C/x))") == ""
}

test "a seat is followed below a lookalike whose manager is relabeled" {
  expect followed("T(A/x(L(B/z)) C/y(L(D/z)))", "T(G/y(L(H/z)) E/x(L(F/z)))")
    == "A/x=E/x B/z=F/z C/y=G/y D/z=H/z"
}

test "after the given pairs and equal labels, the pairs are just the model's" (
  seed: u32,
  steps: Steps,
) {
  (before, after) = staffed_reorganization(seed, steps)
  (current, proposed) = (before.build(0), after.build(1))
  given = if each(false, true) { random_known(seed, before, after) } else { Known() }
  forward = matching.pair_up(current, proposed, given, :first).forward
  var start = copy forward
  for one, was in current.positions {
    now = proposed.positions[forward[one] else continue]
    if was.label != now.label and not given.forward.has(one) { start[one] = none }
  }

  expect forward == seats_model.completed(current, proposed, given, start)
}

test "new holders and a new title change no reporting line" with scenarios {
  current = """
                                  Maria Gomez
                                   President
                                       |
              +------------------------+------------------------+
              |                        |                        |
          Tom Baker                 Li Wei                 Omar Haddad
          VP Sales              VP Engineering                 CFO
              |                        |                        |
        +-----+-----+           +------+------+              Sue Kim
        |           |           |             |             Accountant
     Ann Fox     Bob Day     Raj Nair      Eli Ross
       Rep         Rep       Engineer      QA Lead
                                              |
                                         +----+----+
                                         |         |
                                      Jo Tan    Al Ng
                                      Tester    Tester
    """
  proposed = """
                                  Nora Bright
                                   President
                                       |
              +------------------------+------------------------+
              |                        |                        |
          Tom Baker                 Li Wei                   Vacant
          SVP Sales             VP Engineering                 CFO
              |                        |                        |
        +-----+-----+           +------+------+              Sue Kim
        |           |           |             |             Accountant
     Ann Fox     Bob Day     Raj Nair      Eli Ross
       Rep         Rep       Engineer      QA Lead
                                              |
                                         +----+----+
                                         |         |
                                      Jo Tan    Al Ng
                                      Tester    Tester
    """
  stdout = """
    0 moves, 0 positions added, 0 removed, 3 relabeled
    Head count stays 11, management depth stays 3

    New holder
      Maria Gomez / President becomes Nora Bright / President
      Omar Haddad / CFO becomes Vacant / CFO

    New title
      Tom Baker / VP Sales becomes Tom Baker / SVP Sales

    """
  found = changes_only(current, proposed, "--names first")
  expect without_notes(found) == CommandResult { stdout }
}

test "a chain of promotions is a new holder for each seat" with scenarios {
  current = """
                 President
                Maria Gomez
                     |
            +--------+--------+
            |                 |
         VP Sales         VP Export
        Tom Baker           Li Wei
            |                 |
       +----+-----+         Rep
       |          |        Vacant
      Rep        Rep
    Ann Fox    Bob Day
    """
  proposed = """
                President
                Tom Baker
                    |
            +-------+--------+
            |                |
        VP Sales         VP Export
        Ann Fox            Li Wei
            |                |
       +----+----+         Rep
       |         |        Vacant
     Rep        Rep
    Vacant    Bob Day
    """
  stdout = """
    0 moves, 0 positions added, 0 removed, 3 relabeled
    Head count stays 6, management depth stays 2

    New holder
      President / Maria Gomez becomes President / Tom Baker
      VP Sales / Tom Baker becomes VP Sales / Ann Fox
      Rep / Ann Fox becomes Rep / Vacant (at 11:2 in the proposed chart)

    """
  found = changes_only(current, proposed, "--names last")
  expect without_notes(found) == CommandResult { stdout }
}

test "a team moves intact, though its head and a member are relabeled" with scenarios {
  current = """
                                  Maria Gomez
                                   President
                                       |
              +------------------------+------------------------+
              |                        |                        |
          Tom Baker                 Li Wei                 Omar Haddad
          VP Sales              VP Engineering                 CFO
              |                        |                        |
        +-----+-----+           +------+------+              Sue Kim
        |           |           |             |             Accountant
     Ann Fox     Bob Day     Raj Nair      Eli Ross
       Rep         Rep       Engineer      QA Lead
                                              |
                                         +----+----+
                                         |         |
                                      Jo Tan    Al Ng
                                      Tester    Tester
    """
  proposed = """
                                       Maria Gomez
                                        President
                                            |
               +--------------------+-------+----------+-----------------+
               |                    |                  |                 |
           Tom Baker             Li Wei            Eli Ross         Omar Haddad
            VP Sales         VP Engineering       VP Quality            CFO
               |                    |                  |
         +-----+-----+          Raj Nair          +----+----+
         |           |          Engineer          |         |
     Ann Fox      Cy Dunn                      Jo Tan    Bea Orr
    Senior Rep      Rep                        Tester     Tester
    """
  stdout = """
    1 move, 0 positions added, 1 removed, 4 relabeled
    Head count goes from 11 to 10, management depth goes from 3 to 2

    Moved
      Eli Ross / QA Lead, with a team of 2 intact
        from Li Wei / VP Engineering
        to   Maria Gomez / President

    Removed
      Sue Kim / Accountant, under Omar Haddad / CFO

    New holder
      Bob Day / Rep becomes Cy Dunn / Rep
      Al Ng / Tester becomes Bea Orr / Tester

    New title
      Ann Fox / Rep becomes Ann Fox / Senior Rep
      Eli Ross / QA Lead becomes Eli Ross / VP Quality

    """
  found = changes_only(current, proposed, "--names first")
  expect without_notes(found) == CommandResult { stdout }
}

test "neither one of two Clerks nor a vacancy is guessed" with scenarios {
  current = """
                       Ada
                       CEO
                        |
               +--------+--------+
               |                 |
              Ben               Eve
              CFO               COO
               |
      +--------+---------+
      |        |         |
      Cy       Di     Vacant
    Clerk    Clerk    Buyer
    """
  proposed = """
                 Ada
                 CEO
                  |
           +------+-------+
           |              |
          Ben            Eve
          CFO            COO
           |              |
      +----+----+        Gus
      |         |       Clerk
     Fay      Vacant
    Clerk    Analyst
    """
  stdout = """
    0 moves, 3 positions added, 3 removed
    Head count stays 6, management depth stays 2

    Added
      Fay / Clerk, under Ben / CFO
      Vacant / Analyst, under Ben / CFO
      Gus / Clerk, under Eve / COO

    Removed
      Cy / Clerk, under Ben / CFO
      Di / Clerk, under Ben / CFO
      Vacant / Buyer, under Ben / CFO

    """
  found = changes_only(current, proposed, "--names first")
  expect without_notes(found) == CommandResult { stdout }
}

test "lookalikes and dotted lines stay with seats that get new holders" with scenarios {
  current = """
                       Ada, CEO
                           |
             +-------------+-------------+
             |                           |
         Ben, CFO ................... Cy, COO
             |                           |
        +----+----+                 +----+----+
        |         |                 |         |
      Clerk     Clerk             Clerk     Clerk
    """
  proposed = """
                       Ada, CEO
                           |
             +-------------+-------------+
             |                           |
         Eve, COO ................... Di, CFO
             |                           |
        +----+----+                 +----+----+
        |         |                 |         |
      Clerk     Clerk             Clerk     Clerk
    """
  stdout = """
    0 moves, 0 positions added, 0 removed, 2 relabeled
    Head count stays 7, management depth stays 2

    New holder
      Ben, CFO becomes Di, CFO
      Cy, COO becomes Eve, COO

    """
  found = changes_only(current, proposed, "--names first")
  expect without_notes(found) == CommandResult { stdout }
}
