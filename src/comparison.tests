import server/scenarios { CommandResult }
import ./helpers/command { changes_only }
import ./helpers/compare { report_on }
import ./helpers/outline { from_outline }
import ./reading/chart

fn described(current: Str, proposed: Str) -> Text {
  text(from_outline(current), from_outline(proposed))
}

// The description after its two lines of totals.
fn details(current: Str, proposed: Str) -> List<Text> {
  described(current, proposed).lines()[3..].map(line => "{line}")
}

test "the same chart has no changes" { expect described("A(B C)", "A(c b)") == "No changes.\n" }

test "a team that moves intact is one move, and its members aren't named" {
  expect described("A(B(C(D E(F))) G(H))", "A(B G(H(C(D E(F)))))") == """
    1 move, 0 positions added, 0 removed
    Head count stays 8, management depth goes from 4 to 5

    Moved
      C, with a team of 3 intact
        from B
        to   H

    """
}

test "a team that gets a new manager is one move" {
  expect details("A(B(C(D) E))", "A(X(C(D) E))") == [
    "Moved",
    "  A whole team of 3, intact",
    "    from B",
    "    to   X",
    "    - C, with a team of 1 intact",
    "    - E",
    "",
    "Added",
    "  X, under A",
    "",
    "Removed",
    "  B, under A",
  ]
  expect details("A(B(C D E) F)", "A(B(C) F(D E))")[1] == "  A group of 2"
}

test "a team that changes on the way isn't called intact" {
  current = "A(B(C D) E)"
  expect details(current, "A(E(B(C)))")[1] == "  B, with 1 of a team of 2"
  expect details(current, "A(E(B(C(D))))")[1] == "  B, with a team of 2 rearranged"
  expect details(current, "A(C D E(B(X)))")[1] == "  B, with none of a team of 2, gaining 1"
  expect details(current, "A(E(B(C D X)))")[1] == "  B, with a team of 2 intact, gaining 1"
}

test "a new team is listed as a team" {
  expect details("A(B)", "A(*S B(X(Y(Z) W)))")
    == ["Added", "  S, assistant to A", "  X, under B", "    Y", "      Z", "    W"]
}

test "the top may change" {
  expect details("A(B)", "X(A(B))") == [
    "Moved",
    "  A, with a team of 1 intact",
    "    from the top",
    "    to   X",
    "",
    "Added",
    "  X, at the top",
  ]
}

test "roles and dotted lines change without any move" {
  expect described("A(*B C(D)) D>A", "A(B C(*D)) B~C") == """
    0 moves, 0 positions added, 0 removed
    Head count stays 4, management depth stays 2

    Changed role
      B stops being an assistant
      D becomes an assistant

    Dotted lines added
      B and C, as peers

    Dotted lines removed
      D reports to A

    """
}

test "a new label is listed after those removed, and before changes of role" {
  var given = Known()
  given.add(1, 1)
  expect text(from_outline("A(B(C) D) C>B"), from_outline("A(*X(C)) C>X"), given) == """
    0 moves, 0 positions added, 1 removed, 1 relabeled
    Head count goes from 4 to 3, management depth stays 2

    Removed
      D, under A

    Renamed
      B becomes X

    Changed role
      B becomes an assistant

    """
}

test "a dotted line that gains or loses its direction is one removed and one added" {
  level = """
    Ada
    |
    +--------+
    |        |
    Ben .... Cy
    """
  stepped = """
    Ada
    |
    +----------+
    |          |
    Ben ...    |
          :    |
          :    |
          :... Cy
    """
  (peers, directed) = (chart.read(level).org, chart.read(stepped).org)
  expect text(peers, directed) == """
    0 moves, 0 positions added, 0 removed
    Head count stays 3, management depth stays 1

    Dotted lines added
      Cy reports to Ben

    Dotted lines removed
      Ben and Cy, as peers

    """
  expect text(directed, peers).lines()[3..] == [
    "Dotted lines added",
    "  Ben and Cy, as peers",
    "",
    "Dotted lines removed",
    "  Cy reports to Ben",
  ]
}

test "so is one that gains its direction by a move" {
  expect details("A(B C D) B~C", "A(B D(C)) C>B")[5..]
    == ["Dotted lines added", "  C reports to B", "", "Dotted lines removed", "  B and C, as peers"]
}

const current_example: [u8] = embed "../examples/current.txt"
const proposed_example: [u8] = embed "../examples/proposed.txt"

test "the README's example" {
  (current, proposed) =
    (chart.read(current_example.utf8_lossy()), chart.read(proposed_example.utf8_lossy()))
  expect current.notes.is_empty() and proposed.notes.is_empty()
  expect text(current.org, proposed.org) == """
    2 moves, 1 position added, 1 removed
    Head count stays 11, management depth goes from 3 to 4

    Moved
      Gus Hale / Plant Manager, with a team of 2 intact
        from Cara Singh / V.P. Operations
        to   Lou Diaz / Site Director
      Ida Roy / Buyer
        from Cara Singh / V.P. Operations
        to   Ben Ruiz / CFO

    Added
      Lou Diaz / Site Director, under Cara Singh / V.P. Operations

    Removed
      Fay Stone / Sales Ops, under Dev Patel / V.P. Sales

    Dotted lines removed
      Eve Wong / Controller and Fay Stone / Sales Ops, as peers
      Ida Roy / Buyer reports to Ben Ruiz / CFO

    """
}

test "with --names, a pair goes under what its labels share" {
  current = from_outline("Al/CEO(TBD/CFO Cy/Rep Di/Buyer *Eve/Aide)")
  proposed = from_outline("Al/CEO(TBD/COO Cy/Lead Open/Buyer *Fay/Aide)")
  var given = Known()
  for id in 0..5 { given.add(id, id) }
  expect text(current, proposed, given, :first) == """
    0 moves, 0 positions added, 0 removed, 4 relabeled
    Head count stays 5, management depth stays 1

    New holder
      Eve / Aide becomes Fay / Aide
      Di / Buyer becomes Open / Buyer

    New title
      Cy / Rep becomes Cy / Lead

    Renamed
      TBD / CFO becomes TBD / COO

    """
}

test "a plain lookalike who moves has a place if one of them is relabeled" {
  current = chart.read("Ada\n|\nBen\n+-----------+\nTBD, Clerk  TBD, Clerk").org
  proposed = chart.read("Ada\n+---------+\nBen       TBD, Clerk\n|\nCy, Clerk").org
  expect text(current, proposed, naming: :first).lines()[3..] == [
    "Moved",
    "  TBD, Clerk (at 5:1 in the current chart)",
    "    from Ben",
    "    to   Ada",
    "",
    "New holder",
    "  TBD, Clerk (at 5:13 in the current chart) becomes Cy, Clerk",
  ]
}

test "the README's example of --names" {
  current = current_example.utf8_lossy()
  proposed = current.replace("Ada Okafor", "Nia Bright").replace("Controller", "Accountant")
  expect text(chart.read(current).org, chart.read(proposed).org, naming: :first) == """
    0 moves, 0 positions added, 0 removed, 2 relabeled
    Head count stays 11, management depth stays 3

    New holder
      Ada Okafor / Chief Executive becomes Nia Bright / Chief Executive

    New title
      Eve Wong / Controller becomes Eve Wong / Accountant

    """
}

test "beside an organization of nobody, everyone is added or removed" {
  (staffed, naming) = (from_outline("Ada(Ben Cy) Cy>Ben"), each(none, some(Naming.first)))
  expect text(Org.empty(), Org.empty(), naming: naming) == "No changes.\n"
  expect text(Org.empty(), staffed, naming: naming) == """
    0 moves, 3 positions added, 0 removed
    Head count goes from 0 to 3, management depth goes from 0 to 1

    Added
      Ada, at the top
        Ben
        Cy

    Dotted lines added
      Cy reports to Ben

    """
  expect text(staffed, Org.empty(), naming: naming) == """
    0 moves, 0 positions added, 3 removed
    Head count goes from 3 to 0, management depth goes from 1 to 0

    Removed
      Ada, at the top
        Ben
        Cy

    Dotted lines removed
      Cy reports to Ben

    """
}

const two_supervisors = """
                     Ada
                      |
            +---------+---------+
            |                   |
           Ben                 Cy
            |
      +-----+------+
      |            |
  Supervisor   Supervisor
      |            |
     Eve          Fay
  """

const one_supervisor = """
                Ada
                 |
      +----------+----------+
      |                     |
     Ben                   Cy
      |                     |
  Supervisor               Fay
      |
     Eve
  """

test "of one manager's two supervisors, the one that moves is named by its place" {
  proposed = """
                       Ada
                        |
              +---------+---------+
              |                   |
             Ben                 Cy
              |                   |
          Supervisor          Supervisor
              |                   |
             Eve                 Fay
    """
  expect report_on(two_supervisors, proposed) == """
    1 move, 0 positions added, 0 removed
    Head count stays 7, management depth stays 3

    Moved
      Supervisor (at 9:14 in the current chart), with a team of 1 intact
        from Ben
        to   Cy

    """
}

test "so is the one that's removed" {
  expect report_on(two_supervisors, one_supervisor) == """
    1 move, 0 positions added, 1 removed
    Head count goes from 7 to 6, management depth stays 3

    Moved
      Fay
        from Supervisor (at 9:14 in the current chart)
        to   Cy

    Removed
      Supervisor (at 9:14 in the current chart), under Ben

    """
}

test "so is the one that's added" {
  expect report_on(one_supervisor, two_supervisors) == """
    1 move, 1 position added, 0 removed
    Head count goes from 6 to 7, management depth stays 3

    Moved
      Fay
        from Cy
        to   Supervisor (at 9:14 in the proposed chart)

    Added
      Supervisor (at 9:14 in the proposed chart), under Ben

    """
}

test "members of a group and indented entries get places, however the label is spelled" {
  team = "+-----+-----+------+\nLead  LEAD  Clerk  Clerk\n|\nAl"
  expect report_on("Ada\n|\nBen\n{team}", "Ada\n{team}").lines()[7..11] == [
    "    - Lead (at 5:1 in the current chart), with a team of 1 intact",
    "    - LEAD (at 5:7 in the current chart)",
    "    - Clerk",
    "    - Clerk",
  ]
  expect report_on("Ada", "Ada\n|\nBen\n{team}").lines()[4..] == [
    "  Ben, under Ada",
    "    Lead (at 5:1 in the proposed chart)",
    "      Al",
    "    LEAD (at 5:7 in the proposed chart)",
    "    Clerk",
    "    Clerk",
  ]
}

test "a plain clerk who moves has a place if one of the clerks becomes an assistant" {
  current = "Ada\n|\nBen\n+------+\nClerk  Clerk"
  proposed = "Ada\n+------+\nClerk  Ben --- Clerk"
  expect report_on(current, proposed).lines()[3..] == [
    "Moved",
    "  Clerk (at 5:8 in the current chart)",
    "    from Ben",
    "    to   Ada",
    "",
    "Changed role",
    "  Clerk (at 5:1 in the current chart) becomes an assistant",
  ]

  // One who is removed can't be the one who changes role.
  expect report_on(current, "Ada\n|\nBen --- Clerk").lines()[4] == "  Clerk, under Ben"
}

test "one report has a whole team that moves, a manager who is removed and a change of role"
    with scenarios {
  current = """
             Ada
              |
              +---- Sam
              |
         +----+-----+
         |          |
        Ben         Cy
         |
      +--+--+
      |     |
     Dee   Eve
            |
           Fay

    """
  proposed = """
             Ada
              |
         +----+-----+
         |          |
        Sam         Cy
                    |
                 +--+--+
                 |     |
                Dee   Eve
                       |
                      Fay

    """
  stdout = """
    1 move, 0 positions added, 1 removed
    Head count goes from 7 to 6, management depth stays 3

    Moved
      A whole team of 3, intact
        from Ben
        to   Cy
        - Dee
        - Eve, with a team of 1 intact

    Removed
      Ben, under Ada

    Changed role
      Sam stops being an assistant

    """
  expect changes_only(current, proposed) == CommandResult { stdout }
}
