import server/scenarios { CommandResult }
import ./helpers/command { changes_only, without_notes }
import ./helpers/outline { from_outline }

fn given_by(text: Str, naming: Naming? = none) -> Known {
  current = from_outline("Ada/CEO(Ben/CFO Clerk Clerk Ben Vacant/Buyer Cook/Porter Di/Cook)")
  read(text, current, from_outline("Eve/CEO(Ben/COO Typist Typist)"), naming)
}

fn refusal(text: Str, naming: Naming? = none) -> Text {
  _ = given_by(text, naming) catch e { return "{e.line_number}: {e.message}" }
  "accepted"
}

test "a line pairs, removes or adds, however it's typed" {
  given = given_by("\u{feff}\r\nada, C.E.O.=>Eve / CEO\r\n \t\u{a0}\nBen => \n=> Ben COO")
  expect given.forward.map((one, other) => (one, other)) == [(0, some(0)), (4, none)]
  expect given.backward.map((other, one) => (other, one)) == [(0, some(0)), (1, none)]
  expect given_by("") == Known()
}

test "a line of any other form is refused" {
  line = each("Ben", "=>", " => ", "Ben -> Ben COO", "Ben => Ben COO => Eve CEO", "Ben =>=>")
  expect refusal("\n{line}") == `2: expected "OLD => NEW", "OLD =>" or "=> NEW"`
}

test "a side has to fit just one position in its own chart" {
  expect refusal("Ada => Eve CEO") == `1: "Ada" fits no position in the current chart`
  expect refusal("Ben => Ben") == `1: "Ben" fits no position in the proposed chart`
  expect refusal("Ben => ?") == `1: "?" fits no position in the proposed chart`
  expect refusal("Clerk =>").starts_with(`1: "Clerk" fits 2 positions in the current chart`)
  expect refusal("=> Typist").starts_with(`1: "Typist" fits 2 positions in the proposed chart`)
}

test "no position may be given again, even to say the same" {
  expect refusal("{each("Ben =>", "Ben => Ben COO")}\n{each("Ben =>", "Ben => Ben COO")}")
    == `2: "Ben" is a position in the current chart that an earlier line gives`
  expect refusal("{each("=> Ben COO", "Ben => Ben COO")}\nAda CEO => ben, coo")
    == `2: "ben, coo" is a position in the proposed chart that an earlier line gives`
}

test "with --names, a side that's no whole label may be a name or a title" {
  given = given_by("Ben => Ben\nCFO => Eve\nBuyer =>", :first)
  expect given.forward.map((one, other) => (one, other)) == [(4, some(1)), (1, some(0)), (5, none)]
  expect refusal("Vacant =>", :first) == `1: "Vacant" fits no position in the current chart`
  expect refusal("Cook =>", :first).starts_with(`1: "Cook" fits 2 positions`)
  expect refusal("Ada =>\nCEO =>", :first).ends_with("that an earlier line gives")
}

test "a renamed office moves intact, to a manager that's renamed too" with scenarios {
  current = """
                       President
                           |
                   +-------+--------+
                   |                |
            Administration        Works
                   |
            +------+-------+
            |              |
        Personnel        Legal
          Office
            |
       +----+----+
       |         |
    Hiring    Payroll
    """
  proposed = """
                    President
                        |
           +------------+-------------+
           |                          |
    Administration               Operations
           |                          |
         Legal                +-------+-------+
                              |               |
                       Human Resources     Safety
                              |
                         +----+----+
                         |         |
                      Hiring    Payroll
    """
  same = "works => OPERATIONS\n\nPersonnel Office => Human Resources\n"
  stdout = """
    1 move, 1 position added, 0 removed, 2 relabeled
    Head count goes from 7 to 8, management depth stays 3

    Moved
      Personnel / Office, with a team of 2 intact
        from Administration
        to   Operations

    Added
      Safety, under Operations

    Renamed
      Personnel / Office becomes Human Resources
      Works becomes Operations

    """
  found = changes_only(current, proposed, "--same same.txt", same)
  expect without_notes(found) == CommandResult { stdout }
}

test "a line may give just a name or a title, and comes before equal labels" with scenarios {
  current = """
               Ada
               CEO
                |
      +---------+----------+
      |         |          |
     Ben        Di        Fay
     CFO       COO      Counsel
      |         |
      Cy       Eve
    Buyer    Planner
    """
  proposed = """
                Ada
                CEO
                 |
      +---------++----------+
      |         |           |
     Ben       Fay         Hal
     CFO     Counsel    Secretary
      |         |
     Gus       Eve
    Buyer    Planner
    """
  same = "Cy =>\nCOO => Fay\n"
  stdout = """
    0 moves, 2 positions added, 2 removed, 1 relabeled
    Head count stays 6, management depth stays 2

    Added
      Gus / Buyer, under Ben / CFO
      Hal / Secretary, under Ada / CEO

    Removed
      Cy / Buyer, under Ben / CFO
      Fay / Counsel, under Ada / CEO

    Renamed
      Di / COO becomes Fay / Counsel

    """
  found = changes_only(current, proposed, "--names first --same same.txt", same)
  expect without_notes(found) == CommandResult { stdout }
}

test "a title that fits two positions is refused" with scenarios {
  current = """
         Ada
         CEO
          |
      +---+----+
      |        |
     Ben       Cy
    Clerk    Clerk
    """
  proposed = """
          Di
         CEO
          |
      +---+----+
      |        |
     Ben      Eve
    Clerk    Buyer
    """
  same = "Ada => Di\n\nClerk => Buyer\n"
  stderr =
    "untangle: same.txt:3: \"Clerk\" fits 2 positions in the current chart, as at 6:2 and 6:12\n"
  found = changes_only(current, proposed, "--names first --same same.txt", same)
  expect without_notes(found) == CommandResult { exit_code: 1, stderr }
}
