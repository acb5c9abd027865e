// Whole charts in which labels change, compared by the real main with --names or --same.
import server/scenarios { CommandResult }
import ./command { changes_only, without_notes }

test "a renamed office moves intact, to a manager that's renamed too" with scenarios {
  current = """
                       President
                           |
                   +-------+--------+
                   |                |
            Administration        Works
                   |
            +------+-------+
            |              |
        Personnel        Legal
          Office
            |
       +----+----+
       |         |
    Hiring    Payroll
    """
  proposed = """
                    President
                        |
           +------------+-------------+
           |                          |
    Administration               Operations
           |                          |
         Legal                +-------+-------+
                              |               |
                       Human Resources     Safety
                              |
                         +----+----+
                         |         |
                      Hiring    Payroll
    """
  same = "works => OPERATIONS\n\nPersonnel Office => Human Resources\n"
  stdout = """
    1 move, 1 position added, 0 removed, 2 relabeled
    Head count goes from 7 to 8, management depth stays 3

    Moved
      Personnel / Office, with a team of 2 intact
        from Administration
        to   Operations

    Added
      Safety, under Operations

    Renamed
      Personnel / Office becomes Human Resources
      Works becomes Operations

    """
  found = changes_only(current, proposed, "--same same.txt", same)
  expect without_notes(found) == CommandResult { stdout }
}

test "a line may give just a name or a title, and comes before equal labels" with scenarios {
  current = """
               Ada
               CEO
                |
      +---------+----------+
      |         |          |
     Ben        Di        Fay
     CFO       COO      Counsel
      |         |
      Cy       Eve
    Buyer    Planner
    """
  proposed = """
                Ada
                CEO
                 |
      +---------++----------+
      |         |           |
     Ben       Fay         Hal
     CFO     Counsel    Secretary
      |         |
     Gus       Eve
    Buyer    Planner
    """
  same = "Cy =>\nCOO => Fay\n"
  stdout = """
    0 moves, 2 positions added, 2 removed, 1 relabeled
    Head count stays 6, management depth stays 2

    Added
      Gus / Buyer, under Ben / CFO
      Hal / Secretary, under Ada / CEO

    Removed
      Cy / Buyer, under Ben / CFO
      Fay / Counsel, under Ada / CEO

    Renamed
      Di / COO becomes Fay / Counsel

    """
  found = changes_only(current, proposed, "--names first --same same.txt", same)
  expect without_notes(found) == CommandResult { stdout }
}

test "a title that fits two positions is refused" with scenarios {
  current = """
         Ada
         CEO
          |
      +---+----+
      |        |
     Ben       Cy
    Clerk    Clerk
    """
  proposed = """
          Di
         CEO
          |
      +---+----+
      |        |
     Ben      Eve
    Clerk    Buyer
    """
  same = "Ada => Di\n\nClerk => Buyer\n"
  stderr =
    "untangle: same.txt:3: \"Clerk\" fits 2 positions in the current chart, as at 6:2 and 6:12\n"
  found = changes_only(current, proposed, "--names first --same same.txt", same)
  expect without_notes(found) == CommandResult { exit_code: 1, stderr }
}

test "new holders and a new title change no reporting line" with scenarios {
  current = """
                                  Maria Gomez
                                   President
                                       |
              +------------------------+------------------------+
              |                        |                        |
          Tom Baker                 Li Wei                 Omar Haddad
          VP Sales              VP Engineering                 CFO
              |                        |                        |
        +-----+-----+           +------+------+              Sue Kim
        |           |           |             |             Accountant
     Ann Fox     Bob Day     Raj Nair      Eli Ross
       Rep         Rep       Engineer      QA Lead
                                              |
                                         +----+----+
                                         |         |
                                      Jo Tan    Al Ng
                                      Tester    Tester
    """
  proposed = """
                                  Nora Bright
                                   President
                                       |
              +------------------------+------------------------+
              |                        |                        |
          Tom Baker                 Li Wei                   Vacant
          SVP Sales             VP Engineering                 CFO
              |                        |                        |
        +-----+-----+           +------+------+              Sue Kim
        |           |           |             |             Accountant
     Ann Fox     Bob Day     Raj Nair      Eli Ross
       Rep         Rep       Engineer      QA Lead
                                              |
                                         +----+----+
                                         |         |
                                      Jo Tan    Al Ng
                                      Tester    Tester
    """
  stdout = """
    0 moves, 0 positions added, 0 removed, 3 relabeled
    Head count stays 11, management depth stays 3

    New holder
      Maria Gomez / President becomes Nora Bright / President
      Omar Haddad / CFO becomes Vacant / CFO

    New title
      Tom Baker / VP Sales becomes Tom Baker / SVP Sales

    """
  found = changes_only(current, proposed, "--names first")
  expect without_notes(found) == CommandResult { stdout }
}

test "a chain of promotions is a new holder for each seat" with scenarios {
  current = """
                 President
                Maria Gomez
                     |
            +--------+--------+
            |                 |
         VP Sales         VP Export
        Tom Baker           Li Wei
            |                 |
       +----+-----+         Rep
       |          |        Vacant
      Rep        Rep
    Ann Fox    Bob Day
    """
  proposed = """
                President
                Tom Baker
                    |
            +-------+--------+
            |                |
        VP Sales         VP Export
        Ann Fox            Li Wei
            |                |
       +----+----+         Rep
       |         |        Vacant
     Rep        Rep
    Vacant    Bob Day
    """
  stdout = """
    0 moves, 0 positions added, 0 removed, 3 relabeled
    Head count stays 6, management depth stays 2

    New holder
      President / Maria Gomez becomes President / Tom Baker
      VP Sales / Tom Baker becomes VP Sales / Ann Fox
      Rep / Ann Fox becomes Rep / Vacant (at 11:2 in the proposed chart)

    """
  found = changes_only(current, proposed, "--names last")
  expect without_notes(found) == CommandResult { stdout }
}

test "a team moves intact, though its head and a member are relabeled" with scenarios {
  current = """
                                  Maria Gomez
                                   President
                                       |
              +------------------------+------------------------+
              |                        |                        |
          Tom Baker                 Li Wei                 Omar Haddad
          VP Sales              VP Engineering                 CFO
              |                        |                        |
        +-----+-----+           +------+------+              Sue Kim
        |           |           |             |             Accountant
     Ann Fox     Bob Day     Raj Nair      Eli Ross
       Rep         Rep       Engineer      QA Lead
                                              |
                                         +----+----+
                                         |         |
                                      Jo Tan    Al Ng
                                      Tester    Tester
    """
  proposed = """
                                       Maria Gomez
                                        President
                                            |
               +--------------------+-------+----------+-----------------+
               |                    |                  |                 |
           Tom Baker             Li Wei            Eli Ross         Omar Haddad
            VP Sales         VP Engineering       VP Quality            CFO
               |                    |                  |
         +-----+-----+          Raj Nair          +----+----+
         |           |          Engineer          |         |
     Ann Fox      Cy Dunn                      Jo Tan    Bea Orr
    Senior Rep      Rep                        Tester     Tester
    """
  stdout = """
    1 move, 0 positions added, 1 removed, 4 relabeled
    Head count goes from 11 to 10, management depth goes from 3 to 2

    Moved
      Eli Ross / QA Lead, with a team of 2 intact
        from Li Wei / VP Engineering
        to   Maria Gomez / President

    Removed
      Sue Kim / Accountant, under Omar Haddad / CFO

    New holder
      Bob Day / Rep becomes Cy Dunn / Rep
      Al Ng / Tester becomes Bea Orr / Tester

    New title
      Ann Fox / Rep becomes Ann Fox / Senior Rep
      Eli Ross / QA Lead becomes Eli Ross / VP Quality

    """
  found = changes_only(current, proposed, "--names first")
  expect without_notes(found) == CommandResult { stdout }
}

test "neither one of two Clerks nor a vacancy is guessed" with scenarios {
  current = """
                       Ada
                       CEO
                        |
               +--------+--------+
               |                 |
              Ben               Eve
              CFO               COO
               |
      +--------+---------+
      |        |         |
      Cy       Di     Vacant
    Clerk    Clerk    Buyer
    """
  proposed = """
                 Ada
                 CEO
                  |
           +------+-------+
           |              |
          Ben            Eve
          CFO            COO
           |              |
      +----+----+        Gus
      |         |       Clerk
     Fay      Vacant
    Clerk    Analyst
    """
  stdout = """
    0 moves, 3 positions added, 3 removed
    Head count stays 6, management depth stays 2

    Added
      Fay / Clerk, under Ben / CFO
      Vacant / Analyst, under Ben / CFO
      Gus / Clerk, under Eve / COO

    Removed
      Cy / Clerk, under Ben / CFO
      Di / Clerk, under Ben / CFO
      Vacant / Buyer, under Ben / CFO

    """
  found = changes_only(current, proposed, "--names first")
  expect without_notes(found) == CommandResult { stdout }
}

test "lookalikes and dotted lines stay with seats that get new holders" with scenarios {
  current = """
                       Ada, CEO
                           |
             +-------------+-------------+
             |                           |
         Ben, CFO ................... Cy, COO
             |                           |
        +----+----+                 +----+----+
        |         |                 |         |
      Clerk     Clerk             Clerk     Clerk
    """
  proposed = """
                       Ada, CEO
                           |
             +-------------+-------------+
             |                           |
         Eve, COO ................... Di, CFO
             |                           |
        +----+----+                 +----+----+
        |         |                 |         |
      Clerk     Clerk             Clerk     Clerk
    """
  stdout = """
    0 moves, 0 positions added, 0 removed, 2 relabeled
    Head count stays 7, management depth stays 2

    New holder
      Ben, CFO becomes Di, CFO
      Cy, COO becomes Eve, COO

    """
  found = changes_only(current, proposed, "--names first")
  expect without_notes(found) == CommandResult { stdout }
}
