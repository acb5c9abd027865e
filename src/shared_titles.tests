// Whole charts in which several managers share a title, and what's said of their changes.
import ./chart
import ./comparison

fn described(current: Str, proposed: Str) -> Text {
  comparison.text(chart.read(current).org, chart.read(proposed).org)
}

test "two supervisors' teams that move are two moves" {
  current = """
                        President
                            |
           +----------------+----------------+
           |                |                |
     Sales Manager    Plant Manager   Finance Manager
           |                |                |
      Supervisor         Planner        Supervisor
           |                                 |
       +---+----+                         Cashier
       |        |
    Analyst   Clerk
    """
  proposed = """
                            President
                                |
          +-------------------+-+----------------------+
          |                   |                        |
    Sales Manager       Plant Manager           Finance Manager
          |                   |
     Supervisor        +------+------+
          |            |             |
       Cashier      Planner     Supervisor
                                     |
                                 +---+----+
                                 |        |
                              Analyst   Clerk
    """
  expect described(current, proposed) == """
    2 moves, 0 positions added, 0 removed
    Head count stays 10, management depth stays 3

    Moved
      Supervisor, with a team of 2 intact
        from Sales Manager
        to   Plant Manager
      Supervisor, with a team of 1 intact
        from Finance Manager
        to   Sales Manager

    """
}

test "one supervisor's team moves between managers who share a title" {
  current = """
               VP Plant
                   |
         +---------+---------+
         |                   |
      Manager             Manager
         |                   |
    Supervisor        +------+------+
         |            |             |
      Analyst    Supervisor    Supervisor
                      |             |
                    Clerk       +---+----+
                                |        |
                              Clerk   Analyst
    """
  proposed = """
                        VP Plant
                            |
                +-----------+-----------+
                |                       |
             Manager                 Manager
                |                       |
         +------+------+           Supervisor
         |             |                |
    Supervisor    Supervisor          Clerk
         |             |
      Analyst      +---+----+
                   |        |
                 Clerk   Analyst
    """
  expect described(current, proposed) == """
    1 move, 0 positions added, 0 removed
    Head count stays 10, management depth stays 3

    Moved
      Supervisor (at 9:28 in the current chart), with a team of 2 intact
        from Manager (at 5:23 in the current chart)
        to   Manager (at 5:10 in the proposed chart)

    """
}

test "a clerk changes supervisors, though that breaks up two distinctive teams" {
  current = """
              President
                  |
          +-------+-------+
          |               |
    Sales Manager   Plant Manager
          |               |
     Supervisor      Supervisor
          |               |
      +---+---+         Clerk
      |       |
    Clerk   Clerk
    """
  proposed = """
              President
                  |
          +-------+-------+
          |               |
    Sales Manager   Plant Manager
          |               |
     Supervisor      Supervisor
          |               |
        Clerk         +---+---+
                      |       |
                    Clerk   Clerk
    """
  expect described(current, proposed) == """
    1 move, 0 positions added, 0 removed
    Head count stays 8, management depth stays 3

    Moved
      Clerk
        from Supervisor (at 7:2 in the current chart)
        to   Supervisor (at 7:18 in the proposed chart)

    """
}

test "distinctive teams stay whole on a tie" {
  current = """
                    President
                        |
            +-----------+------------+
            |                        |
      Sales Manager            Plant Manager
            |                        |
         Vacant                   Vacant
            |                        |
       +----+----+          +--------++-------+
       |         |          |         |       |
    Ann Fox   Bob Day   Raj Nair   Jo Tan   Al Ng
    """
  proposed = """
                        President
                            |
                 +----------+-----------+
                 |                      |
           Sales Manager          Plant Manager
                 |                      |
              Vacant                 Vacant
                 |                      |
        +--------++-------+        +----+----+
        |         |       |        |         |
    Raj Nair   Jo Tan   Al Ng   Ann Fox   Bob Day
    """
  expect described(current, proposed) == """
    2 moves, 0 positions added, 0 removed
    Head count stays 10, management depth stays 3

    Moved
      Vacant, with a team of 2 intact
        from Sales Manager
        to   Plant Manager
      Vacant, with a team of 3 intact
        from Plant Manager
        to   Sales Manager

    """
}

test "distinctive teams stay whole while others are added and removed" {
  current = """
                             President
                                 |
              +------------------+--+----------------+
              |                     |                |
        Sales Manager         Plant Manager   Finance Manager
              |                     |                |
         Supervisor              Planner        Supervisor
              |                                      |
      +-------+--------+                        +----+----+
      |       |        |                        |         |
    Clerk   Clerk   Analyst                   Clerk   Operator
    """
  proposed = """
                              President
                                  |
            +---------------------+---------------------+
            |                     |                     |
      Sales Manager         Plant Manager        Finance Manager
            |                     |                     |
       Supervisor            Supervisor              Auditor
            |                     |
        +---+----+        +-------++-------+
        |        |        |        |       |
    Operator   Clerk   Analyst   Clerk   Clerk
    """
  expect described(current, proposed) == """
    2 moves, 1 position added, 1 removed
    Head count stays 12, management depth stays 3

    Moved
      Supervisor, with a team of 3 intact
        from Sales Manager
        to   Plant Manager
      Supervisor, with a team of 2 intact
        from Finance Manager
        to   Sales Manager

    Added
      Auditor, under Finance Manager

    Removed
      Planner, under Plant Manager

    """
}

test "managers who share a title are only drawn in another order" {
  current = """
               VP Plant
                   |
         +---------+---------+
         |                   |
      Manager             Manager
         |                   |
    Supervisor        +------+------+
         |            |             |
      Analyst    Supervisor    Supervisor
                      |             |
                    Clerk       +---+----+
                                |        |
                              Clerk   Analyst
    """
  proposed = """
                         VP Plant
                             |
                   +---------+----------+
                   |                    |
                Manager              Manager
                   |                    |
           +-------+-------+       Supervisor
           |               |            |
      Supervisor      Supervisor     Analyst
           |               |
       +---+----+        Clerk
       |        |
    Analyst   Clerk
    """
  expect described(current, proposed) == "No changes.\n"
}

const two_supervisors = """
                     Ada
                      |
            +---------+---------+
            |                   |
           Ben                 Cy
            |
      +-----+------+
      |            |
  Supervisor   Supervisor
      |            |
     Eve          Fay
  """

const one_supervisor = """
                Ada
                 |
      +----------+----------+
      |                     |
     Ben                   Cy
      |                     |
  Supervisor               Fay
      |
     Eve
  """

test "of one manager's two supervisors, the one that moves is named by its place" {
  proposed = """
                       Ada
                        |
              +---------+---------+
              |                   |
             Ben                 Cy
              |                   |
          Supervisor          Supervisor
              |                   |
             Eve                 Fay
    """
  expect described(two_supervisors, proposed) == """
    1 move, 0 positions added, 0 removed
    Head count stays 7, management depth stays 3

    Moved
      Supervisor (at 9:14 in the current chart), with a team of 1 intact
        from Ben
        to   Cy

    """
}

test "so is the one that's removed" {
  expect described(two_supervisors, one_supervisor) == """
    1 move, 0 positions added, 1 removed
    Head count goes from 7 to 6, management depth stays 3

    Moved
      Fay
        from Supervisor (at 9:14 in the current chart)
        to   Cy

    Removed
      Supervisor (at 9:14 in the current chart), under Ben

    """
}

test "so is the one that's added" {
  expect described(one_supervisor, two_supervisors) == """
    1 move, 1 position added, 0 removed
    Head count goes from 6 to 7, management depth stays 3

    Moved
      Fay
        from Cy
        to   Supervisor (at 9:14 in the proposed chart)

    Added
      Supervisor (at 9:14 in the proposed chart), under Ben

    """
}

test "members of a group and indented entries get places, however the label is spelled" {
  team = "+-----+-----+------+\nLead  LEAD  Clerk  Clerk\n|\nAl"
  expect described("Ada\n|\nBen\n{team}", "Ada\n{team}").lines()[7..11] == [
    "    - Lead (at 5:1 in the current chart), with a team of 1 intact",
    "    - LEAD (at 5:7 in the current chart)",
    "    - Clerk",
    "    - Clerk",
  ]
  expect described("Ada", "Ada\n|\nBen\n{team}").lines()[4..] == [
    "  Ben, under Ada",
    "    Lead (at 5:1 in the proposed chart)",
    "      Al",
    "    LEAD (at 5:7 in the proposed chart)",
    "    Clerk",
    "    Clerk",
  ]
}

test "a plain clerk who moves has a place if one of the clerks becomes an assistant" {
  current = "Ada\n|\nBen\n+------+\nClerk  Clerk"
  proposed = "Ada\n+------+\nClerk  Ben --- Clerk"
  expect described(current, proposed).lines()[3..] == [
    "Moved",
    "  Clerk (at 5:8 in the current chart)",
    "    from Ben",
    "    to   Ada",
    "",
    "Changed role",
    "  Clerk (at 5:1 in the current chart) becomes an assistant",
  ]

  // One who is removed can't be the one who changes role.
  expect described(current, "Ada\n|\nBen --- Clerk").lines()[4] == "  Clerk, under Ben"
}
