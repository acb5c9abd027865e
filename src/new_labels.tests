// Whole charts in which labels change, compared by the real main with --names or --same.
import server/scenarios { CommandResult, run_command }
import ./main

// Notes on how the charts were read are left out of the comparison.
fn check(current: Str, proposed: Str, options: Str, wanted: CommandResult, same: Str = "") {
  scenarios.run(main.main, autostart: false, () => {
    scenarios.write_file("current.txt", current)
    scenarios.write_file("proposed.txt", proposed)
    scenarios.write_file("same.txt", same)
    found = run_command("current.txt proposed.txt --changes-only {options}")
    expect found.stdout == wanted.stdout
    expect found.stderr.lines().filter(line => not line.contains(": note: "))
      == wanted.stderr.lines()
    expect found.exit_code == wanted.exit_code
  })
}

test "a renamed office moves intact, to a manager that's renamed too" with scenarios {
  current = """
                       President
                           |
                   +-------+--------+
                   |                |
            Administration        Works
                   |
            +------+-------+
            |              |
        Personnel        Legal
          Office
            |
       +----+----+
       |         |
    Hiring    Payroll
    """
  proposed = """
                    President
                        |
           +------------+-------------+
           |                          |
    Administration               Operations
           |                          |
         Legal                +-------+-------+
                              |               |
                       Human Resources     Safety
                              |
                         +----+----+
                         |         |
                      Hiring    Payroll
    """
  same = "works => OPERATIONS\n\nPersonnel Office => Human Resources\n"
  stdout = """
    1 move, 1 position added, 0 removed, 2 relabeled
    Head count goes from 7 to 8, management depth stays 3

    Moved
      Personnel / Office, with a team of 2 intact
        from Administration
        to   Operations

    Added
      Safety, under Operations

    Renamed
      Personnel / Office becomes Human Resources
      Works becomes Operations

    """
  check(current, proposed, "--same same.txt", CommandResult { stdout }, same)
}

test "a line may give just a name or a title, and comes before equal labels" with scenarios {
  current = """
               Ada
               CEO
                |
      +---------+----------+
      |         |          |
     Ben        Di        Fay
     CFO       COO      Counsel
      |         |
      Cy       Eve
    Buyer    Planner
    """
  proposed = """
                Ada
                CEO
                 |
      +---------++----------+
      |         |           |
     Ben       Fay         Hal
     CFO     Counsel    Secretary
      |         |
     Gus       Eve
    Buyer    Planner
    """
  same = "Cy =>\nCOO => Fay\n"
  stdout = """
    0 moves, 2 positions added, 2 removed, 1 relabeled
    Head count stays 6, management depth stays 2

    Added
      Gus / Buyer, under Ben / CFO
      Hal / Secretary, under Ada / CEO

    Removed
      Cy / Buyer, under Ben / CFO
      Fay / Counsel, under Ada / CEO

    Renamed
      Di / COO becomes Fay / Counsel

    """
  check(current, proposed, "--names first --same same.txt", CommandResult { stdout }, same)
}

test "a title that fits two positions is refused" with scenarios {
  current = """
         Ada
         CEO
          |
      +---+----+
      |        |
     Ben       Cy
    Clerk    Clerk
    """
  proposed = """
          Di
         CEO
          |
      +---+----+
      |        |
     Ben      Eve
    Clerk    Buyer
    """
  same = "Ada => Di\n\nClerk => Buyer\n"
  stderr =
    "untangle: same.txt:3: \"Clerk\" fits 2 positions in the current chart, as at 6:2 and 6:12\n"
  check(
    current,
    proposed,
    "--names first --same same.txt",
    CommandResult { exit_code: 1, stderr },
    same,
  )
}
