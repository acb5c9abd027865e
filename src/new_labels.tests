// Whole charts in which labels change, compared by the real main with --names or --same.
import server/scenarios { CommandResult, run_command }
import ./main

// Notes on how the charts were read are left out of the comparison.
fn check(current: Str, proposed: Str, options: Str, wanted: CommandResult, same: Str = "") {
  scenarios.run(main.main, autostart: false, () => {
    scenarios.write_file("current.txt", current)
    scenarios.write_file("proposed.txt", proposed)
    scenarios.write_file("same.txt", same)
    found = run_command("current.txt proposed.txt --changes-only {options}")
    expect found.stdout == wanted.stdout
    expect found.stderr.lines().filter(line => not line.contains(": note: "))
      == wanted.stderr.lines()
    expect found.exit_code == wanted.exit_code
  })
}

test "a renamed office moves intact, to a manager that's renamed too" with scenarios {
  current = """
                       President
                           |
                   +-------+--------+
                   |                |
            Administration        Works
                   |
            +------+-------+
            |              |
        Personnel        Legal
          Office
            |
       +----+----+
       |         |
    Hiring    Payroll
    """
  proposed = """
                    President
                        |
           +------------+-------------+
           |                          |
    Administration               Operations
           |                          |
         Legal                +-------+-------+
                              |               |
                       Human Resources     Safety
                              |
                         +----+----+
                         |         |
                      Hiring    Payroll
    """
  same = "works => OPERATIONS\n\nPersonnel Office => Human Resources\n"
  stdout = """
    1 move, 1 position added, 0 removed, 2 relabeled
    Head count goes from 7 to 8, management depth stays 3

    Moved
      Personnel / Office, with a team of 2 intact
        from Administration
        to   Operations

    Added
      Safety, under Operations

    Renamed
      Personnel / Office becomes Human Resources
      Works becomes Operations

    """
  check(current, proposed, "--same same.txt", CommandResult { stdout }, same)
}
