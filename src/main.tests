// These tests run the real main on a simulated machine.
import server/scenarios { CommandResult, run_command, start_command }
import ./helpers/command { with_files }

const current = """
      Ada
      CEO
       |
       +-- Sam
   +---+---+
  Ben     Cy
   |      :
  Di .....:
  """

const current_list = """
  5 positions, 2 with reports, 1 assistant, management depth 2

  Position   Role       Depth  Direct  Team  Page  Reports to
  Ada / CEO  manager        0       3     4  1     -
    Sam      assistant      1       0     0  1     Ada / CEO
    Ben      manager        1       1     1  1     Ada / CEO
      Di     staff          2       0     0  1     Ben
    Cy       staff          1       0     0  1     Ada / CEO

  Dotted lines, which count in no team
    Di reports to Cy

  """

const files: [(Str, Str)] = [("current", current)]

test "a chart is listed, from a file or standard input" with scenarios {
  with_files(files, () => {
    expect run_command("current") == CommandResult { stdout: current_list }
    expect run_command("-", input: current) == CommandResult { stdout: current_list }
  })
}

test "a proposed chart adds its list, and the changes" with scenarios {
  with_files(files, () => {
    expect run_command("current -", input: current) == CommandResult {
      stdout: "CURRENT\n{current_list}\nPROPOSED\n{current_list}\nCHANGES\nNo changes.\n",
    }

    expect run_command("current - --changes-only", input: current.replace("Sam", "Kim")).stdout
        .lines()[3..]
      == ["Added", "  Kim, assistant to Ada / CEO", "", "Removed", "  Sam, assistant to Ada / CEO"]
    expect run_command(each("current --changes-only", "- -")).exit_code == 2
  })
}

test "a manager whose label is shared is named by its place" with scenarios {
  with_files(files, () => {
    scenarios.write_file("leads", "Ada\n+-----+\nLead  Lead\n|     |\nAl    Bo")
    stdout = run_command(
      "leads - --changes-only",
      input: "Ada\n+-----+\nLead  Lead\n|     +---+\nAl    Bo  Cy",
    ).stdout
    expect stdout.ends_with("  Cy, under Lead (at 3:7 in the proposed chart)\n")
  })
}

test "nothing is listed if the proposed chart is refused" with scenarios {
  with_files(files, () => {
    expect run_command("current -", input: "") == CommandResult {
      exit_code: 1,
      stderr: "untangle: -:1:1: found no top position with a line down to its reports\n",
    }
  })
}

test "notes go to standard error" with scenarios {
  with_files(files, () => {
    stderr = "untangle: -:1:1: note: left out \"ACME\", which no line joins to the chart\n"
    expect run_command("-", input: "ACME\n\n{current}")
      == CommandResult { stdout: current_list, stderr }
  })
}

test "a file that ends at page 2 of 3 is listed, with a note" with scenarios {
  excerpt = """
    --- Page 1 of 3 ---
                 Ada
                  |
         +--------+--------+
         |                 |
        Ben               Cy

    --- Page 2 of 3 ---
        Ben
         |
        Eve
    """
  stdout = """
    4 positions, 2 with reports, 0 assistants, management depth 2

    Position  Role     Depth  Direct  Team  Page  Reports to
    Ada       manager      0       2     3  1     -
      Ben     manager      1       1     1  1     Ada
        Eve   staff        2       0     0  2     Ben
      Cy      staff        1       0     0  1     Ada

    """
  stderr = "untangle: -:8:1: note: page 3 is missing from the file\n"
  with_files(files, () => {
    expect run_command("-", input: excerpt) == CommandResult { stdout, stderr }
  })
}

test "a refused chart exits with 1, and one that can't be read with 2" with scenarios {
  with_files(files, () => {
    scenarios.write_file("torn", "Al\n|\nBo\n|")
    scenarios.write_file("latin", [0x5a, 0x6f, 0xeb])
    expect run_command("torn") == CommandResult {
      exit_code: 1,
      stderr: "untangle: torn:4:1: this line doesn't reach a name or another line\n",
    }

    expect run_command("latin")
      == CommandResult { exit_code: 2, stderr: "untangle: latin: this isn't UTF-8 text\n" }
    expect run_command("x")
      == CommandResult { exit_code: 2, stderr: "untangle: \"x\": no such file or folder\n" }
    expect run_command("").exit_code == 2
    expect run_command("--help").stdout.contains("usage")
  })
}

test "--names needs a proposed chart, and changes neither list" with scenarios {
  with_files(files, () => {
    (proposed, proposed_list) = (current.replace("Ada", "Eve"), current_list.replace("Ada", "Eve"))
    expect run_command("current - --names first", input: proposed).stdout
      .starts_with("CURRENT\n{current_list}\nPROPOSED\n{proposed_list}\nCHANGES\n0 moves")
    expect run_command(each("current --names first", "current current --names x")).exit_code == 2
  })
}

test "--same needs a proposed chart, and a file that can be read" with scenarios {
  with_files(files, () => {
    expect run_command("current current --same - --changes-only", input: "Di =>").stdout
      .starts_with("0 moves, 1 position added, 1 removed\n")
    expect run_command("current current --same -", input: "\nAl =>") == CommandResult {
      exit_code: 1,
      stderr: "untangle: -:2: \"Al\" fits no position in the current chart\n",
    }

    for line in ["current --same -", "current - --same -", "current current --same x"] {
      expect run_command(line, input: current) is CommandResult { exit_code: 2, stdout: "", .. }
    }
  })
}

test "a reader that goes away ends the tool with 141" with scenarios {
  with_files(files, () => {
    process = start_command("current")
    process.close_output()
    expect process.wait_for_exit(1m) == 141
  })
}
