// Whole charts in which a V is a letter or an arrowhead, read by the real main.
import server/scenarios { CommandResult }
import ./command { changes_only, untangle }

fn check_list(page: Str, list: Str) {
  expect untangle("chart.txt", [("chart.txt", "{page}\n")]) == CommandResult { stdout: list }
}

test "a boxed V.P. keeps its place between its manager and its report" with scenarios {
  page = """
    President
     |
    +------------+
    | V.P. Sales |
    +------------+
     |
    Clerk
    """
  list = """
    3 positions, 2 with reports, 0 assistants, management depth 2

    Position      Role     Depth  Direct  Team  Page  Reports to
    President     manager      0       1     2  1     -
      V.P. Sales  manager      1       1     1  1     President
        Clerk     staff        2       0     0  1     V.P. Sales

    """
  check_list(page, list)
}

test "boxed V.P.s hang from a shared line" with scenarios {
  page = """
                 +------------+
                 | President  |
                 | Ada Okafor |
                 +------------+
                       |
            +----------+----------+
            |                     |
    +---------------+     +---------------+
    | V.P. Sales    |     | S.V.P. Plants |
    | Ivo Singh     |     | Ben Ruiz      |
    +---------------+     +---------------+
    """
  list = """
    3 positions, 1 with reports, 0 assistants, management depth 1

    Position                    Role     Depth  Direct  Team  Page  Reports to
    President / Ada Okafor      manager      0       2     2  1     -
      V.P. Sales / Ivo Singh    staff        1       0     0  1     President / Ada Okafor
      S.V.P. Plants / Ben Ruiz  staff        1       0     0  1     President / Ada Okafor

    """
  check_list(page, list)
}

test "a label keeps its V where the line meets it" with scenarios {
  page = """
    President
    |
    +-------------+-------------+
    |             |             |
    V.P. Sales    V. Patel      V-P Plant
    Ivo Singh     Controller    Bo Ruiz
    """
  list = """
    4 positions, 1 with reports, 0 assistants, management depth 1

    Position                  Role     Depth  Direct  Team  Page  Reports to
    President                 manager      0       3     3  1     -
      V.P. Sales / Ivo Singh  staff        1       0     0  1     President
      V. Patel / Controller   staff        1       0     0  1     President
      V-P Plant / Bo Ruiz     staff        1       0     0  1     President

    """
  check_list(page, list)
}

test "a V.P. is the same position wherever the line meets it" with scenarios {
  current = "President\n    |\nV.P. Sales\nIvo Singh\n    |\n  Clerk\n"
  proposed = "President\n|\nV.P. Sales\nIvo Singh\n|\nClerk\n"
  expect changes_only(current, proposed) == CommandResult { stdout: "No changes.\n" }
}

test "a V.P. under an arrowhead continues on another page" with scenarios {
  page = """
    Page 1
    ┌────────────────┐
    │   President    │
    └───────┬────────┘
            │
            V
    ┌────────────────┐
    │ Sr. V.P. Sales │
    │  (see page 2)  │
    └────────────────┘

    Page 2
           Sr. V.P. Sales
            (continued)
                 |
      -----------------------
      v.p. east     V. P. West
      Hana Berg     Kai Moss
    """
  list = """
    4 positions, 2 with reports, 0 assistants, management depth 2

    Position                   Role     Depth  Direct  Team  Page  Reports to
    President                  manager      0       1     3  1     -
      Sr. V.P. Sales           manager      1       2     2  1     President
        v.p. east / Hana Berg  staff        2       0     0  2     Sr. V.P. Sales
        V. P. West / Kai Moss  staff        2       0     0  2     Sr. V.P. Sales

    """
  check_list(page, list)
}

test "a V.P.'s box may stand right on another" with scenarios {
  page = """
    ┌────────────┐
    │ President  │
    └─────┬──────┘
    ┌─────┴──────┐
    │ V.P. Sales │
    └─────┬──────┘
    ┌─────┴──────┐
    │   Clerk    │
    └────────────┘
    """
  list = """
    3 positions, 2 with reports, 0 assistants, management depth 2

    Position      Role     Depth  Direct  Team  Page  Reports to
    President     manager      0       1     2  1     -
      V.P. Sales  manager      1       1     1  1     President
        Clerk     staff        2       0     0  1     V.P. Sales

    """
  check_list(page, list)
}

test "a V below a title, or after one, is a grade" with scenarios {
  page = """
    President
        |
        v
    Engineer
        V
        |
     Clerk V
    """
  list = """
    3 positions, 2 with reports, 0 assistants, management depth 2

    Position        Role     Depth  Direct  Team  Page  Reports to
    President       manager      0       1     2  1     -
      Engineer / V  manager      1       1     1  1     President
        Clerk V     staff        2       0     0  1     Engineer / V

    """
  check_list(page, list)
}

test "a V over a space or a dot in a name is an arrowhead" with scenarios {
  page = """
            President
                |
         +------+------+
         |             |
         V             V
      Ann Lee      Asst. Mgr.
       Buyer
    """
  list = """
    3 positions, 1 with reports, 0 assistants, management depth 1

    Position           Role     Depth  Direct  Team  Page  Reports to
    President          manager      0       2     2  1     -
      Ann Lee / Buyer  staff        1       0     0  1     President
      Asst. Mgr.       staff        1       0     0  1     President

    """
  check_list(page, list)
}

test "a V over a shared line's joint is an arrowhead" with scenarios {
  page = """
            Ada
            CEO
             |
             V
        +----+----+
        |         |
       Ben        Cy
    """
  list = """
    3 positions, 1 with reports, 0 assistants, management depth 1

    Position   Role     Depth  Direct  Team  Page  Reports to
    Ada / CEO  manager      0       2     2  1     -
      Ben      staff        1       0     0  1     Ada / CEO
      Cy       staff        1       0     0  1     Ada / CEO

    """
  check_list(page, list)
}
