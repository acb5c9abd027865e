import ./outline { reading }

test "names may be in boxes, or some of them" {
  page = """
         +---------+    .-------.
         |   Ada   |----|  Sam  |
         |         |    '-------'
         |   CEO   |
         +----+----+
              |
        +-----+------+
        |            |
     ___|___         Cy
    |       |        :
    |  Ben  |........:
    |_______|
    """
  expect reading(page) == "Ada / CEO(*Sam Ben Cy) Ben>Cy"
}

test "boxes may stand right on each other" {
  page = """
       ┌─────┐
       │ Ada │
       └──┬──┘
       ┌──┴──┐
       │ Ben │
       └──┬──┘
      ┌───┴───┐
    ┌─┴──┐ ┌┄┄┴┄┄┐
    │ Cy │ ┆ TBD ┆
    └────┘ └┄┄┄┄┄┘
    """
  expect reading(page) == "Ada(Ben(Cy TBD))"
}

test "a rule across a box doesn't make two positions" {
  expect reading("+-----+\n| Ada |\n+-----+\n| CEO |\n+-----+\n   |\n  Ben") == "Ada / CEO(Ben)"
}

test "a frame around the whole chart is no box" {
  expect reading(
    "+---------+\n|         |\n|   Ada   |\n|    |    |\n|   Ben   |\n|         |\n+---------+"
  ) == "Ada(Ben)"
}

test "a box with a blank for the name is a position, and keeps its team" {
  expect reading("Ada\n |\n+------+\n| ____ |\n| CTO  |\n+------+\n |\nBen") == "Ada(CTO(Ben))"
}

test "an empty box is refused, and isn't taken for part of the line" {
  expect reading("Ada\n |\n+---+\n|   |\n+---+\n |\nBen").contains("this line makes a ring")
}
