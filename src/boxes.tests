import ./outline { reading }

test "names may be in boxes, or some of them" {
  page = """
         +---------+    .-------.
         |   Ada   |----|  Sam  |
         |         |    '-------'
         |   CEO   |
         +----+----+
              |
        +-----+------+
        |            |
     ___|___         Cy
    |       |        :
    |  Ben  |........:
    |_______|
    """
  expect reading(page) == "Ada / CEO(*Sam Ben Cy) Ben>Cy"
}

test "boxes may stand right on each other" {
  page = """
       ┌─────┐
       │ Ada │
       └──┬──┘
       ┌──┴──┐
       │ Ben │
       └──┬──┘
      ┌───┴───┐
    ┌─┴──┐ ┌┄┄┴┄┄┐
    │ Cy │ ┆ TBD ┆
    └────┘ └┄┄┄┄┄┘
    """
  expect reading(page) == "Ada(Ben(Cy TBD))"
}

test "a rule across a box doesn't make two positions" {
  expect reading("+-----+\n| Ada |\n+-----+\n| CEO |\n+-----+\n   |\n  Ben") == "Ada / CEO(Ben)"
}

test "a frame around the whole chart is no box" {
  expect reading(
    "+---------+\n|         |\n|   Ada   |\n|    |    |\n|   Ben   |\n|         |\n+---------+"
  ) == "Ada(Ben)"
}
