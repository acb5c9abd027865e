import ../helpers/outline { reading }
import ./chart

test "names may be in boxes, or some of them" {
  page = """
         +---------+    .-------.
         |   Ada   |----|  Sam  |
         |         |    '-------'
         |   CEO   |
         +----+----+
              |
        +-----+------+
        |            |
     ___|___         Cy
    |       |        :
    |  Ben  |........:
    |_______|
    """
  expect reading(page) == "Ada / CEO(*Sam Ben Cy) Ben>Cy"
}

test "boxes may stand right on each other" {
  page = """
       ┌─────┐
       │ Ada │
       └──┬──┘
       ┌──┴──┐
       │ Ben │
       └──┬──┘
      ┌───┴───┐
    ┌─┴──┐ ┌┄┄┴┄┄┐
    │ Cy │ ┆ TBD ┆
    └────┘ └┄┄┄┄┄┘
    """
  expect reading(page) == "Ada(Ben(Cy TBD))"
}

test "a rule across a box doesn't make two positions" {
  expect reading("+-----+\n| Ada |\n+-----+\n| CEO |\n+-----+\n   |\n  Ben") == "Ada / CEO(Ben)"
}

test "a frame around the whole chart is no box" {
  expect reading(
    "+---------+\n|         |\n|   Ada   |\n|    |    |\n|   Ben   |\n|         |\n+---------+"
  ) == "Ada(Ben)"
}

test "a box with a blank for the name is a position, and keeps its team" {
  expect reading("Ada\n |\n+------+\n| ____ |\n| CTO  |\n+------+\n |\nBen") == "Ada(CTO(Ben))"
}

test "an empty box is refused, and isn't taken for part of the line" {
  expect reading("Ada\n |\n+---+\n|   |\n+---+\n |\nBen").contains("this line makes a ring")
}

// A row in a box. One with an upright line in it may be a table, or a chart in a frame.
table Filling | text: Str      | is_upright: Bool {
  nothing     | ""             | false
  words       | "Cy Young"     | false
  blank       | "______"       | false
  short_rule  | "------"       | false
  dots        | "......"       | false
  flanked     | "-- Vacant --" | false
  long_dash   | "Cy -- CTO"    | false
  trailing    | "TBD..."       | false
  bullet      | "- Cy"         | false
  bar         | "Cy | CTO"     | true
  colon       | "Cy  :  CTO"   | true
  plus        | "+ 3"          | true
}

type Fillings = List<Filling> where 1 <= it.size <= 3

test "whatever is in a box, it's one position with its team, or the chart is refused" (
  rows: Fillings,
  is_tight: Bool,
) {
  margin = if is_tight { "" } else { " " }
  walls = rows.map(row => "|{(margin + row.text).pad_end(14)}|\n").join("")
  rule = "+--------------+\n"
  has_words = rows.any(row => row.text.bytes.any(c => c.is_letter()))
  found = chart.read("  Ada\n   |\n{rule}{walls}{rule}   |\n  Ben") catch _ {
    expect not has_words or rows.any(row => row.is_upright)
    return
  }

  expect found.org.positions.map(position => position.manager) == [none, 0, 1]
  expect found.org.dotted.is_empty()
    and found.org.positions.all(position => not position.is_assistant)
  expect found.notes.is_empty() or rows.any(row => row.is_upright)
}
