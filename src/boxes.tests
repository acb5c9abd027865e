import server/scenarios { CommandResult }
import ./chart
import ./command { untangle }
import ./outline { reading }

test "names may be in boxes, or some of them" {
  page = """
         +---------+    .-------.
         |   Ada   |----|  Sam  |
         |         |    '-------'
         |   CEO   |
         +----+----+
              |
        +-----+------+
        |            |
     ___|___         Cy
    |       |        :
    |  Ben  |........:
    |_______|
    """
  expect reading(page) == "Ada / CEO(*Sam Ben Cy) Ben>Cy"
}

test "boxes may stand right on each other" {
  page = """
       ┌─────┐
       │ Ada │
       └──┬──┘
       ┌──┴──┐
       │ Ben │
       └──┬──┘
      ┌───┴───┐
    ┌─┴──┐ ┌┄┄┴┄┄┐
    │ Cy │ ┆ TBD ┆
    └────┘ └┄┄┄┄┄┘
    """
  expect reading(page) == "Ada(Ben(Cy TBD))"
}

test "a rule across a box doesn't make two positions" {
  expect reading("+-----+\n| Ada |\n+-----+\n| CEO |\n+-----+\n   |\n  Ben") == "Ada / CEO(Ben)"
}

test "a frame around the whole chart is no box" {
  expect reading(
    "+---------+\n|         |\n|   Ada   |\n|    |    |\n|   Ben   |\n|         |\n+---------+"
  ) == "Ada(Ben)"
}

test "a box with a blank for the name is a position, and keeps its team" {
  expect reading("Ada\n |\n+------+\n| ____ |\n| CTO  |\n+------+\n |\nBen") == "Ada(CTO(Ben))"
}

test "an empty box is refused, and isn't taken for part of the line" {
  expect reading("Ada\n |\n+---+\n|   |\n+---+\n |\nBen").contains("this line makes a ring")
}

// A row in a box. One with an upright line in it may be a table, or a chart in a frame.
table Filling | text: Str      | is_upright: Bool {
  nothing     | ""             | false
  words       | "Cy Young"     | false
  blank       | "______"       | false
  short_rule  | "------"       | false
  dots        | "......"       | false
  flanked     | "-- Vacant --" | false
  long_dash   | "Cy -- CTO"    | false
  trailing    | "TBD..."       | false
  bullet      | "- Cy"         | false
  bar         | "Cy | CTO"     | true
  colon       | "Cy  :  CTO"   | true
  plus        | "+ 3"          | true
}

type Fillings = List<Filling> where 1 <= it.size <= 3

test "whatever is in a box, it's one position with its team, or the chart is refused" (
  rows: Fillings,
  is_tight: Bool,
) {
  margin = if is_tight { "" } else { " " }
  walls = rows.map(row => "|{(margin + row.text).pad_end(14)}|\n").join("")
  rule = "+--------------+\n"
  has_words = rows.any(row => row.text.bytes.any(c => c.is_letter()))
  found = chart.read("  Ada\n   |\n{rule}{walls}{rule}   |\n  Ben") catch _ {
    expect not has_words or rows.any(row => row.is_upright)
    return
  }

  expect found.org.positions.map(position => position.manager) == [none, 0, 1]
  expect found.org.dotted.is_empty()
    and found.org.positions.all(position => not position.is_assistant)
  expect found.notes.is_empty() or rows.any(row => row.is_upright)
}

test "a box that only lies below a shared line doesn't hang from it" {
  page = """
                 ┌─────┐
                 │ Ann │
                 └──┬──┘
       ┌────────────┴─────────────┐
    ┌──┴──┐    ┌─────────┐     ┌──┴──┐
    │ Ben │....│ Auditor │     │ Cy  │
    └─────┘    └─────────┘     └─────┘
    """
  expect reading(page) == `refused at 6:14: "Auditor" has a dotted line, but no solid-line manager`
  expect reading(page.replace("│....│", "├────┤")) == "Ann(Ben(*Auditor) Cy)"
  expect reading(in_ascii(page)) == reading(page)
}

// What a shared line has above the middle of a box, and what the lid has there.
table Meeting | line: Str | lid: Str {
  both        | "┬"       | "┴"
  lid_only    | "─"       | "┴"
  arrowhead   | "┬"       | "▼"
  line_only   | "┬"       | "─"
  neither     | "─"       | "─"
}

type Meetings = List<Meeting> where 1 <= it.size <= 5

fn in_ascii(text: Str) -> Text {
  var typed = text.replace("─", "-").replace("│", "|").replace("▼", "v")
  for joint in "┌┐└┘┬┴┼".chars { typed = typed.replace("{joint}", "+") }
  typed
}

test "where boxes hang by joints in their lids, the team is just the boxes that are joined" (
  meetings: Meetings,
  is_ascii: Bool,
) {
  has_joints = meetings.any(meeting => meeting != :neither) and not meetings.has(:line_only)
  var rows: List<Text> = ["└─", "  ", "  ", "  "], team = List<Text>(), notes = List<Text>()
  for id, meeting in meetings {
    rows[0].add("───{meeting.line}─────")
    rows[1].add("┌──{meeting.lid}──┐  ")
    rows[2].add("│ N{id}  │  ")
    rows[3].add("└─────┘  ")
    if meeting == :neither and has_joints {
      notes.push("5:{9 * id + 5}: left out \"N{id}\", which no line joins to the chart")
    } else {
      team.push("N{id}")
    }
  }

  page = "Ada\n│\n{rows.join("\n")}"
  expect reading(if is_ascii { in_ascii(page) } else { page })
    == (["Ada({team.join(" ")})"] + notes).join("\n")
}

test "that holds where the drops are longer, and a name with no box still hangs" {
  page = """
                  Ann
       ┌───────────┴──────────────────┐
       │       ┌─────────┐    Di      │
    ┌──┴──┐    │         │         ┌──┴──┐
    │ Ben │────│ Auditor │         │ Cy  │
    └─────┘    └─────────┘         └─────┘
    """
  expect reading(each("{page}", in_ascii(page))) == "Ann(Ben(*Auditor) Di Cy)"
}

test "the + that ends a stem joins a plain lid only if no other line explains that box" {
  page = """
                   Ann
                    │
       ┌────────────┼─────────────┐
    ┌──┴──┐    ┌─────────┐     ┌──┴──┐
    │ Ben │####│ Auditor │     │ Cy  │
    └─────┘    └─────────┘     └─────┘
    """
  expect reading(in_ascii(page).replace("#", ".")).ends_with("but no solid-line manager")
  expect reading(in_ascii(page).replace("#", "-")) == "Ann(Ben(*Auditor) Cy)"
  expect reading(in_ascii(page).replace("#", " ")) == "Ann(Ben Auditor Cy)"
  expect reading(page.replace("#", ".")) == "Ann(Ben Auditor Cy) Ben~Auditor"
}

test "arrowheads and loose boxes are known on a later page too" with scenarios {
  text = """
    Page 1

      Ada
       |
      Ann

    Page 2

                 +-----+
                 | Ann |
                 +--+--+
                    |
                    V
       +------------+-------------+
    +--+--+    +---------+     +--+--+
    | Ben |----| V. Shah |     | Cy  |
    +-----+    +---------+     +-----+

    """
  stdout = """
    5 positions, 3 with reports, 1 assistant, management depth 3

    Position       Role       Depth  Direct  Team  Page  Reports to
    Ada            manager        0       1     4  1     -
      Ann          manager        1       2     3  1     Ada
        Ben        manager        2       1     1  2     Ann
          V. Shah  assistant      3       0     0  2     Ben
        Cy         staff          2       0     0  2     Ann

    """
  expect untangle("chart.txt", [("chart.txt", text)]) == CommandResult { stdout }
}
