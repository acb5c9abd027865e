import server/scenarios { CommandResult }
import ../helpers/command { untangle }
import ../helpers/outline { reading }

test "a box that only lies below a shared line doesn't hang from it" {
  page = """
                 ┌─────┐
                 │ Ann │
                 └──┬──┘
       ┌────────────┴─────────────┐
    ┌──┴──┐    ┌─────────┐     ┌──┴──┐
    │ Ben │....│ Auditor │     │ Cy  │
    └─────┘    └─────────┘     └─────┘
    """
  expect reading(page) == `refused at 6:14: "Auditor" has a dotted line, but no solid-line manager`
  expect reading(page.replace("│....│", "├────┤")) == "Ann(Ben(*Auditor) Cy)"
  expect reading(in_ascii(page)) == reading(page)
}

// What a shared line has above the middle of a box, and what the lid has there.
table Setting | line: Str | lid: Str {
  both        | "┬"       | "┴"
  lid_only    | "─"       | "┴"
  arrowhead   | "┬"       | "▼"
  line_only   | "┬"       | "─"
  neither     | "─"       | "─"
}

type Settings = List<Setting> where 1 <= it.size <= 5

fn in_ascii(text: Str) -> Text {
  var typed = text.replace("─", "-").replace("│", "|").replace("▼", "v")
  for joint in "┌┐└┘┬┴┼".chars { typed = typed.replace("{joint}", "+") }
  typed
}

test "where boxes hang by joints in their lids, the team is just the boxes that are joined" (
  settings: Settings,
  is_ascii: Bool,
) {
  has_joints = settings.any(setting => setting != :neither) and not settings.has(:line_only)
  var rows: List<Text> = ["└─", "  ", "  ", "  "], team = List<Text>(), notes = List<Text>()
  for id, setting in settings {
    rows[0].add("───{setting.line}─────")
    rows[1].add("┌──{setting.lid}──┐  ")
    rows[2].add("│ N{id}  │  ")
    rows[3].add("└─────┘  ")
    if setting == :neither and has_joints {
      notes.push("5:{9 * id + 5}: left out \"N{id}\", which no line joins to the chart")
    } else {
      team.push("N{id}")
    }
  }

  page = "Ada\n│\n{rows.join("\n")}"
  expect reading(if is_ascii { in_ascii(page) } else { page })
    == (["Ada({team.join(" ")})"] + notes).join("\n")
}

test "that holds where the drops are longer, and a name with no box still hangs" {
  page = """
                  Ann
       ┌───────────┴──────────────────┐
       │       ┌─────────┐    Di      │
    ┌──┴──┐    │         │         ┌──┴──┐
    │ Ben │────│ Auditor │         │ Cy  │
    └─────┘    └─────────┘         └─────┘
    """
  expect reading(each("{page}", in_ascii(page))) == "Ann(Ben(*Auditor) Di Cy)"
}

test "the + that ends a stem joins a plain lid only if no other line explains that box" {
  page = """
                   Ann
                    │
       ┌────────────┼─────────────┐
    ┌──┴──┐    ┌─────────┐     ┌──┴──┐
    │ Ben │####│ Auditor │     │ Cy  │
    └─────┘    └─────────┘     └─────┘
    """
  expect reading(in_ascii(page).replace("#", ".")).ends_with("but no solid-line manager")
  expect reading(in_ascii(page).replace("#", "-")) == "Ann(Ben(*Auditor) Cy)"
  expect reading(in_ascii(page).replace("#", " ")) == "Ann(Ben Auditor Cy)"
  expect reading(page.replace("#", ".")) == "Ann(Ben Auditor Cy) Ben~Auditor"
}

test "arrowheads and loose boxes are known on a later page too" with scenarios {
  text = """
    Page 1

      Ada
       |
      Ann

    Page 2

                 +-----+
                 | Ann |
                 +--+--+
                    |
                    V
       +------------+-------------+
    +--+--+    +---------+     +--+--+
    | Ben |----| V. Shah |     | Cy  |
    +-----+    +---------+     +-----+

    """
  stdout = """
    5 positions, 3 with reports, 1 assistant, management depth 3

    Position       Role       Depth  Direct  Team  Page  Reports to
    Ada            manager        0       1     4  1     -
      Ann          manager        1       2     3  1     Ada
        Ben        manager        2       1     1  2     Ann
          V. Shah  assistant      3       0     0  2     Ben
        Cy         staff          2       0     0  2     Ann

    """
  expect untangle("chart.txt", [("chart.txt", text)]) == CommandResult { stdout }
}
