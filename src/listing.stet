// Writes the reporting list.
import unicode
import ./org { Org, top }

pub fn text(whole: Org) -> Text {
  (depths, team_sizes, reports) = (whole.depths(), whole.team_sizes(), whole.reports())
  var rows: List<List<Text>> = [["Position", "Depth", "Direct", "Team", "Reports to"]]
  for id in whole.reading_order() {
    position = whole.positions[id]
    rows.push([
      "  ".repeat(depths[id]) + position.label.text(),
      "{depths[id]}",
      "{reports[id].size}",
      "{team_sizes[id]}",
      if position.manager is some(boss) { whole.positions[boss].label.text() } else { "-" },
    ])
  }

  "{summary(whole)}\n\n" + unicode.format_table(rows, [:left, :right, :right, :right])
}

fn summary(whole: Org) -> Text {
  managers = whole.reports().count(direct => not direct.is_empty())
  "{positions(whole.size())}, {managers.with_noun("manager", "managers")}, "
    + "management depth {whole.depth()}"
}

pub fn positions(count: Int) -> Text { count.with_noun("position", "positions") }
