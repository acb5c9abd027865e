// Writes the reporting list.
import unicode
import ./org { DottedLine, Org, Position }

// Deeper positions line up with this level, or one long chain would widen every row.
pub const max_indent = 20

pub fn indent(depth: Int) -> Text { "  ".repeat(min(depth, max_indent)) }

pub fn text(whole: Org) -> Text {
  (depths, head_counts, reports) = (whole.depths(), whole.head_counts(), whole.reports())
  var rows: List<List<Text>> = [
    ["Position", "Role", "Depth", "Direct", "Team", "Page", "Reports to"],
  ]
  for id in whole.reading_order() {
    position = whole.positions[id]
    rows.push([
      indent(depths[id]) + position.label.text(),
      role(position, reports[id].size),
      "{depths[id]}",
      "{reports[id].count(report => whole.positions[report].is_counted)}",
      "{head_counts[id]}",
      "{position.page}",
      if position.manager is some(boss) { whole.positions[boss].label.text() } else { "-" },
    ])
  }

  "{summary(whole)}\n\n"
    + unicode.format_table(rows, [:left, :left, :right, :right, :right])
    + dotted_lines(whole)
}

fn dotted_lines(whole: Org) -> Text {
  if whole.dotted.is_empty() { return "" }
  var section = "\nDotted lines, which count in no team\n"
  for _, line in whole.dotted {
    report = whole.positions[line.report].label.text()
    manager = whole.positions[line.manager].label.text()
    section.add("  {dotted_line(line, report, manager)}\n")
  }

  section
}

pub fn dotted_line(line: DottedLine, report: Str, manager: Str) -> Text {
  if line.is_between_peers {
    "{manager} and {report}, as peers"
  } else {
    "{report} reports to {manager}"
  }
}

fn role(position: Position, direct_reports: Int) -> Str {
  if not position.is_counted { return "vacant" }
  if position.is_assistant { "assistant" } else if direct_reports > 0 { "manager" } else { "staff" }
}

fn summary(whole: Org) -> Text {
  managers = Set.of(whole.positions.filter_map(position => position.manager))
    .count(boss => whole.positions[boss].is_counted)
  assistants = whole.positions.count(position => position.is_assistant and position.is_counted)
  "{counted(whole.head_count(), "position")}, {managers} with reports, "
    + "{counted(assistants, "assistant")}, management depth {whole.depth()}"
}

pub fn counted(count: Int, noun: Str) -> Text {
  "{count} {noun}{if count == 1 { "" } else { "s" }}"
}
