// Helpers that let a test state an organization in one line.
import ./chart
import ./org { Org }
import ./remark

// An organization as "Boss(*Al Bo(Cy)) Cy>Al Al~Bo", where * marks an assistant, > is a dotted line
// to a manager and ~ is one between peers.
pub fn outline(whole: Org) -> Text {
  var text = outline_from(whole, whole.reports(), org.top)
  for _, line in whole.dotted {
    report = whole.positions[line.report].label.text()
    manager = whole.positions[line.manager].label.text()
    text.add(if line.is_between_peers { " {manager}~{report}" } else { " {report}>{manager}" })
  }

  text
}

fn outline_from(whole: Org, reports: [List<Size>], id: Size) -> Text {
  position = whole.positions[id]
  name = (if position.is_assistant { "*" } else { "" }) + position.label.text()
  team = reports[id].map(report => outline_from(whole, reports, report)).join(" ")
  if team.is_empty() { name } else { "{name}({team})" }
}

// A chart's outline and then its notes, or else why it was refused.
pub fn reading(text: Str) -> Text {
  found = chart.read(text) catch e { return "refused at {remark.place(e.spot)}: {e.message}" }
  var lines: List<Text> = [outline(found.org)]
  for note in found.notes { lines.push("{remark.place(note.spot)}: {note.message}") }
  lines.join("\n")
}
