// Helpers that let a test state an organization in one line.
import ../label { Label }
import ../org { DottedLine, Org, Position }
import ../reading/chart
import ../remark

// An organization as "Boss(*Al Bo(Cy)) Cy>Al Al~Bo", where * marks an assistant, > is a dotted line
// to a manager and ~ is one between peers.
pub fn outline(whole: Org) -> Text {
  var text = outline_from(whole, whole.reports(), org.top)
  for _, line in whole.dotted {
    report = whole.positions[line.report].label.text()
    manager = whole.positions[line.manager].label.text()
    text.add(if line.is_between_peers { " {manager}~{report}" } else { " {report}>{manager}" })
  }

  text
}

fn outline_from(whole: Org, reports: [List<Size>], id: Size) -> Text {
  position = whole.positions[id]
  name = (if position.is_assistant { "*" } else { "" }) + position.label.text()
  team = reports[id].map(report => outline_from(whole, reports, report)).join(" ")
  if team.is_empty() { name } else { "{name}({team})" }
}

// A chart's outline and then its notes, or else why it was refused.
pub fn reading(text: Str) -> Text {
  found = chart.read(text) catch e { return "refused at {remark.place(e.spot)}: {e.message}" }
  var lines: List<Text> = [outline(found.org)]
  for note in found.notes { lines.push("{remark.place(note.spot)}: {note.message}") }
  lines.join("\n")
}

// The organization that an outline such as "Boss(*Al Bo(Cy)) Cy>Al" describes, with one-word names.
// A slash parts the lines of a label, as in "Al/CFO".
pub fn from_outline(text: Str) -> Org {
  words = text.replace("(", " ( ").replace(")", " ) ").words().map(word => "{word}")
  var whole = Org(Position { label: stacked(words[0]) }), managers = List<Size>()
  for word in words[1..] {
    if word == "(" {
      managers.push(whole.size() - 1)
    } else if word == ")" {
      _ = managers.pop()
    } else if word.cut('>') is (report, some(manager)) {
      whole.add_dotted(DottedLine {
        manager: named(whole, manager),
        report: named(whole, report),
        is_between_peers: false,
      })
    } else if word.cut('~') is (one, some(other)) {
      whole.add_dotted(DottedLine {
        manager: named(whole, one),
        report: named(whole, other),
        is_between_peers: true,
      })
    } else {
      name = stacked(word.trim_prefix("*"))
      _ = whole.add(Position {
        label: name,
        manager: managers.last(),
        is_assistant: word.starts_with("*"),
      })
    }
  }

  whole
}

fn stacked(word: Str) -> Label { Label { lines: word.split('/').map(line => "{line}") } }

fn named(whole: Org, name: Str) -> Size {
  whole.positions.find_where(position => position.label.text() == name) else panic("no {name}")
}
