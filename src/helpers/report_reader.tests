// Reads the printed changes as a person would. It panics at a line that it doesn't understand.

pub data Report {
  totals: List<Text> = [],
  moves: List<Move> = [],
  added: List<Entry> = [],
  removed: List<Entry> = [],
  relabeled: List<Relabeling> = [],
  recast: List<(Text, Bool)> = [],  // Each name, and whether it becomes an assistant.
  dotted_added: List<Line> = [],
  dotted_removed: List<Line> = [],
}

// Only a move of several has a title. Each mover is a label and the words after it.
pub data Move { title: Text?, from: Text, to: Text, movers: List<(Text, Text)> }

// Where only the indent shows the manager, `below` is that entry's index, and `boss` is its label.
pub data Entry { label: Text, boss: Text, is_assistant: Bool, below: Size? = none }

pub data Relabeling { section: Text, from: Text, to: Text }

pub data Line { report: Text, manager: Text, is_between_peers: Bool }

pub fn read(text: Str) -> Report {
  var report = Report {}, titles = Set<Text>()
  if text == "No changes.\n" { return report }
  for index, section in text.split_text("\n\n").list() {
    lines = section.lines()
    if index == 0 {
      report.totals = lines.map(line => "{line}")
      continue
    }

    body = lines[1..].map(line => after(line, "  "))
    if body.is_empty() or not titles.add(lines[0]) { panic("{lines[0]} is empty, or comes twice") }
    match lines[0] {
      "Moved" => report.moves = read_moves(body)
      "Added" => report.added = read_entries(body)
      "Removed" => report.removed = read_entries(body)
      "New holder" | "New title" | "Renamed" => for line in body {
        (from, to) = split_at(line, " becomes ")
        report.relabeled.push(Relabeling { section: lines[0], from, to })
      }
      "Changed role" => report.recast = body.map(line => read_role(line))
      "Dotted lines added" => report.dotted_added = body.map(line => read_line(line))
      "Dotted lines removed" => report.dotted_removed = body.map(line => read_line(line))
      else => panic("an unknown section, {lines[0]}")
    }
  }

  report
}

fn after(line: Str, prefix: Str) -> Text {
  "{line.strip_prefix(prefix) else panic("'{line}' doesn't begin with '{prefix}'")}"
}

fn split_at(line: Str, separator: Str) -> (Text, Text) {
  (first, rest) = line.cut_text(separator)
  ("{first}", "{rest else ""}")
}

fn read_moves(lines: [Text]) -> List<Move> {
  var moves = List<Move>(), next = 0
  while next < lines.size {
    (first, from, to) =
      (lines[next], after(lines[next + 1], "  from "), after(lines[next + 2], "  to   "))
    var movers = List<(Text, Text)>()
    next += 3
    while lines.get(next) is some(line) and line.starts_with(" ") {
      movers.push(split_at(after(line, "  - "), ", "))
      next += 1
    }

    moves.push(
      if movers.is_empty() {
        Move { title: none, from, to, movers: [split_at(first, ", ")] }
      } else {
        Move { title: first, from, to, movers: movers.sorted() }
      }
    )
  }

  moves
}

fn read_entries(lines: [Text]) -> List<Entry> {
  var entries = List<Entry>(), above = List<Size>()
  for line in lines {
    (label, place) = split_at(line.trim_start(), ", ")
    above.truncate((line.size - line.trim_start().size) / 2)
    is_assistant = place.starts_with("assistant")
    below = if place.is_empty() { above.last() } else { none }
    boss = if place.is_empty() {
      copy entries[below else panic("{label} has no manager")].label
    } else {
      after(
        place,
        if is_assistant {
          "assistant to "
        } else if place == "at the top" {
          "at "
        } else {
          "under "
        },
      )
    }

    above.push(entries.size)
    entries.push(Entry { label, boss, is_assistant, below })
  }

  entries
}

fn read_role(line: Str) -> (Text, Bool) {
  if line.strip_suffix(" becomes an assistant") is some(name) { return ("{name}", true) }
  ("{line.strip_suffix(" stops being an assistant") else panic("'{line}' isn't a role")}", false)
}

fn read_line(line: Str) -> Line {
  if line.strip_suffix(", as peers") is some(names) {
    (manager, report) = split_at(names, " and ")
    return Line { report, manager, is_between_peers: true }
  }

  (report, manager) = split_at(line, " reports to ")
  Line { report, manager, is_between_peers: false }
}
