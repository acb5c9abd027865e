// Reads a typed chart as an organization.
import ./drawing { Drawing, Figure }
import ./grid { Grid, Spot }
import ./org { DottedLine, Org, Position }
import ./remark { Note, Refusal }
import ./sheet { Sheet }

pub data Chart { org: Org, notes: List<Note> }

pub fn read(text: Str) -> Chart {
  drawn = drawing.read(Sheet(Grid(text.lines())))
  figures = drawn.figures
  reports = drawn.reports()
  for id, figure in figures {
    is_linked = figure.manager is not none or not reports[id].is_empty()
    if figure.stub is some(stub) and (is_linked or not stub.is_flat) {
      fail drawing.leads_nowhere(stub.spot)
    }
  }

  first = find_top(figures, reports)
  var chart = Chart { org: Org(position_of(figures[first], none)), notes: [] }
  var placed = List<Size?>.filled(figures.size, none)
  var waiting: List<(Size, Size)> = [(first, org.top)]
  while waiting.pop() is some((id, position)) {
    placed[id] = position
    for report in reports[id] {
      waiting.push((report, chart.org.add(position_of(figures[report], position))))
    }
  }

  add_dotted(edit chart.org, drawn, placed)
  for id, figure in figures {
    if placed[id] is not none { continue }
    if figure.manager is not none or not reports[id].is_empty() {
      fail Refusal {
        spot: figure.spot,
        message: "no solid line leads from {figure.quoted()} to the top",
      }
    }

    message = "left out {figure.quoted()}, which no line joins to the chart"
    chart.notes.push(Note { spot: figure.spot, message })
  }

  chart
}

// Of two names that are drawn level, the one nearer the top of the organization is the manager.
fn add_dotted(edit whole: Org, drawn: Drawing, placed: [Size?]) {
  depths = whole.depths()
  for link in drawn.dotted {
    // A dotted line in a legend has no position at either end.
    if placed[link.upper] is none and placed[link.lower] is none { continue }
    upper = placed[link.upper] else fail only_dotted(drawn.figures[link.upper])
    lower = placed[link.lower] else fail only_dotted(drawn.figures[link.lower])
    is_reversed = link.is_level and depths[lower] < depths[upper]
    (manager, report) = if is_reversed { (lower, upper) } else { (upper, lower) }
    is_between_peers = link.is_level and depths[lower] == depths[upper]
    whole.add_dotted(DottedLine { manager, report, is_between_peers })
  }
}

fn only_dotted(figure: Figure) -> Refusal {
  Refusal {
    spot: figure.spot,
    message: "{figure.quoted()} has a dotted line, but no solid-line manager",
  }
}

fn find_top(figures: [Figure], reports: [List<Size>]) -> Size {
  for id, figure in figures {
    if figure.manager is none and (figures.size == 1 or not reports[id].is_empty()) { return id }
  }

  fail Refusal {
    spot: figures.first()?.spot else Spot { row: 0, column: 0 },
    message: "found no top position with a line down to its reports",
  }
}

fn position_of(figure: Figure, manager: Size?) -> Position {
  Position {
    label: figure.label,
    manager,
    is_assistant: figure.is_assistant,
    line: figure.spot.row + 1,
  }
}
