// Reads a typed chart as an organization.
import ./drawing { Figure }
import ./grid { Grid, Spot }
import ./org { Org, Position }
import ./remark { Note, Refusal }
import ./sheet { Sheet }

pub data Chart { org: Org, notes: List<Note> }

pub fn read(text: Str) -> Chart {
  drawn = drawing.read(Sheet(Grid(text.lines())))
  figures = drawn.figures
  reports = drawn.reports()
  for figure in figures {
    if figure.stub is some(stub) and not stub.is_flat { fail drawing.leads_nowhere(stub.spot) }
  }

  first = find_top(figures, reports)
  var chart = Chart { org: Org(position_of(figures[first], none)), notes: [] }
  var is_placed = List.filled(figures.size, false)
  var waiting: List<(Size, Size)> = [(first, org.top)]
  while waiting.pop() is some((id, position)) {
    is_placed[id] = true
    for report in reports[id] {
      waiting.push((report, chart.org.add(position_of(figures[report], position))))
    }
  }

  for id, figure in figures {
    if is_placed[id] { continue }
    if figure.manager is not none or not reports[id].is_empty() {
      fail Refusal {
        spot: figure.spot,
        message: "no solid line leads from {figure.quoted()} to the top",
      }
    }

    message = "left out {figure.quoted()}, which no line joins to the chart"
    chart.notes.push(Note { spot: figure.spot, message })
  }

  chart
}

fn find_top(figures: [Figure], reports: [List<Size>]) -> Size {
  for id, figure in figures {
    if figure.manager is none and (figures.size == 1 or not reports[id].is_empty()) { return id }
  }

  fail Refusal {
    spot: figures.first()?.spot else Spot { row: 0, column: 0 },
    message: "found no top position with a line down to its reports",
  }
}

fn position_of(figure: Figure, manager: Size?) -> Position {
  Position {
    label: figure.label,
    manager,
    is_assistant: figure.is_assistant,
    line: figure.spot.row + 1,
  }
}
