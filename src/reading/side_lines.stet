// Decides who assists whom where a solid line runs from side to side, as in "Ann --- Sam". That may
// depend on another page, so it's done once every page has been traced.
import ../grid { Spot }
import ../label_index { LabelIndex }
import ../remark { Refusal }
import ./figure { Figure, reports_of, set_manager, solidly_linked }

// A solid line that meets every name from the side, so its shape doesn't say who assists whom.
pub data SideLine { spot: Spot, figures: List<Size> }

// The signs that a figure is the manager on a side line, surest first.
type Standing = has_manager | has_reports | is_marked | is_named_elsewhere

fn standings_of(figures: [Figure], linked: LabelIndex) -> List<Standing?> {
  reports = reports_of(figures)
  List.filled_by(figures.size, id => {
    name = figures[id].label
    standing: Standing? = if figures[id].manager is not none {
      :has_manager
    } else if not reports[id].is_empty() {
      :has_reports
    } else if figures[id].is_marked() {
      :is_marked
    } else if linked.count(name) > 0
        or linked.abbreviated(name).any(other => figures[other].label.is_shortened_to(name)) {
      :is_named_elsewhere
    } else {
      none
    }

    standing
  })
}

// Works outward along the side lines from the figures that are known to be in the chart. A line
// with no standing at either end, as in a legend, links nobody.
pub fn settle(edit figures: List<Figure>, lines: [SideLine]) {
  linked = solidly_linked(figures)
  standings = standings_of(figures, linked)
  var lines_at = List.filled(figures.size, List<Size>()), settled = Set<Size>()
  for index, line in lines {
    for id in line.figures { lines_at[id].push(index) }
  }

  for standing in Standing.all {
    var waiting = List<Size>()
    for id in reverse 0..standings.size {
      if standings[id] == standing { waiting.push(id) }
    }

    while waiting.pop() is some(boss) {
      for index in lines_at[boss] {
        if not settled.add(index) { continue }
        line = lines[index]
        for other in line.figures.filter(id => id != boss) {
          // A title alone is too weak a sign to make a manager, but it's enough for a tie.
          name = copy figures[other].label
          may_both_repeat = standing == :is_named_elsewhere
            and linked.abbreviated(name).any(id => not figures[id].label.differs_by_vacancy(name))
          if may_both_repeat or (standings[other] == standing and standing != :has_manager) {
            fail unclear_side(line, figures[boss], figures[other])
          }

          set_manager(edit figures, other, boss, is_assistant: true)
          waiting.push(other)
        }
      }
    }
  }
}

fn unclear_side(line: SideLine, one: Figure, other: Figure) -> Refusal {
  names = "{one.quoted()} and {other.quoted()}"
  Refusal {
    spot: line.spot,
    message: "can't tell which of {names} is the assistant; branch this line off below the manager",
  }
}
