// An organization as it's built from a chart's figures, and which figures stand for each position.
import ../label { Label }
import ../label_index { LabelIndex }
import ../org { Org, Position }
import ./figure { Figure }

pub type Placement {
  pub org: Org,
  pub readonly placed: List<Size?>,                // Each figure's position.
  pub readonly drawn_as: List<List<Size>> = [],    // Each position's figures.
  pub readonly reports: List<List<Size>> = [],     // Of the positions.
  pub readonly labels: LabelIndex = LabelIndex(),  // Of the positions.
}

pub fn Placement.new(figure_count: Size) -> Placement {
  Placement { org: Org.empty(), placed: List<Size?>.filled(figure_count, none) }
}

// Makes a new position of the figure `id`. The first has no manager, and is the top.
pub fn Placement.add(edit self, id: Size, figure: Figure, manager: Size?) {
  position = @org.add(Position {
    label: figure.label,
    manager,
    is_assistant: figure.is_assistant,
    spot: figure.spot,
    page: figure.page,
  })

  @placed[id] = position
  @drawn_as.push([id])
  @reports.push([])
  @labels.add(figure.label, position)
  if manager is some(boss) { @reports[boss].push(position) }
}

pub fn Placement.repeat(edit self, figure: Size, position: Size) {
  // A repeat adds nobody.
  claim @org.size() == (old @org).size()

  @placed[figure] = position
  @drawn_as[position].push(figure)
}

pub fn Placement.label(self, position: Size) -> read Label { @org.positions[position].label }
