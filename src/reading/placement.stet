// An organization as it's built from a chart's figures, and which figures stand for each position.
import ../label { Label }
import ../label_index { LabelIndex }
import ../org { Org, Position }
import ./figure { Figure }

pub type Placement {
  pub org: Org,
  pub readonly placed: List<Size?>,                // Each figure's position.
  pub readonly drawn_as: List<List<Size>> = [],    // Each position's figures.
  pub readonly reports: List<List<Size>> = [],     // Of the positions.
  pub readonly labels: LabelIndex = LabelIndex(),  // Of the positions.
}

// Begins with the figure `top` alone.
pub fn Placement.new(figures: [Figure], top: Size) -> Placement {
  var placement = Placement {
    org: Org(position_of(figures[top], none)),
    placed: List<Size?>.filled(figures.size, none),
  }

  placement.register(top, org.top)
  placement
}

// Makes a new position of the figure `id`.
pub fn Placement.add(edit self, id: Size, figure: Figure, manager: Size) {
  position = @org.add(position_of(figure, manager))
  @register(id, position)
  @reports[manager].push(position)
}

fn position_of(figure: Figure, manager: Size?) -> Position {
  Position {
    label: figure.label,
    manager,
    is_assistant: figure.is_assistant,
    spot: figure.spot,
    page: figure.page,
  }
}

fn Placement.register(edit self, figure: Size, position: Size) {
  @placed[figure] = position
  @drawn_as.push([figure])
  @reports.push([])
  @labels.add(@org.positions[position].label, position)
}

pub fn Placement.repeat(edit self, figure: Size, position: Size) {
  // A repeat adds nobody.
  claim @org.size() == (old @org).size()

  @placed[figure] = position
  @drawn_as[position].push(figure)
}

pub fn Placement.label(self, position: Size) -> read Label { @org.positions[position].label }
