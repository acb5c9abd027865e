// The trees that a chart's solid lines make, before any are joined. A head is a figure that has
// reports and no manager.
import ../label_index { LabelIndex }
import ../remark { Refusal }
import ./figure { Figure, reports_of }

pub type Forest {
  pub readonly reports: List<List<Size>>,
  pub readonly heads: List<Size> = [],
  pub readonly head_of: List<Size?>,
  pub readonly hanging: LabelIndex = LabelIndex(),  // The figures that have a manager.
}

pub fn Forest.new(figures: [Figure]) -> Forest {
  var forest = Forest {
    reports: reports_of(figures),
    head_of: List<Size?>.filled(figures.size, none),
  }

  for head, figure in figures {
    if figure.manager is not none { forest.hanging.add(figure.label, head) }
    if figure.manager is not none or forest.reports[head].is_empty() { continue }
    forest.heads.push(head)
    var waiting: List<Size> = [head]
    while waiting.pop() is some(id) {
      forest.head_of[id] = head
      waiting.extend(forest.reports[id])
    }
  }

  for id, figure in figures {
    if figure.manager is not none and not forest.is_in_tree(id) {
      fail Refusal {
        spot: figure.spot,
        message: "the solid lines above {figure.quoted()} go around in a loop",
      }
    }
  }

  forest
}

pub fn Forest.is_in_tree(self, id: Size) -> Bool { @head_of[id] is not none }

pub fn Forest.has_team(self, id: Size) -> Bool { not @reports[id].is_empty() }

// Whether any of these figures is outside the tree below `head`.
pub fn Forest.is_any_outside(self, ids: [Size], head: Size) -> Bool {
  ids.any(id => @head_of[id] != head)
}
