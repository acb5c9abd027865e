// What a chart shows, as it's drawn: each block of words, and whom it hangs from.
import ./figure { Figure, Rows, Stub, set_manager, solidly_linked }
import ./grid { Direction, Grid, Spot }
import ./links { DottedLink }
import ./pages { Page }
import ./remark { Note, Refusal }
import ./side_lines { SideLine }

pub type Drawing {
  pub readonly figures: List<Figure>,
  pub readonly dotted: List<DottedLink>,
  pub readonly notes: List<Note>,
}

pub fn read(all_pages: [Page]) -> Drawing {
  var found = links.find(all_pages)
  side_lines.settle(edit found.figures, found.side_lines)
  var drawing = Drawing { figures: found.figures, dotted: found.dotted, notes: found.notes }
  drawing.settle_references()
  drawing
}

// Whether a name hangs from another here. A title's rule or box doesn't make a chart.
pub fn has_chart(grid: Grid) -> Bool {
  links.find([Page { number: 1, grid }]).figures.any(figure => figure.manager is not none)
}

// The rows that have any part of a position, each after its page's first row. A name with no solid
// link is taken for a position if it has a line, and is like one that has such a link.
pub fn Drawing.charted_rows(self) -> Set<(Int, Int)> {
  linked = solidly_linked(@figures)
  dotted = Set.of(@dotted.flat_map(link => [link.upper, link.lower]))
  bosses = Set.of(@figures.filter_map(figure => figure.manager))
  var reaches = Set<(Int, Rows)>(), rows = Set<(Int, Int)>()
  for id, figure in @figures {
    has_line = dotted.has(id) or figure.stubs.any(stub => not stub.is_flat)
    if figure.manager is not none
        or bosses.has(id)
        or (has_line and not linked.alike(figure.label).is_empty()) {
      _ = reaches.add((figure.page_start, figure.reach))
    }
  }

  for (page_start, reach) in reaches {
    for row in reach.first..=reach.last { _ = rows.add((page_start, row)) }
  }

  rows
}

// Works out which pages each reference means. "Next page" and "previous page" stand for numbers
// only if there are several pages, and no two have the same one.
fn Drawing.settle_references(edit self) {
  if @figures.all(figure => figure.reference is none) { return }
  bosses = Set.of(@figures.filter_map(figure => figure.manager)).keys()
  numbers = Set.of(bosses.map(id => @figures[id].page))
  is_numbered = numbers.size >= max(2, Set.of(bosses.map(id => @figures[id].page_start)).size)
  heads = Set.of(
    bosses
      .filter(id => @figures[id].manager is none)
      .map(id => (@figures[id].label.key(), @figures[id].page))
  )

  for edit figure in @figures {
    if figure.reference is none { continue }
    var meant = figure.referred_pages()
    if is_numbered and figure.reference?.names_previous == true { meant.push(figure.page - 1) }
    if is_numbered and figure.looks_ahead() { meant.push(figure.page + 1) }
    key = figure.label.key()
    figure.leads_on = meant.any(page => heads.has((key, page)))
    figure.meant_pages = meant
  }
}
