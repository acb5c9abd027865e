// What a chart shows, as it's drawn: each block of words, and whom it hangs from.
import ./figure { Figure, are_numbered_apart }
import ./links { DottedLink }
import ./pages { Page }
import ./remark { Note }
import ./side_lines

pub type Drawing {
  pub readonly figures: List<Figure>,
  pub readonly dotted: List<DottedLink>,
  pub readonly notes: List<Note>,
}

pub fn read(all_pages: [Page]) -> Drawing {
  var found = links.find(all_pages)
  side_lines.settle(edit found.figures, found.side_lines)
  var drawing = Drawing { figures: found.figures, dotted: found.dotted, notes: found.notes }
  drawing.settle_references()
  drawing
}

// The figures that have a dotted link.
pub fn Drawing.dotted_ends(self) -> Set<Size> {
  Set.of(@dotted.flat_map(link => [link.upper, link.lower]))
}

// Works out which pages each reference means. "Next page" and "previous page" stand for numbers
// only if there are several pages, and no two have the same one.
fn Drawing.settle_references(edit self) {
  if @figures.all(figure => figure.reference is none) { return }
  bosses = Set.of(@figures.filter_map(figure => figure.manager)).keys()
  numbers = Set.of(bosses.map(id => @figures[id].page))
  is_numbered = numbers.size > 1 and are_numbered_apart(@figures, bosses)
  heads = Set.of(
    bosses
      .filter(id => @figures[id].manager is none)
      .map(id => (@figures[id].label.key(), @figures[id].page))
  )

  for edit figure in @figures {
    if figure.reference is none { continue }
    var meant = figure.typed_numbers()
    if is_numbered and figure.reference?.says_previous == true { meant.push(figure.page - 1) }
    if is_numbered and figure.says_next() { meant.push(figure.page + 1) }
    key = figure.label.key()
    figure.leads_on = meant.any(page => heads.has((key, page)))
    figure.meant_pages = meant
  }
}
