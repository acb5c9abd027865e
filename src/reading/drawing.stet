// What a chart shows, as it's drawn: each block of words, and whom it hangs from.
import ../remark { Note }
import ./figure { Figure }
import ./links { DottedLink }
import ./pages { Page }
import ./side_lines

pub type Drawing {
  pub readonly figures: List<Figure>,
  pub readonly dotted: List<DottedLink>,
  pub readonly notes: List<Note>,
}

pub fn read(all_pages: [Page]) -> Drawing {
  var found = links.find(all_pages)
  side_lines.settle(edit found.figures, found.side_lines)
  Drawing { figures: found.figures, dotted: found.dotted, notes: found.notes }
}

// The figures that have a dotted link.
pub fn Drawing.dotted_ends(self) -> Set<Size> {
  Set.of(@dotted.flat_map(link => [link.upper, link.lower]))
}
