// Reads a typed chart as an organization, and accounts for every name on it.
//
// The stages of reading, in order:
//  1. page_breaks   splits the file into `pages`, each a `grid` of characters.
//
// Then `drawing` reads what the pages show. Stages 2 to 7 take one page at a time.
//  2. ink           tells the characters of lines from those of words.
//  3. boxes         finds the boxes, and then `arrowheads` decides what each lone V is.
//  4. sheet         groups the words into blocks.
//  5. wires         follows each line to the blocks that it reaches.
//  6. loose_boxes   detaches the boxes that only lie below a line.
//  7. links         makes a `figure` of each block, with its page `reference` set apart, and a link
//                   of each wire. `trim` says which of the dots that are left need no note.
//  8. side_lines    decides who assists whom on a line from side to side.
//
// Then `assembly` makes one organization of the figures, and records it in a `placement`.
//  9. forest        finds the trees that the solid links make.
// 10. repeats       decides which position each repeat continues, and that joins the trees.
// 11. lost_pages    looks for signs that part of the chart is missing.
//
// Last, this module adds the dotted lines and gathers the notes.
//
// Stage 1 makes trial runs of the later ones, since only the chart around a page number shows if
// it's a header, a footer or, in `page_titles`, part of a position. No later stage calls back.
import ../grid { Grid }
import ../org { DottedLine, Org }
import ../remark { Note, Refusal }
import ./assembly
import ./drawing { Drawing }
import ./figure { Figure }
import ./links
import ./lost_pages
import ./page_breaks
import ./pages { Page }
import ./placement { Placement }

pub data Chart { org: Org, notes: List<Note> }

pub fn read(text: Str) -> Chart {
  all_pages = page_breaks.split(text)
  drawn = drawing.read(all_pages)
  var (placement, repeat_notes) = assembly.assemble(drawn)
  dotted_notes = add_dotted(edit placement.org, drawn, placement.placed)
  lost_pages.check_next_pages(drawn.figures, placement.drawn_as, has_breaks: all_pages.size > 1)

  charted = placement.drawn_as.flat_map(ids => ids.map(id => drawn.figures[id].page))
  notes = drawn.notes
    + repeat_notes
    + left_out(drawn.figures, placement.placed)
    + dotted_notes
    + shared_labels(placement, drawn.figures)
    + title_notes(all_pages)
    + lost_pages.notes(all_pages, charted)
  Chart { org: placement.org, notes: remark.in_order(notes) }
}

fn left_out(figures: [Figure], placed: [Size?]) -> List<Note> {
  var notes = List<Note>()
  for id, figure in figures {
    if placed[id] is not none or figure.is_pointer { continue }
    notes.push(Note {
      spot: figure.spot,
      message: "left out {figure.quoted()}, which no line joins to the chart",
    })
  }

  notes
}

// A title beside a page number is left out, with the notes that it would get on a page of its own.
fn title_notes(all_pages: [Page]) -> List<Note> {
  titles = drawing.read(all_pages
    .filter_map(page => page.printed)
    .map(printed => Page { number: printed.number, grid: Grid([printed.title], printed.row) }))

  titles.notes
    + left_out(titles.figures, List<Size?>.filled(titles.figures.size, none))
    + titles.dotted.map(link => links.unjoined_line(link.spot))
}

fn shared_labels(whole: Placement, figures: [Figure]) -> List<Note> {
  whole.labels.duplicates().map(ids => {
    second = figures[whole.drawn_as[ids[1]][0]]
    Note {
      spot: second.spot,
      message: "counted {second.quoted()} as {ids.size} separate positions",
    }
  })
}

// Of two names that are drawn level, the one nearer the top of the organization is the manager.
// Returns a note for each line that's left out.
fn add_dotted(edit whole: Org, drawn: Drawing, placed: [Size?]) -> List<Note> {
  // Dotted lines add nobody, and change nobody's manager.
  claim whole.positions == (old whole).positions

  // None that reaches a position is lost, and the rest get notes.
  claim if succeeds {
    every link in drawn.dotted {
      match (placed.get(link.upper), placed.get(link.lower)) {
        (some(some(upper)), some(some(lower))) => whole.dotted.has(org.pair(upper, lower))
        (some(none), some(none)) => any note in result { note.spot == link.spot }
        else => false
      }
    }
  }

  depths = whole.depths()
  var notes = List<Note>()
  for link in drawn.dotted {
    // A dotted line in a legend has no position at either end.
    if placed[link.upper] is none and placed[link.lower] is none {
      // One that branches is several links, and gets one note.
      if notes.last()?.spot != link.spot { notes.push(links.unjoined_line(link.spot)) }
      continue
    }

    upper = placed[link.upper] else fail only_dotted(drawn.figures[link.upper])
    lower = placed[link.lower] else fail only_dotted(drawn.figures[link.lower])
    if upper == lower {
      fail Refusal {
        spot: link.spot,
        message: "this dotted line joins {drawn.figures[link.upper].quoted()} to itself",
      }
    }

    is_reversed = link.is_level and depths[lower] < depths[upper]
    (manager, report) = if is_reversed { (lower, upper) } else { (upper, lower) }
    is_between_peers = link.is_level and depths[lower] == depths[upper]
    whole.add_dotted(DottedLine { manager, report, is_between_peers })
    if not is_between_peers and whole.dotted.get(org.pair(upper, lower))?.manager != manager {
      message = "left out a dotted line, which is already drawn the other way around"
      notes.push(Note { spot: link.spot, message })
    }
  }

  notes
}

fn only_dotted(figure: Figure) -> Refusal {
  Refusal {
    spot: figure.spot,
    message: "{figure.quoted()} has a dotted line, but no solid-line manager",
  }
}
