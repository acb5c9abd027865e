// Turns each page's blocks into figures, and its wires into links between them.
import ../grid { Direction, Spot }
import ../remark { Note, Refusal }
import ./figure { Figure, Rows, Stub, set_manager }
import ./loose_boxes
import ./pages { Page }
import ./reference
import ./sheet { Sheet }
import ./side_lines { SideLine }
import ./trim
import ./wires { Contact, End, Tap, Wire }

// `upper` is drawn above `lower`, unless they're level.
pub data DottedLink { upper: Size, lower: Size, is_level: Bool, spot: Spot }

// A solid link is kept as a figure's manager, unless it's one of the `side_lines`.
pub data Links {
  figures: List<Figure> = [],
  side_lines: List<SideLine> = [],
  dotted: List<DottedLink> = [],
  notes: List<Note> = [],
}

pub fn find(all_pages: [Page]) -> Links {
  var links = Links {}
  number_rows = Set.of(all_pages.filter_map(page => page.printed?.row))
  for page in all_pages { links.add_page(page, number_rows) }
  links
}

fn Links.add_page(edit self, page: Page, number_rows: Set<Int>) {
  sheet = Sheet(page.grid)
  var traced = wires.follow(sheet)
  loose_boxes.detach(page.grid, sheet, edit traced)

  // From here on, a wire's ends are numbered among the figures of all the pages.
  for edit wire in traced {
    wire.ends = wire.ends.map(end => End { ..end, block: end.block + @figures.size })
  }

  for id, block in sheet.blocks { @figures.push(Figure(block, sheet.frames.get(id), page)) }

  solid = traced.filter(wire => wire.style == :solid)
  entered = Set.of(solid.flat_map(wire => reached(wire, :down, :aimed)))
  junctions = traced.map(wire => Junction(wire, entered))
  var idle = List<Wire>()
  for index, wire in traced {
    @extend_reach(wire, junctions[index].ends())
    match wire.style {
      :solid => @add_solid(wire, @without_pointers(junctions[index]))
      :dotted => if not @add_dotted(wire, junctions) { idle.push(wire) }
    }
  }

  for spot in trim.line_starts(sheet, idle, solid, number_rows) { @notes.push(unjoined_line(spot)) }
}

fn Links.extend_reach(edit self, wire: Wire, ends: [Size]) {
  var rows = Rows { first: wire.spot.row, last: wire.last().row }
  for id in ends {
    if @figures[id].is_pointer { rows = rows.including(@figures[id].reach) }
  }

  for id in ends { @figures[id].reach = rows.including(@figures[id].reach) }
}

// The blocks that a solid wire really joins.
data Junction { above: List<Size>, below: List<Size>, beside: List<Size> }

// A name that merely touches a wire counts only where the wire, or the name, would otherwise lack
// an end. `entered` has the blocks that some line comes down to.
fn Junction.new(wire: Wire, entered: Set<Size>) -> Junction {
  beside = distinct(reached(wire, :left, :aimed) + reached(wire, :right, :aimed))
  sides = Set.of(beside)
  hanging = distinct(reached(wire, :down, :passing))
    .filter(block => not entered.has(block) and not sides.has(block))
  var above = reached(wire, :up, :aimed), below = reached(wire, :down, :aimed)
  if above.is_empty() {
    above = reached(wire, :up, :joint).filter(block => not sides.has(block))
  }

  // With less than this below it, a line under some words is an underline.
  if above.is_empty() and beside.is_empty() and (below.size > 0 or hanging.size > 1) {
    above = reached(wire, :up, :passing)
  }

  if not above.is_empty() { below.extend(hanging) }
  Junction { above: distinct(above), below, beside }
}

fn Junction.ends(self) -> List<Size> { @above + @beside + @below }

fn reached(wire: Wire, toward: Direction, contact: Contact) -> List<Size> {
  wire.ends.filter(end => end.toward == toward and end.contact == contact).map(end => end.block)
}

fn distinct(blocks: [Size]) -> List<Size> { Set.of(blocks).keys() }

// A reference at the end of a line belongs to the line's manager, or else to its only name.
fn Links.without_pointers(edit self, junction: Junction) -> Junction {
  named = Junction {
    above: junction.above.filter(id => not @figures[id].is_pointer),
    below: junction.below.filter(id => not @figures[id].is_pointer),
    beside: junction.beside.filter(id => not @figures[id].is_pointer),
  }

  pointers = junction.ends().filter(id => @figures[id].is_pointer)
  if named.ends().first() is some(owner) and not pointers.is_empty() {
    references = ([owner] + pointers).filter_map(id => @figures[id].reference)
    @figures[owner].reference = reference.combined(references)
  }

  named
}

fn Links.add_solid(edit self, wire: Wire, junction: Junction) {
  Junction { above, below, beside } = junction
  if not @is_link(wire, junction.ends()) { return }

  // The sides of a box that wasn't recognized would pass its team on to the manager above it.
  if wire.ring is some(spot) {
    message = "this line makes a ring; if that's a box, it needs a name, and no upright line inside"
    fail Refusal { spot, message }
  }

  if above is [boss] {
    for assistant in beside {
      set_manager(edit @figures, assistant, boss, is_assistant: true)
    }

    for report in below {
      set_manager(edit @figures, report, boss, is_assistant: false)
    }
  } else if above is [first, second, ..] {
    names = "{@figures[first].quoted()} and {@figures[second].quoted()}"
    fail Refusal { spot: wire.spot, message: "this line has two managers above it, {names}" }
  } else if below.is_empty() {
    @side_lines.push(SideLine { spot: wire.spot, figures: beside })
  } else {
    // A line that leaves a manager's side and turns down is an assistant's, unless it's shared.
    [boss] = beside
      else fail Refusal { spot: wire.spot, message: "this line has no manager above it" }
    for report in below {
      set_manager(edit @figures, report, boss, is_assistant: below.size == 1)
    }
  }
}

// The highest name on a dotted line is the manager of the others. A line that stops at a solid one
// reaches that line's manager. Returns false if the line links nobody.
fn Links.add_dotted(edit self, wire: Wire, junctions: [Junction]) -> Bool {
  // A dotted line gives nobody a solid-line manager, and takes none away.
  claim has_same_managers(@figures, old @figures)

  // A line that's said to link anyone is kept.
  claim if succeeds { result == (@dotted.size > old @dotted.size) }

  for spot in wire.crossroads {
    message =
      "the dotted lines that meet here were read as joined, and may have been meant to cross"
    @notes.push(Note { spot, message })
  }

  var aimed = wire.ends.filter(end => end.contact == :aimed).map(end => end.block)
  if reached(wire, :up, :aimed).is_empty() { aimed.extend(reached(wire, :up, :joint)) }
  ends = distinct(aimed + wire.taps.map(tap => tapped_manager(tap, junctions[tap.wire])))
    .sorted_by(id => (@figures[id].last_row, @figures[id].spot.column))
  if not @is_link(wire, ends) { return false }

  // A row of dots that falls short at both ends is one line.
  for _, tips in wire.dead_ends.group_by(tip => tip.row) {
    @notes.push(Note {
      spot: tips[0],
      message: "left out a dotted line that branches off and reaches no name",
    })
  }

  upper = ends[0]
  for lower in ends[1..] {
    is_level = @figures[lower].spot.row <= @figures[upper].last_row
    if is_level and ends.size > 2 {
      message = "can't tell who is the manager on this dotted line; draw a line for each pair"
      fail Refusal { spot: wire.spot, message }
    }

    @dotted.push(DottedLink { upper, lower, is_level, spot: wire.spot })
  }

  true
}

pub fn unjoined_line(spot: Spot) -> Note {
  Note { spot, message: "left out a dotted line, which joins no two positions" }
}

spec fn has_same_managers(figures: [Figure], others: [Figure]) -> Bool {
  figures.size == others.size
    and every id, figure in figures { figure.manager == others[id].manager }
}

// On the drop to one of several reports, the line could as well be meant for that report.
fn tapped_manager(tap: Tap, junction: Junction) -> Size {
  is_unclear = tap.is_on_drop and junction.below.size > 1
  if junction.above is [boss] and not is_unclear { return boss }
  fail Refusal {
    spot: tap.spot,
    message: "can't tell whom this dotted line is for; take it to a name",
  }
}

// Whether a wire that reaches these figures links them. One that reaches none is decoration.
fn Links.is_link(edit self, wire: Wire, ends: [Size]) -> Bool {
  claim has_same_managers(@figures, old @figures)

  if ends is [only] {
    spot = wire.loose_end else wire.spot
    @figures[only].stubs.push(Stub { spot, style: wire.style, is_flat: wire.loose_end is none })
  } else if ends.size > 1 and wire.loose_end is some(spot) {
    fail leads_nowhere(spot)
  }

  ends.size > 1
}

pub fn leads_nowhere(spot: Spot) -> Refusal {
  Refusal { spot, message: "this line doesn't reach a name or another line" }
}
