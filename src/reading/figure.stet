// A block of words on a chart, and whom it hangs from.
import ../grid { Spot }
import ../label { Label }
import ../label_index { LabelIndex }
import ../remark { Refusal }
import ./boxes { Frame }
import ./ink { Style }
import ./pages { Page }
import ./reference { Reference }
import ./sheet { Block }

// One block of words. It may turn out to be a position, or only a heading.
pub data Figure {
  label: Label,
  page: Int,
  page_start: Int,  // The page's first row, which tells apart two pages with one number.
  spot: Spot,
  last_row: Int,
  reach: Rows,  // With its box, its lines and the references at their ends.
  reference: Reference?,
  is_pointer: Bool,  // It's nothing but a reference.
  manager: Size? = none,
  is_assistant: Bool = false,
  stubs: List<Stub> = [],
}

pub data Rows { first: Int, last: Int }

pub fn Rows.including(self, other: Rows) -> Rows {
  Rows { first: min(@first, other.first), last: max(@last, other.last) }
}

// A line that leaves a figure and reaches nothing else. A flat one may be a heading's ornament.
pub data Stub { spot: Spot, style: Style, is_flat: Bool }

pub fn Figure.new(block: Block, frame: Frame?, page: Page) -> Figure {
  (lines, found) = reference.separate(block.lines)
  parts_around_references = if found is none {
    []
  } else {
    block.lines.flat_map(line => reference.parts_around(line))
  }

  Figure {
    label: Label {
      lines: if lines.is_empty() { block.lines } else { lines },
      parts_around_references,
    },
    page: page.number,
    page_start: page.grid.first_row,
    spot: block.spot,
    last_row: block.last_row,
    reach: Rows { first: frame?.top else block.spot.row, last: frame?.bottom else block.last_row },
    reference: found,
    is_pointer: lines.is_empty(),
  }
}

// Whether the figure shows that it's drawn somewhere else too.
pub fn Figure.is_marked(self) -> Bool {
  @reference is not none or @stubs.any(stub => not stub.is_flat)
}

// The page numbers in its reference. Only repeats.stet ever takes "next page" for a number too.
pub fn Figure.typed_numbers(self) -> List<Int> { @reference?.numbers else [] }

pub fn Figure.says_from(self) -> Bool { @reference?.says_from else false }

pub fn Figure.says_next(self) -> Bool { @reference?.says_next else false }

pub fn Figure.quoted(self) -> Text { "\"{@label.text()}\"" }

pub fn set_manager(edit figures: List<Figure>, report: Size, boss: Size, is_assistant: Bool) {
  // A second manager is refused, and never replaces the first.
  claim if (old figures)[report].manager is not none { fails }
  claim if succeeds { figures[report].manager == boss }

  figure = figures[report]
  if figure.manager is some(other) {
    message = if other == boss {
      "two lines come down to {figure.quoted()}; if that's two positions, put two spaces between them"
    } else {
      "{figure.quoted()} has two solid-line managers, {figures[other].quoted()} and "
        + figures[boss].quoted()
    }

    fail Refusal { spot: figure.spot, message }
  }

  figures[report].manager = boss
  figures[report].is_assistant = is_assistant
}

// Whether the pages that these figures are on each have a number of their own.
pub fn are_numbered_apart(figures: [Figure], ids: [Size]) -> Bool {
  Set.of(ids.map(id => figures[id].page)).size >= Set.of(ids.map(id => figures[id].page_start)).size
}

// The figures that hang from each figure: its assistants, and then the rest from left to right.
pub fn reports_of(figures: [Figure]) -> List<List<Size>> {
  var reports = List.filled(figures.size, List<Size>())
  for id, figure in figures {
    if figure.manager is some(boss) { reports[boss].push(id) }
  }

  for edit team in reports {
    team.sort_by(id => if figures[id].is_assistant { -1 } else { figures[id].spot.column })
  }

  reports
}

// The figures that have a manager or reports so far.
pub fn solidly_linked(figures: [Figure]) -> LabelIndex {
  reports = reports_of(figures)
  var linked = LabelIndex()
  for id, figure in figures {
    if figure.manager is not none or not reports[id].is_empty() { linked.add(figure.label, id) }
  }

  linked
}
