// Finds the page numbers that share a row with a title, as in "Acme Ltd    Page 1 of 3", or that
// are in round brackets. A name with a page reference can look just the same, and so can a list of
// contents.
import ../grid { Grid }
import ../label
import ./drawing { Drawing }
import ./figure { Rows, solidly_linked }
import ./ink
import ./pages { Page, Printed }
import ./reference

// A row that may be a header or a footer. `section` is the index of the page that it's on, before
// any such row has begun another. `title` is the key of its other words.
pub data Titled { section: Size, printed: Printed, title: Text, may_be_reference: Bool }

// What may lie between a title and a page number. Of these, two spaces or one of `separators` sets
// it off.
const separators = "\t:-–—"
const filling = " \u{a0}=*~_{separators}"

pub fn parse(line: Str, section: Size, row: Int) -> Titled? {
  lower = line.lower_ascii()
  first = try lower.find_bytes("page")
  for start in [lower.cut_last_text("page").0.size, first] {
    (end, number) = number_at(line, start, row) else continue
    (front, back) = (without_end(line[..start]), without_start(line[end..]))
    (before, after) = (line[front.size..start], line[end..line.size - back.size])
    ends_row = label.key_of(back).is_empty()
    (title, gap, rest) = if ends_row { (front, before, back) } else { (back, after, front) }
    if not label.key_of(rest).is_empty() or rest.has('|') or before.has('(') != after.has(')') {
      continue
    }

    key = label.key_of(title)
    is_spaced = gap.replace("\u{a0}", " ").contains("  ")
    is_set_off = if key.is_empty() {
      before.has('(') and number.total is not none
    } else {
      before.has('(') or is_spaced or gap.chars.any(c => separators.chars.has(c))
    }

    if not is_set_off { continue }

    // The title keeps its columns, for its note.
    indent = if ends_row { 0 } else { Grid([line[..line.size - back.size]]).width(0) }
    printed = Printed { ..number, title: " ".repeat(indent) + title }
    return Titled {
      section,
      printed,
      title: key,
      may_be_reference: number.total is none and not is_spaced,
    }
  }

  none
}

// The page number that begins at `start`, with its total if it has one, and where it ends.
fn number_at(line: Str, start: Int, row: Int) -> (Int, Printed)? {
  end = try past_digits(line, start)
  if past_digits(line, end) is some(far)
      and pages.printed_number(line[start..far], row) is some(whole)
      and whole.total is not none {
    return (far, whole)
  }

  (end, try pages.printed_number(line[start..end], row))
}

const digits = ascii_set("0123456789")

fn past_digits(line: Str, from: Int) -> Int? {
  line.skip(from + try line[from..].find_in(digits), digits)
}

fn without_end(front: Str) -> Str {
  var rest = front
  while rest.next_back() is some(c) {
    if not (c is '(' | '[' or filling.chars.has(c)) { return front[..rest.size + c.utf8_size()] }
  }

  rest
}

fn without_start(back: Str) -> Str {
  var rest = back
  while rest.chars.first() is some(c) and (c is ')' | ']' or filling.chars.has(c)) {
    _ = rest.next_char()
  }

  rest
}

// Those of `rows` that are headers or footers. `plain` has the pages as they are without them.
pub fn confirmed(rows: [Titled], plain: [Page]) -> List<Titled> {
  if numbering(rows).is_empty() { return [] }
  charted = charted_rows(drawing.read(plain))
  first_charted = charted.map(((_, row)) => row).min() else 0
  var free = List<Titled>(), crowded = List<Titled>()
  for row in rows {
    grid = plain[row.section].grid
    if not charted.has((grid.first_row, row.printed.row)) {
      free.push(row)
    } else if not (row.may_be_reference or is_near_upright(grid, row.printed.row)) {
      crowded.push(row)
    }
  }

  // A header with no blank row beside it is stacked into the nearest label, or met by a line that
  // runs out. So the other pages have to show that it's no part of that position.
  sure = numbering(free) + above_labels(crowded, plain)
  titles = Set.of(sure.map(row => row.title))
  numbers = Set.of(sure.map(row => row.printed.number))
  running =
    (free + crowded).filter(row => titles.has(row.title) and not numbers.has(row.printed.number))
  without_contents((sure + running).sorted_by(row => row.printed.row), first_charted)
}

// The rows that have any part of a position, each after its page's first row. A name with no solid
// link is taken for a position if it has a line, and is like one that has such a link.
fn charted_rows(drawn: Drawing) -> Set<(Int, Int)> {
  linked = solidly_linked(drawn.figures)
  dotted = drawn.dotted_ends()
  bosses = Set.of(drawn.figures.filter_map(figure => figure.manager))
  var reaches = Set<(Int, Rows)>(), rows = Set<(Int, Int)>()
  for id, figure in drawn.figures {
    has_line = dotted.has(id) or figure.stubs.any(stub => not stub.is_flat)
    if figure.manager is not none
        or bosses.has(id)
        or (has_line and not linked.alike(figure.label).is_empty()) {
      _ = reaches.add((figure.page_start, figure.reach))
    }
  }

  for (page_start, reach) in reaches {
    for row in reach.first..=reach.last { _ = rows.add((page_start, row)) }
  }

  rows
}

// The rows that give a total, or have the same title as another.
fn numbering(rows: [Titled]) -> List<Titled> {
  var counts = Map<Text, Int>()
  for row in rows { counts.increment(row.title) }
  rows.filter(row => row.printed.total is not none or counts.get(row.title) != 1)
}

fn is_near_upright(grid: Grid, row: Int) -> Bool {
  ink.classify(grid.rows_between(row - 1, row + 2)).rows
    .any(inks => inks.any(each => each is :stroke(stroke) and stroke.is_upright()))
}

// The rows with no words above them that have no title, or have one title above different words.
fn above_labels(rows: [Titled], plain: [Page]) -> List<Titled> {
  stacked = rows.filter(row => not words_near(row, 1, plain).is_empty())
  var below = Map<Text, Set<Text>>()
  for row in stacked {
    _ = below.get_or_insert(row.title, Set()).add(words_near(row, 1, plain))
  }

  stacked.filter(
    row => words_near(row, -1, plain).is_empty()
      and (row.title.is_empty() or below[row.title].size > 1)
  )
}

// The key of a nearby row, without any page reference.
fn words_near(titled: Titled, down: Int, plain: [Page]) -> Text {
  row = titled.printed.row + down
  lines = plain[titled.section].grid.rows_between(row, row + 1).typed_lines()
  label.key_of(reference.separate(lines).0.join(" "))
}

// An entry in a list of contents has the same title as its page's own header. It's above the first
// position, and another page's number comes between the two.
fn without_contents(rows: [Titled], first_charted: Int) -> List<Titled> {
  var kept = List<Titled>()
  for index, row in rows {
    later = rows[index + 1..]
    is_entry = row.printed.row < first_charted
      and row.printed.total is none
      and later.find_where(other => other.printed.number != row.printed.number) is some(at)
      and later[at..].any(
        other => other.title == row.title and other.printed.number == row.printed.number
      )
    if not is_entry { kept.push(row) }
  }

  kept
}
