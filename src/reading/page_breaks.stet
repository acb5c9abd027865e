// Splits a file into pages, at form feeds and at lines such as "--- Page 2 of 5 ---".
import ../grid { Grid }
import ../label
import ./links
import ./page_titles { Titled }
import ./pages { Page, Printed, printed_number }

pub fn split(text: Str) -> List<Page> {
  sections = sections_of(text)
  var rows = List<Titled>()
  for id, section in sections {
    for index, line in section.lines {
      if page_titles.parse(line, id, section.grid.first_row + index) is some(row) { rows.push(row) }
    }
  }

  if rows.is_empty() { return numbered(sections) }
  titled = page_titles.confirmed(rows, numbered(sections)).group_by(row => row.section)
  var parts = List<Section>()
  for id, section in sections { parts.append(section.cut_at(titled.get(id) else [])) }
  numbered(parts)
}

fn numbered(take sections: List<Section>) -> List<Page> {
  has_footers = has_only_footers(sections)
  var pages = List<Page>(), number = 1, follows_footer = false
  for section in take sections {
    // Among headers, the page's own number below its chart is still a footer.
    is_footer = section.printed is some(printed)
      and (has_footers or (printed.number == number and section.has_chart()))
    if is_footer and section.printed is some(own) { number = own.number }
    next = match section.printed {
      some(printed) => if is_footer { printed.number + 1 } else { printed.number }
      none if section.is_blank or (follows_footer and not section.has_chart()) => number
      none => number + 1
    }

    pages.push(Page { number, grid: section.grid, printed: section.printed })
    number = next
    follows_footer = is_footer
  }

  pages
}

// The lines up to a form feed, a page's number or the end of the file. `printed` is that number.
data Section { lines: List<Text>, grid: Grid, is_blank: Bool, printed: Printed? }

fn Section.new(lines: [Str], first_row: Int, printed: Printed?) -> Section {
  Section {
    lines: lines.map(line => "{line}"),
    grid: Grid(lines, first_row),
    is_blank: lines.all(line => line.is_blank()),
    printed,
  }
}

// Whether a name hangs from another here. A title's rule or box doesn't make a chart.
fn Section.has_chart(self) -> Bool {
  links.find([Page { number: 1, grid: @grid }]).figures.any(figure => figure.manager is not none)
}

fn Section.cut_at(self, rows: [Titled]) -> List<Section> {
  lines = @lines.map(line => line[..])
  var parts = List<Section>(), start = 0
  for row in rows {
    end = row.printed.row - @grid.first_row
    parts.push(Section(lines[start..end], @grid.first_row + start, row.printed))
    start = end + 1
  }

  parts + [Section(lines[start..], @grid.first_row + start, @printed)]
}

fn sections_of(text: Str) -> List<Section> {
  var sections = List<Section>(), lines = List<Str>(), first_row = 0
  for row, whole_line in text.lines() {
    for index, line in whole_line.split('\u{c}').list() {
      if index > 0 {
        sections.push(Section(lines, first_row, none))
        lines.clear()
        first_row = row
      }

      if printed_number(line, row) is some(printed) and not ends_reference(lines, line) {
        sections.push(Section(lines, first_row, printed))
        lines.clear()
        first_row = row + 1
      } else {
        lines.push(line)
      }
    }
  }

  sections.push(Section(lines, first_row, none))
  sections
}

// Whether a line is the rest of a reference, as "page 3" is below "continued on".
fn ends_reference(above: [Str], line: Str) -> Bool {
  last = above.last() else return false
  line.trim().lower_ascii().starts_with("page")
    and label.key_of(last).words().last() is some("see" | "on" | "from")
}

// Whether there's a chart just above the first page number, and none below the last.
fn has_only_footers(sections: [Section]) -> Bool {
  first = sections.find_where(section => section.printed is not none) else return false
  last =
    sections.find_last_where(section => section.printed is not none) else panic("there's a first")
  if not sections[first].has_chart() { return false }

  // Page 1 often has no header, and then the words below the last number may be a page of their
  // own.
  may_head_second = sections[first].printed?.number == 2
  sections[last + 1..].all(
    section => section.is_blank or not (may_head_second or section.has_chart())
  )
}
