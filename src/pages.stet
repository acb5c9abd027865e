// Splits a file into pages, at form feeds and at lines such as "--- Page 2 of 5 ---".
import ./grid { Grid }
import ./label

pub type PageNumber = Int where 0 <= it <= 1 << 32

pub data Page { number: Int, grid: Grid }

pub fn split(text: Str) -> List<Page> {
  var pages = List<Page>(), lines = List<Str>(), number = 1, first_row = 0, follows_footer = false
  for row, whole_line in text.lines() {
    for index, line in whole_line.split('\u{c}').list() {
      printed = printed_number(line)
      if index > 0 or printed is not none {
        pages.push(Page { number, grid: Grid(lines, first_row) })
        has_drawing = lines.any(each => each.chars.any(c => is_drawing(c)))

        // The page's own number after its drawing is a footer. Any other heads the next page.
        is_footer = has_drawing and printed == number
        if printed is some(heading) and not is_footer {
          number = heading
        } else if has_drawing or (not follows_footer and lines.any(each => not each.is_blank())) {
          number += 1
        }

        lines.clear()
        first_row = row
        follows_footer = is_footer
      }

      lines.push(if printed is none { line } else { "" })
    }
  }

  pages.push(Page { number, grid: Grid(lines, first_row) })
  pages
}

// The text around a page's number, such as a heading, has none of these.
fn is_drawing(c: Char) -> Bool { c is '|' | '+' | '─'..='╿' }

fn printed_number(line: Str) -> PageNumber? {
  // In parentheses, it's a reference from the name above it.
  if line.has('(') or line.has(')') or line.has('|') { return none }
  match label.key_of(line.replace("#", " ")).words().list() {
    ["page", digits] => parse_number(digits)
    ["page", digits, total] | ["page", digits, "of", total] if parse_number(total) is not none =>
      parse_number(digits)
    else => none
  }
}

pub fn parse_number(digits: Str) -> PageNumber? { PageNumber.of(try digits.parse_digits(10)) }
