// A page of a file, and the number that's printed on it.
import ../grid { Grid }
import ../label

pub type PageNumber = Int where 0 <= it <= 1 << 32

// A line such as "Page 2 of 5". `title` is the rest of its row, in the columns that it has there.
pub data Printed { number: PageNumber, total: PageNumber? = none, row: Int, title: Text = "" }

// `printed` is the line just below the grid, which is this page's footer or the next one's header.
pub data Page { number: Int, grid: Grid, printed: Printed? = none }

pub fn printed_number(line: Str, row: Int) -> Printed? {
  // In parentheses, it's a reference from the name above it.
  if line.has('(') or line.has(')') or line.has('|') { return none }
  match label.key_of(line.replace("#", " ")).words().list() {
    ["page", digits] => Printed { number: try parse_number(digits), row }
    ["page", digits, "of", total] => Printed {
      number: try parse_number(digits),
      total: try parse_number(total),
      row,
    }
    // "Page 2/5" gives a total, but "Page 2-5" doesn't.
    ["page", digits, second] if parse_number(second) is some(total) => Printed {
      number: try parse_number(digits),
      total: if line.has('/') { total } else { none },
      row,
    }
    else => none
  }
}

pub fn parse_number(digits: Str) -> PageNumber? { PageNumber.of(try digits.parse_digits(10)) }
