import ../grid { Spot }

// Each | in `text` stands for a chart of three rows. Returns the page and the row of each one.
fn drawn_pages(text: Str) -> List<(Int, Int)> {
  var found = List<(Int, Int)>()
  for page in split(text.replace("|", "Al\n|\nBo")) {
    for row in page.grid.first_row..page.grid.end_row() {
      if page.grid.at(Spot { row, column: 0 }) == '|' {
        found.push((page.number, row - 1 - 2 * found.size))
      }
    }
  }

  found
}

test "a form feed begins a page" {
  expect drawn_pages("|\n\u{c}|\r\n\u{c}\n|") == [(1, 0), (2, 1), (3, 3)]
}

test "page numbers may be headers or footers, with or without form feeds" {
  expect drawn_pages("ACME\nPage 1\n|\n== PAGE 2 of 3 ==\n|") == [(1, 2), (2, 4)]
  expect drawn_pages("|\nPage 1\n|\nPage 2") == [(1, 0), (2, 2)]
  expect drawn_pages("|\n[page 1/2]\n\u{c}|\n[page 2/2]") == [(1, 0), (2, 2)]
  expect drawn_pages("Page 4\n|\n\u{c}Page 7\n|") == [(4, 1), (7, 3)]
}

test "a name or a reference doesn't begin a page" {
  line = each("Larry Page", "Page", "(page 2)", "see page 2", "Page 2 Editor")
  expect drawn_pages("|\n{line}\n|") == [(1, 0), (1, 2)]
}

test "a page of words has a number, but the rest of a footer doesn't" {
  expect drawn_pages("|\n\u{c}Al ... Bo\n\u{c}|") == [(1, 0), (3, 2)]
  expect drawn_pages("|\nPage 1\nConfidential\n\u{c}|\nPage 2") == [(1, 0), (2, 3)]
}

test "footers needn't begin at 1" {
  expect drawn_pages("|\nPage 5\n\u{c}|\nPage 6") == [(5, 0), (6, 2)]
}

test "the end of a wrapped reference doesn't begin a page" {
  start = each("see", "continued on", "Bo, from")
  expect drawn_pages("|\n{start}\npage 3\n|") == [(1, 0), (1, 3)]
  expect drawn_pages("|\n{start}\n-- page 3 --\n|") == [(1, 0), (3, 3)]
}

type Numbering = headers | footers | both

// What may be typed around a page's number, and isn't a chart.
table Trim     | text: Str {
  nothing      | ""
  words        | "ACME\n\n"
  rule         | "────────\n\n"
  ruled_title  | "ACME\n════\n\n"
  boxed_title  | "+------+\n| ACME |\n+------+\n\n"
  barred_title | "ACME | R+D | Draft\n\n"
  contents     | "Sales ...... 2\n\n"
}

table Body    | text: Str {
  stem        | "Al\n|\nBo\n\n"
  shared_line | "Al\n+---+\nBo  Cy\n\n"
  bare_line   | "Al\n------\nBo  Cy\n\n"
  side_line   | "Al --- Bo\n\n"
}

type Bodies = List<Body> where it.size <= 4

test "each page has the number that's printed on it, whatever is typed around that" (
  numbering: Numbering,
  first: u8,
  rest: Bodies,
  above: Trim,
  below: Trim,
  has_form_feeds: Bool,
) {
  bodies = [each(Body.stem, Body.shared_line, Body.bare_line)] + rest
  numbers = List.filled_by(bodies.size, index => Int(first) + 1 + index)
  var text = ""
  for index, body in bodies {
    number = "{above.text}Page {numbers[index]}\n{below.text}"
    if numbering != :footers { text.add(number) }
    text.add(body.text)
    if numbering != :headers { text.add(number) }
    if has_form_feeds { text.add("\u{c}") }
  }

  // This is just how headers look if the first page has none, and the last page has only words.
  if numbering == :footers and numbers[0] == 2 and below != :nothing { return }

  expect split(text).filter(page => has_body(page.grid)).map(page => page.number) == numbers
}

fn has_body(page: Grid) -> Bool {
  for row in page.first_row..page.end_row() {
    if page.text(Spot { row, column: 0 }, page.width(row)).starts_with("Al") { return true }
  }

  false
}

test "a first page with no header doesn't make the other headers footers" {
  expect drawn_pages("|\nPage 2\n|\nPage 3\nNotes") == [(1, 0), (2, 2)]
  expect drawn_pages("|\n\u{c}Page 2\n|\n\u{c}Page 3") == [(1, 0), (2, 2)]
}
