import ./grid { Spot }

// The number of each page that has a line on it, and that line's row.
fn drawn_pages(text: Str) -> List<(Int, Int)> {
  var found = List<(Int, Int)>()
  for page in split(text) {
    for row in page.grid.first_row..page.grid.end_row() {
      if page.grid.at(Spot { row, column: 0 }) == '|' { found.push((page.number, row)) }
    }
  }

  found
}

test "a form feed begins a page" {
  expect drawn_pages("|\n\u{c}|\r\n\u{c}\n|") == [(1, 0), (2, 1), (3, 3)]
}

test "page numbers may be headers or footers, with or without form feeds" {
  expect drawn_pages("ACME\nPage 1\n|\n== PAGE 2 of 3 ==\n|") == [(1, 2), (2, 4)]
  expect drawn_pages("|\nPage 1\n|\nPage 2") == [(1, 0), (2, 2)]
  expect drawn_pages("|\n[page 1/2]\n\u{c}|\n[page 2/2]") == [(1, 0), (2, 2)]
  expect drawn_pages("Page 4\n|\n\u{c}Page 7\n|") == [(4, 1), (7, 3)]
}

test "a name or a reference doesn't begin a page" {
  line = each("Larry Page", "Page", "(page 2)", "see page 2", "Page 2 Editor")
  expect drawn_pages("|\n{line}\n|") == [(1, 0), (1, 2)]
}

test "a page of words has a number, but the rest of a footer doesn't" {
  expect drawn_pages("|\n\u{c}Al ... Bo\n\u{c}|") == [(1, 0), (3, 2)]
  expect drawn_pages("|\nPage 1\nConfidential\n\u{c}|\nPage 2") == [(1, 0), (2, 3)]
}

test "footers needn't begin at 1" {
  expect drawn_pages("Al\n|\nBo\nPage 5\n\u{c}Bo\n|\nCy\nPage 6") == [(5, 1), (6, 5)]
}

test "the end of a wrapped reference doesn't begin a page" {
  start = each("see", "continued on", "Bo, from")
  expect drawn_pages("|\n{start}\npage 3\n|") == [(1, 0), (1, 3)]
}
