fn blocks_of(text: Str) -> List<Text> {
  Sheet(Grid(text.lines())).blocks.map(block => block.lines.join(" / "))
}

test "stacked words are one block, and two spaces keep neighbors apart" {
  page = """
      Ann Lee   Bob Ray  Vice
    Controller  Sales    President,
                         Plant

    Footnote
    """
  expect blocks_of(page)
    == ["Ann Lee / Controller", "Bob Ray / Sales", "Vice / President, / Plant", "Footnote"]
}

test "a wide gap inside a stack doesn't split it" {
  expect blocks_of("Ann  Lee\nController") == ["Ann Lee / Controller"]
}

test "a line keeps words apart" { expect blocks_of("Ann|Bob\n |\nCy") == ["Ann", "Bob", "Cy"] }

test "a slanted line is refused" {
  expect blocks_of(" Boss\n / \\\nAl  Bo") fails Refusal { spot: Spot { row: 1, column: 1 }, .. }
}

type Dots = List<(Bool, Bool)> where 1 <= it.size <= 4

test "dotted lines never cut up a label that has a solid line" (dots: Dots) {
  (above, below) = each(("     |\n", ""), ("", "     |"), ("     +----\n", ""), ("    |\n", ""))
  var page = "", lines = List<Text>()
  for row, (is_left, is_right) in dots {
    lines.push("N{row}")
    page.add(
      "{if is_left { "...." } else { "    " }} N{row} {if is_right { "- - -" } else { "" }}\n"
    )
  }

  expect blocks_of(above + page + below) == [lines.join(" / ")]
}

test "nor an assistant's, though they still part the rows of a list" {
  expect blocks_of("--- Sam ....\n    Aide ...") == ["Sam / Aide"]
  expect blocks_of("---------\nAl ... Bo\nCy ... Di") == ["Al", "Bo", "Cy", "Di"]
}
