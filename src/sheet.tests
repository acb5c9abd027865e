fn blocks_of(text: Str) -> List<Text> {
  Sheet(Grid(text.lines())).blocks.map(block => block.lines.join(" / "))
}

test "stacked words are one block, and two spaces keep neighbors apart" {
  page = """
      Ann Lee   Bob Ray  Vice
    Controller  Sales    President,
                         Plant

    Footnote
    """
  expect blocks_of(page)
    == ["Ann Lee / Controller", "Bob Ray / Sales", "Vice / President, / Plant", "Footnote"]
}

test "a wide gap inside a stack doesn't split it" {
  expect blocks_of("Ann  Lee\nController") == ["Ann Lee / Controller"]
}

test "a line keeps words apart" { expect blocks_of("Ann|Bob\n |\nCy") == ["Ann", "Bob", "Cy"] }

test "a slanted line is refused" {
  expect blocks_of(" Boss\n / \\\nAl  Bo") fails Refusal { spot: Spot { row: 1, column: 1 }, .. }
}
