// A sheet for the typist. It has no edges, so a team can be typed first, and put in its place
// later.

// `left`, `right` and `bottom` are the furthest that anything has been typed.
pub data Paper {
  cells: Map<(Int, Int), Char> = Map(),
  left: Int = 0,
  right: Int = 0,
  bottom: Int = 0,
}

pub fn Paper.at(self, row: Int, column: Int) -> Char { @cells.get((row, column)) else ' ' }

pub fn Paper.put(edit self, row: Int, column: Int, c: Char) {
  @cells[(row, column)] = c
  @left = min(@left, column)
  @right = max(@right, column)
  @bottom = max(@bottom, row)
}

pub fn Paper.paste(edit self, other: Paper, down: Int, across: Int) {
  for (row, column), c in other.cells { @put(row + down, column + across, c) }
}

pub fn Paper.text(self) -> Text {
  var rows = List.filled(@bottom + 1, List<Char>())
  for (row, column), c in @cells {
    rows[row].grow_to(column - @left + 1, ' ')
    rows[row][column - @left] = c
  }

  var text = ""
  for row in rows {
    for c in row { text.push_char(c) }
    text.push('\n')
  }

  text
}
