// A sheet for the typist. It has no edges, so a team can be typed first, and put in its place
// later.

// The rows and columns that a person's name takes, with any box. `is_head` says that no line comes
// to it from a manager.
pub data Patch {
  person: Int,
  is_head: Bool,
  top: Int,
  bottom: Int,
  left: Int,
  right: Int,
  first_row: Int,  // Of the words.
  last_row: Int,
}

pub fn Patch.moved(self, down: Int, across: Int) -> Patch {
  Patch {
    ..self,
    top: @top + down,
    bottom: @bottom + down,
    left: @left + across,
    right: @right + across,
    first_row: @first_row + down,
    last_row: @last_row + down,
  }
}

pub fn Patch.has(self, row: Int, column: Int) -> Bool {
  @top <= row <= @bottom and @left <= column <= @right
}

// `left`, `right` and `bottom` are the furthest that anything has been typed.
pub data Paper {
  cells: Map<(Int, Int), Char> = Map(),
  patches: List<Patch> = [],
  dotted: Set<(Int, Int)> = Set(),  // Where dotted lines run. They're drawn last, and never pasted.
  left: Int = 0,
  right: Int = 0,
  bottom: Int = 0,
}

pub fn Paper.at(self, row: Int, column: Int) -> Char { @cells.get((row, column)) else ' ' }

pub fn Paper.put(edit self, row: Int, column: Int, c: Char) {
  @cells[(row, column)] = c
  @left = min(@left, column)
  @right = max(@right, column)
  @bottom = max(@bottom, row)
}

pub fn Paper.paste(edit self, other: Paper, down: Int, across: Int) {
  for (row, column), c in other.cells { @put(row + down, column + across, c) }
  @patches.append(other.patches.map(patch => patch.moved(down, across)))
}

pub fn Paper.text(self) -> Text {
  var rows = List.filled(@bottom + 1, List<Char>())
  for (row, column), c in @cells {
    rows[row].grow_to(column - @left + 1, ' ')
    rows[row][column - @left] = c
  }

  var text = ""
  for row in rows {
    for c in row { text.push_char(c) }
    text.push('\n')
  }

  text
}
