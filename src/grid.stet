// A page as a typewriter would print it: rows of characters, each in its column.
import unicode

const tab_width = 8

// A row and a column, which count from 0. Rows count from the top of the file, on every page.
pub data Spot { row: Int, column: Int }

pub table Direction | rows: Int | columns: Int {
  up                | -1        | 0
  down              | 1         | 0
  left              | 0         | -1
  right             | 0         | 1
}

pub table opposite(direction: Direction) -> Direction {
  :up    => :down
  :down  => :up
  :left  => :right
  :right => :left
}

pub fn Direction.is_sideways(self) -> Bool { @rows == 0 }

pub fn Spot.step(self, direction: Direction, distance: Int = 1) -> Spot {
  Spot { row: @row + direction.rows * distance, column: @column + direction.columns * distance }
}

// `chars` has a character for each column, and `starts` says where each column begins in `text`.
type Row { text: Text, chars: List<Char>, starts: List<Size> }

pub type Grid { pub readonly first_row: Int, rows: List<Row> }

pub fn Grid.new(lines: [Str], first_row: Int = 0) -> Grid {
  Grid { first_row, rows: lines.map(line => lay_out(line)) }
}

fn lay_out(line: Str) -> Row {
  var row = Row { text: "", chars: [], starts: [] }
  for grapheme in unicode.graphemes(line) {
    first = grapheme.chars.first() else panic("a grapheme isn't empty")
    width = if first == '\t' {
      tab_width - row.chars.size % tab_width
    } else {
      unicode.display_width(grapheme)
    }

    // What takes no room, such as a control character or a byte-order mark, isn't on the page.
    if width == 0 { continue }
    is_space = unicode.trim(grapheme).is_empty()
    row.chars.grow_by(width, if is_space { ' ' } else { first })
    row.starts.grow_by(width, row.text.size)
    row.text.add(if is_space { " " } else { grapheme })
  }

  row.starts.push(row.text.size)
  row
}

pub fn Grid.end_row(self) -> Int { @first_row + @rows.size }

pub fn Grid.width(self, row: Int) -> Size { @rows[row - @first_row].chars.size }

// The paper is blank beyond the text, in every direction.
pub fn Grid.at(self, spot: Spot) -> Char {
  row = @rows.get(spot.row - @first_row) else return ' '
  row.chars.get(spot.column) else ' '
}

// The text from `start` up to the column `end` of the same row.
pub fn Grid.text(self, start: Spot, end: Int) -> Str {
  row = @rows[start.row - @first_row]
  row.text[row.starts[start.column]..row.starts[end]]
}

// Those of the rows from `from` up to `end` that the page has.
pub fn Grid.rows_between(self, from: Int, end: Int) -> Grid {
  first_row = max(from, @first_row)
  Grid { first_row, rows: @rows[first_row - @first_row..].first_items(end - first_row) }
}

// The rows that aren't blank, without the spaces around them.
pub fn Grid.typed_lines(self) -> List<Text> {
  @rows.map(row => "{row.text.trim()}").filter(line => not line.is_empty())
}

test "tabs, wide characters and accents take the columns that they're shown in" {
  grid = Grid(["a\t|", "王伟 |", "e\u{301}\u{a0}|", "\u{feff}|"])
  expect [(0, 8), (1, 5), (2, 2), (3, 0)].all(
    ((row, column)) => grid.at(Spot { row, column }) == '|'
  )
  expect grid.text(Spot { row: 1, column: 0 }, 4) == "王伟"
  expect grid.at(Spot { row: 2, column: 1 }) == ' ' and grid.at(Spot { row: -1, column: 0 }) == ' '
}
