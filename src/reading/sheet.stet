// A page whose words have been grouped into blocks, with the strokes that lie between them.
import graph
import printf
import ../grid { Direction, Grid, Spot }
import ../remark { Refusal }
import ./arrowheads
import ./boxes { Frame }
import ./ink { Ink, Inks, Stroke, Style, max_side_gap }

// Words that belong together. `spot` is where the first of them begins, and `left` and `right` are
// the outermost columns that any of them takes.
pub data Block { lines: List<Text>, spot: Spot, last_row: Int, left: Int, right: Int }

type Cell = blank | block(Size) | stroke(Stroke)

pub type Sheet {
  pub readonly blocks: List<Block>,
  pub readonly frames: List<Frame> = [],  // The boxes of the first blocks. The rest have none.
  pub readonly inks: Inks,                // These still show the sides of boxes.
  first_row: Int,
  cells: List<List<Cell>>,
}

// Words on one row with single spaces between them, up to the column `end`.
data Phrase { start: Spot, end: Int }

pub fn Sheet.new(grid: Grid) -> Sheet {
  var inks = ink.classify(grid)
  frames = boxes.find(inks)
  arrowheads.settle(grid, edit inks, frames)
  cells = inks.rows.map(row => row.map(each => if each is :stroke(s) {
    Cell.stroke(s)
  } else {
    Cell.blank
  }))

  var phrases = List<Phrase>()
  for row in inks.first_row..inks.end_row() { phrases.append(phrases_in(inks.row(row), row)) }
  for phrase in phrases { refuse_slant(grid, phrase) }

  var sheet = Sheet { blocks: [], inks, first_row: grid.first_row, cells }

  // All the words in a box are one block, which takes in the box's sides.
  for id, frame in frames { sheet.fill(frame, id) }
  var boxed = List.filled(frames.size, List<Phrase>()), unboxed = List<Phrase>()
  for phrase in phrases {
    if sheet.block_at(phrase.start) is some(id) {
      boxed[id].push(phrase)
    } else {
      unboxed.push(phrase)
    }
  }

  for stack in boxed + sheet.stacks(unboxed) { sheet.add_block(grid, stack) }
  for frame in frames { sheet.keep_tees(frame) }
  sheet.frames = frames
  sheet
}

fn Sheet.cell(self, spot: Spot) -> Cell {
  row = @cells.get(spot.row - @first_row) else return :blank
  row.get(spot.column) else :blank
}

pub fn Sheet.is_blank(self, spot: Spot) -> Bool { @cell(spot) == :blank }

pub fn Sheet.block_at(self, spot: Spot) -> Size? {
  if @cell(spot) is :block(id) { id } else { none }
}

pub fn Sheet.stroke_at(self, spot: Spot) -> Stroke? {
  if @cell(spot) is :stroke(stroke) { stroke } else { none }
}

pub fn Sheet.has_words(self, row: Int) -> Bool {
  @cells[row - @first_row].any(cell => cell is :block(_))
}

// The block that a flat line points to, if the line ends at `spot` and within reach of it. Under a
// centered name, a longer title may be all that comes near.
pub fn Sheet.block_beside(self, spot: Spot, side: Direction) -> Size? {
  if @next_beside(spot, side) is some(near) { return @block_at(near) }
  var next = spot.step(side)
  while 0 <= next.column < @cells[spot.row - @first_row].size and @is_blank(next) {
    next = next.step(side)
  }

  id = try @block_at(next)
  gap = if side == :right {
    @blocks[id].left - spot.column - 1
  } else {
    spot.column - @blocks[id].right - 1
  }

  if 0 <= gap <= max_side_gap { id } else { none }
}

// The first thing that's within a side line's reach of `spot`.
fn Sheet.next_beside(self, spot: Spot, side: Direction) -> Spot? {
  for distance in 1..=max_side_gap + 1 {
    next = spot.step(side, distance)
    if not @is_blank(next) { return next }
  }

  none
}

// Every stroke, in reading order.
pub fn Sheet.strokes(self) -> List<(Spot, Stroke)> {
  var strokes = List<(Spot, Stroke)>()
  for index, row in @cells {
    for column, cell in row {
      if cell is :stroke(stroke) {
        strokes.push((Spot { row: @first_row + index, column }, stroke))
      }
    }
  }

  strokes
}

fn Sheet.set(edit self, spot: Spot, cell: Cell) {
  @cells[spot.row - @first_row][spot.column] = cell
}

fn Sheet.fill(edit self, frame: Frame, block: Size) {
  for row in frame.top..=frame.bottom {
    @cells[row - @first_row].grow_to(frame.right + 1, :blank)
    for column in frame.left..=frame.right { @set(Spot { row, column }, :block(block)) }
  }
}

// Where a box stands right on another name, or under one, a tee in its side is all the line there
// is.
fn Sheet.keep_tees(edit self, frame: Frame) {
  for (row, outward) in [(frame.top, Direction.up), (frame.bottom, Direction.down)] {
    for column in frame.left + 1..frame.right {
      spot = Spot { row, column }
      tee = @inks.stroke_at(spot) else continue
      if tee.points(outward) and @block_at(spot.step(outward)) is not none {
        @set(spot, :stroke(ink.upright(tee.style)))
      }
    }
  }
}

fn phrases_in(inks: [Ink], row: Int) -> List<Phrase> {
  var phrases = List<Phrase>()
  for column, each in inks {
    if each != :text { continue }
    before = inks.get(column - 1)
    if before == :text or (before == :blank and inks.get(column - 2) == :text) {
      phrases[phrases.size - 1].end = column + 1
    } else {
      phrases.push(Phrase { start: Spot { row, column }, end: column + 1 })
    }
  }

  phrases
}

// Read as words, the slashes of a slanted line would glue a manager and reports into one name.
fn refuse_slant(grid: Grid, phrase: Phrase) {
  if grid.text(phrase.start, phrase.end).chars.all(c => c is '/' | '\\' | ' ') {
    fail Refusal {
      spot: phrase.start,
      message: "slanted lines can't be read; draw this with | and -",
    }
  }
}

// Groups the phrases that stand directly above one another. Everything stays in reading order.
// Dotted lines part the rows of a list, but never a label that has a solid line.
fn Sheet.stacks(self, phrases: [Phrase]) -> List<List<Phrase>> {
  stacks = @stacks_parted_by(phrases, :solid).flat_map(stack => {
    if stack.any(phrase => @has_solid_line(phrase)) {
      List.filled(1, stack)
    } else {
      @stacks_parted_by(stack, :dotted)
    }
  })

  stacks.sorted_by(stack => (stack[0].start.row, stack[0].start.column))
}

fn Sheet.has_solid_line(self, phrase: Phrase) -> Bool {
  for column in phrase.start.column - 1..=phrase.end {
    for way in [Direction.up, Direction.down] {
      stroke = @stroke_at(Spot { ..phrase.start, column }.step(way)) else continue
      if stroke.style == :solid and stroke.is_upright() { return true }
    }
  }

  not @spurs(phrase, :solid).is_empty()
}

// In a column of names that each have a line of this style to the same side, each begins a stack.
fn Sheet.stacks_parted_by(self, phrases: [Phrase], style: Style) -> List<List<Phrase>> {
  var stacks = graph.UnionFind.new(), owners = Map<Spot, Size>()

  // For each phrase, its own and those of the stack above it.
  var spurs_so_far = List<List<Direction>>()
  for id, phrase in phrases {
    own_spurs = @spurs(phrase, style)
    var spurs = copy own_spurs
    for column in phrase.start.column..phrase.end {
      spot = Spot { ..phrase.start, column }
      owners[spot] = id
      above = owners.get(spot.step(:up)) else continue
      if own_spurs.any(spur => spurs_so_far[above].has(spur)) { continue }
      _ = stacks.union(above, id)
      for spur in spurs_so_far[above] { spurs.push_unique(spur) }
    }

    spurs_so_far.push(spurs)
  }

  var groups = Map<Int, List<Phrase>>()
  for id, phrase in phrases { groups.get_or_insert(stacks.find(id), []).push(phrase) }
  groups.values()
}

// The sides from which a flat line of this style comes to a phrase.
fn Sheet.spurs(self, phrase: Phrase, style: Style) -> List<Direction> {
  last = Spot { ..phrase.start, column: phrase.end - 1 }
  [(phrase.start, Direction.left), (last, Direction.right)].filter_map(((edge, side)) => {
    near = try @next_beside(edge, side)
    stroke = try @stroke_at(near)

    // Where a row of dots turns a corner, it isn't coming to the phrase.
    is_corner = stroke.style == :dotted
      and [Direction.up, Direction.down].any(
        way => @stroke_at(near.step(way)) == ink.upright(:dotted)
      )
    if stroke.style != style or stroke.is_upright() or is_corner { none } else { some(side) }
  })
}

fn Sheet.add_block(edit self, grid: Grid, phrases: [Phrase]) {
  var lines = List<Text>(), last_row = -1
  for phrase in phrases {
    text = printf.replace_control_chars(grid.text(phrase.start, phrase.end))
    if phrase.start.row == last_row {
      lines[lines.size - 1].add(" {text}")
    } else {
      lines.push(text)
    }

    last_row = phrase.start.row
    for column in phrase.start.column..phrase.end {
      @set(Spot { ..phrase.start, column }, :block(@blocks.size))
    }
  }

  left = phrases.map(phrase => phrase.start.column).min() else panic("a block has words")
  right = phrases.map(phrase => phrase.end - 1).max() else panic("a block has words")
  @blocks.push(Block { lines, spot: phrases[0].start, last_row, left, right })
}
