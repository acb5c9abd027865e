// Tells the lines on a page from its words. The same characters serve for both, as in
// "J.-P. Roy ....", so each is judged by its neighbors.
import ../grid { Direction, Grid, Spot, opposite }

// How many blank columns may lie between the end of a flat line and its name.
pub const max_side_gap = 3

pub type Style = solid | dotted

// A piece of a line, with the directions that it points in.
pub data Stroke { style: Style, up: Bool, down: Bool, left: Bool, right: Bool }

pub fn Stroke.points(self, direction: Direction) -> Bool {
  match direction {
    :up => @up
    :down => @down
    :left => @left
    :right => @right
  }
}

pub fn Stroke.is_upright(self) -> Bool { @up or @down }

pub fn Stroke.is_flat(self) -> Bool { @left or @right }

pub fn upright(style: Style) -> Stroke {
  Stroke { style, up: true, down: true, left: false, right: false }
}

fn flat(style: Style) -> Stroke {
  Stroke { style, up: false, down: false, left: true, right: true }
}

const cross = Stroke { style: :solid, up: true, down: true, left: true, right: true }

const sides = [Direction.left, Direction.right]

// A `lone_v` stands apart from any word, just below the stroke `shaft`. It may be a letter or an
// arrowhead, which `arrowheads.settle` decides once the boxes are known.
pub type Ink = blank | text | stroke(Stroke) | lone_v(shaft: Stroke)

// What's at each spot of a page.
pub type Inks { pub readonly first_row: Int, pub readonly rows: List<List<Ink>> }

pub fn Inks.end_row(self) -> Int { @first_row + @rows.size }

pub fn Inks.row(self, row: Int) -> [Ink] { @rows[row - @first_row] }

pub fn Inks.at(self, spot: Spot) -> Ink {
  row = @rows.get(spot.row - @first_row) else return :blank
  row.get(spot.column) else :blank
}

pub fn Inks.stroke_at(self, spot: Spot) -> Stroke? {
  if @at(spot) is :stroke(stroke) { stroke } else { none }
}

pub fn Inks.set(edit self, spot: Spot, ink: Ink) { @rows[spot.row - @first_row][spot.column] = ink }

pub fn classify(grid: Grid) -> Inks {
  var rows = List<List<Ink>>()
  for row in grid.first_row..grid.end_row() {
    var inks = List<Ink>()
    for column in 0..grid.width(row) {
      spot = Spot { row, column }
      inks.push(lone_v(grid, spot, rows, inks) else ink_at(grid, spot, inks.last() == :text))
    }

    rows.push(inks)
  }

  Inks { first_row: grid.first_row, rows }
}

// The ink for a V that's no part of a longer phrase, as it is in "V.P." or "Eng. V". `rows` has the
// inks above `spot`, and `before` has those to its left.
fn lone_v(grid: Grid, spot: Spot, rows: [List<Ink>], before: [Ink]) -> Ink? {
  if grid.at(spot) is not 'V' | 'v' or before is [.., :text] | [.., :text, :blank] { return none }
  above = try rows.last()
  some(:stroke(shaft)) = above.get(spot.column) else return none
  is_set_in_line = before is [.., :stroke(left)] and left.is_flat()
  var last = spot
  loop {
    next = past_space(grid, last, :right)
    if ink_at(grid, next, follows_text: next == last.step(:right)) != :text {
      return :lone_v(shaft)
    }

    // What looks like text may be the rest of a flat line, as in "+--v+", or a line or an arrow
    // that runs down beside this one.
    c = grid.at(next)
    is_flat_line = is_set_in_line and (c == '+' or c == grid.at(spot.step(:left)))
    is_parallel = shaft.down
      and above.get(next.column) is some(:stroke(other))
      and other.down
      and (c is 'V' | 'v' or c == grid.at(next.step(:up)))
    if not (is_flat_line or is_parallel) { return none }
    last = next
  }
}

fn ink_at(grid: Grid, spot: Spot, follows_text: Bool) -> Ink {
  c = grid.at(spot)
  if c == ' ' { return :blank }
  stroke = drawing_stroke(c) else corner(grid, spot) else typed_stroke(grid, spot, follows_text)
  found = stroke else return :text
  is_joint = found.is_upright() and found.is_flat()
  :stroke(if is_joint { Stroke { ..found, style: joint_style(grid, spot, found) } } else { found })
}

// The stroke for a character that's never part of a name.
fn drawing_stroke(c: Char) -> Stroke? {
  match c {
    '|' | '│' | '┃' | '║' => upright(:solid)
    '¦' | '╎' | '╏' | '┆' | '┇' | '┊' | '┋' | '⋮' => upright(:dotted)
    '─' | '━' | '═' => flat(:solid)
    '╌' | '╍' | '┄' | '┅' | '┈' | '┉' | '⋯' => flat(:dotted)
    '┌'..='┏' | '╒'..='╔' | '╭' => Stroke { ..cross, up: false, left: false }
    '┐'..='┓' | '╕'..='╗' | '╮' => Stroke { ..cross, up: false, right: false }
    '└'..='┗' | '╘'..='╚' | '╰' => Stroke { ..cross, down: false, left: false }
    '┘'..='┛' | '╛'..='╝' | '╯' => Stroke { ..cross, down: false, right: false }
    '├'..='┣' | '╞'..='╠' => Stroke { ..cross, left: false }
    '┤'..='┫' | '╡'..='╣' => Stroke { ..cross, right: false }
    '┬'..='┳' | '╤'..='╦' => Stroke { ..cross, up: false }
    '┴'..='┻' | '╧'..='╩' => Stroke { ..cross, down: false }
    '┼'..='╋' | '╪'..='╬' => cross
    else => none
  }
}

fn is_dash(c: Char) -> Bool { c is '-' | '_' | '=' | '–' | '—' }

pub fn is_solid_flat(c: Char) -> Bool { is_dash(c) or drawing_stroke(c) == flat(:solid) }

fn is_dot(c: Char) -> Bool { c is '.' | '·' | '…' }

fn may_be_line(c: Char) -> Bool {
  is_dash(c) or is_dot(c) or c is '+' | ':' or drawing_stroke(c) is not none
}

fn is_word(c: Char) -> Bool { c != ' ' and not may_be_line(c) }

// A rounded corner, as in ".--" above a bar or "`--" below one.
fn corner(grid: Grid, spot: Spot) -> Stroke? {
  shape = try corner_shape(grid, spot)
  if grid.at(spot.step(if shape.up { :up } else { :down })) is '|' | '+' { shape } else { none }
}

// The rounded corner that this is, if an upright line meets it.
pub fn corner_shape(grid: Grid, spot: Spot) -> Stroke? {
  toward_bar: Direction = match grid.at(spot) {
    '.' | ',' => :down
    '\'' | '`' | '\\' | '/' => :up
    else => return none
  }

  (before, after) = (grid.at(spot.step(:left)), grid.at(spot.step(:right)))
  if (is_dash(before) or is_dash(after)) and not (is_word(before) or is_word(after)) {
    Stroke { ..cross, up: toward_bar == :up, down: toward_bar == :down }
  } else {
    none
  }
}

// The stroke for a character that could also be punctuation, or none where it is.
fn typed_stroke(grid: Grid, spot: Spot, follows_text: Bool) -> Stroke? {
  c = grid.at(spot)
  (before, after) = (grid.at(spot.step(:left)), grid.at(spot.step(:right)))
  if is_dash(c) {
    if is_dashed(grid, spot) { return flat(:dotted) }
    is_alone = (follows_text or not may_be_line(before)) and not may_be_line(after)
    return if is_alone and (follows_text or is_near_word(grid, spot)) { none } else { flat(:solid) }
  }

  (above, below) = (grid.at(spot.step(:up)), grid.at(spot.step(:down)))
  if is_dot(c) {
    if (follows_text and not is_dot(after)) or begins_word(grid, spot) { return none }
    is_in_row = is_dot(nearest(grid, spot, :left)) or is_dot(nearest(grid, spot, :right))

    // A column of dots may be typed right through a solid line.
    if not is_in_row
        and is_dot(above)
        and is_dot(below)
        and is_solid_flat(before)
        and is_solid_flat(after) {
      return upright(:dotted)
    }

    is_crossed = not (is_dot(above) or is_dot(below))
      and sides.any(side => past_stem(grid, spot, side) is some(far) and is_dot(grid.at(far)))
    if is_in_row or is_crossed or may_be_line(before) or may_be_line(after) { return flat(:dotted) }
    return if is_between_words(grid, spot) { none } else { upright(:dotted) }
  }

  match c {
    '+' => {
      is_in_word = (follows_text and not is_dash(after)) or begins_word(grid, spot)
      if is_in_word or is_between_words(grid, spot) { none } else { cross }
    }
    ':' => {
      is_spaced_colon = is_between_words(grid, spot) and above != ':' and below != ':'
      if follows_text or is_spaced_colon { none } else { upright(:dotted) }
    }
    // An arrowhead is just the end of its line, since charts point them either way.
    '>' | '►' | '▶' | '→' if not follows_text => flat(try style_beside(grid, spot, :left))
    '<' | '◄' | '◀' | '←' => flat(try style_beside(grid, spot, :right))
    '▼' | '↓' => upright_arrowhead(grid, spot, :up)
    '^' | '▲' | '↑' => upright_arrowhead(grid, spot, :down)
    else => none
  }
}

// The stroke for an arrowhead, if it stands apart from any word and has a line `behind` it.
fn upright_arrowhead(grid: Grid, spot: Spot, behind: Direction) -> Stroke? {
  shaft = spot.step(behind)
  is_in_phrase = sides.any(side => {
    near = past_space(grid, spot, side)
    is_word(grid.at(near)) and not may_be_arrowhead(grid, near)
  })

  if is_in_phrase or not may_be_line(grid.at(shaft)) { return none }
  :stroke(stroke) =
    ink_at(grid, shaft, follows_text: is_word(grid.at(shaft.step(:left)))) else return none
  upright(stroke.style)
}

// Whether this has an arrowhead's shape, and something like an upright line behind it.
fn may_be_arrowhead(grid: Grid, spot: Spot) -> Bool {
  behind: Direction = match grid.at(spot) {
    'V' | 'v' | '▼' | '↓' => :up
    '^' | '▲' | '↑' => :down
    else => return false
  }

  style_beside(grid, spot, behind) is not none or is_dot(grid.at(spot.step(behind)))
}

// Whether this sign begins a word, as in ".NET", and not a line with an arrowhead, as in "+v--+".
fn begins_word(grid: Grid, spot: Spot) -> Bool {
  (second, third) = (spot.step(:right), spot.step(:right, 2))
  if grid.at(spot.step(:left)) != ' ' or not is_word(grid.at(second)) { return false }
  is_line_next = may_be_line(grid.at(third)) and not is_word(nearest(grid, third, :right))
  not (is_line_next and may_be_arrowhead(grid, second))
}

// The next spot that way, looking past one space.
fn past_space(grid: Grid, spot: Spot, direction: Direction) -> Spot {
  next = spot.step(direction)
  if grid.at(next) == ' ' { next.step(direction) } else { next }
}

fn nearest(grid: Grid, spot: Spot, direction: Direction) -> Char {
  grid.at(past_space(grid, spot, direction))
}

fn is_near_word(grid: Grid, spot: Spot) -> Bool {
  is_word(nearest(grid, spot, :left)) or is_word(nearest(grid, spot, :right))
}

// A word may end in a dot, as in "V.P. + Counsel".
fn is_between_words(grid: Grid, spot: Spot) -> Bool {
  before = nearest(grid, spot, :left)
  (is_word(before) or (before == '.' and is_word(grid.at(spot.step(:left, 3)))))
    and is_word(nearest(grid, spot, :right))
}

// Whether this is one of the dashes in "- - -", even if stems cut it off from the rest.
fn is_dashed(grid: Grid, spot: Spot) -> Bool {
  sides.any(side => {
    var dash = spot
    while is_single_dash(grid, dash) {
      if grid.at(dash.step(side)) == ' ' and is_single_dash(grid, dash.step(side, 2)) {
        return true
      }

      dash = past_stem(grid, dash, side) else break
    }

    false
  })
}

// Where a spaced line would go on, if the next thing that way is a solid line that crosses it.
fn past_stem(grid: Grid, spot: Spot, side: Direction) -> Spot? {
  stem = past_space(grid, spot, side)
  is_stem = grid.at(stem) == '+' or drawing_stroke(grid.at(stem)) == upright(:solid)
  if is_stem { past_space(grid, stem, side) } else { none }
}

fn is_single_dash(grid: Grid, spot: Spot) -> Bool {
  is_dash(grid.at(spot))
    and not is_dash(grid.at(spot.step(:left)))
    and not is_dash(grid.at(spot.step(:right)))
}

// The style of the straight line that arrives at `spot` from that direction, if one does.
fn style_beside(grid: Grid, spot: Spot, direction: Direction) -> Style? {
  next = spot.step(direction)
  c = grid.at(next)
  if drawing_stroke(c) is some(stroke) {
    is_straight = stroke.is_upright() != stroke.is_flat()
    return if is_straight and stroke.points(opposite(direction)) { stroke.style } else { none }
  }

  if not direction.is_sideways() {
    return if c == ':' { :dotted } else { none }
  }

  if is_dash(c) {
    return if is_dashed(grid, next) { :dotted } else { :solid }
  }

  is_spaced = c == ' ' and is_dashed(grid, next.step(direction))
  if is_spaced or is_dot(nearest(grid, spot, direction)) { :dotted } else { none }
}

// Corners and tees look the same in both styles. One is dotted if only dotted lines meet at it.
fn joint_style(grid: Grid, spot: Spot, joint: Stroke) -> Style {
  styles = Direction.all
    .filter(direction => joint.points(direction))
    .filter_map(direction => style_beside(grid, spot, direction))
  if styles.has(:dotted) and not styles.has(:solid) { :dotted } else { :solid }
}
