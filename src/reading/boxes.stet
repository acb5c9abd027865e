// Finds the boxes that some charts draw around their names.
import ../grid { Spot }
import ./ink { Ink, Inks, Style }

// The rows and columns of a box's four sides.
pub data Frame { top: Int, bottom: Int, left: Int, right: Int }

pub fn find(inks: Inks) -> List<Frame> {
  var frames = List<Frame>(), last_bottoms = Map<Int, Int>()
  for row in inks.first_row..inks.end_row() {
    var last_wall: Int? = none
    for right, cell in inks.row(row) {
      if not is_upright(cell) { continue }
      left = replace(edit last_wall, right) else continue
      is_compartment = last_bottoms.get(left) is some(bottom) and row < bottom
      if not is_compartment and frame_from(inks, row, left, right) is some(frame) {
        frames.push(frame)
        last_bottoms[left] = frame.bottom
      }
    }
  }

  frames
}

// The box whose walls begin on `first_row`, if there is one with words in it. It goes on past a
// rule, as between a name and a title, if its walls do.
fn frame_from(inks: Inks, first_row: Int, left: Int, right: Int) -> Frame? {
  style = (try inks.stroke_at(Spot { row: first_row, column: left })).style
  if not is_rule(inks, first_row - 1, left, right, style) { return none }

  var frame: Frame? = none, has_words = false
  for row in first_row..inks.end_row() {
    if is_rule(inks, row, left, right, style) {
      if not has_words { break }
      frame = Frame { top: first_row - 1, bottom: row, left, right }
      has_words = false
    } else if is_walled(inks, row, left, right, style) {
      has_words = has_words or inks.row(row)[left..right].any(cell => cell is :text | :lone_v(_))
    } else {
      break
    }
  }

  frame
}

// Whether a line runs all the way between two columns. Lines and arrows may meet it on the way.
fn is_rule(inks: Inks, row: Int, left: Int, right: Int, style: Style) -> Bool {
  var has_flat = false
  for column in left + 1..right {
    cell = inks.at(Spot { row, column })
    if cell is :lone_v(_) { continue }
    :stroke(stroke) = cell else return false
    if stroke.is_flat() and stroke.style != style { return false }
    has_flat = has_flat or stroke.is_flat()
  }

  has_flat
}

// Whether a row has a wall in both columns, and no upright line between them.
fn is_walled(inks: Inks, row: Int, left: Int, right: Int, style: Style) -> Bool {
  [left, right].all(
    column => inks.stroke_at(Spot { row, column }) is some(wall)
      and wall.is_upright()
      and wall.style == style
  ) and not inks.row(row)[left + 1..right].any(cell => is_upright(cell))
}

fn is_upright(cell: Ink) -> Bool { cell is :stroke(stroke) and stroke.is_upright() }
