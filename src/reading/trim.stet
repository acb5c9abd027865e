// Knows the dots and dashes that belong to a label, a box or a page number, so that only the rest
// are called dotted lines that were left out.
import ../grid { Direction, Spot }
import ./sheet { Sheet }
import ./wires { Wire }

// Where each line begins, among dotted wires that link nobody. `number_rows` has the rows of the
// file's page numbers.
pub fn line_starts(sheet: Sheet, idle: [Wire], solid: [Wire], number_rows: Set<Int>) -> List<Spot> {
  walls = Set.of(solid.filter(wire => wire.ends.is_empty()).flat_map(wire => wire.spots))

  // A row with no words, next to a page number, may be that number's rule or box.
  var rule_rows = Set.of(idle.map(wire => wire.spot.row))
  rule_rows.retain(
    row => (number_rows.has(row - 1) or number_rows.has(row + 1)) and not sheet.has_words(row)
  )
  lines = idle.filter(wire => not is_trim(sheet, wire, walls, rule_rows))

  // Dots that are too far apart to be traced are a wire each, but they're one line.
  lone_dots = Set.of(lines.filter(wire => wire.spots.size == 1).map(wire => wire.spot))
  lines.map(wire => wire.spot).filter(spot => not follows_another(spot, lone_dots))
}

// Whether this is one of `dots`, with at most three blank columns or one blank row since the last.
fn follows_another(spot: Spot, dots: Set<Spot>) -> Bool {
  dots.has(spot)
    and (dots.has(spot.step(:up, 2)) or [1, 2, 3, 4].any(back => dots.has(spot.step(:left, back))))
}

fn is_trim(sheet: Sheet, wire: Wire, walls: Set<Spot>, rule_rows: Set<Int>) -> Bool {
  if wire.last().row != wire.spot.row { return is_box(sheet, wire) }
  is_punctuation(sheet, wire)
    or is_underline(sheet, wire)
    or is_lid(wire, walls)
    or (rule_rows.has(wire.spot.row) and wire.ends.is_empty())
}

// A closed rectangle, with nothing leading from it. Where a stem comes through a dashed box, some
// of the dashes may belong to other wires.
fn is_box(sheet: Sheet, wire: Wire) -> Bool {
  columns = wire.spots.map(spot => spot.column).sorted()
  (top, bottom, left, right) =
    (wire.spot.row, wire.last().row, columns[0], columns[columns.size - 1])
  has_inside = bottom - top > 1 and right - left > 2
  if not has_inside { return false }
  for row in top + 1..bottom {
    if [left, right].any(column => sheet.stroke_at(Spot { row, column }) is none) { return false }
  }

  for column in left..right {
    for spot in [Spot { row: top, column }, Spot { row: bottom, column }] {
      if (sheet.stroke_at(spot) else sheet.stroke_at(spot.step(:right))) is none { return false }
    }
  }

  wire.spots.all(spot => [top, bottom].has(spot.row) or [left, right].has(spot.column))
}

// Up to three dots that touch a word, as in "Draft...", or one that's a space away, as in "Key :".
fn is_punctuation(sheet: Sheet, wire: Wire) -> Bool {
  [(1, 3), (2, 1)].any(((distance, most_dots)) => {
    beside = [wire.spot.step(:left, distance), wire.last().step(:right, distance)]
    wire.spots.size <= most_dots and beside.any(spot => sheet.block_at(spot) is not none)
  })
}

// A line just below or above some words, and as wide as they are, within a column at each end.
fn is_underline(sheet: Sheet, wire: Wire) -> Bool {
  wire.ends.any(end => {
    block = sheet.blocks[sheet.block_at(end.spot.step(end.toward)) else return false]
    (block.left - wire.spot.column).abs() <= 1 and (block.right - wire.last().column).abs() <= 1
  })
}

// The top or bottom of a box whose walls are solid.
fn is_lid(wire: Wire, walls: Set<Spot>) -> Bool {
  tips = [(wire.spot, Direction.left), (wire.last(), Direction.right)]
  [Direction.up, Direction.down].any(
    way => tips.all(
      ((tip, side)) => walls.has(tip.step(way)) or walls.has(tip.step(way).step(side))
    )
  )
}
