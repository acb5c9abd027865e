// Decides whether a V that stands alone below a line is that line's arrowhead, or a letter.
import ../grid { Direction, Grid, Spot }
import ./boxes { Frame }
import ./ink { Ink, Inks, Stroke, max_side_gap }

const sides = [Direction.left, Direction.right]

// Turns each lone V into text or a stroke.
pub fn settle(grid: Grid, edit inks: Inks, frames: [Frame]) {
  for frame in frames { settle_box(edit inks, frame) }
  walls = walls_of(frames)
  for row in inks.first_row..inks.end_row() {
    for column in 0..inks.row(row).size {
      spot = Spot { row, column }
      :lone_v(shaft) = inks.at(spot) else continue
      below = spot.step(:down)

      // A rounded corner looks like text until it's known that a line comes down to it.
      corner = ink.corner_shape(grid, below)
      joint = inks.stroke_at(below) else corner
      if grid.at(spot) == 'V'
          and joint is some(stroke)
          and stroke.style == :solid
          and sides.any(side => is_shared_line(inks, walls, below, side)) {
        inks.set(spot, arrowhead(shaft))
        inks.set(below, :stroke(stroke))
        continue
      }

      // A capital may be a name, so it has to point at something.
      is_arrowhead = grid.at(spot) == 'v'
        or ink.is_solid_flat(grid.at(below))
        or points_at_label(inks, spot, shaft)
      inks.set(spot, if is_arrowhead { arrowhead(shaft) } else { :text })
    }
  }
}

// An arrowhead is just the end of its line.
fn arrowhead(shaft: Stroke) -> Ink { :stroke(ink.upright(shaft.style)) }

fn settle_box(edit inks: Inks, frame: Frame) {
  // A V in the lid or just above it points at the box, even if it misses by a column.
  for column in frame.left - 1..=frame.right + 1 {
    lid = Spot { row: frame.top, column }
    if not (frame.left <= column <= frame.right or inks.at(lid) == :blank) { continue }
    for spot in [lid.step(:up), lid] {
      if inks.at(spot) is :lone_v(shaft) { inks.set(spot, arrowhead(shaft)) }
    }
  }

  // A line ends at a box, so a V inside is a letter, unless the line comes in to words below it.
  for row in frame.top + 1..frame.bottom {
    for column in frame.left + 1..frame.right {
      spot = Spot { row, column }
      :lone_v(shaft) = inks.at(spot) else continue
      is_arrowhead = shaft.down and row + 1 < frame.bottom and points_at_label(inks, spot, shaft)
      inks.set(spot, if is_arrowhead { arrowhead(shaft) } else { :text })
    }
  }
}

fn walls_of(frames: [Frame]) -> Set<Spot> {
  var walls = Set<Spot>()
  for frame in frames {
    for row in frame.top..=frame.bottom {
      for column in [frame.left, frame.right] { walls.add(Spot { row, column }) }
    }
  }

  walls
}

// Whether a solid line leaves `joint` on this side, and isn't just an assistant's, which runs
// straight to a name or a box.
fn is_shared_line(inks: Inks, walls: Set<Spot>, joint: Spot, side: Direction) -> Bool {
  var at = joint.step(side), has_line = false
  while inks.stroke_at(at) is some(stroke) and not walls.has(at) {
    if stroke.style == :solid {
      if not (has_line or stroke.is_flat()) { return false }
      if stroke.down or is_drop(inks, walls, at.step(:down)) { return true }
      has_line = true
    } else if stroke.is_flat() {
      break
    }

    at = at.step(side)
  }

  if not has_line { return false }
  if is_drop(inks, walls, at.step(:down)) { return true }
  for gap in 0..=max_side_gap {
    next = at.step(side, gap)
    if inks.at(next) != :blank { return inks.at(next) != :text and not walls.has(next) }
  }

  true
}

fn is_drop(inks: Inks, walls: Set<Spot>, spot: Spot) -> Bool {
  inks.stroke_at(spot) == ink.upright(:solid) and not walls.has(spot)
}

fn points_at_label(inks: Inks, spot: Spot, shaft: Stroke) -> Bool {
  // A line may pass through a gap in a dashed lid.
  next = spot.step(:down)
  is_gap = inks.at(next) == :blank
    and sides.all(side => inks.stroke_at(next.step(side)) is some(lid) and lid.is_flat())
  below = if is_gap { next.step(:down) } else { next }
  over_label = first_line_near(inks, below).map(at => inks.at(at.step(:up)))

  // Under a line that only passes by, a V is one of any words beside it, as in "Clerk  V".
  if over_label.is_empty() or (over_label.has(:text) and not shaft.down) { return false }

  // A near miss counts, unless it would bring a second solid line down to the label.
  is_second = shaft.style == :solid
    and over_label.any(cell => cell is :stroke(other) and other.down and other.style == :solid)
  inks.at(below) == :text or not is_second
}

// The spots of a label's first line, if it's on this row and a line that came down to `spot` would
// reach the label. Under a short name, a longer title may be all that comes near.
fn first_line_near(inks: Inks, spot: Spot) -> List<Spot> {
  if inks.at(spot) is :stroke(_) { return [] }
  name = phrase_near(inks, spot)
  if not name.is_empty() { return name }
  over_title = phrase_near(inks, spot.step(:down)).map(at => at.step(:up))
  phrase_near(inks, over_title.first_where(at => inks.at(at) == :text) else return [])
}

// The spots of the words that run on from within a column of `spot`, with single spaces between.
fn phrase_near(inks: Inks, spot: Spot) -> List<Spot> {
  var spots = List<Spot>()
  if inks.at(spot) == :text { spots.push(spot) }
  for side in sides {
    var at = spot
    while inks.at(at) == :text or inks.at(at.step(side)) == :text {
      at = at.step(side)
      if inks.at(at) == :text { spots.push(at) }
    }
  }

  spots
}
