// Follows the strokes on a sheet, and finds which blocks each connected set of them reaches.
import graph
import ../grid { Direction, Spot, opposite }
import ./ink { Stroke, Style }
import ./sheet { Sheet }

// How many columns a dotted line may run past a corner before that's a branch.
const max_overshoot = 2

// How surely a line is meant to meet a block, surest first.
pub type Contact =
  | aimed    // The line runs toward the block, and stops.
  | joint    // The block stands on a corner or a tee, perhaps by chance.
  | passing  // A flat line runs just above or below the block.

// `toward` is the way from the line to the block, so it's :up at the manager's end.
pub data End {
  block: Size,
  toward: Direction,
  contact: Contact,
  spot: Spot,
  is_foot_of_stem: Bool = false,  // It points down from where a stem or a name meets a flat line.
}

// A dotted line stops at the solid wire with this index. `is_on_drop` says that it's on the last
// straight stretch down to a name.
pub data Tap { wire: Size, spot: Spot, is_on_drop: Bool }

// All the strokes that are connected to each other. `spot` is the first of them.
pub data Wire {
  style: Style,
  spot: Spot,
  spots: List<Spot> = [],  // In reading order.
  ends: List<End> = [],
  taps: List<Tap> = [],
  loose_end: Spot? = none,      // A flat line that overhangs doesn't count.
  ring: Spot? = none,           // Where it runs back into itself.
  crossroads: List<Spot> = [],  // Where it goes on in all four directions.
  dead_ends: List<Spot> = [],   // The tips of flat dotted branches that reach nothing.
}

pub fn Wire.last(self) -> Spot { @spots.last() else panic("a wire has a stroke") }

// A stroke, and the directions in which its line goes on.
data Piece { id: Size, stroke: Stroke, joins: List<Direction> = [] }

fn Piece.joins_sideways(self) -> Bool { @joins.any(direction => direction.is_sideways()) }

pub fn follow(sheet: Sheet) -> List<Wire> {
  var pieces = Map<Spot, Piece>(), connected = graph.UnionFind.new(), rings = Set<Spot>()
  strokes = sheet.strokes()
  for id, (spot, stroke) in strokes { pieces[spot] = Piece { id, stroke } }
  for id, (spot, stroke) in strokes {
    for direction in Direction.all {
      (next, way_back) = continuation(sheet, spot, stroke, direction) else continue
      edit piece = pieces[spot]
      is_new = not piece.joins.has(direction)
      piece.joins.push_unique(direction)
      edit other = pieces[next]
      other.joins.push_unique(way_back)
      if is_new and connected.find(id) == connected.find(other.id) { rings.add(spot) }
      _ = connected.union(id, other.id)
    }
  }

  var indexes = Map<Size, Size>(), wires = List<Wire>()
  for spot, piece in pieces {
    if indexes.get_or_insert(connected.find(piece.id), wires.size) == wires.size {
      wires.push(Wire { style: piece.stroke.style, spot })
    }
  }

  for spot, piece in pieces {
    ends = Direction.all.filter_map(direction => end_at(sheet, spot, piece, direction))
    edit wire = wires[indexes[connected.find(piece.id)]]
    wire.spots.push(spot)
    wire.ends.extend(ends)
    if rings.has(spot) { wire.ring = spot }
    if piece.joins.size == Direction.all.size { wire.crossroads.push(spot) }
    if tapped_stroke(sheet, spot, piece) is some(solid) {
      tapped = indexes[connected.find(pieces[solid].id)]
      wire.taps.push(Tap { wire: tapped, spot, is_on_drop: is_on_drop(sheet, pieces, solid) })
    } else if wire.loose_end is none and is_loose(piece, ends) {
      wire.loose_end = spot
    } else if is_dead_end(pieces, spot, piece, ends) {
      wire.dead_ends.push(spot)
    }
  }

  wires
}

fn is_loose(piece: Piece, ends: [End]) -> Bool {
  piece.stroke.is_upright() and piece.joins.size + ends.size < 2
}

fn is_dead_end(pieces: Map<Spot, Piece>, spot: Spot, piece: Piece, ends: [End]) -> Bool {
  if piece.stroke.style != :dotted or piece.stroke.is_upright() { return false }
  [inward] = piece.joins else return false
  if not inward.is_sideways() or ends.any(end => end.contact == :aimed) { return false }
  for distance in 1..=max_overshoot {
    near = pieces.get(spot.step(inward, distance)) else continue
    if near.joins.any(way => not way.is_sideways()) { return false }
  }

  true
}

// The stroke that carries this one on in `direction`, and the way back from it. It's enough that
// one of the two points at the other, as where a | meets a row of dashes.
fn continuation(
  sheet: Sheet,
  spot: Spot,
  stroke: Stroke,
  direction: Direction,
) -> (Spot, Direction)? {
  if not stroke.points(direction) { return none }
  way_back = opposite(direction)
  var next = past_gap(sheet, spot, stroke, direction)
  if sheet.stroke_at(next)?.style == stroke.style { return (next, way_back) }

  // Solid and dotted lines cross without joining.
  while sheet.stroke_at(next) is some(other)
      and other.style != stroke.style
      and crosses(other, direction) {
    next = past_gap(sheet, next, stroke, direction)
  }

  if sheet.stroke_at(next) is some(beyond)
      and beyond.style == stroke.style
      and beyond.points(way_back) {
    return (next, way_back)
  }

  // A row of underscores is typed between the bars that hang from its ends, and not over them.
  // Spaced dots can stop a column short of a corner too, whichever way it turns.
  shoulder = spot.step(direction)
  if stroke.is_upright() or not sheet.is_blank(shoulder) { return none }
  for turn in [Direction.down, Direction.up] {
    may_turn = turn == :down or stroke.style == :dotted
    if may_turn and sheet.stroke_at(shoulder.step(turn)) == ink.upright(stroke.style) {
      return (shoulder.step(turn), opposite(turn))
    }
  }

  none
}

fn crosses(stroke: Stroke, direction: Direction) -> Bool {
  if direction.is_sideways() { stroke.is_upright() } else { stroke.is_flat() }
}

// The next spot along a line. A flat dotted line may have a space after each dot.
fn past_gap(sheet: Sheet, spot: Spot, stroke: Stroke, direction: Direction) -> Spot {
  next = spot.step(direction)
  is_gap = stroke.style == :dotted and direction.is_sideways() and sheet.is_blank(next)
  if is_gap { next.step(direction) } else { next }
}

// The solid stroke that a dotted line runs straight into and stops at.
fn tapped_stroke(sheet: Sheet, spot: Spot, piece: Piece) -> Spot? {
  if piece.stroke.style != :dotted { return none }
  for direction in Direction.all {
    is_tip = piece.stroke.points(direction) and piece.joins.all(way => way == opposite(direction))
    next = past_gap(sheet, spot, piece.stroke, direction)
    if is_tip and sheet.stroke_at(next)?.style == :solid { return next }
  }

  none
}

fn is_on_drop(sheet: Sheet, pieces: Map<Spot, Piece>, start: Spot) -> Bool {
  var spot = start
  while sheet.stroke_at(spot) is some(stroke) {
    if stroke.style == :solid and pieces[spot].joins_sideways() { return false }
    spot = spot.step(:down)
  }

  true
}

fn end_at(sheet: Sheet, spot: Spot, piece: Piece, toward: Direction) -> End? {
  if piece.joins.has(toward) { return none }
  if toward.is_sideways() {
    is_tip = not piece.stroke.is_upright() and piece.joins.all(way => way.is_sideways())
    if not is_tip { return none }
    return End { block: try sheet.block_beside(spot, toward), toward, contact: :aimed, spot }
  }

  if piece.stroke.points(toward) and not piece.joins_sideways() {
    return End { block: try block_in_line(sheet, spot, toward), toward, contact: :aimed, spot }
  }

  block = try sheet.block_at(spot.step(toward))
  contact: Contact = if not piece.stroke.points(toward) {
    :passing
  } else if toward == :up {
    :joint
  } else {
    :aimed
  }

  is_foot_of_stem =
    contact == :aimed and (piece.joins.has(:up) or sheet.block_at(spot.step(:up)) is not none)
  End { block, toward, contact, spot, is_foot_of_stem }
}

// A typist's upright line may miss its name by a column, or stop a row short of it.
fn block_in_line(sheet: Sheet, spot: Spot, toward: Direction) -> Size? {
  for distance in 1..=2 {
    next = spot.step(toward, distance)
    if not sheet.is_blank(next) { return sheet.block_at(next) }
    if (sheet.block_at(next.step(:left)) else sheet.block_at(next.step(:right))) is some(block) {
      return block
    }
  }

  none
}
