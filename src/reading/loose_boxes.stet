// Where a solid line meets its boxes at joints in their lids, a box that only lies below the line
// doesn't hang from it. That needs every box that's joined to the line to have such a joint.
import ../grid { Direction, Grid, Spot }
import ./ink
import ./sheet { Sheet }
import ./wires { End, Wire }

// How a line meets a box below it, surest first.
type Meeting =
  | at_joint      // The lid has a joint for it.
  | at_plain_lid  // The line comes down to a lid with no joint.
  | under_stem    // The + that ends the manager's stem is just above the box, perhaps by chance.
  | lies_below    // The line only passes above the box.

// Takes from each solid wire the ends that reach a loose box.
pub fn detach(grid: Grid, sheet: Sheet, edit wires: List<Wire>) {
  lids = lid_spots(grid, sheet)
  if not lids.any((_, kind) => kind == :joint) { return }
  explained = with_dotted_or_side_line(wires)
  for edit wire in wires {
    if wire.style != :solid { continue }
    meetings = surest_meetings(sheet, lids, wire)
    hangs_by_joints = meetings.any((_, meeting) => meeting == :at_joint)
      and not meetings.any((_, meeting) => meeting == :at_plain_lid)
    if not hangs_by_joints { continue }
    wire.ends.retain(end => {
      if lid_below(sheet, end) is none { return true }
      match meetings[end.block] {
        :at_joint | :at_plain_lid => true
        :under_stem => not explained.has(end.block)
        :lies_below => false
      }
    })
  }
}

fn with_dotted_or_side_line(wires: [Wire]) -> Set<Size> {
  var blocks = Set<Size>()
  for wire in wires {
    for end in wire.ends {
      if end.contact == :aimed and (wire.style == :dotted or end.toward.is_sideways()) {
        blocks.add(end.block)
      }
    }
  }

  blocks
}

// For each box below a wire, the surest of the ways that the two meet.
fn surest_meetings(sheet: Sheet, lids: Map<Spot, LidSpot>, wire: Wire) -> Map<Size, Meeting> {
  var meetings = Map<Size, Meeting>()
  for end in wire.ends {
    meeting = meeting_at(lids, lid_below(sheet, end) else continue, end)
    edit surest = meetings.get_or_insert(end.block, meeting)
    if Int(meeting) < Int(surest) { surest = meeting }
  }

  meetings
}

fn meeting_at(lids: Map<Spot, LidSpot>, lid: Spot, end: End) -> Meeting {
  if lids.get(lid) == :joint { return :at_joint }
  if end.contact != :aimed { return :lies_below }

  // A line that comes down may miss its joint by a column.
  if [Direction.left, Direction.right].any(side => lids.get(lid.step(side)) == :joint) {
    return :at_joint
  }

  if end.is_foot_of_stem and lids.get(lid) == :below_ascii { :under_stem } else { :at_plain_lid }
}

// The spot in a lid that's straight below an end, if that comes down to a box.
fn lid_below(sheet: Sheet, end: End) -> Spot? {
  frame = try sheet.frames.get(end.block)
  if end.toward == :down { Spot { ..end.spot, row: frame.top } } else { none }
}

type LidSpot =
  | joint        // It takes a line from above.
  | below_ascii  // It's just below a + or a |, which points down even if it isn't meant to.

fn lid_spots(grid: Grid, sheet: Sheet) -> Map<Spot, LidSpot> {
  var lids = Map<Spot, LidSpot>()
  for frame in sheet.frames {
    for column in frame.left..=frame.right {
      spot = Spot { row: frame.top, column }
      if frame.left < column < frame.right
          and sheet.inks.stroke_at(spot) is some(stroke)
          and stroke.up
          and stroke != ink.upright(:dotted) {
        lids[spot] = :joint
      } else if grid.at(spot.step(:up)) is '+' | '|' {
        lids[spot] = :below_ascii
      }
    }
  }

  lids
}
