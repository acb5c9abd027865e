// What a chart shows, as it's drawn: each block of words, and whom it hangs from.
import ./grid { Direction, Spot }
import ./label { Label }
import ./remark { Refusal }
import ./sheet { Sheet }
import ./wires { Contact, Wire }

// One block of words. It may turn out to be a position, or only a heading.
pub data Figure { label: Label, spot: Spot, manager: Size? = none, stub: Stub? = none }

// A line that leaves a figure and reaches nothing else. A flat one may be a heading's ornament.
pub data Stub { spot: Spot, is_flat: Bool }

pub fn Figure.quoted(self) -> Text { "\"{@label.text()}\"" }

pub data Drawing { figures: List<Figure> }

pub fn read(sheet: Sheet) -> Drawing {
  var drawing = Drawing {
    figures: sheet.blocks.map(block => Figure {
      label: Label { lines: block.lines },
      spot: block.spot,
    }),
  }

  solid = wires.follow(sheet).filter(wire => wire.style == :solid)
  entered = Set.of(solid.flat_map(wire => reached(wire, :down, :aimed)))
  for wire in solid { drawing.add_solid(wire, Junction(wire, entered)) }
  drawing
}

// The blocks that a solid wire really joins.
data Junction { above: List<Size>, below: List<Size> }

// A name that merely touches a wire counts only where the wire, or the name, would otherwise lack
// an end. `entered` has the blocks that some line comes down to.
fn Junction.new(wire: Wire, entered: Set<Size>) -> Junction {
  var above = reached(wire, :up, :aimed), below = reached(wire, :down, :aimed)
  hanging = distinct(reached(wire, :down, :passing).filter(block => not entered.has(block)))
  if above.is_empty() { above = reached(wire, :up, :joint) }

  // With less than this below it, a line under some words is an underline.
  if above.is_empty() and (below.size > 0 or hanging.size > 1) {
    above = reached(wire, :up, :passing)
  }

  if not above.is_empty() { below.extend(hanging) }
  Junction { above: distinct(above), below }
}

fn reached(wire: Wire, toward: Direction, contact: Contact) -> List<Size> {
  wire.ends.filter(end => end.toward == toward and end.contact == contact).map(end => end.block)
}

fn distinct(blocks: [Size]) -> List<Size> { Set.of(blocks).keys() }

fn Drawing.add_solid(edit self, wire: Wire, junction: Junction) {
  if not @is_link(wire, junction.above + junction.below) { return }
  match junction.above {
    [] => fail Refusal { spot: wire.spot, message: "this line has no manager above it" }
    [boss] => for report in junction.below { @set_manager(report, boss) }
    [first, second, ..] => fail Refusal {
      spot: wire.spot,
      message: "this line has two managers above it, {@figures[first].quoted()} and "
        + @figures[second].quoted(),
    }
  }
}

// Whether a wire that reaches these figures links them. One that reaches none is decoration.
fn Drawing.is_link(edit self, wire: Wire, ends: [Size]) -> Bool {
  if ends is [only] {
    @figures[only].stub = Stub {
      spot: wire.loose_end else wire.spot,
      is_flat: wire.loose_end is none,
    }
  } else if ends.size > 1 and wire.loose_end is some(spot) {
    fail leads_nowhere(spot)
  }

  ends.size > 1
}

pub fn leads_nowhere(spot: Spot) -> Refusal {
  Refusal { spot, message: "this line doesn't reach a name or another line" }
}

fn Drawing.set_manager(edit self, report: Size, boss: Size) {
  // A second manager is refused, and never replaces the first.
  claim if (old @figures)[report].manager is not none { fails }
  claim if succeeds { @figures[report].manager == boss }

  figure = @figures[report]
  if figure.manager is some(other) {
    message = if other == boss {
      "two lines come down to {figure.quoted()}; if that's two positions, put two spaces between them"
    } else {
      "{figure.quoted()} has two solid-line managers, {@figures[other].quoted()} and "
        + @figures[boss].quoted()
    }

    fail Refusal { spot: figure.spot, message }
  }

  @figures[report].manager = boss
}
