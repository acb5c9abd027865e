// What the reader has to say about a place in a chart.
import ./grid { Spot }

// The chart can't be read without guessing, or breaks a rule.
pub data Refusal { spot: Spot, message: Text }

// The chart was read, in a way that its user should check.
pub data Note { spot: Spot, message: Text }

pub fn in_order(notes: [Note]) -> List<Note> {
  notes.sorted_by(note => (note.spot.row, note.spot.column))
}

// The line and column of a spot, as an editor counts them.
pub fn place(spot: Spot) -> Text { "{spot.row + 1}:{spot.column + 1}" }
