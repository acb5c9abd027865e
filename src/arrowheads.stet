// Decides whether a V that stands alone below a line is that line's arrowhead, or a letter.
import ./boxes { Frame, ink_at }
import ./grid { Grid, Spot }
import ./ink { Ink, Stroke }

// Turns each lone V into text or a stroke. Here rows count from the top of the page.
pub fn settle(grid: Grid, edit inks: List<List<Ink>>, frames: [Frame]) {
  // A line ends at a box, so a V inside is a letter unless the line comes in through the lid.
  for frame in frames {
    for row in frame.top..frame.bottom {
      for column in frame.left + 1..frame.right {
        spot = Spot { row, column }
        :lone_v(shaft) = ink_at(inks, spot) else continue
        comes_in = shaft.down and row + 1 < frame.bottom and points_at_words(inks, spot)
        inks[row][column] = settled(shaft, is_arrowhead: row == frame.top or comes_in)
      }
    }
  }

  for row in 0..inks.size {
    for column in 0..inks[row].size {
      :lone_v(shaft) = inks[row][column] else continue
      in_file = Spot { row: grid.first_row + row, column }
      is_arrowhead = grid.at(in_file) == 'v'
        or ink.is_solid_flat(grid.at(in_file.step(:down)))
        or points_at_words(inks, Spot { row, column })
      inks[row][column] = settled(shaft, is_arrowhead)
    }
  }
}

fn settled(shaft: Stroke, is_arrowhead: Bool) -> Ink {
  if is_arrowhead { :stroke(ink.upright(shaft.style)) } else { :text }
}

fn points_at_words(inks: [List<Ink>], spot: Spot) -> Bool {
  ink_at(inks, spot.step(:down)) == :text
}
