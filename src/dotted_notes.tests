// Whole charts with dotted lines that the reader has to warn about.
import ./outline { reading }

const crossing =
  "the dotted lines that meet here were read as joined, and may have been meant to cross"

test "dotted lines that cross are read as joined, with a note" {
  page = """
                     Ada
                      |
     +----------------+----------------+
     |                |                |
    Ben              Cy               Di
     |                :                |
    Eve ..............:.............. Fay
     |                :
     +-----------+    :
     |           |    :
    Hal         Gus Hale
    """
  expect reading(page).lines()
    == ["Ada(Ben(Eve(Hal Gus Hale)) Cy Di(Fay)) Eve>Cy Fay>Cy Gus Hale>Cy", "7:19: {crossing}"]
}

// Lines from Cy, Eve, Fay and Gus Hale meet at 6:`column + 1`, except the one that's `absent`.
fn meeting(across: Str, down: Char, middle: Char, column: Int, absent: Str) -> Text {
  var row = ""
  for at, c in "Eve {across.repeat(9)}{across.trim()} Fay".char_list() {
    is_erased = (absent == "Eve" and 3 < at < column)
      or (absent == "Fay" and column < at < 22 + across.trim().char_count())
    row.push_char(if at == column { middle } else if is_erased { ' ' } else { c })
  }

  (above, below) =
    (if absent == "Cy" { ' ' } else { down }, if absent == "Gus" { ' ' } else { down })
  rows: List<Text> = [
    "Ada",
    "+-----------+------------+",
    "Ben         Cy           Di",
    "|".pad_end(column) + "{above}".pad_end(25 - column) + "|",
    "|".pad_end(column) + "{above}".pad_end(25 - column) + "|",
    row,
    "|".pad_end(column) + "{below}",
    "+-------+".pad_end(column) + "{below}",
    "Hal     Gus Hale",
  ]
  rows.join("\n")
}

test "dotted lines get a note just where they meet from four sides, however they're typed" {
  (across, down) = (each("..", ". ", "- ", "┄┄", "··"), each(':', '.', '┆'))
  middle = each(down, '+', '┼', across.char_list()[0])
  (column, absent) = (each(12, 13), each("", "Eve", "Fay", "Gus"))

  // A dash between two others makes a solid line.
  if middle == '-' and column == 13 { return }

  lines = reading(meeting(across, down, middle, column, absent)).lines().map(line => "{line}")
  if absent.is_empty() {
    expect lines[0].count(">Cy") == 3 and lines[1..] == ["6:{column + 1}: {crossing}"]
  } else {
    expect lines[0].count(">Cy") == 2 and lines.size == 1
  }
}

const left_out = "left out a dotted line, which joins no two positions"

test "a dotted line that's short of both names gets a note" {
  page = """
                 Ada
                  |
         +--------+--------+
         |                 |
        Ben    .......    Cy
    """
  expect reading(page) == "Ada(Ben Cy)\n5:12: {left_out}"
}
