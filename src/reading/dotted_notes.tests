// Whole charts with dotted lines that the reader has to warn about.
import ../helpers/outline { reading }

const crossing =
  "the dotted lines that meet here were read as joined, and may have been meant to cross"

test "dotted lines that cross are read as joined, with a note" {
  page = """
                     Ada
                      |
     +----------------+----------------+
     |                |                |
    Ben              Cy               Di
     |                :                |
    Eve ..............:.............. Fay
     |                :
     +-----------+    :
     |           |    :
    Hal         Gus Hale
    """
  expect reading(page).lines()
    == ["Ada(Ben(Eve(Hal Gus Hale)) Cy Di(Fay)) Eve>Cy Fay>Cy Gus Hale>Cy", "7:19: {crossing}"]
}

// Lines from Cy, Eve, Fay and Gus Hale meet at 6:`column + 1`, except the one that's `absent`.
fn meeting(across: Str, down: Char, middle: Char, column: Int, absent: Str) -> Text {
  var row = ""
  for at, c in "Eve {across.repeat(9)}{across.trim()} Fay".char_list() {
    is_erased = (absent == "Eve" and 3 < at < column)
      or (absent == "Fay" and column < at < 22 + across.trim().char_count())
    row.push_char(if at == column { middle } else if is_erased { ' ' } else { c })
  }

  (above, below) =
    (if absent == "Cy" { ' ' } else { down }, if absent == "Gus" { ' ' } else { down })
  rows: List<Text> = [
    "Ada",
    "+-----------+------------+",
    "Ben         Cy           Di",
    "|".pad_end(column) + "{above}".pad_end(25 - column) + "|",
    "|".pad_end(column) + "{above}".pad_end(25 - column) + "|",
    row,
    "|".pad_end(column) + "{below}",
    "+-------+".pad_end(column) + "{below}",
    "Hal     Gus Hale",
  ]
  rows.join("\n")
}

test "dotted lines get a note just where they meet from four sides, however they're typed" {
  (across, down) = (each("..", ". ", "- ", "┄┄", "··"), each(':', '.', '┆'))
  middle = each(down, '+', '┼', across.char_list()[0])
  (column, absent) = (each(12, 13), each("", "Eve", "Fay", "Gus"))

  // A dash between two others makes a solid line.
  if middle == '-' and column == 13 { return }

  lines = reading(meeting(across, down, middle, column, absent)).lines().map(line => "{line}")
  if absent.is_empty() {
    expect lines[0].count(">Cy") == 3 and lines[1..] == ["6:{column + 1}: {crossing}"]
  } else {
    expect lines[0].count(">Cy") == 2 and lines.size == 1
  }
}

const left_out = "left out a dotted line, which joins no two positions"

test "a dotted line that's short of both names gets a note" {
  page = """
                 Ada
                  |
         +--------+--------+
         |                 |
        Ben    .......    Cy
    """
  expect reading(page) == "Ada(Ben Cy)\n5:12: {left_out}"
}

// Where a chart's notes say that a dotted line was left out.
fn dropped(text: Str) -> List<Text> {
  found = reading(text)
  expect not found.starts_with("refused")
  found.lines()
    .filter(line => line.contains("left out a dotted line"))
    .map(line => "{line.cut(' ').0}")
}

// A chart has one dotted line, which begins at `start`.
fn check_accounted_for(text: Str, start: Str) {
  first = "{reading(text).lines()[0]}"
  if first.starts_with("refused") { return }
  is_listed = first.has('>') or first.has('~')
  expect dropped(text) == if is_listed { [] } else { ["{start}:"] }
}

test "a dotted line across is listed, refused or noted once, however short it falls" {
  dots = each("....", ". . .", "- - -", "┄┄┄┄", "...>", ".  .  .  .", "::::")
  (near, far) = (" ".repeat(each(2..=5)), " ".repeat(each(2..=5)))

  // Each end is a position, one that's named again, or words that are left out.
  (above, left) = each(("|", "Di"), ("", "Ben"), ("", "Ben (cont.)"), ("", "Key"))
  right = each("Cy", "Cy (cont.)", "Auditor", "")
  line = "{left}{near}{dots}{far}{right}"
  text = "Ada\n+-------+\nBen     Cy\n{above}\n{above}\n{line}"
  check_accounted_for(text, "6:{left.size + near.size + 1}")
}

test "so is one that runs down, or turns a corner" {
  dots = each(":", ":\n:", ".\n.", "┆\n┆", ":\n\n:", ":\n:...\n   :", "....\n   :", ":  :\n:..:")
  (near, far) = (each(0..=3), each(0..=3))
  var text = "Ada\n+-------+\n|       Cy\n" + "|\n".repeat(near)
  for row in dots.lines() { text.add("|       {row}\n") }
  text.add("|\n".repeat(far) + "Benedict Ruiz")
  check_accounted_for(text, "{4 + near}:9")
}

test "a branch that falls short gets a note, though the rest of its line is listed" {
  page = "Ada\n+-----------+\nBen         Cy\n|           :\nEve #:\n|           :\nGustavo Halevy"
  expect dropped(page.replace("#", "    ....")) == ["5:9:"]
  expect dropped(page.replace("#:", "    ....:....")) == ["5:9:"]
  expect dropped(page.replace("#", each("........", "      ..", "        "))).is_empty()
}

test "a line that contradicts an earlier one gets a note, and one that repeats it doesn't" {
  first = "Ada\n+----+\nBen  Cy\n\n\nBen\n:\nCy\n\n\n"
  expect dropped(first + "Cy\n:\nBen") == ["12:1:"]
  expect dropped(first + each("Ben\n:\nCy", "Cy ... Ben")).is_empty()
}

test "dots and dashes that belong to a label, a box or a page number get no note" {
  trim = each(
    "J.-P. Roy, V.P. - Sales",
    "Draft...",
    "...continued",
    "Legend :",
    "· Draft",
    "ACME Corp\n- - - - -",
    "........\n: ACME :\n:......:",
    "+------+\n| ACME |\n| .... |\n+------+",
    "+ - - - +\n: ACME  :\n+ - - - +",
    ". . . . .\n. ACME  .\n. . . . .",
    "........\n| ACME |\n........",
    "┌┄┄┄┐\n┆   ┆\n└┄┄┄┘",
    "- - - Page 1 - - -",
    "..... Page 1 of 1 .....",
    "..........\n: Page 1 :\n:........:",
    "- 1 -",
  )
  expect dropped(each("{trim}\n\n\nAda\n|\nBen", "Ada\n|\nBen\n\n\n{trim}")).is_empty()
}

test "a line between two dashed boxes gets a note, though the boxes don't" {
  page = """
       Ada
        +---------------+
        |               |
    + - | - +       + - | - +
    :  Ben  :#:  Cy   :
    + - - - +       + - - - +
    """
  expect reading(page.replace("#", "       ")) == "Ada(Ben Cy)"
  expect dropped(page.replace("#", ".......")).size == 1
}

test "a line among names gets a note, even next to a page number or below a label" {
  top = "Ada\n+-------------+\n"
  expect dropped("{top}Ben    ...    Cy\nPage 1") == ["3:8:"]
  expect dropped("{top}Ben           Cy\n ..............\nPage 1") == ["4:2:"]
  expect dropped("{top}Ben           Cy\n .........") == ["4:2:"]
}
