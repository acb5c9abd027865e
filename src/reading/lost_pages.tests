import server/scenarios { CommandResult }
import ../helpers/command { untangle, without_notes }
import ../helpers/outline { reading }
import ./chart

fn missing_notes(text: Str) -> List<Text> {
  chart.read(text).notes.map(note => note.message).filter(message => message.contains("missing"))
}

// What has become of one page of a document.
table Fate | body: Str {
  charted  | "Ada\n|\nN#\n\n"
  lost     | ""
  worded   | "Notes\n\n"
  blank    | ""
}

type Fates = List<Fate> where it.size <= 6

// The pages that a note names. Each run has to be one range.
fn named_pages(note: Str) -> List<Int> {
  var numbers = List<Int>()
  for word in note.replace(",", "").words() {
    (first, last) = word.cut('-')
    from = first.to_int() else continue
    expect numbers.last() != from - 1
    for number in from..=(last?.to_int() else from) { numbers.push(number) }
  }

  numbers
}

test "one note names just the pages that are lost" (before: Fates, after: Fates) {
  layout = each(
    "--- Page # of % ---\n@",
    "Page # of %\n@\u{c}",
    "\u{c}[page #/%]\n@",
    "ACME\nPage # of %\n@\u{c}",
    "ACME\nPage # of %\n@",
    "@Page # of %\n",
    "@Page # of %\n\u{c}",
    "Page # of %\n@Page # of %\nDraft\n\u{c}",
  )

  // Footers are known by a chart above the first of them.
  front = if layout.starts_with("@") { before.map(_ => Fate.lost) } else { before }
  fates = front + [Fate.charted] + after
  var text = "", lost = List<Int>()
  for index, fate in fates {
    page = layout.replace("@", fate.body).replace("#", "{index + 1}").replace("%", "{fates.size}")
    if fate == :lost { lost.push(index + 1) } else { text.add(page) }
  }

  // A title above the only header is just how a cover looks.
  if layout.starts_with("ACME") and lost.size == fates.size - 1 { lost.retain(page => page != 1) }

  notes = missing_notes(text)
  expect notes.size == min(lost.size, 1) and notes.flat_map(note => named_pages(note)) == lost
}

test "the largest total counts, however large it is and whatever the order of the pages" {
  expect missing_notes("Page 4 of 4\nAl\n|\nBo\nPage 6 of 4000000000\nPage 3 of 5")
    == ["pages 1-2, 5, 7-4000000000 are missing from the file"]
  expect missing_notes("Page 0 of 2\nAl\n|\nBo\nPage 1\nPage 9")
    == ["page 2 is missing from the file"]
}

test "no page is missing where no total is given" {
  expect missing_notes("{each("Page 3", "Page 3-5")}\nAl\n|\nBo").is_empty()
}

test "a page with no number on it isn't missing" {
  first = each("ACME\n\u{c}", "ACME\n\n", "Al\n|\nCy\n")
  third = each("Notes\n", "Bo\n|\nDi\n", "")
  expect missing_notes("{first}Page 2 of 4\nAl\n|\nBo\n\u{c}{third}\u{c}Page 4 of 4\nEnd")
    .is_empty()
  expect missing_notes("Al\n|\nBo\nPage 1 of 2\nBo\n|\nCy").is_empty()
}

test "covers that the numbers don't count stand in for no page" {
  expect missing_notes("ACME\n\u{c}Contents\n\u{c}Page 1 of 2\nAl\n|\nBo")
    == ["page 2 is missing from the file"]
}

test "a file that ends on a repeat marked for the next page is refused" {
  text = """
    --- Page 1 ---
                 Ada
                  |
         +--------+--------+
         |                 |
        Ben               Cy
    (see next page)

    --- Page 2 ---
          Ben
     (see next page)
           |
          Eve
    """
  expect reading(text)
    == `refused at 10:7: "Ben" refers to the next page, but no later page has a position`
}

test "a mark for the next page is refused just when no later page has a position" {
  mark = each(
    " (see next page)",
    " (overleaf)",
    ", continued OVERLEAF",
    "\n(continued on\nnext page)",
    "\n(see overleaf)\n(from page 1)",
    " (from page 1, continued overleaf)",
    " --- see next page",
    " (see next page) --- from page 1",
  )
  layout = each("Page #\n@\n", "@\n\u{c}", "@\n\nPage #\n", "@\n\nPage #\nDraft\n\u{c}")
  last = each("Ben\n|\nFay", "Ada\n|\nFay", "Fay --- Ben", "Notes", "", "lost")
  var text = ""
  for index, body in ["Ada\n|\nBen", "Ben{mark}\n|\nEve", "{last}"] {
    if body != "lost" {
      text.add(layout.replace("#", "{index + 1}").replace("@", body))
    }
  }

  if last.contains("Fay") {
    expect reading(text).starts_with("Ada(Ben(Eve")
  } else {
    expect reading(text)
      .ends_with(`"Ben" refers to the next page, but no later page has a position`)
  }
}

const marked_team = "Ben (see next page)\n|\nEve\n"

test "page numbers say which page is later, unless they repeat" {
  expect reading("Page 2\nBen\n|\nEve\nPage 1\nAda\n|\nBen (see next page)") == "Ada(Ben(Eve))"
  expect reading("Page 2\n{marked_team}Page 1\nAda\n|\nBen").starts_with("refused at 2:1")
  expect reading("Page 1\nAda\n|\nBen\nPage 2\n{marked_team}Page 1\nBen\n|\nFay")
    == "Ada(Ben(Eve Fay))"
}

test "with no page breaks, the next page is where the position is drawn again further down" {
  expect reading("Ada\n|\nBen\n\n\n{marked_team}\n\nBen\n|\nFay") == "Ada(Ben(Eve Fay))"
  expect reading("Ada\n|\nBen\n\n\n{marked_team}").starts_with("refused at 6:1")
}

test "a repeat further down the last page isn't on the next one" {
  expect reading("Ada\n|\nBen\n\u{c}{marked_team}\n\nBen\n|\nFay").starts_with("refused at 4:1")
}

test "a mark that looks back, or that's on no position, needs no later page" {
  mark = each("(continued)", "(from previous page)", "(continued from overleaf)")
  expect reading("Ada\n|\nBen\n\u{c}Ben {mark}\n|\nEve\n\n\n(see next page)") == "Ada(Ben(Eve))"
}

test "the next page is a later one in the file if the numbers start again after a cover"
    with scenarios {
  text = "Page 1\n\nAnn\n |\nBen\n(see next page)\n\n\u{c}Finance\n\u{c}Page 1\n\nBen\n |\nAl\n"
  stdout = """
    3 positions, 2 with reports, 0 assistants, management depth 2

    Position  Role     Depth  Direct  Team  Page  Reports to
    Ann       manager      0       1     2  1     -
      Ben     manager      1       1     1  1     Ann
        Al    staff        2       0     0  1     Ben

    """
  found = untangle("chart.txt", [("chart.txt", text)])
  expect without_notes(found) == CommandResult { stdout }
  expect found.stderr.contains("Finance")
}
