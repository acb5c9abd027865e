import ./chart
import ./outline { reading }

fn missing_notes(text: Str) -> List<Text> {
  chart.read(text).notes.map(note => note.message).filter(message => message.contains("missing"))
}

// What has become of one page of a document.
table Fate | body: Str {
  charted  | "Ada\n|\nN#\n\n"
  lost     | ""
  worded   | "Notes\n\n"
  blank    | ""
}

type Fates = List<Fate> where it.size <= 6

// The pages that a note names. Each run has to be one range.
fn named_pages(note: Str) -> List<Int> {
  var numbers = List<Int>()
  for word in note.replace(",", "").words() {
    (first, last) = word.cut('-')
    from = first.to_int() else continue
    expect numbers.last() != from - 1
    for number in from..=(last?.to_int() else from) { numbers.push(number) }
  }

  numbers
}

test "one note names just the pages that are lost" (before: Fates, after: Fates) {
  layout = each(
    "--- Page # of % ---\n@",
    "Page # of %\n@\u{c}",
    "\u{c}[page #/%]\n@",
    "ACME\nPage # of %\n@\u{c}",
    "ACME\nPage # of %\n@",
    "@Page # of %\n",
    "@Page # of %\n\u{c}",
    "Page # of %\n@Page # of %\nDraft\n\u{c}",
  )

  // Footers are known by a chart above the first of them.
  front = if layout.starts_with("@") { before.map(_ => Fate.lost) } else { before }
  fates = front + [Fate.charted] + after
  var text = "", lost = List<Int>()
  for index, fate in fates {
    page = layout.replace("@", fate.body).replace("#", "{index + 1}").replace("%", "{fates.size}")
    if fate == :lost { lost.push(index + 1) } else { text.add(page) }
  }

  // A title above the only header is just how a cover looks.
  if layout.starts_with("ACME") and lost.size == fates.size - 1 { lost.retain(page => page != 1) }

  notes = missing_notes(text)
  expect notes.size == min(lost.size, 1) and notes.flat_map(note => named_pages(note)) == lost
}

test "the largest total counts, however large it is and whatever the order of the pages" {
  expect missing_notes("Page 4 of 4\nAl\n|\nBo\nPage 6 of 4000000000\nPage 3 of 5")
    == ["pages 1-2, 5, 7-4000000000 are missing from the file"]
  expect missing_notes("Page 0 of 2\nAl\n|\nBo\nPage 1\nPage 9")
    == ["page 2 is missing from the file"]
}

test "no page is missing where no total is given" {
  expect missing_notes("{each("Page 3", "Page 3-5")}\nAl\n|\nBo").is_empty()
}

test "a page with no number on it isn't missing" {
  first = each("ACME\n\u{c}", "ACME\n\n", "Al\n|\nCy\n")
  third = each("Notes\n", "Bo\n|\nDi\n", "")
  expect missing_notes("{first}Page 2 of 4\nAl\n|\nBo\n\u{c}{third}\u{c}Page 4 of 4\nEnd")
    .is_empty()
  expect missing_notes("Al\n|\nBo\nPage 1 of 2\nBo\n|\nCy").is_empty()
}

test "covers that the numbers don't count stand in for no page" {
  expect missing_notes("ACME\n\u{c}Contents\n\u{c}Page 1 of 2\nAl\n|\nBo")
    == ["page 2 is missing from the file"]
}

test "a file that ends on a repeat marked for the next page is refused" {
  text = """
    --- Page 1 ---
                 Ada
                  |
         +--------+--------+
         |                 |
        Ben               Cy
    (see next page)

    --- Page 2 ---
          Ben
     (see next page)
           |
          Eve
    """
  expect reading(text)
    == `refused at 10:7: "Ben" refers to the next page, but no later page has a position`
}
