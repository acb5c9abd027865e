import server/scenarios { CommandResult }
import ../helpers/command { untangle, without_notes }
import ../helpers/outline { reading }
import ./chart

test "a page number beside a title numbers its page, and shows that one is lost" {
  text = """
    Acme Ltd        Page 1 of 3

        Ann
         |
        Ben

    Acme Ltd        Page 2 of 3

        Ben
         |
        Cy
    """
  expect reading(text).lines() == [
    "Ann(Ben(Cy))",
    `1:1: left out "Acme Ltd", which no line joins to the chart`,
    `7:1: left out "Acme Ltd", which no line joins to the chart`,
    "7:1: page 3 is missing from the file",
  ]
}

// Each position with its page, and then the notes without their places.
fn paged(text: Str) -> List<Text> {
  found = chart.read(text)
  [found.org.positions.map(position => "{position.label.text()} {position.page}").join(", ")]
    + found.notes
      .map(note => note.message.replace(", which no line joins to the chart", ""))
      .sorted()
}

// Pages 2 and 3 of a chart. In `layout`, # is the number and @ is the page's chart.
fn two_pages(layout: Str) -> Text {
  layout.replace("#", "2").replace("@", "Ann\n|\nBen")
    + layout.replace("#", "3").replace("@", "Ben\n|\nCy")
}

test "a title on its row changes nothing that a page number says, and gets its note" {
  number = each("Page # of 4", "PAGE #/4", "Page #", "(Page # of 4)", "[page # of 4]")
  title = each("Acme Ltd.", "Zoë — Front Page", "2027 Plan (draft)")
  gap = each("  ", "\t", " - ", " – ", "—", " -- ", ": ")
  row = each("{title}{gap}{number}", "  {number}{gap}{title}")
  layout = each("{row}\n\n@\n\n", "\u{c}{row}\n\n@", "@\n\n{row}\n\n", "@\n\n{row}\n\u{c}")
  var wanted: List<Text> = ["Ann 2, Ben 2, Cy 3", "left out \"{title}\"", "left out \"{title}\""]
  if number.has('4') { wanted.push("pages 1, 4 are missing from the file") }
  expect paged(two_pages(layout)) == wanted
}

test "a number on any row of a chart begins no page" {
  rows = """
    +-----+
    | Ann |
    | CEO |
    +-----+
       |
       +---- Sam
       |     Aide
    +--+---+
    |      |
    Ben    Cy
    CFO    CTO
    :      :
    :......:
    """.lines()
  at = each(0..rows.size)
  header = each("Acme    Page 2 of 3", "(Page 2 of 3)")
  var typed = rows.map(row => "{row}")
  typed[at] = "{rows[at].pad_end(30)}{header}"
  found = paged(typed.join("\n"))
  expect found[0] == "Ann / CEO 1, Sam / Aide 1, Ben / CFO 1, Cy / CTO 1"
  expect found[1..].all(note => note.starts_with("left out \""))
}

test "references that look like running headers stay references" {
  mark = each(" - page #", " — page #", " --- page #", "\n|\ncontinued - page #", "\nLead (page #)")
  pointers = ["3", "4"].map(number => "Ada\n|\nLead{mark.replace("#", number)}")
  found = paged((pointers + ["Lead\n|\nAl", "Lead\n|\nBo"]).join("\n\u{c}"))
  expect found[0].replace(" / Lead", "") == "Ada 1, Lead 1, Lead 2, Al 3, Bo 4"
}

test "a row with only a side line or a dotted line may have a position too" {
  (row, wanted) = each(("Sam --- Ben", "Ann(Ben(*Sam))"), ("Ann ... Ben", "Ann(Ben) Ben>Ann"))
  expect reading("Ann\n|\nBen\n\u{c}{row}      Page 2 of 2").lines()[0] == wanted
}

test "a list of contents numbers no pages, even if the pages have its titles" {
  front = "Finance   Page 2\n\nSales     Page 3\n\nAnn\n|\nBen\n\n"
  expect paged(front)[0] == "Ann 1, Ben 1"
  expect paged("{front}Finance   Page 2\n\nBen\n|\nCy\n\nSales   Page 3\n\nBen\n|\nDi")[0]
    == "Ann 1, Ben 1, Cy 2, Di 3"
}

test "round brackets with a total need no title, and set one off by themselves" {
  layout = each("(Page # of 3)\n\n@\n\n", "(Page # of 3)\n@\n", "@\n\nAcme (Page # of 3)\n\n")
  found = paged(two_pages(layout))
  expect found[0] == "Ann 2, Ben 2, Cy 3" and found.last() == "page 1 is missing from the file"
}

test "a running header still counts where a name or a line that runs out comes close to it" {
  (above, below) = each(("", "\n"), ("\n", ""), ("|\n\n", "\n"), ("\n", "\n|\n"))
  text = "Acme    Page 1 of 2\n\nAnn\n|\nBen\n{above}Acme    Page 2 of 2\n{below}Ben\n|\nCy"
  expect paged(text) == ["Ann 1, Ben 1, Cy 2", `left out "Acme"`, `left out "Acme"`]
}

test "one title right above different names is a header, and above one title it's a name" {
  header = each("Acme    Page #", "Acme    Page # of 3", "Acme - Page # of 3")
  expect paged(two_pages("{header}\n@\n{each("", "\n")}"))[0] == "Ann 2, Ben 2, Cy 3"
  again = each("CEO", "CEO (continued)", "(continued)")
  expect paged(
    "Ann    Page 1 of 2\nCEO\n|\nBen\n\nAnn                Page 2 of 2\n{again}\n|\nCy"
  )[0] == "Ann / CEO 1, Ben 1, Cy 1"
}

test "a number has to start or end its row, and be set off" {
  row = each(
    "Acme Page # of 3",
    "Page # of 3 Acme",
    "Acme  Page # of 3  Draft",
    "Acme, page # of 3",
  )
  expect paged(two_pages("{row}\n\n@\n\n"))[0] == "Ann 1, Ben 1, Cy 1"
}

test "each thing in a title gets its note, at its place" {
  expect reading("Ann\n|\nBen\n\nPage 1 of 1\tKey .... advises").lines() == [
    "Ann(Ben)",
    `5:17: left out "Key", which no line joins to the chart`,
    "5:21: left out a dotted line, which joins no two positions",
    `5:26: left out "advises", which no line joins to the chart`,
  ]
}

test "running headers follow a list of contents, and a reference in mid-line finds its page"
    with scenarios {
  text = """
    Finance      Page 2
    Sales        Page 3

    Acme Ltd     Page 1

                     Ann
                      |
             +--------+-----------+
             |                    |
    Ben Ruiz (see page 2) CFO    Cy Young

    Acme Ltd     Page 2

    Ben Ruiz
       |
       Al

    Acme Ltd     Page 3

    Cy Young
       |
       Bo

    """
  stdout = """
    5 positions, 3 with reports, 0 assistants, management depth 2

    Position        Role     Depth  Direct  Team  Page  Reports to
    Ann             manager      0       2     4  1     -
      Ben Ruiz CFO  manager      1       1     1  1     Ann
        Al          staff        2       0     0  2     Ben Ruiz CFO
      Cy Young      manager      1       1     1  1     Ann
        Bo          staff        2       0     0  3     Cy Young

    """
  found = untangle("chart.txt", [("chart.txt", text)])
  expect without_notes(found) == CommandResult { stdout }
  expect found.stderr.contains("Acme")
}
