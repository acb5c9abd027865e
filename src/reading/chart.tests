import server/scenarios { CommandResult }
import ../helpers/command { untangle }
import ../helpers/outline { reading }

const first_page = "   Ada\n    |\n+---+---+\nBen     Cy\n        CTO\n"

// The pages of one file.
fn reading_pages(texts: [Str]) -> Text { reading(texts.join("\n\u{c}")) }

test "a position that heads a continuation counts once" {
  head = each(
    "Cy\nCTO",
    "CY, cto",
    "Cy (continued)",
    "Cy\nCTO\n(from page 1)",
    "(from page 1)\n|\nCy\nCTO",
    "|\nCy\nCTO",
  )
  expect reading_pages([first_page, "{head}\n|\nDi"]) == "Ada(Ben Cy / CTO(Di))"
}

test "a position may point to its continuation" {
  mark =
    each("        (see page 2)", "        |\n     see page 2", "        |", "        |\n        v")
  expect reading_pages([first_page + mark, "Cy\n|\nDi"]) == "Ada(Ben Cy / CTO(Di))"
}

test "pages needn't be in order, or even be separated" {
  expect reading_pages(["Di\n|\nEd", "Ben\n|\nDi", first_page]) == "Ada(Ben(Di(Ed)) Cy / CTO)"
  expect reading("{first_page}\nBen\n|\nDi") == "Ada(Ben(Di) Cy / CTO)"
}

test "a wide team may go on over several pages, with its assistant on each" {
  expect reading_pages(["Ada --- Sam\n|\nBen", "Ada --- Sam\n|\nCy"]) == "Ada(*Sam Ben Cy)"
  expect reading_pages([first_page, "Sam --- Ben"]) == "Ada(Ben(*Sam) Cy / CTO)"
}

test "a report who is drawn again by name alone counts once" {
  expect reading_pages(["Ada --- Sam\n|       Secretary\nBen", "Ada --- Sam\n|\nCy"]).lines() == [
    "Ada(*Sam / Secretary Ben Cy)",
    `4:9: counted "Sam" once, as a repeat of "Sam / Secretary" on line 1`,
  ]
}

test "a manager who is drawn again by name alone isn't taken for the assistant" {
  first = "Ada\n+-- Secretary\n|\nBen\nCFO"
  expect reading_pages([first, "Ben --- Secretary"]).contains("can't tell which of")
  expect reading_pages([first, "Sam --- Ben"]).lines()[0] == "Ada(*Secretary Ben / CFO(*Sam))"
}

test "a guess that the chart doesn't announce gets a note" {
  expect reading_pages([first_page, "Cy\n|\nDi"])
    == "Ada(Ben Cy / CTO(Di))\n7:1: counted \"Cy\" once, as a repeat of \"Cy / CTO\" on line 4"
  expect reading_pages([first_page, "Ada\n|\nBen\n|\nDi"])
    == "Ada(Ben(Di) Cy / CTO)\n9:1: counted \"Ben\" once, as a repeat of \"Ben\" on line 4"
}

test "a name that only the repeat gives gets a note, even if the repeat is announced" {
  note = `counted "Cy / CTO" once, as a repeat of "CTO" on line 3`
  marked = "Ada\n|\nCTO (see page 2)"
  expect reading_pages([marked, "Cy\nCTO\n|\nDi"]) == "Ada(CTO(Di))\n4:1: {note}"
  expect reading_pages([marked, "Ada\n|\nCy\nCTO (continued)\n|\nDi"])
    == "Ada(CTO(Di))\n6:1: {note}"
  expect reading_pages(["Ada\n|\nCTO", "|\nCy\nCTO"]) == "Ada(CTO)\n5:1: {note}"
  expect reading_pages(["Ada\n|\n+-- CTO", "Ada\n|\n+-- Cy\n    CTO (continued)"])
    == "Ada(*CTO)\n6:5: {note}"
}

test "a label that hangs in several places is several positions" {
  expect reading_pages([first_page, "Ben\n|\nClerk", "Cy CTO\n+------+\nClerk  Clerk"])
    == "Ada(Ben(Clerk) Cy / CTO(Clerk Clerk))\n12:1: counted \"Clerk\" as 3 separate positions"
  expect reading_pages(["Ada\n+------+\nClerk  Clerk", "Ada\n|\nClerk"])
    .starts_with("Ada(Clerk Clerk Clerk)\n")
}

test "the top may share its label with someone below it" {
  expect reading_pages(["Head\n|\nBen", "Ben\n|\nHead"])
    == "Head(Ben(Head))\n6:1: counted \"Head\" as 2 separate positions"
  expect reading_pages(["Head (continued)\n|\nAl", "Head\n|\nHead (continued)"])
    .starts_with("Head(Head(Al))\n")
}

test "page numbers tell positions with one label apart" {
  leads = "Ada\n+---------+\nLead      Lead\n"
  expect reading_pages([leads + "(p. 3)    (p. 2)", "Lead\n|\nAl", "Lead\n|\nBo"])
    .starts_with("Ada(Lead(Bo) Lead(Al))\n")
  expect reading_pages(["Ada\n|\nLead (p. 3)", "Ada\n|\nLead (p. 4)", "Lead\n|\nAl", "Lead\n|\nBo"])
    .starts_with("Ada(Lead(Al) Lead(Bo))\n")
  expect reading_pages([leads, "Lead\n|\nAl"])
    == `refused at 5:1: "Lead" could repeat any of the positions at 3:1, 3:11; add "(see page 2)" to the right one`
}

test "a ruled title above the first page number doesn't swap two teams" {
  numbered = "Page 1\nAda\n+-------+\nLead    Lead\n(p. 2)  (p. 3)\n"
    + "Page 2\nLead\n|\nAl\nPage 3\nLead\n|\nBo"
  expect reading("ACME\n════\n{numbered}").lines()[0] == "Ada(Lead(Al) Lead(Bo))"
}

test "page numbers decide even if the right lookalike hangs on a later page" {
  (pointer, head) = each(("Lead (see page 2)", "Lead"), ("Lead", "Lead (from page 3)"))
  expect reading_pages(["Ada\n+-----+\nLead  Ben", "{head}\n|\nAl", "Ben\n|\n{pointer}"])
    .starts_with("Ada(Lead Ben(Lead(Al)))\n")
  expect reading_pages([
    "Ada\n|\nLead (from page 2)\n|\nAl",
    "Ada\n+-----+\nLead  Lead (see page 1)",
  ]).starts_with("Ada(Lead Lead(Al))\n")
}

test "an unmarked repeat is refused if a lookalike hangs on any page, except below it" {
  first = "Ada\n+-----+\nLead  Ben"
  expect reading_pages([first, "Lead\n|\nAl", "Ben\n|\nLead"])
    == `refused at 4:1: "Lead" could repeat any of the positions at 3:1, 9:1; add "(see page 2)" to the right one`
  expect reading_pages([first, "Lead\n|\nAl", "Al\n|\nLead"])
    .starts_with("Ada(Lead(Al(Lead)) Ben)\n")
  expect reading_pages([first + "\n|", "Lead\n|\nAl", "Ben\n|\nLead"])
    .starts_with("Ada(Lead(Al) Ben(Lead))\n")
}

test "a lookalike that points to page 3 doesn't get the team on page 2" {
  refusal = `"Lead" could repeat any of the positions`
  (al, bo) = ("Lead\n|\nAl", "Lead\n|\nBo")
  expect reading_pages(["Ada\n+-----+\nLead  Lead (see page 3)", al, bo]).contains(refusal)
  expect reading_pages(["Ada\n+-----+\nBen   Lead (see page 3)", al, bo, "Ben\n|\nLead"])
    .contains(refusal)
}

test "a reference to another page doesn't announce a repeat on this one" {
  (first, second) = each(("Lead (see page 3)", "Lead\n|\nAl"), ("Lead\n|\nAl", "Lead (see page 3)"))
  expect reading_pages(["Ada\n|\n{first}", "Ada\n|\n{second}", "Lead\n|\nBo"])
    .ends_with(`counted "Lead" once, as a repeat of "Lead" on line 3`)
}

test "a page doesn't wait for a lookalike that only looks back to it" {
  expect reading_pages([
    "Ada\n|\nLead (see page 3)",
    "Lead\n|\nAl",
    "Lead\n+------------------+\nLead (see page 2)  Ben\n                   |\n                   Lead (see page 4)",
    "Ben\n|\nLead (from page 3)\n|\nBo",
  ]).starts_with("Ada(Lead(Lead(Al) Ben(Lead(Bo))))\n")
}

test "pages that each wait for the other are still joined" {
  expect reading_pages(["Ada\n|\nLead", "Lead\n|\nBen (see page 3)", "Ben\n|\nLead (see page 2)"])
    == `refused at 9:1: "Lead" refers to another page, but isn't drawn anywhere else`
}

test "of two lookalikes on the page that a repeat comes from, it's the one that points to it" {
  leads = "Ada\n+-----+\nLead  Lead (see page 2)"
  expect reading_pages([leads, "Ada\n|\nLead (from page 1)\n|\nAl"])
    == "Ada(Lead Lead(Al))\n3:7: counted \"Lead\" as 2 separate positions"
}

test "with no page breaks, a repeat from page 1 doesn't draw the next lookalike to it" {
  parts = [
    "Ada\n|\nLead (see page 2)",
    "Lead (from page 1)\n|\nLead (see page 3)",
    "Lead (from page 2)\n|\nAl",
  ]
  expect reading(parts.join("\n\n\n")).starts_with("Ada(Lead(Lead(Al)))\n")
}

test "with no page breaks, a repeat under its manager may still say which page it's from" {
  expect reading("Ada\n|\nBen (see page 3)\n\n\nAda\n|\nBen (from page 2)\n|\nAl") == "Ada(Ben(Al))"
}

test "a dotted line may end at a name from another page" {
  expect reading_pages([first_page, "Ben\n|\nDi ..... Cy (page 1)"])
    == "Ada(Ben(Di) Cy / CTO) Di>Cy / CTO"
  expect reading_pages(["Ada ... Di\n|\nBen", "Ben\n|\nDi ... Ada"]) == "Ada(Ben(Di)) Di>Ada"
}

test "a dotted line goes to the lookalike on the page that it names" {
  // The other Lead points to the page that the dotted line is on.
  pointing = chart_of([
    "Ada\n+-----+\nBen   Lead (see page 2)",
    "Lead\n|\nAl ... Lead (page 3)",
    "Ben\n|\nLead",
  ])
  expect dotted_ends(pointing) == ["6:1 and 9:1"]

  // Each Lead is mentioned on the other's page.
  mentioned =
    chart_of(["Ada ... Lead (page 2)\n+-----+\nBen   Lead", "Ben ... Lead (page 1)\n|\nLead"])
  expect dotted_ends(mentioned) == ["1:1 and 6:1", "3:1 and 3:7"]
}

test "a page number picks a longer label over an exact one that isn't on that page" {
  (first, last) = ("Ada\n+-----+\nLead  Ben", "Ben\n|\nAnn\nLead")
  expect reading_pages(["{first} ... Lead (page 2)", last])
    == "Ada(Lead Ben(Ann / Lead)) Ann / Lead>Ben"
  expect reading_pages([first, "Lead (from page 3)\n|\nAl", last])
    == "Ada(Lead Ben(Ann / Lead(Al)))"
}

fn chart_of(texts: [Str]) -> Org { read(texts.join("\n\u{c}")).org }

// Where each dotted line's manager hangs, and where its report does.
fn dotted_ends(whole: Org) -> List<Text> {
  whole.dotted.values().map(
    line => [line.manager, line.report]
      .map(id => remark.place(whole.positions[id].spot))
      .join(" and ")
  )
}

test "a dotted line from a position to its own repeat is refused" {
  expect reading("Ada\n|\nBen ... Ben") == `refused at 3:5: this dotted line joins "Ben" to itself`
}

test "a missing page is refused" {
  expect reading(first_page + "        (see page 2)")
    == `refused at 4:9: "Cy / CTO" refers to another page, but isn't drawn anywhere else`
  expect reading_pages([first_page + "        (pages 2 and 3)", "Cy\n|\nDi"])
    == `refused at 4:9: "Cy / CTO" refers to page 3, which isn't in the file`
}

test "a last form feed doesn't stand in for a missing page" {
  expect reading_pages([first_page + "        (pages 2 and 3)", "Cy\n|\nDi", ""])
    == `refused at 4:9: "Cy / CTO" refers to page 3, which isn't in the file`
}

test "a page that's missing from the middle of a range is refused" {
  expect reading("Ada\n|\nCy (pages 2-4)\nPage 2\nCy\n|\nDi\nPage 4\nCy\n|\nEd")
    == `refused at 3:1: "Cy" refers to page 3, which isn't in the file`
}

test "a team on several pages is refused just when one of them is lost" {
  pointer = each("pages 2, 3 and 4", "pages 2-4", "pp. 2–4", "see pages 2 to 4", "pages 2-3, 4")
  (above, below) =
    each(("Page #\n", ""), ("Page #\n", "\u{c}"), ("", "Page #\n"), ("", "Page #\nDraft\n\u{c}"))
  lost: Int? = each(none, some(2), some(3), some(4))
  var text = ""
  for number in 1..=4 {
    body = if number == 1 { "Ada\n|\nCy ({pointer})" } else { "Cy\n|\nN{number}" }
    if number != lost {
      text.add("{above}{body}\n\n{below}".replace("#", "{number}"))
    }
  }

  if lost is some(number) {
    expect reading(text).ends_with("\"Cy\" refers to page {number}, which isn't in the file")
  } else {
    expect reading(text).lines()[0] == "Ada(Cy(N2 N3 N4))"
  }
}

test "a cover is in the file, though a chart's own numbers may not count it" {
  expect reading_pages(["ACME", "Ada\n|\nCy (see page 2)", "Cy (from page 1)\n|\nDi"]).lines()[0]
    == "Ada(Cy(Di))"
}

test "a continuation of nobody is refused" {
  expect reading_pages([first_page, "Zed\n|\nDi"])
    == `refused at 7:1: "Zed" has no solid-line manager, and doesn't repeat a position under the top, "Ada"`
}

test "a repeat under another manager is refused" {
  expect reading_pages([first_page, "Ben\n|\nCy (continued)\nCTO\n|\nDi"])
    .starts_with("refused at 9:1: ")
}

test "a dotted line can't run off the page" {
  expect reading_pages([first_page + "        :", "Cy CTO\n|\nDi"])
    == "refused at 6:9: this line doesn't reach a name or another line"
}

test "a pay grade isn't a page reference" {
  expect reading("Chief\nD-1\n|\nOfficer\nP-4") == "Chief / D-1(Officer / P-4)"
}

test "a page that a range promises is missed, and nothing is listed" with scenarios {
  text = """
    Page 1

    Ann
     |
    Ben
    (see pages 2-4)

    Page 2

    Ben
     |
    Al

    Page 4

    Ben
     |
    Bo

    """
  found = untangle("chart.txt", [("chart.txt", text)])
  expect found is CommandResult { exit_code: 1, stdout: "", .. }
  expect found.stderr.contains("page 3")
}
