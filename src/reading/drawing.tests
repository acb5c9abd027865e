import ../helpers/outline { reading }

test "names hang from shared lines" {
  page = """
               Ada
               CEO
                |
        +-------+-------+
        |       |       |
       Ben     Cara    Dev
        |
      __|__
     |     |
    Eve   Fay
    """
  expect reading(page) == "Ada / CEO(Ben(Eve Fay) Cara Dev)"
}

test "names may touch the shared line, with no upright to them" {
  expect reading("  Boss\n   |\n----------\nAl  Bo  Cy") == "Boss(Al Bo Cy)"
  expect reading("  Boss\n----------\nAl  Bo  Cy") == "Boss(Al Bo Cy)"
  expect reading("  Boss\n+--+--+\nAl    Bo") == "Boss(Al Bo)"
}

test "a long name that ends just above another manager's line isn't on it" {
  page = """
          Ada
           |
      +----+----+
      Ben      Cy
      CFO       |
      +---------+
      |         |
      Di       Ed
    """
  expect reading(page) == "Ada(Ben / CFO Cy(Di Ed))"
}

test "a heading is left out with a note, and its underline is ignored" {
  expect reading("ACME\n====\nBoss\n |\nAl")
    == "Boss(Al)\n1:1: left out \"ACME\", which no line joins to the chart"
}

test "one name alone is a chart, and nothing isn't" {
  expect reading("Boss") == "Boss"
  expect reading(each("", "Al  Bo"))
    == "refused at 1:1: found no top position with a line down to its reports"
}

test "two managers for one position are refused" {
  expect reading("Al  Bo\n|   |\n+-+-+\n  |\n  Cy")
    == `refused at 2:1: this line has two managers above it, "Al" and "Bo"`
  expect reading("Al  Bo\n|   |\nCyril")
    == `refused at 3:1: "Cyril" has two solid-line managers, "Al" and "Bo"`
}

test "names that run together are refused" {
  expect reading(" Boss\n  |\n+-+-+\nAl Bob").contains("put two spaces between them")
}

test "a line that misses its name is refused" {
  expect reading("Boss\n|\n+---+\n|   |\nAl      Bo")
    == "refused at 4:5: this line doesn't reach a name or another line"
  expect reading("Boss\n|\nAl\n|\n    Bo")
    == "refused at 4:1: this line doesn't reach a name or another line"
}

test "a team with no way to the top is refused" {
  expect reading("Al  Bo\n|   |\nCy  Di").starts_with("refused at 1:5: ")
  expect reading("Al\n|\nBo\n\n+---+\n|   |\nCy  Di")
    == "refused at 5:1: this line has no manager above it"
}

test "a loop of managers is refused" {
  expect reading("Top  +---+\n|    |   |\nAl   Bo  |\n     |   |\n     +---+")
    .starts_with("refused at 3:6")
}

test "a branch off the stem is an assistant's, on either side" {
  page = """
          Ada
           |
    Kim ---+--- Sam Lee
           |    Secretary
       +---+-----+
       |         |
      Ben       Cy
    """
  expect reading(page) == "Ada(*Kim *Sam Lee / Secretary Ben Cy)"
}

test "a side line reaches a centered name if it comes near the longer title below" {
  page = """
                   Ada
                    |
       Kim     -----+-----        Sam
    Secretary       |      Executive Assistant
                   Ben
    """
  expect reading(page) == "Ada(*Kim / Secretary *Sam / Executive Assistant Ben)"
  expect reading("Ada\n|\n+--        Sam\n|      Executive\nBen")
    == "Ada(Ben)\n3:12: left out \"Sam / Executive\", which no line joins to the chart"
}

test "of two names side by side, the one with a place in the chart is the manager" {
  expect reading("Kim --- Ada --- Sam\n         |\n        Ben") == "Ada(*Kim *Sam Ben)"
  expect reading("                Ada\n                 |\nJo --- Kim --- Ben")
    == "Ada(Ben(*Kim(*Jo)))"
  expect reading("Ada\n|\nBen --- Kim\n         |\n        Jo") == "Ada(Ben(*Kim(Jo)))"
}

test "a line from a manager's side may turn down" {
  expect reading("Ada ---+\n|      |\nBen   Sam") == "Ada(*Sam Ben)"
  expect reading("Ada ---+----+\n       |    |\n      Ben  Cy") == "Ada(Ben Cy)"
}

test "each branch in a column begins a new name" {
  expect reading("Ada\n+-- Kim\n|   Clerk\n+-- Sam\n`-- Jo") == "Ada(*Kim / Clerk *Sam *Jo)"
}

test "a side line between two who have managers is refused" {
  expect reading("   Ada\n    |\n+---+---+\n|       |\nBen --- Cy")
    == `refused at 5:9: "Cy" has two solid-line managers, "Ada" and "Ben"`
}

test "a side line that could go either way is refused" {
  expect reading("Ada --- Sam\n|        |\nBen     Jo")
    .contains(`which of "Ada" and "Sam" is the assistant`)
}

test "a legend's sample line links nobody" {
  expect reading("Ada\n|\nBen\n\nKey ---- solid").lines() == [
    "Ada(Ben)",
    `5:1: left out "Key", which no line joins to the chart`,
    `5:10: left out "solid", which no line joins to the chart`,
  ]
}

test "a dotted line crosses solid ones without joining them" {
  across = each(".....|.....", " . . | . . ", "- - -|- - -", "┄┄┄┄┄│┄┄┄┄┄", ".....+....>")
  expect reading(
    "        Ada\n         |\n+--------+--------+\n|        |        |\nBen {across}  Cy\n         |\n         Di"
  ) == "Ada(Ben Di Cy) Ben~Cy"

  page = """
    Ada ......
     |       :
     +-------:---+
     |       :   |
    Ben      :  Cy
     |       :
     +---+   :
     |   |   :
    Di  Edward
    """
  expect reading(page.replace(":", each(":", "."))) == "Ada(Ben(Di Edward) Cy) Edward>Ada"
}

test "the last dash of a dashed line is still dotted beyond a stem" {
  page = """
    Ada
    +--------+
    |        |
    Ben - - -|- Di
             |
             Cy
             |
             Di
    """
  expect reading(page) == "Ada(Ben Cy(Di)) Di>Ben"
}

test "a dotted line joins its two ends, wherever two stems cross it" {
  pattern = each("- ", ". ", "..")
  (one, other) = (each(5..=10), each(8..=19))
  if other < one + 3 { return }

  stems = "|".pad_end(one) + "|".pad_end(other - one) + "|".pad_end(22 - other) + "|"
  var crossed = ""
  for column, c in "Ben {pattern.repeat(9)[..17]} Zed".char_list() {
    crossed.push_char(if column == one or column == other { '|' } else { c })
  }

  rows: List<Text> = [
    "Ada",
    stems.replace(" ", "-").replace("|", "+"),
    "A".pad_end(one) + "B".pad_end(other - one) + "C".pad_end(22 - other) + "D",
    stems,
    crossed,
    " " + stems[1..22],
    "".pad_end(one) + "E".pad_end(other - one) + "F",
  ]
  expect reading(rows.join("\n")) == "Ada(A(Ben) B(E) C(F) D(Zed)) Ben~Zed"
}

test "columns of dots on both sides of a stem aren't rows that cross it" {
  expect reading("Adaline\n. | .\n. | .\nBenedict") == "Adaline(Benedict) Benedict>Adaline"
}

test "a dotted line may turn corners and branch" {
  page = """
        Ada
         |
    +----+----+
    Ben       Cy - - -+
    |                 :
    +---+             :
    |   |             :
    Di  Ed ...........:
    :                 :
    :.................:
    """
  expect reading(page) == "Ada(Ben(Di Ed) Cy) Di>Cy Ed>Cy"
}

test "a dotted corner near a title doesn't cut the title off" {
  page = """
    Ada
    |
    +-- Sam ......
    |   Chief    :
    |   Clerks   ...... Ben
    |
    Ben
    """
  expect reading(page) == "Ada(*Sam / Chief / Clerks Ben) Sam / Chief / Clerks~Ben"
}

test "spaced dots may stop a column short of their corner" {
  last_row = each("Di . . .", "Di  . . .")
  expect reading("   Ada\n    |\n+---+---+\nBen     Cy\n|       .\n{last_row}")
    == "Ada(Ben(Di) Cy) Di>Cy"
}

test "of two level names, the one nearer the top is the dotted-line manager" {
  page = """
       Ada
        |
    +---+---+
    Ben     |
    |       |
    Di .... Cy
    """
  expect reading(page) == "Ada(Ben(Di) Cy) Di>Cy"
}

test "a dotted line from a shared line is that manager's" {
  page = """
       Ada
        |
    +---+---+---
    Ben     Cy :
            |  :
            Dinah
    """
  expect reading(page) == "Ada(Ben Cy(Dinah)) Dinah>Ada"
}

test "a dotted line that stops at one report's drop is refused" {
  expect reading("   Ada\n    |\n+---+---+\nBen ....|\n        Cy")
    == "refused at 4:8: can't tell whom this dotted line is for; take it to a name"
}

test "a dotted line among three level names is refused" {
  expect reading("   Ada\n    |\n+---+---+\nAl  Bo  Cy\n:   :   :\n:...:...:")
    .contains("draw a line for each pair")
}

test "a dotted line doesn't stand in for a solid one" {
  expect reading("Ada ... Auditor\n|\nBen")
    == `refused at 1:9: "Auditor" has a dotted line, but no solid-line manager`
}

test "a dotted line that leads nowhere is refused" {
  expect reading(each("Ada\n|\nBen .....", "Ada\n|\nBen ....:"))
    .ends_with("this line doesn't reach a name or another line")
}

test "an arrowhead right below a corner isn't part of the name" {
  expect reading("   Ada\n    |\n +--+--+\n v     v\nBen   Cy") == "Ada(Ben Cy)"
}

test "an arrowhead at the end of a line never changes the reading" {
  // Each chart has a # where the line ends, then what's typed there with no arrow, and the arrows.
  (page, plain, arrows) = each(
    ("Ada\n |\n #\nBen", "|", "vV▼↓"),
    ("   Ada\n    |\n +--+--+\n #     #\nBen   Cy", "|", "vV▼↓"),
    ("   Ada\n    |\n -------\n #     #\nBen   Cy", "|", "vV▼↓"),
    ("   Ada\n    │\n ┌──┴──┐\n #     #\nBen   Cy", "│", "vV▼↓"),
    (" Ada\n  |\n  #\n+-----+\n| Ben |\n+-----+", "|", "vV▼↓"),
    ("Ada ....\n |     .\n |     #\nBenjamin Ng", ".", "vV▼↓"),
    ("Ada ...+\n |     #\nBenjamin Ng", ":", "vV▼↓"),
    ("   Ada\n    #\n +--+--+\n |     |\nBen   Cy", "|", "^▲↑"),
    ("Ada ---# Sam\n |\nBen", "-", ">►→"),
    ("Sam #--- Ada\n          |\n         Ben", "-", "<◄←"),
  )
  expect reading(page.replace("#", plain)).starts_with("Ada(")
  for arrow in arrows.chars {
    expect reading(page.replace("#", "{arrow}")) == reading(page.replace("#", plain))
  }
}

test "a capital V may still be a name, or the end of one" {
  expect reading("U\n|\nV\n|\nW") == "U(V(W))"
  expect reading("Ada\n|\nEng.\n   V\nPlant") == "Ada(Eng. / V / Plant)"
}

test "two dotted lines from one side of a label don't hand its team to a lookalike" {
  page = """
    Ada
    +----------+------+------+
    |          |      |      |
    |          |      Cy     Lead
    |          |      :
    Ann ..... Ben     :
    Lead .............:
    |
    Al
    """
  expect reading(page) == "Ada(Ann / Lead(Al) Ben Cy Lead) Ann / Lead>Cy Ben~Ann / Lead"
}
