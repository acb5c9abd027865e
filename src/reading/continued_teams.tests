// A continued team goes where the page references say, whichever lookalike has the closer label.
import random
import server/scenarios { CommandResult }
import ../command { untangle }
import ../outline { reading }
import ./chart

fn outline_of(text: Str) -> Text { reading(text).lines()[0] }

test "the team goes to the longer label that points to it" {
  text = """
    Page 1
                Ann Lee
                   |
          +--------+--------+
          |                 |
      Ben Ruiz           Cy Young
     Supervisor        (see page 3)
    (see page 2)

    Page 2
      Supervisor
     (continued)
          |
          Al

    Page 3
       Cy Young
          |
      Supervisor ...... Ben Ruiz (page 1)
    """
  wanted = "Ann Lee(Ben Ruiz / Supervisor(Al) Cy Young(Supervisor))"
  expect reading(text) == "{wanted} Supervisor>Ben Ruiz / Supervisor"
  expect reading(text.cut_text(" ...").0) == wanted
}

test "a team from the previous page doesn't go two pages back" {
  text = """
    Page 1
             Ann
              |
        +-----+-----+
        |           |
    Supervisor      Cy
    (continued)

    Page 2
        Cy
        |
    Supervisor

    Page 3
    Supervisor
    (from previous page)
        |
        Al

    Page 4
    Supervisor
    (from page 1)
        |
        Bo
    """
  expect outline_of(text) == "Ann(Supervisor(Bo) Cy(Supervisor(Al)))"
}

// Which end of a continuation gives the other's page.
type Tie = pointer | back | both

data Continuation { tie: Tie, is_named: Bool, is_under_manager: Bool }

// A Lead, who hangs below one of three managers, on that manager's page.
data Lead { manager: Manager, is_named: Bool, team: Continuation? }

type Manager = Int where 0 <= it < 3
type Leads = List<Lead> where 2 <= it.size <= 5

fn lead_label(id: Int, is_named: Bool) -> Text {
  if is_named { "N{id}, Lead" } else { "Lead" }
}

fn page_words(here: Int, there: Int, is_relative: Bool) -> Text {
  match there - here {
    1 if is_relative => "next page"
    -1 if is_relative => "previous page"
    else => "page {there}"
  }
}

fn hanging_from(manager: Str, labels: [Text]) -> Text {
  if labels.is_empty() { return "Notes" }
  bar = "+" + "{"-".repeat(39)}+".repeat(labels.size - 1)
  "{manager}\n|\n{bar}\n{labels.map(label => label.pad_end(40)).join("")}"
}

// For each position, the labels from the top down to it.
fn chains(text: Str) -> List<Text> {
  var found = List<Text>()
  for position in chart.read(text).org.positions {
    above = position.manager.map(boss => "{found[boss]} > ") else ""
    found.push(above + position.label.text())
  }

  found
}

test "true references give each team to its own manager, in any order of pages" (
  leads: Leads,
  seed: u32,
  is_relative: Bool,
) {
  back = each("from ", "see ", "")

  // The numbers of the managers' pages, then the top's, and then the teams'.
  var rng = random.new(seed), numbers = List.filled_by(4 + leads.size, index => index + 1)
  rng.shuffle(edit numbers)
  var bodies = List<Text>.filled(numbers.size, "Notes")
  var drawn = List.filled(3, List<Text>()), wanted = List<Text>(), either_way = List<Text>()
  for id, lead in leads {
    (home, away) = (numbers[lead.manager], numbers[4 + id])
    var name = lead_label(id, lead.is_named)
    wanted.push("Ada > M{lead.manager} > {name}")
    if lead.team is not none { wanted.push("Ada > M{lead.manager} > {name} > A{id}") }
    if lead.team is some(team) {
      var head = lead_label(id, team.is_named)
      is_alone = leads.count(other => other.manager == lead.manager) == 1
      if team.tie != :back or not is_alone {
        name.add(" (see {page_words(home, away, is_relative)})")
      }

      if team.tie != :pointer { head.add(" ({back}{page_words(away, home, is_relative)})") }
      above = if team.is_under_manager { "M{lead.manager}\n|\n" } else { "" }
      bodies[away - 1] = "{above}{head}\n|\nA{id}"

      // An unmarked repeat that hangs from the manager on an earlier page may give the label.
      if team.is_under_manager and team.tie == :pointer and away < home {
        either_way.push("N{id}, ")
      }
    }

    drawn[lead.manager].push(name)
  }

  bodies[numbers[3] - 1] = hanging_from("Ada", ["M0", "M1", "M2"])
  for manager, labels in drawn {
    bodies[numbers[manager] - 1] = hanging_from("M{manager}", labels)
    wanted.push("Ada > M{manager}")
  }

  var found = chains(bodies.join("\n\u{c}"))
  for name in either_way {
    found = found.map(chain => chain.replace(name, ""))
    wanted = wanted.map(chain => chain.replace(name, ""))
  }

  expect found[1..].sorted() == wanted.sorted()
}

test "among lookalikes, the previous and the next page decide as their numbers would" {
  (first, second) = (each("", " (continued)", " (see >)"), each("", " (continued)", " (see >)"))
  (third, fourth) =
    (each("", " (from <)", " (from page 1)"), each("", " (from <)", " (from page 1)"))
  bodies = [
    "Ada\n+---+\nCy  Lead{first}",
    "Cy\n|\nLead{second}",
    "Lead{third}\n|\nAl",
    "Lead{fourth}\n|\nBo",
  ]
  [worded, numbered] = [true, false].map(is_relative => {
    var text = ""
    for index, body in bodies {
      (before, after) =
        (page_words(index + 1, index, is_relative), page_words(index + 1, index + 2, is_relative))
      text.add(body.replace("<", before).replace(">", after) + "\n\u{c}")
    }

    outline_of(text)
  }) else panic("there are two")

  expect worded == numbered
}

fn outline_of_pages(bodies: [Text]) -> Text { outline_of(bodies.join("\n\u{c}")) }

test "two teams on one page each go where they say they're from" {
  (first, second) = each((" (see page 3)", ""), ("", " (see next page)"))
  expect outline_of_pages([
    "Ada\n+---+\nCy  Lead{first}",
    "Cy\n|\nLead{second}",
    "Lead (from page 1)\n|\nAl\n\n\nLead (from previous page)\n|\nBo",
  ]) == "Ada(Cy(Lead(Bo)) Lead(Al))"
}

test "a longer label takes no other team from a page that has its own" {
  (own, other) = (each("Ben, Lead", "Ben", "Ada\n|\nBen"), each("Lead", "Ada\n|\nLead"))
  var teams: List<Text> = ["{own}\n|\nAl", "{other}\n|\nBo"]
  if each(true, false) { teams.reverse() }
  expect outline_of_pages(["Ada\n+-----+\nLead  Ben, Lead (see page 2)", teams.join("\n\n\n")])
    == "Ada(Lead(Bo) Ben, Lead(Al))"
}

test "a team that goes on to another page isn't given to a lookalike who hangs there" {
  (back, other) = (each("", " (from page 1)"), each("Lead", "Ben, Lead"))
  found = outline_of_pages([
    "Ada\n|\nLead",
    "Lead{back} (see {each("page 3", "next page")})\n|\nAl",
    "Lead\n|\n{other}",
  ])

  // With nothing to say where the team is from, the very same label could be either.
  if back.is_empty() and other == "Lead" {
    expect found.contains("could repeat any of the positions at 3:1, 9:1")
  } else {
    expect found == "Ada(Lead(Al {other}))"
  }
}

test "a team on two pages follows its references from one to the other, in either order" {
  (head, onward, back) = (each("Lead", "Ben"), each("", " (see page 3)"), " (from page 2)")
  var teams: List<Text> = [
    "Page 2\n{head}{onward}\n|\nClerk\n",
    "Page 3\nLead{if onward.is_empty() { back } else { "" }}\n|\nAl\n",
  ]
  if each(true, false) { teams.reverse() }
  expect outline_of("Page 1\nAda\n+-----+\nLead  Ben, Lead (see page 2)\n{teams.join("")}")
    == "Ada(Lead Ben, Lead(Clerk Al))"
}

test "so it does if the page that it hangs on comes between the two, or after a page that it leads to" {
  expect outline_of_pages([
    "Ada\n|\nLead (see page 3)",
    "Lead (see page 4)\n|\nAl",
    "Lead (from page 1)\n|\nLead (see page 2)",
    "Lead (from page 2)\n|\nBo",
  ]) == "Ada(Lead(Lead(Al Bo)))"
  expect outline_of_pages([
    "Ada\n|\nLead (see page 3)",
    "Lead (from page 4)\n|\nAl",
    "Lead (from page 1)\n|\nBo",
    "Lead (from page 3)\n+----------+\nBen, Lead  Lead (see page 2)",
  ]) == "Ada(Lead(Bo Ben, Lead Lead(Al)))"
}

test "with no lookalike, the next page may be any later one" {
  above = each("", "Ada\n|\n")
  text = "Ada\n|\nBen, CFO (see next page)\n\u{c}Notes\n\u{c}{above}Ben (from previous page)\n|\nAl"
  expect reading(text).lines()
    == ["Ada(Ben, CFO(Al))", `4:1: left out "Notes", which no line joins to the chart`]
}

test "with no page breaks, the closer label and then the order of the marks decide" {
  (first, last) = ("Ada\n+---+\nCy  Lead (see next page)", "Lead (from previous page)\n|\nAl")
  other = each("Lead", "Ben, Lead")
  expect outline_of("{first}\n\n\nCy\n|\n{other}\n\n\n{last}") == "Ada(Cy({other}) Lead(Al))"
}

test "overleaf gives a team to the longer label, and not to a plain lookalike" with scenarios {
  text = """
    Page 1

                Ann
                 |
         +-------+-------+
         |               |
    Supervisor        Ben Ruiz
                     Supervisor
                   (see overleaf)

    Page 2

    Supervisor
        |
        Al

    """
  stdout = """
    4 positions, 2 with reports, 0 assistants, management depth 2

    Position                 Role     Depth  Direct  Team  Page  Reports to
    Ann                      manager      0       2     3  1     -
      Supervisor             staff        1       0     0  1     Ann
      Ben Ruiz / Supervisor  manager      1       1     1  1     Ann
        Al                   staff        2       0     0  2     Ben Ruiz / Supervisor

    """
  expect untangle("chart.txt", [("chart.txt", text)]) == CommandResult { stdout }
}
