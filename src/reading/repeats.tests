// A continued team goes where the page references say, whichever lookalike has the closer label.
import random
import server/scenarios { CommandResult }
import ../helpers/command { untangle }
import ../helpers/outline { reading }
import ./chart

fn outline_of(text: Str) -> Text { reading(text).lines()[0] }

test "the team goes to the longer label that points to it" {
  text = """
    Page 1
                Ann Lee
                   |
          +--------+--------+
          |                 |
      Ben Ruiz           Cy Young
     Supervisor        (see page 3)
    (see page 2)

    Page 2
      Supervisor
     (continued)
          |
          Al

    Page 3
       Cy Young
          |
      Supervisor ...... Ben Ruiz (page 1)
    """
  wanted = "Ann Lee(Ben Ruiz / Supervisor(Al) Cy Young(Supervisor))"
  expect reading(text) == "{wanted} Supervisor>Ben Ruiz / Supervisor"
  expect reading(text.cut_text(" ...").0) == wanted
}

test "a team from the previous page doesn't go two pages back" {
  text = """
    Page 1
             Ann
              |
        +-----+-----+
        |           |
    Supervisor      Cy
    (continued)

    Page 2
        Cy
        |
    Supervisor

    Page 3
    Supervisor
    (from previous page)
        |
        Al

    Page 4
    Supervisor
    (from page 1)
        |
        Bo
    """
  expect outline_of(text) == "Ann(Supervisor(Bo) Cy(Supervisor(Al)))"
}

// Which end of a continuation gives the other's page.
type Tie = pointer | back | both

data Continuation { tie: Tie, is_named: Bool, is_under_manager: Bool }

// A Lead, who hangs below one of three managers, on that manager's page.
data Lead { manager: Manager, is_named: Bool, team: Continuation? }

type Manager = Int where 0 <= it < 3
type Leads = List<Lead> where 2 <= it.size <= 5

fn lead_label(id: Int, is_named: Bool) -> Text {
  if is_named { "N{id}, Lead" } else { "Lead" }
}

fn page_words(here: Int, there: Int, is_relative: Bool) -> Text {
  match there - here {
    1 if is_relative => "next page"
    -1 if is_relative => "previous page"
    else => "page {there}"
  }
}

fn hanging_from(manager: Str, labels: [Text]) -> Text {
  if labels.is_empty() { return "Notes" }
  bar = "+" + "{"-".repeat(39)}+".repeat(labels.size - 1)
  "{manager}\n|\n{bar}\n{labels.map(label => label.pad_end(40)).join("")}"
}

// For each position, the labels from the top down to it.
fn chains(text: Str) -> List<Text> {
  var found = List<Text>()
  for position in chart.read(text).org.positions {
    above = position.manager.map(boss => "{found[boss]} > ") else ""
    found.push(above + position.label.text())
  }

  found
}

test "true references give each team to its own manager, in any order of pages" (
  leads: Leads,
  seed: u32,
  is_relative: Bool,
) {
  back = each("from ", "see ", "")

  // The numbers of the managers' pages, then the top's, and then the teams'.
  var rng = random.new(seed), numbers = List.filled_by(4 + leads.size, index => index + 1)
  rng.shuffle(edit numbers)
  var bodies = List<Text>.filled(numbers.size, "Notes")
  var drawn = List.filled(3, List<Text>()), wanted = List<Text>(), either_way = List<Text>()
  for id, lead in leads {
    (home, away) = (numbers[lead.manager], numbers[4 + id])
    var name = lead_label(id, lead.is_named)
    wanted.push("Ada > M{lead.manager} > {name}")
    if lead.team is not none { wanted.push("Ada > M{lead.manager} > {name} > A{id}") }
    if lead.team is some(team) {
      var head = lead_label(id, team.is_named)
      is_alone = leads.count(other => other.manager == lead.manager) == 1
      if team.tie != :back or not is_alone {
        name.add(" (see {page_words(home, away, is_relative)})")
      }

      if team.tie != :pointer { head.add(" ({back}{page_words(away, home, is_relative)})") }
      above = if team.is_under_manager { "M{lead.manager}\n|\n" } else { "" }
      bodies[away - 1] = "{above}{head}\n|\nA{id}"

      // An unmarked repeat that hangs from the manager on an earlier page may give the label.
      if team.is_under_manager and team.tie == :pointer and away < home {
        either_way.push("N{id}, ")
      }
    }

    drawn[lead.manager].push(name)
  }

  bodies[numbers[3] - 1] = hanging_from("Ada", ["M0", "M1", "M2"])
  for manager, labels in drawn {
    bodies[numbers[manager] - 1] = hanging_from("M{manager}", labels)
    wanted.push("Ada > M{manager}")
  }

  var found = chains(bodies.join("\n\u{c}"))
  for name in either_way {
    found = found.map(chain => chain.replace(name, ""))
    wanted = wanted.map(chain => chain.replace(name, ""))
  }

  expect found[1..].sorted() == wanted.sorted()
}

test "among lookalikes, the previous and the next page decide as their numbers would" {
  (first, second) = (each("", " (continued)", " (see >)"), each("", " (continued)", " (see >)"))
  (third, fourth) =
    (each("", " (from <)", " (from page 1)"), each("", " (from <)", " (from page 1)"))
  bodies = [
    "Ada\n+---+\nCy  Lead{first}",
    "Cy\n|\nLead{second}",
    "Lead{third}\n|\nAl",
    "Lead{fourth}\n|\nBo",
  ]
  [worded, numbered] = [true, false].map(is_relative => {
    var text = ""
    for index, body in bodies {
      (before, after) =
        (page_words(index + 1, index, is_relative), page_words(index + 1, index + 2, is_relative))
      text.add(body.replace("<", before).replace(">", after) + "\n\u{c}")
    }

    outline_of(text)
  }) else panic("there are two")

  expect worded == numbered
}

fn outline_of_pages(bodies: [Text]) -> Text { outline_of(bodies.join("\n\u{c}")) }

test "two teams on one page each go where they say they're from" {
  (first, second) = each((" (see page 3)", ""), ("", " (see next page)"))
  expect outline_of_pages([
    "Ada\n+---+\nCy  Lead{first}",
    "Cy\n|\nLead{second}",
    "Lead (from page 1)\n|\nAl\n\n\nLead (from previous page)\n|\nBo",
  ]) == "Ada(Cy(Lead(Bo)) Lead(Al))"
}

test "a longer label takes no other team from a page that has its own" {
  (own, other) = (each("Ben, Lead", "Ben", "Ada\n|\nBen"), each("Lead", "Ada\n|\nLead"))
  var teams: List<Text> = ["{own}\n|\nAl", "{other}\n|\nBo"]
  if each(true, false) { teams.reverse() }
  expect outline_of_pages(["Ada\n+-----+\nLead  Ben, Lead (see page 2)", teams.join("\n\n\n")])
    == "Ada(Lead(Bo) Ben, Lead(Al))"
}

test "a team that goes on to another page isn't given to a lookalike who hangs there" {
  (back, other) = (each("", " (from page 1)"), each("Lead", "Ben, Lead"))
  found = outline_of_pages([
    "Ada\n|\nLead",
    "Lead{back} (see {each("page 3", "next page")})\n|\nAl",
    "Lead\n|\n{other}",
  ])

  // With nothing to say where the team is from, the very same label could be either.
  if back.is_empty() and other == "Lead" {
    expect found.contains("could repeat any of the positions at 3:1, 9:1")
  } else {
    expect found == "Ada(Lead(Al {other}))"
  }
}

test "a team on two pages follows its references from one to the other, in either order" {
  (head, onward, back) = (each("Lead", "Ben"), each("", " (see page 3)"), " (from page 2)")
  var teams: List<Text> = [
    "Page 2\n{head}{onward}\n|\nClerk\n",
    "Page 3\nLead{if onward.is_empty() { back } else { "" }}\n|\nAl\n",
  ]
  if each(true, false) { teams.reverse() }
  expect outline_of("Page 1\nAda\n+-----+\nLead  Ben, Lead (see page 2)\n{teams.join("")}")
    == "Ada(Lead Ben, Lead(Clerk Al))"
}

test "so it does if the page that it hangs on comes between the two, or after a page that it leads to" {
  expect outline_of_pages([
    "Ada\n|\nLead (see page 3)",
    "Lead (see page 4)\n|\nAl",
    "Lead (from page 1)\n|\nLead (see page 2)",
    "Lead (from page 2)\n|\nBo",
  ]) == "Ada(Lead(Lead(Al Bo)))"
  expect outline_of_pages([
    "Ada\n|\nLead (see page 3)",
    "Lead (from page 4)\n|\nAl",
    "Lead (from page 1)\n|\nBo",
    "Lead (from page 3)\n+----------+\nBen, Lead  Lead (see page 2)",
  ]) == "Ada(Lead(Bo Ben, Lead Lead(Al)))"
}

test "with no lookalike, the next page may be any later one" {
  above = each("", "Ada\n|\n")
  text = "Ada\n|\nBen, CFO (see next page)\n\u{c}Notes\n\u{c}{above}Ben (from previous page)\n|\nAl"
  expect reading(text).lines()
    == ["Ada(Ben, CFO(Al))", `4:1: left out "Notes", which no line joins to the chart`]
}

test "with no page breaks, the closer label and then the order of the marks decide" {
  (first, last) = ("Ada\n+---+\nCy  Lead (see next page)", "Lead (from previous page)\n|\nAl")
  other = each("Lead", "Ben, Lead")
  expect outline_of("{first}\n\n\nCy\n|\n{other}\n\n\n{last}") == "Ada(Cy({other}) Lead(Al))"
}

test "overleaf gives a team to the longer label, and not to a plain lookalike" with scenarios {
  text = """
    Page 1

                Ann
                 |
         +-------+-------+
         |               |
    Supervisor        Ben Ruiz
                     Supervisor
                   (see overleaf)

    Page 2

    Supervisor
        |
        Al

    """
  stdout = """
    4 positions, 2 with reports, 0 assistants, management depth 2

    Position                 Role     Depth  Direct  Team  Page  Reports to
    Ann                      manager      0       2     3  1     -
      Supervisor             staff        1       0     0  1     Ann
      Ben Ruiz / Supervisor  manager      1       1     1  1     Ann
        Al                   staff        2       0     0  2     Ben Ruiz / Supervisor

    """
  expect untangle("chart.txt", [("chart.txt", text)]) == CommandResult { stdout }
}

// In the rest, a second page draws part of a team again, and may shorten any label on it.

type Form = whole | name | title

// What's typed before a title, and after it.
table Divider | before: Str | after: Str {
  comma       | ", "        | ""
  brackets    | " ("        | ")"
  hyphen      | " - "       | ""
  en_dash     | " – "       | ""
  em_dash     | " — "       | ""
}

fn typed(person: Int, form: Form, divider: Divider) -> Text {
  match form {
    :whole => "N{person}{divider.before}T{person}{divider.after}"
    :name => "N{person}"
    :title => "T{person}"
  }
}

// `again` is how the second page gives this report, if it does.
data Member { is_assistant: Bool, again: Form? }

type Members = List<Member> where 1 <= it.size <= 5

// Each of `team` is a label, and whether it's an assistant's.
fn page(manager: Str, team: [(Text, Bool)]) -> Text {
  var stem = "{manager}\n|\n", bar = "", names = ""
  for (name, is_assistant) in team {
    if is_assistant {
      stem.add("+-- {name}\n")
    } else {
      bar.add(if bar.is_empty() { "|" } else { "---------+" })
      names.add(name + " ".repeat(10 - name.char_count()))
    }
  }

  "{stem}{bar}\n{names}\n\u{c}"
}

test "a name alone counts once, and a title alone is never counted again in silence" (
  members: Members,
  manager: Form,
  divider: Divider,
) {
  var first = List<(Text, Bool)>()
  var second: List<(Text, Bool)> = [("New", false)]
  var titles = List<Text>()
  for person, member in members {
    first.push((typed(person, :whole, divider), member.is_assistant))
    if member.again is some(form) {
      second.push((typed(person, form, divider), member.is_assistant))
    }

    if member.again == :title { titles.push(typed(person, :title, divider)) }
  }

  found =
    chart.read(page(typed(9, :whole, divider), first) + page(typed(9, manager, divider), second))
  reports = found.org.positions[1..]
  expect reports.all(position => position.manager == 0)
  expect reports.map(position => position.label.text()).sorted()
    == (first.map(((name, _)) => name) + ["New"] + titles).sorted()
  for title in titles {
    expect found.notes.any(
      note => note.message.starts_with("counted \"{title}\" as another position")
    )
  }
}

test "a manager beside an assistant is never read the other way around" {
  divider = each(Divider.all)
  ben = typed(1, each(Form.all), divider)
  assistant = each("Sam", "Secretary")
  line = if each(true, false) { "{ben} --- {assistant}" } else { "{assistant} --- {ben}" }
  first = typed(1, each(Form.all), divider)

  // A name and a title have nothing in common, so nobody could tell that they're one position.
  if not (ben.contains(first) or first.contains(ben)) { return }

  found = reading("Ada\n+-- Secretary\n|\n{first}\n\u{c}{line}")
  if assistant == "Secretary" {
    expect found.contains("can't tell which of")
  } else if ben == first or ben == "N1" {
    expect found.lines()[0] == "Ada(*Secretary {first}(*Sam))"
  } else {
    expect found.lines()[0] == "Ada(*Secretary {first})" and found.contains(`left out "Sam"`)
  }
}

test "a short label beside the whole one is someone else, and a marked title isn't" {
  first = "Ada\n|\nSales, East\n\u{c}"
  expect reading("{first}Ada\n+------+\nSales  Sales, East").lines()[0] == "Ada(Sales, East Sales)"
  expect reading("{first}Ada\n|\nEast (continued)") == "Ada(Sales, East)"
}

test "a legend isn't joined to someone whose title it gives" {
  expect reading("Ada\n|\nBen\nManager\n\nManager ---- Aide").lines()[0] == "Ada(Ben / Manager)"
}

test "a name counts once, after a title or a reference that a dash or brackets set off" {
  text = """
    Page 1
                              Ann
                               |
           +-------------------+--------------------+
           |                   |                    |
    Ben Ruiz - CFO      Cy Young (COO)     Di Roy — see page 2

    Page 2
                   Ann
                    |
        +-----------+-----------+
        |           |           |
    Ben Ruiz    Cy Young     Di Roy
        |                       |
        Al                      Bo
    """
  expect reading(text).lines()[0] == "Ann(Ben Ruiz - CFO(Al) Cy Young (COO) Di Roy(Bo))"
}

// Second pages, with a # for a label that may repeat one on the first.
const repeats: List<Text> = [
  "#\n|\nAl",
  "# (continued)\n|\nAl",
  "Ada\n|\n#\n|\nAl",
  "Ada\n|\n# (from page 1)",
  "Al --- #",
]

// The same, where it has no mark and no team.
const bare_repeats: List<Text> = ["Ada\n|\n#", "Ada\n|\nAl ... #", "Ada --- #"]

test "every divider gives the reading that a comma does, wherever a label is repeated" {
  (divider, first, second) = (each(Divider.all), each(Form.all), each(Form.all))
  layout = "Ada\n|\n@\n\u{c}{each(repeats + bare_repeats)}"
  [found, wanted] = [divider, Divider.comma].map(way => {
    text = layout.replace("@", typed(1, first, way)).replace("#", typed(1, second, way))
    reading(text).replace(typed(1, :whole, way), "whole")
  }) else panic("there are two")

  expect found == wanted
}

test "a title repeats a bracketed vacancy just if it has a mark or a team" {
  vacancy = each("Clerk (open)", "Clerk (VACANT)", "Clerk (East, T.B.D.)")
  second = each(repeats + bare_repeats)
  found = reading("Ada\n|\n{vacancy}\n\u{c}{second.replace("#", "Clerk")}").lines()[0]
  if repeats.has(second) {
    expect found.starts_with("Ada({vacancy}") and found.count("Clerk") == 1
  } else if second.contains("...") {
    expect found.ends_with(`"Clerk" has a dotted line, but no solid-line manager`)
  } else {
    expect found.replace("*", "") == "Ada({vacancy} Clerk)"
  }
}

test "a dash within a word divides nothing, and a part between commas may hold a dash" {
  expect reading("Ada\n|\nAnn{each("-", "–")}Marie\n\u{c}Ada\n|\nAnn").ends_with("Marie Ann)")
  expect reading("Ada\n|\nBen, VP - Sales\n\u{c}VP - Sales (continued)\n|\nAl")
    == "Ada(Ben, VP - Sales(Al))"
}

test "a reference in mid-line divides a label, even with no comma beside it" {
  expect reading("Ada\n|\nBen (see page 2) CFO\n\u{c}{each("Ben", "CFO", "Ben, CFO")}\n|\nAl")
    == "Ada(Ben CFO(Al))"
}
