// A continued team goes where the page references say, whichever lookalike has the closer label.
import random
import ./outline { reading }

fn outline_of(text: Str) -> Text { reading(text).lines()[0] }

test "the team goes to the longer label that points to it" {
  text = """
    Page 1
                Ann Lee
                   |
          +--------+--------+
          |                 |
      Ben Ruiz           Cy Young
     Supervisor        (see page 3)
    (see page 2)

    Page 2
      Supervisor
     (continued)
          |
          Al

    Page 3
       Cy Young
          |
      Supervisor ...... Ben Ruiz (page 1)
    """
  wanted = "Ann Lee(Ben Ruiz / Supervisor(Al) Cy Young(Supervisor))"
  expect reading(text) == "{wanted} Supervisor>Ben Ruiz / Supervisor"
  expect reading(text.cut_text(" ...").0) == wanted
}

test "a team from the previous page doesn't go two pages back" {
  text = """
    Page 1
             Ann
              |
        +-----+-----+
        |           |
    Supervisor      Cy
    (continued)

    Page 2
        Cy
        |
    Supervisor

    Page 3
    Supervisor
    (from previous page)
        |
        Al

    Page 4
    Supervisor
    (from page 1)
        |
        Bo
    """
  expect outline_of(text) == "Ann(Supervisor(Bo) Cy(Supervisor(Al)))"
}

// Which end of a continuation gives the other's page.
type Tie = pointer | back | both

data Continuation { tie: Tie, is_named: Bool, is_under_manager: Bool }

// A Lead, who hangs below one of three managers, on that manager's page.
data Lead { manager: Manager, is_named: Bool, team: Continuation? }

type Manager = Int where 0 <= it < 3
type Leads = List<Lead> where 2 <= it.size <= 5

fn lead_label(id: Int, is_named: Bool) -> Text {
  if is_named { "N{id}, Lead" } else { "Lead" }
}

fn page_words(here: Int, there: Int, is_relative: Bool) -> Text {
  match there - here {
    1 if is_relative => "next page"
    -1 if is_relative => "previous page"
    else => "page {there}"
  }
}

fn hanging_from(manager: Str, labels: [Text]) -> Text {
  if labels.is_empty() { return "Notes" }
  bar = "+" + "{"-".repeat(39)}+".repeat(labels.size - 1)
  "{manager}\n|\n{bar}\n{labels.map(label => label.pad_end(40)).join("")}"
}

test "true references give each team to its own manager, in any order of pages" (
  leads: Leads,
  seed: u32,
  is_relative: Bool,
) {
  back = each("from ", "see ", "")

  // The numbers of the managers' pages, then the top's, and then the teams'.
  var rng = random.new(seed), numbers = List.filled_by(4 + leads.size, index => index + 1)
  rng.shuffle(edit numbers)
  var bodies = List<Text>.filled(numbers.size, "Notes")
  var drawn = List.filled(3, List<Text>()), wanted = List.filled(3, List<Text>())
  for id, lead in leads {
    (home, away) = (numbers[lead.manager], numbers[4 + id])
    var name = lead_label(id, lead.is_named)
    wanted[lead.manager].push(name + if lead.team is none { "" } else { "(A{id})" })
    if lead.team is some(team) {
      var head = lead_label(id, team.is_named)
      is_alone = leads.count(other => other.manager == lead.manager) == 1
      if team.tie != :back or not is_alone {
        name.add(" (see {page_words(home, away, is_relative)})")
      }

      if team.tie != :pointer { head.add(" ({back}{page_words(away, home, is_relative)})") }
      above = if team.is_under_manager { "M{lead.manager}\n|\n" } else { "" }
      bodies[away - 1] = "{above}{head}\n|\nA{id}"
    }

    drawn[lead.manager].push(name)
  }

  bodies[numbers[3] - 1] = hanging_from("Ada", ["M0", "M1", "M2"])
  var teams = List<Text>()
  for manager, labels in wanted {
    bodies[numbers[manager] - 1] = hanging_from("M{manager}", drawn[manager])
    teams.push("M{manager}({labels.join(" ")})".replace("()", ""))
  }

  expect outline_of(bodies.join("\n\u{c}")) == "Ada({teams.join(" ")})"
}

test "among lookalikes, the previous and the next page decide as their numbers would" {
  (first, second) = (each("", " (continued)", " (see >)"), each("", " (continued)", " (see >)"))
  (third, fourth) =
    (each("", " (from <)", " (from page 1)"), each("", " (from <)", " (from page 1)"))
  bodies = [
    "Ada\n+---+\nCy  Lead{first}",
    "Cy\n|\nLead{second}",
    "Lead{third}\n|\nAl",
    "Lead{fourth}\n|\nBo",
  ]
  [worded, numbered] = [true, false].map(is_relative => {
    var text = ""
    for index, body in bodies {
      (before, after) =
        (page_words(index + 1, index, is_relative), page_words(index + 1, index + 2, is_relative))
      text.add(body.replace("<", before).replace(">", after) + "\n\u{c}")
    }

    outline_of(text)
  }) else panic("there are two")

  expect worded == numbered
}
