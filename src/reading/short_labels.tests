// A second page draws part of a team again, and may shorten any label on it.
import ../outline { reading }
import ./chart

type Form = whole | name | title

// What's typed before a title, and after it.
table Divider | before: Str | after: Str {
  comma       | ", "        | ""
  brackets    | " ("        | ")"
  hyphen      | " - "       | ""
  en_dash     | " – "       | ""
  em_dash     | " — "       | ""
}

fn typed(person: Int, form: Form, divider: Divider) -> Text {
  match form {
    :whole => "N{person}{divider.before}T{person}{divider.after}"
    :name => "N{person}"
    :title => "T{person}"
  }
}

// `again` is how the second page gives this report, if it does.
data Member { is_assistant: Bool, again: Form? }

type Members = List<Member> where 1 <= it.size <= 5

// Each of `team` is a label, and whether it's an assistant's.
fn page(manager: Str, team: [(Text, Bool)]) -> Text {
  var stem = "{manager}\n|\n", bar = "", names = ""
  for (name, is_assistant) in team {
    if is_assistant {
      stem.add("+-- {name}\n")
    } else {
      bar.add(if bar.is_empty() { "|" } else { "---------+" })
      names.add(name + " ".repeat(10 - name.char_count()))
    }
  }

  "{stem}{bar}\n{names}\n\u{c}"
}

test "a name alone counts once, and a title alone is never counted again in silence" (
  members: Members,
  manager: Form,
  divider: Divider,
) {
  var first = List<(Text, Bool)>()
  var second: List<(Text, Bool)> = [("New", false)]
  var titles = List<Text>()
  for person, member in members {
    first.push((typed(person, :whole, divider), member.is_assistant))
    if member.again is some(form) {
      second.push((typed(person, form, divider), member.is_assistant))
    }

    if member.again == :title { titles.push(typed(person, :title, divider)) }
  }

  found =
    chart.read(page(typed(9, :whole, divider), first) + page(typed(9, manager, divider), second))
  reports = found.org.positions[1..]
  expect reports.all(position => position.manager == 0)
  expect reports.map(position => position.label.text()).sorted()
    == (first.map(((name, _)) => name) + ["New"] + titles).sorted()
  for title in titles {
    expect found.notes.any(
      note => note.message.starts_with("counted \"{title}\" as another position")
    )
  }
}

test "a manager beside an assistant is never read the other way around" {
  divider = each(Divider.all)
  ben = typed(1, each(Form.all), divider)
  assistant = each("Sam", "Secretary")
  line = if each(true, false) { "{ben} --- {assistant}" } else { "{assistant} --- {ben}" }
  first = typed(1, each(Form.all), divider)

  // A name and a title have nothing in common, so nobody could tell that they're one position.
  if not (ben.contains(first) or first.contains(ben)) { return }

  found = reading("Ada\n+-- Secretary\n|\n{first}\n\u{c}{line}")
  if assistant == "Secretary" {
    expect found.contains("can't tell which of")
  } else if ben == first or ben == "N1" {
    expect found.lines()[0] == "Ada(*Secretary {first}(*Sam))"
  } else {
    expect found.lines()[0] == "Ada(*Secretary {first})" and found.contains(`left out "Sam"`)
  }
}

test "a short label beside the whole one is someone else, and a marked title isn't" {
  first = "Ada\n|\nSales, East\n\u{c}"
  expect reading("{first}Ada\n+------+\nSales  Sales, East").lines()[0] == "Ada(Sales, East Sales)"
  expect reading("{first}Ada\n|\nEast (continued)") == "Ada(Sales, East)"
}

test "a legend isn't joined to someone whose title it gives" {
  expect reading("Ada\n|\nBen\nManager\n\nManager ---- Aide").lines()[0] == "Ada(Ben / Manager)"
}

test "a name counts once, after a title or a reference that a dash or brackets set off" {
  text = """
    Page 1
                              Ann
                               |
           +-------------------+--------------------+
           |                   |                    |
    Ben Ruiz - CFO      Cy Young (COO)     Di Roy — see page 2

    Page 2
                   Ann
                    |
        +-----------+-----------+
        |           |           |
    Ben Ruiz    Cy Young     Di Roy
        |                       |
        Al                      Bo
    """
  expect reading(text).lines()[0] == "Ann(Ben Ruiz - CFO(Al) Cy Young (COO) Di Roy(Bo))"
}

// Second pages, with a # for a label that may repeat one on the first.
const repeats: List<Text> = [
  "#\n|\nAl",
  "# (continued)\n|\nAl",
  "Ada\n|\n#\n|\nAl",
  "Ada\n|\n# (from page 1)",
  "Al --- #",
]

// The same, where it has no mark and no team.
const bare_repeats: List<Text> = ["Ada\n|\n#", "Ada\n|\nAl ... #", "Ada --- #"]

test "every divider gives the reading that a comma does, wherever a label is repeated" {
  (divider, first, second) = (each(Divider.all), each(Form.all), each(Form.all))
  layout = "Ada\n|\n@\n\u{c}{each(repeats + bare_repeats)}"
  [found, wanted] = [divider, Divider.comma].map(way => {
    text = layout.replace("@", typed(1, first, way)).replace("#", typed(1, second, way))
    reading(text).replace(typed(1, :whole, way), "whole")
  }) else panic("there are two")

  expect found == wanted
}

test "a title repeats a bracketed vacancy just if it has a mark or a team" {
  vacancy = each("Clerk (open)", "Clerk (VACANT)", "Clerk (East, T.B.D.)")
  second = each(repeats + bare_repeats)
  found = reading("Ada\n|\n{vacancy}\n\u{c}{second.replace("#", "Clerk")}").lines()[0]
  if repeats.has(second) {
    expect found.starts_with("Ada({vacancy}") and found.count("Clerk") == 1
  } else if second.contains("...") {
    expect found.ends_with(`"Clerk" has a dotted line, but no solid-line manager`)
  } else {
    expect found.replace("*", "") == "Ada({vacancy} Clerk)"
  }
}

test "a dash within a word divides nothing, and a part between commas may hold a dash" {
  expect reading("Ada\n|\nAnn{each("-", "–")}Marie\n\u{c}Ada\n|\nAnn").ends_with("Marie Ann)")
  expect reading("Ada\n|\nBen, VP - Sales\n\u{c}VP - Sales (continued)\n|\nAl")
    == "Ada(Ben, VP - Sales(Al))"
}

test "a reference in mid-line divides a label, even with no comma beside it" {
  expect reading("Ada\n|\nBen (see page 2) CFO\n\u{c}{each("Ben", "CFO", "Ben, CFO")}\n|\nAl")
    == "Ada(Ben CFO(Al))"
}
