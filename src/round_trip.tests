// Generated charts, read back whole and damaged.
import ./chart
import ./typist { Habits, Hire, Typist }

type Hires = List<Hire> where it.size <= 25

test "an organization that's typed out reads back the same" (hires: Hires, habits: Habits) {
  typed = Typist { hires, habits }

  found = chart.read(typed.chart())
  expect found.notes.is_empty()
  positions = found.org.positions
  expect positions.size == typed.size()

  (team_sizes, depths) = (found.org.team_sizes(), found.org.depths())
  for person in 0..typed.size() {
    id = positions.find_where(each => each.label.lines == typed.name(person))
      else panic("N{person}x is missing")
    manager = positions[id].manager.map(boss => copy positions[boss].label.lines)
    expect manager == if person == 0 { none } else { some(typed.name(typed.boss(person))) }
    expect positions[id].is_assistant == typed.is_assistant(person)
    expect depths[id] == superiors(typed, person).size

    var team_size = 0
    for other in 0..typed.size() {
      if superiors(typed, other).has(person) { team_size += 1 }
    }

    expect team_sizes[id] == team_size
  }
}

fn superiors(typed: Typist, person: Int) -> List<Int> {
  if person == 0 { [] } else { [typed.boss(person)] + superiors(typed, typed.boss(person)) }
}

table Slip  | text: Str {
  space     | " "
  dropped   | ""
  shifted   | "   "
  bar       | "|"
  dashes    | "---"
  plus      | "+"
  dots      | "..."
  colon     | ":"
  new_line  | "\n"
  form_feed | "\u{c}"
  tab       | "\t"
  wide      | "王"
}

test "a damaged chart is refused, or else accounts for every name" (
  hires: Hires,
  habits: Habits,
  slips: List<(u16, Slip)>,
) {
  var pieces = Typist { hires, habits }.chart().char_list().map(c => "{c}")
  for (at, slip) in slips.first_items(4) { pieces[Int(at) % pieces.size] = slip.text }
  text = pieces.join("")

  found = chart.read(text) catch _ { return }
  told = found.org.positions.map(position => position.label.text())
    + found.notes.map(note => note.message)
  for person in 0..=hires.size {
    name = "N{person}x"
    if text.contains(name) { expect told.any(each => each.contains(name)) }
  }
}

table Scrap | text: Str {
  name      | "Al"
  other     | "Bo"
  space     | " "
  gap       | "  "
  bar       | "|"
  dashes    | "--"
  plus      | "+"
  dots      | ".."
  colon     | ":"
  tee       | "┬"
  lid       | "+--+"
  reference | "(p. 2)"
  form_feed | "\u{c}"
}

test "no scribble makes the reader panic" (rows: List<List<Scrap>>, noise: Text) {
  _ = chart.read(rows.map(row => row.map(scrap => scrap.text).join("")).join("\n")) catch _ {}
  _ = chart.read(noise) catch _ {}
}
