// Generated charts, read back whole and damaged.
import ./chart { Chart }
import ./typist { Habits, Hire, Typed, Typist }

type Hires = List<Hire> where it.size <= 25

test "an organization that's typed out reads back the same" (hires: Hires, habits: Habits) {
  check_reading(Typist { hires, habits })
}

fn check_reading(typist: Typist) {
  typed = typist.chart()
  found = chart.read(typed.text) catch e {
    expect is_unclear(typist) and e.message.contains("could repeat any of the positions")
    return
  }

  people = people_of(found, typed)
  expect people.sorted() == typist.everyone()

  (team_sizes, depths) = (found.org.team_sizes(), found.org.depths())
  for id, position in found.org.positions {
    person = people[id]
    expect position.label.lines == typist.name(person)
    expect position.manager.map(boss => people[boss])
      == if person == 0 { none } else { some(typist.boss(person)) }
    expect position.is_assistant == typist.is_assistant(person)
    expect depths[id] == superiors(typist, person).size
    expect team_sizes[id] == people.count(other => superiors(typist, other).has(person))
  }

  expect found.notes.map(note => "{note.message.cut_text(" on line").0}").sorted()
    == notes_for(typist).sorted()
}

// Whether a continuation might be taken for a lookalike's, which is the one reason to refuse a
// chart.
fn is_unclear(typist: Typist) -> Bool {
  rivals = typist.everyone()
    .filter(person => typist.starts_page(person) or typist.habits.marks == :unmarked)
  not typist.has_numbers()
    and rivals.any(
      person => typist.starts_page(person)
        and rivals.count(other => typist.name(other) == typist.name(person)) > 1
    )
}

// Who each position is, going by where the reader says that it hangs.
fn people_of(found: Chart, typed: Typed) -> List<Int> {
  var people = List<Int>()
  for position in found.org.positions {
    (page, patch) = typed.patches.first_where(
      ((_, each)) => each.has(position.spot.row, position.spot.column)
    ) else panic("{position.label.text()} isn't where a name was typed")
    expect position.page == page and patch.is_head == (position.manager is none)
    people.push(patch.person)
  }

  people
}

fn notes_for(typist: Typist) -> List<Text> {
  var notes = List<Text>(), counts = Map<Text, Int>()
  for person in typist.everyone() {
    quoted = "\"{typist.name(person).join(" / ")}\""
    counts.increment(quoted)
    if typist.repeats_manager(person) and typist.habits.marks == :unmarked {
      notes.push("counted {quoted} once, as a repeat of {quoted}")
    }
  }

  for quoted, count in counts {
    if count > 1 { notes.push("counted {quoted} as {count} separate positions") }
  }

  notes
}

fn superiors(typist: Typist, person: Int) -> List<Int> {
  if person == 0 {
    []
  } else {
    [typist.boss(person)] + superiors(typist, typist.boss(person))
  }
}

table Slip  | text: Str {
  space     | " "
  dropped   | ""
  shifted   | "   "
  bar       | "|"
  dashes    | "---"
  plus      | "+"
  dots      | "..."
  colon     | ":"
  new_line  | "\n"
  form_feed | "\u{c}"
  tab       | "\t"
  wide      | "王"
}

test "a damaged chart is refused, or else accounts for every name" (
  hires: Hires,
  habits: Habits,
  slips: List<(u16, Slip)>,
) {
  var pieces = Typist { hires, habits }.chart().text.char_list().map(c => "{c}")
  for (at, slip) in slips.first_items(4) { pieces[Int(at) % pieces.size] = slip.text }
  text = pieces.join("")

  found = chart.read(text) catch _ { return }
  told = found.org.positions.map(position => position.label.text())
    + found.notes.map(note => note.message)
  for person in 0..=hires.size {
    name = "N{person}x"
    if text.contains(name) { expect told.any(each => each.contains(name)) }
  }
}

table Scrap | text: Str {
  name      | "Al"
  other     | "Bo"
  space     | " "
  gap       | "  "
  bar       | "|"
  dashes    | "--"
  plus      | "+"
  dots      | ".."
  colon     | ":"
  tee       | "┬"
  lid       | "+--+"
  reference | "(p. 2)"
  form_feed | "\u{c}"
}

test "no scribble makes the reader panic" (rows: List<List<Scrap>>, noise: Text) {
  _ = chart.read(rows.map(row => row.map(scrap => scrap.text).join("")).join("\n")) catch _ {}
  _ = chart.read(noise) catch _ {}
}
