// Generated charts, read back whole and damaged.
import random
import ../helpers/dotter { Dots }
import ../helpers/paper { Patch }
import ../helpers/typist {
  Break, Habits, Hire, Marks, Naming, Paging, Spacing, Typed, Typeface, Typist, Wish,
}
import ./chart { Chart }

type Hires = List<Hire> where it.size <= 25
type Wishes = List<Wish> where it.size <= 8

test "an organization that's typed out reads back the same" (
  hires: Hires,
  habits: Habits,
  wishes: Wishes,
) {
  check_reading(Typist { hires, habits, wishes })
}

// Generated values lean toward small, flat charts, so these are drawn evenly.
test "so do busy charts, whose dotted lines cross the solid ones" {
  set_time_limit(120s)
  var rng = random.new(1), texts = ""
  for _ in 0..500 {
    typist = busy_typist(edit rng)
    check_reading(typist)
    texts.add(typist.chart().text)
  }

  expect [".|.", ". | .", "- | -", "┄│┄", "-:-", "-.-", "_:_", "─┆─", "(page "].filter(
    sign => not texts.contains(sign)
  ) == []
}

fn any_of<T: Copy>(edit rng: random.Rng, choices: [T]) -> T { choices[rng.below(choices.size)] }

fn busy_typist(edit rng: random.Rng) -> Typist {
  hires = List.filled_by(rng.between(8, 25), _ => Hire {
    boss: u8(rng.below(256)),
    is_assistant: rng.chance(0.15),
    naming: any_of(edit rng, Naming.all),
    paging: if rng.chance(0.6) { :same_page } else { any_of(edit rng, Paging.all) },
  })

  wishes = List.filled_by(12, _ => Wish {
    one: u8(rng.below(256)),
    other: u8(rng.below(256)),
    dots: any_of(edit rng, Dots.all),
    seed: u8(rng.below(256)),
  })

  habits = Habits {
    typeface: any_of(edit rng, Typeface.all),
    spacing: any_of(edit rng, Spacing.all),
    is_centered: rng.chance(0.7),
    is_boxed: rng.chance(0.2),
    page_break: any_of(edit rng, Break.all),
    marks: if rng.chance(0.5) { :numbered } else { any_of(edit rng, Marks.all) },
    shuffle: if rng.chance(0.5) { some(u8(rng.below(256))) } else { none },
  }

  Typist { hires, habits, wishes }
}

fn check_reading(typist: Typist) {
  typed = typist.chart()
  found = chart.read(typed.text) catch e {
    expect is_unclear(typist) and e.message.contains("could repeat any of the positions")
    return
  }

  people = people_of(found, typed)
  expect people.sorted() == typist.everyone()

  (positions_below, depths) = (found.org.positions_below(), found.org.depths())
  for id, position in found.org.positions {
    person = people[id]
    expect position.label.lines == typist.name(person)
    expect position.manager.map(boss => people[boss])
      == if person == 0 { none } else { some(typist.boss(person)) }
    expect position.is_assistant == typist.is_assistant(person)
    expect depths[id] == superiors(typist, person).size
    expect positions_below[id] == people.count(other => superiors(typist, other).has(person))
  }

  expect found.org.dotted.values()
      .map(line => dotted_line(people[line.manager], people[line.report], line.is_between_peers))
      .sorted()
    == typed.dotted.map(((one, other)) => meaning(typist, one, other)).sorted()
  expect found.notes.map(note => "{note.message.cut_text(" on line").0}").sorted()
    == notes_for(typist).sorted()
}

fn dotted_line(manager: Int, report: Int, is_between_peers: Bool) -> Text {
  if is_between_peers {
    "{min(manager, report)}~{max(manager, report)}"
  } else {
    "{report}>{manager}"
  }
}

// The higher name is the manager, or of two level names the one that's nearer the top.
fn meaning(typist: Typist, one: Patch, other: Patch) -> Text {
  lead = if one.last_row < other.first_row {
    1
  } else if other.last_row < one.first_row {
    -1
  } else {
    superiors(typist, other.person).size - superiors(typist, one.person).size
  }

  (manager, report) = if lead > 0 { (one.person, other.person) } else { (other.person, one.person) }
  dotted_line(manager, report, is_between_peers: lead == 0)
}

// Whether a continuation might be taken for a lookalike's, which is the one reason to refuse a
// chart.
fn is_unclear(typist: Typist) -> Bool {
  heads = typist.everyone().filter(person => typist.starts_page(person))
  heads.any(person => if typist.is_unmarked(person) {
    typist.has_lookalike(person)
  } else {
    not typist.has_numbers() and heads.count(other => typist.name(other) == typist.name(person)) > 1
  })
}

// Who each position is, going by where the reader says that it hangs.
fn people_of(found: Chart, typed: Typed) -> List<Int> {
  var people = List<Int>()
  for position in found.org.positions {
    (page, patch) = typed.patches.first_where(
      ((_, each)) => each.has(position.spot.row, position.spot.column)
    ) else panic("{position.label.text()} isn't where a name was typed")
    expect position.page == page and patch.is_head == (position.manager is none)
    people.push(patch.person)
  }

  people
}

fn notes_for(typist: Typist) -> List<Text> {
  var notes = List<Text>(), counts = Map<Text, Int>()
  for person in typist.everyone() {
    quoted = "\"{typist.name(person).join(" / ")}\""
    counts.increment(quoted)
    if typist.repeats_manager(person) and typist.is_unmarked(person) {
      notes.push("counted {quoted} once, as a repeat of {quoted}")
    }
  }

  for quoted, count in counts {
    if count > 1 { notes.push("counted {quoted} as {count} separate positions") }
  }

  notes
}

fn superiors(typist: Typist, person: Int) -> List<Int> {
  if person == 0 {
    []
  } else {
    [typist.boss(person)] + superiors(typist, typist.boss(person))
  }
}

table Slip  | text: Str {
  space     | " "
  dropped   | ""
  shifted   | "   "
  bar       | "|"
  dashes    | "---"
  plus      | "+"
  dots      | "..."
  colon     | ":"
  new_line  | "\n"
  form_feed | "\u{c}"
  tab       | "\t"
  wide      | "王"
}

test "a damaged chart is refused, or else accounts for every name" (
  hires: Hires,
  habits: Habits,
  wishes: Wishes,
  slips: List<(u16, Slip)>,
) {
  var pieces = Typist { hires, habits, wishes }.chart().text.char_list().map(c => "{c}")
  for (at, slip) in slips.first_items(4) { pieces[Int(at) % pieces.size] = slip.text }
  text = pieces.join("")

  found = chart.read(text) catch _ { return }
  told = found.org.positions.map(position => position.label.text())
    + found.notes.map(note => note.message)
  for person in 0..=hires.size {
    name = "N{person}x"
    if text.contains(name) { expect told.any(each => each.contains(name)) }
  }
}

table Scrap | text: Str {
  name      | "Al"
  other     | "Bo"
  space     | " "
  gap       | "  "
  bar       | "|"
  dashes    | "--"
  plus      | "+"
  dots      | ".."
  colon     | ":"
  tee       | "┬"
  lid       | "+--+"
  reference | "(p. 2)"
  form_feed | "\u{c}"
}

test "no scribble makes the reader panic" (rows: List<List<Scrap>>, noise: Text) {
  _ = chart.read(rows.map(row => row.map(scrap => scrap.text).join("")).join("\n")) catch _ {}
  _ = chart.read(noise) catch _ {}
}
