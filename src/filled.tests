import random
import ./comparison
import ./outline { from_outline, outline }
import ./plan { Plan, Steps, reorganization }

fn remains(text: Str) -> Text { outline(of(from_outline(text)).org) }

fn messages(text: Str) -> List<Text> { of(from_outline(text)).notes.map(note => note.message) }

test "a vacancy stays just if there's a person below it, even at the top" {
  chart = each("Ada(Al Vacant(*Sam Bo(Cy) Open(Di) Eve) Fay)", "Vacant(Ada)", "Vacant(Open(Al Bo))")
  expect remains(chart) == chart
  expect remains("Ada(*TBD(Al) Bo(Open(Open)))") == "Ada(*TBD(Al) Bo)"
  expect messages("Ada(Vacant/CFO(Al Open))") == [
    `kept "Vacant / CFO" for the people below it, but didn't count it`,
    `left out "Open", which is a vacancy`,
  ]
  expect of(from_outline(each("Vacant", "Vacant(Open TBD) Open>TBD"))).org.size() == 0
}

fn compared(current: Str, proposed: Str) -> Text {
  comparison.text(of(from_outline(current)).org, of(from_outline(proposed)).org, naming: :first)
}

test "the numbers in a move are of people" {
  (team, moved, words) = each(
    ("Cy(Open(Di Ed))", "Cy(Open(Di Ed))", "Cy, with a team of 2 intact"),
    ("Open(Di Ed)", "Open(Di Ed)", "Open, with a team of 2 intact"),
    ("Cy Open(Di Ed)", "Cy Open(Di Ed)", "A whole team of 3, intact"),
    ("Cy Open(Di Ed)", "Cy Open(Di)", "A group of 2"),
    ("Cy(Open(Di Ed))", "Cy(Di Ed)", "Cy, with a team of 2 rearranged"),
    ("Cy(Open(Di Ed))", "Cy(Open(Di))", "Cy, with 1 of a team of 2"),
    ("Cy(Di)", "Cy(Di Open(Ed))", "Cy, with a team of 1 intact, gaining 1"),
    ("Cy(Open/Lead(Di))", "Cy(Ed/Lead(Di))", "Cy, with a team of 1 intact, gaining 1"),
    ("Cy(Ed/Lead(Di))", "Cy(Open/Lead(Di) Fay)", "Cy, with a team of 2 intact, gaining 1"),
  )
  expect compared("Ada(Al({team}) Bo)", "Ada(Al Bo({moved}))").contains("\n  {words}\n")
}

test "a head count that changes is reported, even if the labels count as the same" {
  expect compared("Ada(Lead,open(Al))", "Ada(Lead-open(Al))")
    .contains("Head count goes from 2 to 3")
}

test "a dotted line goes with a vacancy at either end, and gets a note" {
  chart = "Ada(Open Al(Cy) Bo) Al>Open Open~Bo Cy>Bo Al~Bo"
  expect remains(chart) == "Ada(Al(Cy) Bo) Cy>Bo Al~Bo"
  expect messages(chart)[1..] == [
    `left out a dotted line, which ends at a vacancy: "Al" reports to "Open"`,
    `left out a dotted line, which ends at a vacancy: "Open" and "Bo", as peers`,
  ]
}

// Each position is on a page of its own, which gives away its place in the plan.
fn planned(whole: Org, id: Size) -> Int { whole.positions[id].page - 1 }

test "what remains of any organization is what a slow model says" (seed: u32, steps: Steps) {
  var rng = random.new(seed), plan = reorganization(seed, steps, has_lookalikes: true).1
  (ids, rate) = (List.filled_by(plan.names.size, id => id), rng.float())
  vacant = ids.filter(_ => rng.chance(rate))
  for id in vacant { plan.names[id].add(" (open)") }
  gone = vacant.filter(id => plan.team(id).all(member => vacant.has(member)))

  Filled { org: rest, notes, .. } = of(plan.build(1))
  expect rest.positions.map(position => position.page - 1).sorted()
    == ids.filter(id => not gone.has(id))
  expect rest.head_count() == ids.size - vacant.size
  head_counts = rest.head_counts()
  for place, position in rest.positions {
    id = planned(rest, place)
    expect position.label.text() == plan.names[id] and position.spot.row == id
    expect position.manager.map(boss => planned(rest, boss)) == plan.bosses[id]
    expect position.is_assistant == plan.assistants[id]
    expect head_counts[place] == plan.team(id).count(member => not vacant.has(member))
    expect notes.count(note => note.spot.row == id and note.message.starts_with("kept"))
      == if vacant.has(id) { 1 } else { 0 }
  }

  kept_lines =
    plan.dotted_lines().filter(((one, other, _)) => not (gone.has(one) or gone.has(other)))
  expect rest.dotted
      .map(
        (_, line) => (
          planned(rest, line.report),
          planned(rest, line.manager),
          line.is_between_peers,
        )
      )
      .sorted()
    == kept_lines.sorted()
  expect notes.count(note => note.message.starts_with("left out a dotted line"))
    == plan.dotted_lines().size - kept_lines.size
  expect notes
      .filter(note => note.message.starts_with("left out \""))
      .map(note => (note.spot.row, note.message))
      .sorted()
    == gone.map(id => (id, "left out \"{plan.names[id]}\", which is a vacancy"))
}

test "an organization with no vacancy is unchanged" (seed: u32, steps: Steps) {
  whole = reorganization(seed, steps, has_lookalikes: true).1.build(1)
  filled = of(whole)
  expect filled.org.positions == whole.positions and filled.notes.is_empty()
  expect filled.org.dotted.values() == whole.dotted.values()
}
