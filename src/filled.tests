import random
import ./outline { from_outline, outline }
import ./plan { Plan, Steps, reorganization }

fn remains(text: Str) -> Text { outline(of(from_outline(text)).org) }

fn messages(text: Str) -> List<Text> { of(from_outline(text)).notes.map(note => note.message) }

test "those below a vacancy take its place, under the nearest position that's filled" {
  expect remains("Ada(Al Vacant(*Sam Bo(Cy) Open(Di) Eve) Fay)") == "Ada(Al *Sam Bo(Cy) Di Eve Fay)"
  expect remains("Ada(*TBD(Al) Bo(Open(Open)))") == "Ada(Al Bo)"
  expect messages("Ada(Vacant/CFO(Al))") == [
    `left out "Vacant / CFO", which is a vacancy`,
    `counted "Al" under "Ada", since it reports to a vacancy`,
  ]
}

test "a vacant top is left out, unless that would leave several" {
  expect remains("Vacant(Open TBD({each("", "*")}Ada(Al Bo)))") == "Ada(Al Bo)"
  expect messages("Vacant(Ada)")[1] == `counted "Ada" as the top, since it reports to a vacancy`
  expect remains("Vacant(Open(Al Bo))") == "Vacant(Al Bo)"
  expect messages("Vacant(Al Bo)")
    == [`counted "Vacant", though it's a vacancy, since there would be several tops without it`]
  expect of(from_outline(each("Vacant", "Vacant(Open TBD) Open>TBD"))).org.size() == 0
}

test "a dotted line goes with a vacancy at either end, and gets a note" {
  chart = "Ada(Open Al(Cy) Bo) Al>Open Open~Bo Cy>Bo Al~Bo"
  expect remains(chart) == "Ada(Al(Cy) Bo) Cy>Bo Al~Bo"
  expect messages(chart)[1..] == [
    `left out a dotted line, which ends at a vacancy: "Al" reports to "Open"`,
    `left out a dotted line, which ends at a vacancy: "Open" and "Bo", as peers`,
  ]
}

// A plan's managers, from the nearest up to the top.
fn chain(plan: Plan, id: Int) -> List<Int> {
  if plan.bosses[id] is some(boss) { [boss] + chain(plan, boss) } else { [] }
}

// Each position is on a page of its own, which gives away its place in the plan.
fn planned(whole: Org, id: Size) -> Int { whole.positions[id].page - 1 }

test "what remains of any organization is what a slow model says" (seed: u32, steps: Steps) {
  var rng = random.new(seed), plan = reorganization(seed, steps, has_lookalikes: true).1
  (ids, rate) = (List.filled_by(plan.names.size, id => id), rng.float())
  vacant = ids.filter(_ => rng.chance(rate))
  for id in vacant { plan.names[id].add(" (open)") }
  heads = ids.filter(id => not vacant.has(id) and chain(plan, id).all(boss => vacant.has(boss)))
  gone = vacant.filter(id => id > 0 or heads.size < 2)

  Filled { org: rest, notes, .. } = of(plan.build(1))
  expect rest.positions.map(position => position.page - 1).sorted()
    == ids.filter(id => not gone.has(id))
  team_sizes = rest.team_sizes()
  for place, position in rest.positions {
    id = planned(rest, place)
    manager = chain(plan, id).filter(boss => not gone.has(boss)).first()
    expect position.label.text() == plan.names[id] and position.spot.row == id
    expect position.manager.map(boss => planned(rest, boss)) == manager
    expect position.is_assistant == (plan.assistants[id] and manager is not none)
    expect team_sizes[place] == plan.team(id).count(member => not vacant.has(member))
    expect notes.count(note => note.spot.row == id and note.message.ends_with("to a vacancy"))
      == if manager == plan.bosses[id] { 0 } else { 1 }
  }

  kept_lines =
    plan.dotted_lines().filter(((one, other, _)) => not (gone.has(one) or gone.has(other)))
  expect rest.dotted
      .map(
        (_, line) => (
          planned(rest, line.report),
          planned(rest, line.manager),
          line.is_between_peers,
        )
      )
      .sorted()
    == kept_lines.sorted()
  expect notes.count(note => note.message.starts_with("left out a dotted line"))
    == plan.dotted_lines().size - kept_lines.size
  expect notes
      .filter(note => note.message.starts_with("left out \""))
      .map(note => (note.spot.row, note.message))
      .sorted()
    == gone.map(id => (id, "left out \"{plan.names[id]}\", which is a vacancy"))
}

test "an organization with no vacancy is unchanged" (seed: u32, steps: Steps) {
  whole = reorganization(seed, steps, has_lookalikes: true).1.build(1)
  filled = of(whole)
  expect filled.org.positions == whole.positions and filled.notes.is_empty()
  expect filled.org.dotted.values() == whole.dotted.values()
}
