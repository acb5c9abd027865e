// Reads the printed list back, and compares it with the plan that it was made from.
import random
import ./filled
import ./helpers/plan { Plan, Steps, plan_of, reorganization }

// `id` is the position's place in the plan, which the Page column gives away.
data Row { id: Int, indent: Int, cells: List<Text> }

fn read_row(line: Str) -> Row {
  cells = line.split_text("  ").map(cell => "{cell.trim()}").filter(cell => not cell.is_empty())
  page = cells[5].to_int() else panic("no page in {line}")
  Row { id: page - 1, indent: line.size - line.trim_start().size, cells }
}

fn check_list(plan: Plan) { check_counts(plan, plan.build(1), []) }

// `whole` is the plan's organization, in which those who are `vacant` aren't counted.
fn check_counts(plan: Plan, whole: Org, vacant: [Int]) {
  sections = text(whole).split_text("\n\n").map(section => section.lines().map(line => "{line}"))
  everyone = List.filled_by(plan.names.size, id => id)
  people = everyone.filter(id => not vacant.has(id))
  ids = everyone.filter(id => people.any(person => plan.is_within(person, id)))
  expect sections.size == if whole.dotted.is_empty() { 2 } else { 3 }
  expect sections[0][0].replace(",", "").words().filter_map(word => word.to_int()) == [
    people.size,
    people.count(id => plan.team(id).any(member => people.has(member))),
    people.count(id => plan.assistants[id]),
    people.map(id => plan.depth(id)).max() else 0,
  ]

  rows = sections[1][1..].map(line => read_row(line))
  order = rows.map(row => row.id)
  expect order.sorted() == ids
  for at, row in rows {
    id = row.id
    direct = plan.under(id).filter(each => ids.has(each))
    team = plan.team(id).filter(each => ids.has(each))
    expect row.indent == 2 * min(plan.depth(id), 20)
    expect row.cells == [
      plan.names[id],
      if vacant.has(id) {
        "vacant"
      } else if plan.assistants[id] {
        "assistant"
      } else if direct.is_empty() {
        "staff"
      } else {
        "manager"
      },
      "{plan.depth(id)}",
      "{direct.count(each => people.has(each))}",
      "{team.count(each => people.has(each))}",
      "{id + 1}",
      if plan.bosses[id] is some(boss) { plan.names[boss] } else { "-" },
    ]

    // A manager's whole team comes next, with the assistants first.
    expect order[at + 1..].first_items(team.size).sorted() == team.sorted()
    expect order.filter(each => direct.has(each)).map(each => not plan.assistants[each]).is_sorted()
  }

  expect sections[2..].flat_map(section => copy section[1..]).sorted()
    == plan.dotted_lines()
      .filter(((report, boss, _)) => ids.has(report) and ids.has(boss))
      .map(
        ((report, boss, is_peer)) => "  "
          + if is_peer {
            "{plan.names[boss]} and {plan.names[report]}, as peers"
          } else {
            "{plan.names[report]} reports to {plan.names[boss]}"
          }
      )
      .sorted()
}

test "the list has each position and dotted line once, with the right numbers" (
  seed: u32,
  steps: Steps,
  has_lookalikes: Bool,
) {
  check_list(reorganization(seed, steps, has_lookalikes).1)
}

test "so does the list of a chain that's too deep to indent" {
  var plan = plan_of([])
  for id in 1..25 { _ = plan.hire("N{id}", id - 1, is_assistant: false) }
  check_list(plan)
}

test "with --filled-only, its numbers are of just those who hold positions" (
  seed: u32,
  steps: Steps,
) {
  var rng = random.new(seed), plan = reorganization(seed, steps, has_lookalikes: true).1
  rate = rng.float()
  vacant = List.filled_by(plan.names.size, id => id).filter(_ => rng.chance(rate))
  for id in vacant { plan.names[id].add(" (open)") }
  check_counts(plan, filled.of(plan.build(1)).org, vacant)
}

test "an organization of nobody has only the first line and the headings" {
  expect text(Org.empty()).lines() == [
    "0 positions, 0 with reports, 0 assistants, management depth 0",
    "",
    "Position  Role  Depth  Direct  Team  Page  Reports to",
  ]
}
