// A slow model of what the report says, once it's known who is who. Labels may repeat here.
import random
import ./comparison
import ./helpers/plan {
  Plan, Steps, random_known, random_plan, reorganization, staffed_reorganization,
}
import ./helpers/report_reader { Entry, Line, Move, Relabeling, Report }
import ./naming { Naming }
import ./pairing/known { Known }
import ./pairing/matching

// One of the two charts, with each position's counterpart in the other.
data Half { plan: Plan, title: Text, counterparts: List<Int?> }

fn Half.ids(self) -> List<Int> { List.filled_by(@plan.names.size, id => id) }

fn Half.name(self, position: Int?) -> Text {
  id = position else return "the top"
  label = @plan.names[id]
  is_shared = @plan.names.count(each => each == label) > 1
  if is_shared { "{label} (at {id + 1}:1 in the {@title} chart)" } else { label }
}

// One who is moved, added or removed has a place only among lookalikes under the same manager, and
// only if one of those is an assistant, or has a team or a dotted line.
fn Half.listed_name(self, id: Int) -> Text {
  alike = @plan.under(@plan.bosses[id]).filter(other => @plan.names[other] == @plan.names[id])
  are_plain = alike.all(
    other => not @plan.assistants[other]
      and @plan.team(other).is_empty()
      and @plan.dotted_lines().all(((report, boss, _)) => report != other and boss != other)
  )
  if alike.size == 1 or are_plain { @plan.names[id] } else { @name(id) }
}

fn Half.counterpart(self, id: Int) -> Int { @counterparts[id] else panic("{id} isn't in both") }

// The entries for those who are only in this chart, each with its manager named in full.
fn Half.entries(self) -> List<Entry> {
  @ids().filter(id => @counterparts[id] is none).map(id => Entry {
    label: @listed_name(id),
    boss: @name(@plan.bosses[id]),
    is_assistant: @plan.assistants[id],
  })
}

// The dotted lines that `other` doesn't have, or has with another direction or none.
fn Half.lines_beyond(self, other: Half) -> List<Line> {
  @plan.dotted_lines().filter_map(((report, boss, is_between_peers)) => {
    (one, two) = (@counterparts[report], @counterparts[boss])
    is_kept = other.plan.dotted_lines().any(
      ((low, high, is_level)) => is_level == is_between_peers
        and ((one == low and two == high) or (one == high and two == low and is_level))
    )
    if is_kept { return none }
    Line { report: @name(report), manager: @name(boss), is_between_peers }
  })
}

// `order` is that of the current list.
data Model { before: Half, after: Half, order: List<Int> }

fn Model.keeps_manager(self, id: Int) -> Bool {
  new_boss = @after.plan.bosses[@before.counterparts[id] else return false]
  old_boss = @before.plan.bosses[id] else return new_boss is none
  new_boss is some(boss) and @after.counterparts[boss] == old_boss
}

// Even a plain lookalike who moves has a place, if any of them changes role or label.
fn Model.mover_name(self, id: Int) -> Text {
  (was, now) = (@before.plan, @after.plan)
  alike = was.under(was.bosses[id]).filter(other => was.names[other] == was.names[id])
  one_changes = alike.any(
    each => @before.counterparts[each] is some(other)
      and (was.assistants[each] != now.assistants[other] or was.names[each] != now.names[other])
  )
  if alike.size > 1 and one_changes { @before.name(id) } else { @before.listed_name(id) }
}

fn Model.is_intact(self, head: Int) -> Bool {
  @before.plan.team(head).all(id => @keeps_manager(id))
}

// Those of a position's new team who were in its old one, and how many others there are.
fn Model.new_team(self, head: Int) -> (List<Int>, Int) {
  members = @after.plan.team(@before.counterpart(head))
  followers =
    members.filter_map(id => @after.counterparts[id]).filter(id => @before.plan.is_within(id, head))
  (followers, members.size - followers.size)
}

fn Model.words_for(self, head: Int) -> Text {
  (size, (followers, newcomers)) = (@before.plan.team(head).size, @new_team(head))
  var words = List<Text>()
  if size > 0 {
    words.push(match followers.size {
      0 => "with none of a team of {size}"
      count if count < size => "with {count} of a team of {size}"
      else => "with a team of {size} {if @is_intact(head) { "intact" } else { "rearranged" }}"
    })
  }

  if newcomers > 0 { words.push("gaining {newcomers}") }
  words.join(", ")
}

fn Model.title_for(self, heads: [Int]) -> Text? {
  if heads.size == 1 { return none }
  size = Set.of(heads + heads.flat_map(head => @new_team(head).0)).size
  is_whole = heads == @before.plan.under(@before.plan.bosses[heads[0]])
    and heads.all(head => @is_intact(head))
  if is_whole { "A whole team of {size}, intact" } else { "A group of {size}" }
}

fn Model.relabeling(self, id: Int) -> Relabeling? {
  other = try @before.counterparts[id]
  (was, now) = (@before.plan.names[id].cut_text(" / "), @after.plan.names[other].cut_text(" / "))
  if was == now { return none }
  section = if was.1 is not none and was.1 == now.1 {
    "New holder"
  } else if was.0 == now.0 and was.0 != "Vacant" {
    "New title"
  } else {
    "Renamed"
  }

  Relabeling { section, from: @before.name(id), to: @after.name(other) }
}

fn Model.report(self) -> Report {
  staying = @before.ids().filter(id => @before.counterparts[id] is not none)
  var routes = Map<(Int?, Int?), List<Int>>(), recast = List<(Text, Bool)>()
  for id in staying {
    other = @before.counterpart(id)
    route = (@before.plan.bosses[id], @after.plan.bosses[other])
    if not @keeps_manager(id) { routes.get_or_insert(route, []).push(id) }
    if @before.plan.assistants[id] != @after.plan.assistants[other] {
      recast.push((@before.name(id), @after.plan.assistants[other]))
    }
  }

  Report {
    moves: routes.map((route, heads) => Move {
      title: @title_for(heads),
      from: @before.name(route.0),
      to: @after.name(route.1),
      movers: heads.map(id => (@mover_name(id), @words_for(id))).sorted(),
    }),
    added: @after.entries(),
    removed: @before.entries(),
    relabeled: @order.filter_map(id => @relabeling(id)).sorted_by(entry => entry.section[..]),
    recast,
    dotted_added: @after.lines_beyond(@before),
    dotted_removed: @before.lines_beyond(@after),
  }
}

fn Model.totals(self, report: Report) -> List<Text> {
  (was, now) = (@before.plan, @after.plan)
  [heads, depth] = [
    (was.names.size, now.names.size),
    (was.greatest_depth(), now.greatest_depth()),
  ].map(((from, to)) => if from == to { "stays {to}" } else { "goes from {from} to {to}" })
    else panic("there are two")
  moves = report.moves.size.with_noun("move", "moves")
  added = report.added.size.with_noun("position", "positions")
  relabeled = if report.relabeled.size > 0 { ", {report.relabeled.size} relabeled" } else { "" }
  [
    "{moves}, {added} added, {report.removed.size} removed{relabeled}",
    "Head count {heads}, management depth {depth}",
  ]
}

fn in_any_order<T: Shown>(items: [T]) -> List<Text> { items.map(item => "{item}").sorted() }

// An entry's indent may stand for its manager's name, and then only the label can be compared.
fn check_entries(printed: [Entry], wanted: [Entry]) {
  expect printed.all(entry => entry.below is not none or wanted.has(entry))
  [ours, theirs] = [printed, wanted].map(
    entries => entries
      .map(entry => (entry.label, entry.boss.cut_text(" (").0, entry.is_assistant))
      .sorted()
  ) else panic("there are two")
  expect ours == theirs
}

// Returns the report that was checked.
fn checked_report(
  before: Plan,
  after: Plan,
  given: Known = Known(),
  naming: Naming? = none,
) -> Text {
  (current, proposed) = (before.build(0), after.build(1))
  var model = Model {
    before: Half {
      plan: before,
      title: "current",
      counterparts: List<Int?>.filled(before.names.size, none),
    },
    after: Half {
      plan: after,
      title: "proposed",
      counterparts: List<Int?>.filled(after.names.size, none),
    },
    order: current.reading_order().map(id => current.positions[id].spot.row),
  }

  for one, counterpart in matching.pair_up(current, proposed, given, naming).forward {
    (was, now) =
      (current.positions[one].spot.row, proposed.positions[counterpart else continue].spot.row)
    model.before.counterparts[was] = now
    model.after.counterparts[now] = was
  }

  text = comparison.text(current, proposed, given, naming)
  (printed, wanted) = (report_reader.read(text), model.report())
  expect printed.totals == if wanted == Report {} { [] } else { model.totals(wanted) }
  expect in_any_order(printed.moves) == in_any_order(wanted.moves)
  check_entries(printed.added, wanted.added)
  check_entries(printed.removed, wanted.removed)
  expect printed.relabeled == wanted.relabeled
  expect printed.recast.sorted() == wanted.recast.sorted()
  expect in_any_order(printed.dotted_added) == in_any_order(wanted.dotted_added)
  expect in_any_order(printed.dotted_removed) == in_any_order(wanted.dotted_removed)
  text
}

test "the report has every change once, in the right words" (
  seed: u32,
  steps: Steps,
  has_lookalikes: Bool,
) {
  (before, after) = reorganization(seed, steps, has_lookalikes)
  _ = checked_report(before, after)
  _ = checked_report(before, after, random_known(seed, before, after))
}

test "so it has with --names" (seed: u32, steps: Steps) {
  (before, after) = staffed_reorganization(seed, steps)
  _ = checked_report(before, after, Known(), :first)
  _ = checked_report(before, after, random_known(seed, before, after), :first)
}

// Any two of these have most of their names in common, in quite different places.
fn small_plan(edit rng: random.Rng) -> Plan {
  var plan = random_plan(edit rng, rng.between(4, 6))
  plan.names = List.filled_by(plan.names.size, id => "N{id}")
  if rng.chance(0.5) { rng.shuffle(edit plan.names) }
  plan
}

test "each way to describe a team comes up, and agrees with the model" {
  var rng = random.new(1), reports = ""
  for _ in 0..600 {
    reports.add(checked_report(small_plan(edit rng), small_plan(edit rng)))
  }

  for words in [
    "A whole team of",
    "A group of",
    " intact\n",
    " intact, gaining",
    " rearranged\n",
    " rearranged, gaining",
    "with none of",
    "with 1 of",
    "from the top",
    "to   the top",
  ] {
    expect reports.contains(words)
  }
}
