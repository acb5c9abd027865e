// Describes a reorganization in words.
import ./changes { Route }
import ./label_index { LabelIndex }
import ./listing { counted }
import ./naming { Naming }
import ./org { DottedLine, Org }
import ./pairing/known { Known }
import ./pairing/matching
import ./pairing/pairing { Pairing }
import ./remark

pub fn text(current: Org, proposed: Org, given: Known = Known(), naming: Naming? = none) -> Text {
  pairs = matching.pair_up(current, proposed, given, naming)
  found = changes.find(current, proposed, pairs)

  // "Lead (open)" and "Lead - open" are the same label, though only the first is a vacancy.
  if found.is_empty() and current.head_count() == proposed.head_count() { return "No changes.\n" }

  (before, after) = (View(current, "current"), View(proposed, "proposed"))
  singled_out = before.with_lookalikes(found.recast + found.relabeled)
  story = Story { before, after, pairs, singled_out }
  moves = found.moves.entry_list().sorted_by(entry => before.ranks[entry.value[0]])
  relabeled = if found.relabeled.is_empty() { "" } else { ", {found.relabeled.size} relabeled" }
  [
    "{counted(found.moves.size, "move")}, {counted(found.added.size, "position")} added, ",
    "{found.removed.size} removed{relabeled}\n",
    "Head count {change(current.head_count(), proposed.head_count())}, management depth {change(current.depth(), proposed.depth())}\n",
    section("Moved", moves.flat_map(entry => story.describe_move(entry.key, entry.value))),
    section("Added", after.teams(found.added)),
    section("Removed", before.teams(found.removed)),
    story.relabelings(found.relabeled, naming),
    section("Changed role", found.recast.map(id => before.recast(id))),
    section("Dotted lines added", found.dotted_added.map(line => after.dotted(line))),
    section("Dotted lines removed", found.dotted_removed.map(line => before.dotted(line))),
  ].join("")
}

fn change(before: Int, after: Int) -> Text {
  if before == after { "stays {before}" } else { "goes from {before} to {after}" }
}

fn section(title: Str, lines: [Text]) -> Text {
  if lines.is_empty() { "" } else { "\n{title}\n" + lines.map(line => "  {line}\n").join("") }
}

// One of the two charts. A position's rank is its place in `order`, where its team follows it.
data View {
  org: Org,
  title: Text,
  labels: LabelIndex,
  order: List<Size>,
  ranks: List<Int>,
  positions_below: List<Int>,
  head_counts: List<Int>,
  confusable: Set<Size>,
}

fn View.new(whole: Org, title: Str) -> View {
  order = whole.reading_order()
  var labels = LabelIndex(), ranks = List.filled(whole.size(), 0)
  for rank, id in order {
    ranks[id] = rank
    labels.add(whole.positions[id].label, id)
  }

  (positions_below, head_counts) = (whole.positions_below(), whole.head_counts())
  confusable = confusable_reports(whole, labels, positions_below)
  View { org: whole, title, labels, order, ranks, positions_below, head_counts, confusable }
}

// Each group that shares both a label and a manager.
fn lookalikes(whole: Org, labels: LabelIndex) -> List<List<Size>> {
  labels.duplicates()
    .flat_map(ids => ids.group_by(id => whole.positions[id].manager).values())
    .filter(alike => alike.size > 1)
}

// Those who share both a label and a manager, unless they're all so plain that any would do.
fn confusable_reports(whole: Org, labels: LabelIndex, positions_below: [Int]) -> Set<Size> {
  dotted = Set.of(whole.dotted.values().flat_map(line => [line.manager, line.report]))
  var confusable = Set<Size>()
  for alike in lookalikes(whole, labels) {
    stands_out =
      alike.any(id => whole.positions[id].is_assistant or positions_below[id] > 0 or dotted.has(id))
    if stands_out { confusable.extend(alike) }
  }

  confusable
}

// Those who share both a label and a manager, where one of them is among `ids`.
fn View.with_lookalikes(self, ids: [Size]) -> Set<Size> {
  chosen = Set.of(ids)
  Set.of(lookalikes(@org, @labels).filter(alike => alike.any(id => chosen.has(id))).join([]))
}

fn View.label(self, id: Size) -> Text { @org.positions[id].label.text() }

// A position's label, and where it's drawn if others share that.
fn View.name(self, id: Size) -> Text {
  position = @org.positions[id]
  is_shared = @labels.count(position.label) > 1
  if is_shared {
    "{@label(id)} (at {remark.place(position.spot)} in the {@title} chart)"
  } else {
    @label(id)
  }
}

// The name of a position whose manager is given too, which is often enough to tell which it is.
fn View.name_in_team(self, id: Size) -> Text {
  if @confusable.has(id) { @name(id) } else { @label(id) }
}

fn View.manager(self, id: Size?) -> Text {
  if id is some(boss) { @name(boss) } else { "the top" }
}

fn View.team(self, id: Size) -> [Size] {
  @order[@ranks[id] + 1..@ranks[id] + 1 + @positions_below[id]]
}

fn View.people(self, ids: [Size]) -> List<Size> { ids.filter(id => @org.positions[id].is_counted) }

fn View.is_below(self, id: Size, boss: Size) -> Bool {
  @ranks[boss] < @ranks[id] <= @ranks[boss] + @positions_below[boss]
}

// Lists the positions, each indented below its manager if that's listed just above it.
fn View.teams(self, ids: [Size]) -> List<Text> {
  var lines = List<Text>(), managers = List<Size>()
  for id in ids.sorted_by(each => @ranks[each]) {
    position = @org.positions[id]
    while not managers.is_empty() and managers.last() != position.manager { _ = managers.pop() }
    place = match position.manager {
      none => ", at the top"
      some(boss) if position.is_assistant => ", assistant to {@name(boss)}"
      some(boss) => if 0 < managers.size <= listing.max_indent {
        ""
      } else {
        ", under {@name(boss)}"
      }
    }

    lines.push(listing.indent(managers.size) + @name_in_team(id) + place)
    managers.push(id)
  }

  lines
}

fn View.recast(self, id: Size) -> Text {
  "{@name(id)} "
    + if @org.positions[id].is_assistant {
      "stops being an assistant"
    } else {
      "becomes an assistant"
    }
}

fn View.dotted(self, line: DottedLine) -> Text {
  listing.dotted_line(line, @name(line.report), @name(line.manager))
}

data Story {
  before: View,
  after: View,
  pairs: Pairing,
  singled_out: Set<Size>,  // Lookalikes of whom one changes role or label, so it matters who moves.
}

fn Story.describe_move(self, route: Route, heads: [Size]) -> List<Text> {
  ends: List<Text> = ["  from {@before.manager(route.from)}", "  to   {@after.manager(route.to)}"]
  if heads is [only] { return [@mover(only)] + ends }

  size = @before.people(heads + heads.flat_map(id => @followers(id))).size
  is_whole = route.from is some(boss)
    and heads.sum(id => 1 + @before.positions_below[id]) == @before.positions_below[boss]
    and heads.all(id => @is_intact(id))
  title = if is_whole { "A whole team of {size}, intact" } else { "A group of {size}" }
  [title] + ends + heads.sorted_by(id => @before.ranks[id]).map(id => "  - {@mover(id)}")
}

// A position that moves, and how much of its team goes with it.
fn Story.mover(self, id: Size) -> Text {
  name = if @singled_out.has(id) { @before.name(id) } else { @before.name_in_team(id) }
  (size, followers) = (@before.head_counts[id], @before.people(@followers(id)))

  // Whoever fills one of the team's vacancies is a gain too.
  newcomers = @after.head_counts[@counterpart(id)]
    - @after.people(followers.map(member => @counterpart(member))).size
  gains = if newcomers > 0 { ", gaining {newcomers}" } else { "" }
  if size == 0 {
    name + gains
  } else if @is_intact(id) {
    "{name}, with a team of {size} intact{gains}"
  } else if followers.size == size {
    "{name}, with a team of {size} rearranged{gains}"
  } else {
    part = if followers.is_empty() { "none" } else { "{followers.size}" }
    "{name}, with {part} of a team of {size}{gains}"
  }
}

table Relabeling | heading: Str {
  new_holder     | "New holder"
  new_title      | "New title"
  renamed        | "Renamed"
}

fn Story.relabeling(self, id: Size, naming: Naming?) -> Relabeling {
  scheme = naming else return :renamed
  (was, now) = (@before.org.positions[id].label, @after.org.positions[@counterpart(id)].label)
  if scheme.shares(was, now, :title) { return :new_holder }
  if scheme.shares(was, now, :name) { :new_title } else { :renamed }
}

// A section for each kind of new label.
fn Story.relabelings(self, ids: [Size], naming: Naming?) -> Text {
  by_kind = ids.sorted_by(id => @before.ranks[id]).group_by(id => @relabeling(id, naming))
  var sections = ""
  for kind in Relabeling.all {
    listed = by_kind.get(kind) else continue
    lines = listed.map(id => "{@before.name(id)} becomes {@after.name(@counterpart(id))}")
    sections.add(section(kind.heading, lines))
  }

  sections
}

fn Story.counterpart(self, id: Size) -> Size {
  @pairs.forward[id] else panic("a position that moves or is relabeled is in both charts")
}

// Those of a position's team who are still somewhere in it.
fn Story.followers(self, id: Size) -> List<Size> {
  head = @counterpart(id)
  @before.team(id)
    .filter(member => @pairs.forward[member] is some(other) and @after.is_below(other, head))
}

fn Story.is_intact(self, id: Size) -> Bool {
  @before.team(id).all(member => changes.keeps_manager(@before.org, @after.org, @pairs, member))
}
