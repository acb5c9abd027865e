// Makes the printed changes to the current chart, going by nothing but the report's words and the
// two charts' places. It never asks the program who is who.
import random
import ./comparison
import ./helpers/plan { Plan, Steps, random_known, reorganization, staffed_reorganization }
import ./helpers/report_reader { Entry, Line, Report }
import ./naming { Naming }
import ./pairing/known { Known }

// A chart on which a reader ticks off what the report mentions.
data Checklist {
  plan: Plan,
  title: Text,
  lines: Set<(Int, Int)>,  // Each is a report and a manager. Peers are in it both ways around.
  listed: Set<Int> = Set(),  // Those who are added or removed.
  moved: Map<Int, Int?> = Map(),  // Each mover's manager in the other chart.
}

fn Checklist.new(plan: Plan, title: Str) -> Checklist {
  var lines = Set<(Int, Int)>()
  for (report, boss, is_between_peers) in plan.dotted_lines() {
    lines.add((report, boss))
    if is_between_peers { lines.add((boss, report)) }
  }

  Checklist { plan, title, lines }
}

fn Checklist.everyone(self) -> List<Int> { [0] + @plan.team(0) }

fn Checklist.named(self, name: Str) -> List<Int> {
  @everyone().filter(
    id => name == @plan.names[id]
      or name == "{@plan.names[id]} (at {id + 1}:1 in the {@title} chart)"
  )
}

fn Checklist.only(self, name: Str) -> Int {
  [id] = @named(name) else panic("{name} isn't just one position")
  id
}

fn Checklist.manager(self, name: Str) -> Int? {
  if name == "the top" { none } else { @only(name) }
}

// Where the words fit several of a manager's reports, a reader may take any that isn't `spared`.
fn Checklist.pick(self, edit rng: random.Rng, name: Str, boss: Int?, spared: [Int] = []) -> Int {
  fitting = @named(name).filter(id => @untouched_under(boss).has(id) and not spared.has(id))
  rng.choice(fitting) else panic("no {name} is left under that manager")
}

fn Checklist.untouched_under(self, boss: Int?) -> List<Int> {
  @plan.under(boss).filter(id => not @listed.has(id) and not @moved.has(id))
}

fn Checklist.tick_entries(edit self, edit rng: random.Rng, entries: [Entry], spared: [Int] = []) {
  var ids = List<Int>()
  for entry in entries {
    boss = if entry.below is some(index) { some(ids[index]) } else { @manager(entry.boss) }
    id = @pick(edit rng, entry.label, boss, spared)
    expect @plan.assistants[id] == entry.is_assistant
    @listed.add(id)
    ids.push(id)
  }
}

fn Checklist.tick_lines(edit self, lines: [Line]) {
  for line in lines {
    (report, boss) = (@only(line.report), @only(line.manager))
    expect @lines.swap_remove((report, boss))
    expect @lines.swap_remove((boss, report)) == line.is_between_peers
  }
}

fn Checklist.ways(self, one: Int, other: Int) -> (Bool, Bool) {
  (@lines.has((one, other)), @lines.has((other, one)))
}

fn Checklist.line_count(self, id: Int) -> Int {
  @everyone().count(other => @ways(id, other) != (false, false))
}

// `becomes` has the proposed position for each one that's relabeled.
data Reader { before: Checklist, after: Checklist, becomes: Map<Int, Int> = Map() }

// Each change has to be true of the chart, and has to change it, so none can be listed twice.
fn Reader.follow(edit self, edit rng: random.Rng, report: Report) {
  for entry in report.relabeled {
    (id, seat) = (@before.only(entry.from), @after.only(entry.to))
    expect not @becomes.has(id) and @before.plan.names[id] != @after.plan.names[seat]
    @becomes[id] = seat
  }

  // One who changes role or label is plainly not the lookalike who is removed or added.
  recast = report.recast.map(((name, _)) => @before.only(name))
  @before.tick_entries(edit rng, report.removed, spared: recast + @becomes.keys())
  @after.tick_entries(edit rng, report.added, spared: @becomes.values())
  for move in report.moves {
    for (name, _) in move.movers {
      boss = @before.manager(move.from)
      id = @before.pick(edit rng, name, boss)
      @before.moved[id] = @after.manager(move.to)
    }
  }

  for (name, is_assistant) in report.recast {
    id = @before.only(name)
    expect not @before.listed.has(id) and @before.plan.assistants[id] != is_assistant
    @before.plan.assistants[id] = is_assistant
  }

  @before.tick_lines(report.dotted_removed)
  @after.tick_lines(report.dotted_added)
}

// Whether the changed chart is the proposed one: each who is `waiting` can have a seat there, next
// to those who have `seats` already. Managers come before their reports.
fn Reader.can_seat(self, waiting: [Int], seats: Map<Int, Int>) -> Bool {
  id = waiting.first() else return @is_complete(seats)
  old_boss = @before.plan.bosses[id]
  var boss = old_boss.map(each => seats.get(each) else -1)  // Nobody is under a removed manager.
  if @before.moved.get(id) is some(new_boss) {
    if new_boss == boss { return false }
    boss = new_boss
  }

  @after.untouched_under(boss).any(seat => {
    if seats.values().has(seat) or not @fits(id, seat, seats) { return false }
    var more = copy seats
    more[id] = seat
    @can_seat(waiting[1..], more)
  })
}

fn Reader.is_complete(self, seats: Map<Int, Int>) -> Bool {
  seats.size + @after.listed.size == @after.plan.names.size
}

fn Reader.fits(self, id: Int, seat: Int, seats: Map<Int, Int>) -> Bool {
  arrivals = @before.moved.count((_, boss) => boss == seat)
  has_label = match @becomes.get(id) {
    some(named) => named == seat
    none => @before.plan.names[id] == @after.plan.names[seat]
  }

  has_label
    and @before.plan.assistants[id] == @after.plan.assistants[seat]
    and @before.untouched_under(id).size + arrivals == @after.untouched_under(seat).size
    and @before.line_count(id) == @after.line_count(seat)
    and seats.all((one, other) => @before.ways(id, one) == @after.ways(seat, other))
}

test "following the printed report turns the current chart into the proposed one" (
  seed: u32,
  steps: Steps,
) {
  (before, after) = reorganization(seed, steps, has_lookalikes: each(false, true))
  check_following(seed, before, after, Known())
  check_following(seed, before, after, random_known(seed, before, after))
}

test "so it does with --names, labels included" (seed: u32, steps: Steps) {
  (before, after) = staffed_reorganization(seed, steps)
  check_following(seed, before, after, Known(), :first)
  check_following(seed, before, after, random_known(seed, before, after), :first)
}

fn check_following(seed: u32, before: Plan, after: Plan, given: Known, naming: Naming? = none) {
  report = report_reader.read(comparison.text(before.build(0), after.build(1), given, naming))
  var rng = random.new(seed)
  var reader = Reader { before: Checklist(before, "current"), after: Checklist(after, "proposed") }
  reader.follow(edit rng, report)

  staying = reader.before.everyone().filter(id => not reader.before.listed.has(id))
  expect reader.can_seat(staying, Map())
  expect reader.before.listed.all(id => reader.before.line_count(id) == 0)
  expect reader.after.listed.all(id => reader.after.line_count(id) == 0)

  // All who take one route are one move.
  expect Set.of(report.moves.map(move => (move.from, move.to))).size == report.moves.size
}
