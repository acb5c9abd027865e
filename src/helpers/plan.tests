// Helpers that let a test generate an organization, and reorganize it.
import random
import ../grid { Spot }
import ../label { Label }
import ../org { DottedLine, Org, Position }
import ../pairing/known { Known }

pub type Title = clerk | lead | typist

// A position with no title has a name of its own.
pub data Seat { boss: u8, title: Title?, is_assistant: Bool }

pub type Seats = List<Seat> where it.size <= 20

// An organization as plain lists, in any order.
pub data Plan {
  names: List<Text>,
  bosses: List<Int?>,
  assistants: List<Bool>,
  dotted: List<(Int, Int)> = [],  // Each is a report and a manager.
  peers: List<(Int, Int)> = [],   // Dotted lines with no direction.
}

pub fn plan_of(seats: [Seat]) -> Plan {
  var plan = Plan { names: ["top"], bosses: [none], assistants: [false] }
  for index, seat in seats {
    plan.names.push(if seat.title is some(title) { "{title.name}" } else { "N{index}" })
    plan.bosses.push(Int(seat.boss) % (index + 1))
    plan.assistants.push(seat.is_assistant)
  }

  plan
}

// A plan with so few titles that many of its teams look alike.
pub fn random_plan(edit rng: random.Rng, size: Int) -> Plan {
  var plan = plan_of([])
  titles = rng.between(1, 3)
  for id in 1..size {
    plan.names.push(if rng.below(12) == 0 { "N{id}" } else { "T{rng.below(titles)}" })
    plan.bosses.push(rng.below(id))
    plan.assistants.push(rng.below(10) == 0)
  }

  plan
}

pub fn Plan.add_dotted(edit self, edit rng: random.Rng, tries: Int) {
  for _ in 0..tries {
    (one, other) = (rng.below(@names.size), rng.below(@names.size))
    if one != other { @dotted.push((one, other)) }
  }
}

// Moves one position with its team, and with `is_group` some of its peers too. It may move nobody.
pub fn Plan.move_team(edit self, edit rng: random.Rng, is_group: Bool = false) {
  (head, boss) = (rng.below(@names.size), rng.below(@names.size))
  for id in @under(@bosses[head]) {
    if (id == head or (is_group and rng.chance(0.7))) and not @is_within(boss, id) {
      @bosses[id] = boss
    }
  }
}

pub type Step =
  | move_team
  | move_group
  | hire
  | dismiss
  | rename
  | add_layer
  | trade_places
  | recast
  | draw_dotted
  | draw_peers
  | erase_dotted
  | reverse_dotted
  | level_dotted

pub type Steps = List<Step> where it.size <= 8

// A plan with dotted lines of both kinds, and the same plan after `steps`. With `has_lookalikes`
// most of its labels repeat, and otherwise none does.
pub fn reorganization(seed: u32, steps: [Step], has_lookalikes: Bool) -> (Plan, Plan) {
  var rng = random.new(seed), plan = random_plan(edit rng, rng.between(2, 14))
  if not has_lookalikes { plan.names = List.filled_by(plan.names.size, id => "N{id}") }
  for step in [Step.draw_dotted, :draw_dotted, :draw_dotted, :draw_peers] {
    plan.change(edit rng, step, "")
  }

  var changed = copy plan
  for index, step in steps {
    changed.change(edit rng, step, if has_lookalikes { "T{rng.below(4)}" } else { "New{index}" })
  }

  (plan, changed)
}

// The same with labels of a name and a title, about half of which get a new one or the other. There
// are so few of each that they repeat, and so do whole labels.
pub fn staffed_reorganization(seed: u32, steps: [Step]) -> (Plan, Plan) {
  var rng = random.new(seed), plan = reorganization(seed, [], false).0, changed = copy plan
  variety = rng.between(2, 12)
  for id in 0..plan.names.size {
    (was, now) = (random_parts(edit rng, variety), random_parts(edit rng, variety))
    plan.names[id] = "{was.0} / {was.1}"
    changed.names[id] = match rng.below(4) {
      0 => "{now.0} / {was.1}"
      1 => "{was.0} / {now.1}"
      else => plan.names[id]
    }
  }

  for step in steps {
    (name, title) = random_parts(edit rng, variety)
    changed.change(edit rng, step, if rng.chance(0.2) { title } else { "{name} / {title}" })
  }

  (plan, changed)
}

fn random_parts(edit rng: random.Rng, variety: Int) -> (Text, Text) {
  (if rng.chance(0.3) { "Vacant" } else { "P{rng.below(variety)}" }, "T{rng.below(variety)}")
}

// What a user might say of two charts: that a few positions are the same, removed or added.
pub fn random_known(seed: u32, before: Plan, after: Plan) -> Known {
  var rng = random.new(seed), given = Known()
  for _ in 0..rng.between(1, 5) {
    (one, other) = (rng.below(before.names.size), rng.below(after.names.size))
    if given.forward.has(one) or given.backward.has(other) { continue }
    match rng.below(5) {
      0 => given.add(one, none)
      1 => given.add(none, other)
      else => given.add(one, other)
    }
  }

  given
}

// `name` is for a step that needs a new one.
fn Plan.change(edit self, edit rng: random.Rng, step: Step, name: Str) {
  (one, other) = (rng.below(@names.size), rng.below(@names.size))
  match step {
    :move_team | :move_group => @move_team(edit rng, is_group: step == :move_group)
    :hire => {
      // Some new positions come with a team of their own.
      boss = @hire(name, one, rng.chance(0.2))
      for index in 0..rng.below(3) {
        _ = @hire("{name}x{index}", rng.between(boss, boss + index), rng.chance(0.2))
      }
    }
    :dismiss => if @bosses[one] is some(boss) { @dismiss(one, heir: boss) }
    :rename => @names[one] = name
    :add_layer => {
      reports = @under(one)
      below = @hire(replace(edit @names[one], "{name}"), one, false)
      for id in reports { @bosses[id] = below }
    }
    :trade_places => @names.swap(one, other)
    :recast => if one > 0 { @assistants[one] = not @assistants[one] }
    :draw_dotted => if one != other { @dotted.push((one, other)) }
    :draw_peers => if one != other { @peers.push((one, other)) }
    :erase_dotted => _ = if rng.chance(0.7) { @dotted.pop() } else { @peers.pop() }
    :reverse_dotted => if @dotted.pop() is some((report, boss)) {
      @dotted.insert(0, (boss, report))
    }
    :level_dotted => if @dotted.pop() is some(ends) { @peers.push(ends) }
  }
}

pub fn Plan.hire(edit self, name: Str, boss: Int, is_assistant: Bool) -> Int {
  @names.push(name)
  @bosses.push(boss)
  @assistants.push(is_assistant)
  @names.size - 1
}

// The reports of `gone` pass to `heir`, and those after it in the lists move up one.
fn Plan.dismiss(edit self, gone: Int, heir: Int) {
  for id in @under(gone) { @bosses[id] = heir }
  _ = @names.remove(gone)
  _ = @bosses.remove(gone)
  _ = @assistants.remove(gone)
  @bosses = @bosses.map(boss => boss.map(id => renumbered(id, gone)))
  @dotted = lines_without(@dotted, gone)
  @peers = lines_without(@peers, gone)
}

fn renumbered(id: Int, gone: Int) -> Int {
  if id > gone { id - 1 } else { id }
}

fn lines_without(lines: [(Int, Int)], gone: Int) -> List<(Int, Int)> {
  lines
    .filter(((one, other)) => one != gone and other != gone)
    .map(((one, other)) => (renumbered(one, gone), renumbered(other, gone)))
}

pub fn Plan.under(self, boss: Int?) -> List<Int> {
  var ids = List<Int>()
  for id, each in @bosses {
    if each == boss { ids.push(id) }
  }

  ids
}

pub fn Plan.is_within(self, id: Int, head: Int) -> Bool {
  id == head or (@bosses[id] is some(boss) and @is_within(boss, head))
}

// Each line's report and manager, and whether they're peers. Of several between the same two, the
// first that has a direction counts.
pub fn Plan.dotted_lines(self) -> List<(Int, Int, Bool)> {
  var lines = Map<List<Int>, (Int, Int, Bool)>()
  for (one, other) in @peers { lines[[one, other].sorted()] = (one, other, true) }
  for _, (one, other) in reverse @dotted { lines[[one, other].sorted()] = (one, other, false) }
  lines.values()
}

// Everyone below `head`, at any depth.
pub fn Plan.team(self, head: Int) -> List<Int> { @under(head).flat_map(id => [id] + @team(id)) }

pub fn Plan.depth(self, id: Int) -> Int {
  if @bosses[id] is some(boss) { @depth(boss) + 1 } else { 0 }
}

pub fn Plan.greatest_depth(self) -> Int {
  List.filled_by(@names.size, id => @depth(id)).max() else panic("there's always a top")
}

// The seed shuffles each manager's reports. Each position is on a page and a line of its own, so
// that the printed text shows which of several lookalikes it means.
pub fn Plan.build(self, seed: u8) -> Org { @build_with_places(seed).0 }

// The true pairing of `build(0)` with the `build(1)` of a reorganized copy.
pub fn Plan.counterparts(self, moved: Plan) -> List<Size?> {
  (ones, others) = (@build_with_places(0).1, moved.build_with_places(1).1)
  var forward = List<Size?>.filled(ones.size, none)
  for id, one in ones { forward[one] = others[id] }
  forward
}

fn Plan.label(self, id: Int) -> Label {
  Label { lines: @names[id].split_text(" / ").map(line => "{line}") }
}

fn Plan.build_with_places(self, seed: u8) -> (Org, List<Size>) {
  var rng = random.new(seed), whole = Org(Position { label: @label(0) })
  var waiting: List<(Int, Size)> = [(0, org.top)], places = List<Size>.filled(@names.size, org.top)
  while waiting.pop() is some((boss, manager)) {
    var ids = @under(boss)
    rng.shuffle(edit ids)
    for id in ids {
      position = Position {
        label: @label(id),
        manager,
        is_assistant: @assistants[id],
        spot: Spot { row: id, column: 0 },
        page: id + 1,
      }

      places[id] = whole.add(position)
      waiting.push((id, places[id]))
    }
  }

  for index, (report, boss) in @dotted + @peers {
    whole.add_dotted(DottedLine {
      manager: places[boss],
      report: places[report],
      is_between_peers: index >= @dotted.size,
    })
  }

  (whole, places)
}

// The same text for two plans if they differ only in order.
pub fn Plan.canonical(self, boss: Int? = none) -> Text {
  @under(boss).map(id => "{@names[id]} {@assistants[id]} ({@canonical(id)})").sorted().join(", ")
}
