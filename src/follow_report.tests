// Makes the printed changes to the current chart, going by nothing but the report's words.
import ./comparison
import ./plan { Plan, Steps, reorganization }
import ./report_reader { Line, Report }

// An organization in which no label repeats.
data Roster {
  bosses: Map<Text, Text>,
  assistants: Set<Text>,
  lines: Map<List<Text>, Line>,  // By their ends, in either order.
}

fn ends(line: Line) -> List<Text> { [copy line.report, copy line.manager].sorted() }

fn roster_of(plan: Plan) -> Roster {
  var roster = Roster { bosses: Map(), assistants: Set(), lines: Map() }
  for id, name in plan.names {
    roster.bosses[name] = if plan.bosses[id] is some(boss) { plan.names[boss] } else { "the top" }
    if plan.assistants[id] { roster.assistants.add(name) }
  }

  for (report, boss, is_between_peers) in plan.dotted_lines() {
    line = Line { report: plan.names[report], manager: plan.names[boss], is_between_peers }
    roster.lines[ends(line)] = line
  }

  roster
}

// Each change has to be true of the chart, and has to change it, so none can be listed twice.
fn Roster.follow(edit self, report: Report) {
  for move in report.moves {
    for (name, _) in move.movers {
      expect move.from != move.to and @bosses.get(name) == move.from
      @bosses[name] = move.to
    }
  }

  for entry in report.removed {
    expect @bosses.swap_remove(entry.label) == entry.boss
    expect @assistants.swap_remove(entry.label) == entry.is_assistant
  }

  for entry in report.added {
    expect not @bosses.has(entry.label)
    @bosses[entry.label] = entry.boss
    if entry.is_assistant { @assistants.add(entry.label) }
  }

  for (name, is_assistant) in report.recast {
    expect if is_assistant { @assistants.add(name) } else { @assistants.swap_remove(name) }
  }

  for line in report.dotted_removed { expect @lines.swap_remove(ends(line)) == line }
  for line in report.dotted_added {
    expect not @lines.has(ends(line)) and not report.dotted_removed.has(line)
    @lines[ends(line)] = line
  }
}

test "following the printed report turns the current chart into the proposed one" (
  seed: u32,
  steps: Steps,
) {
  (before, after) = reorganization(seed, steps, has_lookalikes: false)
  report = report_reader.read(comparison.text(before.build(0), after.build(1)))
  var roster = roster_of(before)
  roster.follow(report)

  wanted = roster_of(after)
  expect roster.bosses == wanted.bosses and roster.assistants == wanted.assistants
  expect Set.of(roster.lines.keys()) == Set.of(wanted.lines.keys())
  for key, line in roster.lines {
    // A line between peers has no direction, so it agrees with either (see NOTES.md).
    expect line == wanted.lines[key] or line.is_between_peers or wanted.lines[key].is_between_peers
  }

  // All who take one route are one move.
  expect Set.of(report.moves.map(move => (move.from, move.to))).size == report.moves.size
}
