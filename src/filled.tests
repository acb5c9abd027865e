import random
import server/scenarios { CommandResult }
import ./comparison
import ./helpers/command { changes_only, untangle, without_notes }
import ./helpers/outline { from_outline, outline }
import ./helpers/plan { Plan, Steps, reorganization }

fn remains(text: Str) -> Text { outline(of(from_outline(text)).org) }

fn messages(text: Str) -> List<Text> { of(from_outline(text)).notes.map(note => note.message) }

test "a vacancy stays just if there's a person below it, even at the top" {
  chart = each("Ada(Al Vacant(*Sam Bo(Cy) Open(Di) Eve) Fay)", "Vacant(Ada)", "Vacant(Open(Al Bo))")
  expect remains(chart) == chart
  expect remains("Ada(*TBD(Al) Bo(Open(Open)))") == "Ada(*TBD(Al) Bo)"
  expect messages("Ada(Vacant/CFO(Al Open))") == [
    `kept "Vacant / CFO" for the people below it, but didn't count it`,
    `left out "Open", which is a vacancy`,
  ]
  expect of(from_outline(each("Vacant", "Vacant(Open TBD) Open>TBD"))).org.size() == 0
}

fn described(current: Str, proposed: Str) -> Text {
  comparison.text(of(from_outline(current)).org, of(from_outline(proposed)).org, naming: :first)
}

test "the numbers in a move are of people" {
  (team, moved, words) = each(
    ("Cy(Open(Di Ed))", "Cy(Open(Di Ed))", "Cy, with a team of 2 intact"),
    ("Open(Di Ed)", "Open(Di Ed)", "Open, with a team of 2 intact"),
    ("Cy Open(Di Ed)", "Cy Open(Di Ed)", "A whole team of 3, intact"),
    ("Cy Open(Di Ed)", "Cy Open(Di)", "A group of 2"),
    ("Cy(Open(Di Ed))", "Cy(Di Ed)", "Cy, with a team of 2 rearranged"),
    ("Cy(Open(Di Ed))", "Cy(Open(Di))", "Cy, with 1 of a team of 2"),
    ("Cy(Di)", "Cy(Di Open(Ed))", "Cy, with a team of 1 intact, gaining 1"),
    ("Cy(Open/Lead(Di))", "Cy(Ed/Lead(Di))", "Cy, with a team of 1 intact, gaining 1"),
    ("Cy(Ed/Lead(Di))", "Cy(Open/Lead(Di) Fay)", "Cy, with a team of 2 intact, gaining 1"),
  )
  expect described("Ada(Al({team}) Bo)", "Ada(Al Bo({moved}))").contains("\n  {words}\n")
}

test "a head count that changes is reported, even if the labels count as the same" {
  expect described("Ada(Lead,open(Al))", "Ada(Lead-open(Al))")
    .contains("Head count goes from 2 to 3")
}

test "a dotted line goes with a vacancy at either end, and gets a note" {
  chart = "Ada(Open Al(Cy) Bo) Al>Open Open~Bo Cy>Bo Al~Bo"
  expect remains(chart) == "Ada(Al(Cy) Bo) Cy>Bo Al~Bo"
  expect messages(chart)[1..] == [
    `left out a dotted line, which ends at a vacancy: "Al" reports to "Open"`,
    `left out a dotted line, which ends at a vacancy: "Open" and "Bo", as peers`,
  ]
}

// Each position is on a page of its own, which gives away its place in the plan.
fn planned(whole: Org, id: Size) -> Int { whole.positions[id].page - 1 }

test "what remains of any organization is what a slow model says" (seed: u32, steps: Steps) {
  var rng = random.new(seed), plan = reorganization(seed, steps, has_lookalikes: true).1
  (ids, rate) = (List.filled_by(plan.names.size, id => id), rng.float())
  vacant = ids.filter(_ => rng.chance(rate))
  for id in vacant { plan.names[id].add(" (open)") }
  gone = vacant.filter(id => plan.team(id).all(member => vacant.has(member)))

  Filled { org: rest, notes, .. } = of(plan.build(1))
  expect rest.positions.map(position => position.page - 1).sorted()
    == ids.filter(id => not gone.has(id))
  expect rest.head_count() == ids.size - vacant.size
  head_counts = rest.head_counts()
  for place, position in rest.positions {
    id = planned(rest, place)
    expect position.label.text() == plan.names[id] and position.spot.row == id
    expect position.manager.map(boss => planned(rest, boss)) == plan.bosses[id]
    expect position.is_assistant == plan.assistants[id]
    expect head_counts[place] == plan.team(id).count(member => not vacant.has(member))
    expect notes.count(note => note.spot.row == id and note.message.starts_with("kept"))
      == if vacant.has(id) { 1 } else { 0 }
  }

  kept_lines =
    plan.dotted_lines().filter(((one, other, _)) => not (gone.has(one) or gone.has(other)))
  expect rest.dotted
      .map(
        (_, line) => (
          planned(rest, line.report),
          planned(rest, line.manager),
          line.is_between_peers,
        )
      )
      .sorted()
    == kept_lines.sorted()
  expect notes.count(note => note.message.starts_with("left out a dotted line"))
    == plan.dotted_lines().size - kept_lines.size
  expect notes
      .filter(note => note.message.starts_with("left out \""))
      .map(note => (note.spot.row, note.message))
      .sorted()
    == gone.map(id => (id, "left out \"{plan.names[id]}\", which is a vacancy"))
}

test "an organization with no vacancy is unchanged" (seed: u32, steps: Steps) {
  whole = reorganization(seed, steps, has_lookalikes: true).1.build(1)
  filled = of(whole)
  expect filled.org.positions == whole.positions and filled.notes.is_empty()
  expect filled.org.dotted.values() == whole.dotted.values()
}

test "vacancies count in neither the first line, Direct nor Team" with scenarios {
  chart = """
                                Maria Gomez
                                 President
                                     |
                                     +---- Vacant
                                     |     Secretary
                                     |
                       +-------------+-------------+
                       |                           |
                  Tom Baker                   Omar Haddad
                  V.P. Sales                      CFO
                       |                           |
       +----------+----+----+----------+       Sue Kim
       |          |         |          |      Accountant
    Ann Fox    Vacant    Bob Day    Vacant
      Rep       Rep        Rep       Rep
    """
  stdout = """
    6 positions, 3 with reports, 0 assistants, management depth 2

    Position                  Role     Depth  Direct  Team  Page  Reports to
    Maria Gomez / President   manager      0       2     5  1     -
      Tom Baker / V.P. Sales  manager      1       2     2  1     Maria Gomez / President
        Ann Fox / Rep         staff        2       0     0  1     Tom Baker / V.P. Sales
        Bob Day / Rep         staff        2       0     0  1     Tom Baker / V.P. Sales
      Omar Haddad / CFO       manager      1       1     1  1     Maria Gomez / President
        Sue Kim / Accountant  staff        2       0     0  1     Omar Haddad / CFO

    """
  stderr = """
    untangle: chart.txt:4:40: note: left out "Vacant / Secretary", which is a vacancy
    untangle: chart.txt:14:12: note: left out "Vacant / Rep", which is a vacancy
    untangle: chart.txt:14:33: note: counted "Vacant / Rep" as 2 separate positions
    untangle: chart.txt:14:33: note: left out "Vacant / Rep", which is a vacancy

    """
  found = untangle("chart.txt --filled-only", [("chart.txt", chart)])
  expect found == CommandResult { stdout, stderr }
}

test "a manager with only vacancies below is staff" with scenarios {
  chart = """
                                                    Ada
                                                     |
                            +------------------------+-------------------------+
                            |                                                  |
                           Ben                                                Cy
                            |                                                  |
        +----------+--------+---+----------------+                  +----------+-----------+
        |          |            |                |                  |                      |
    (VACANT)    Buyer     Clerk (open)    Vacant, Porter    Open Source Lead             Di Roy
                T.B.D.                                                          Vacant Property Officer
    """
  stdout = """
    5 positions, 2 with reports, 0 assistants, management depth 2

    Position                              Role     Depth  Direct  Team  Page  Reports to
    Ada                                   manager      0       2     4  1     -
      Ben                                 staff        1       0     0  1     Ada
      Cy                                  manager      1       2     2  1     Ada
        Open Source Lead                  staff        2       0     0  1     Cy
        Di Roy / Vacant Property Officer  staff        2       0     0  1     Cy

    """
  stderr = """
    untangle: chart.txt:9:1: note: left out "(VACANT)", which is a vacancy
    untangle: chart.txt:9:13: note: left out "Buyer / T.B.D.", which is a vacancy
    untangle: chart.txt:9:23: note: left out "Clerk (open)", which is a vacancy
    untangle: chart.txt:9:39: note: left out "Vacant, Porter", which is a vacancy

    """
  found = untangle("chart.txt --filled-only", [("chart.txt", chart)])
  expect found == CommandResult { stdout, stderr }
}

test "vacancies are left out of a continuation" with scenarios {
  input = """
    --- Page 1 of 2 ---
                Ada
                CEO
                 |
          +------+------+
          |             |
         Ben            Cy
         CFO           COO
                   (see page 2)

    --- Page 2 of 2 ---
                 Cy
                COO
            (continued)
                 |
          +------+------+
          |             |
         Di            TBD
       Foreman       Planner
          |
      +---+----+
      |        |
    Vacant   Vacant
    Fitter   Welder
    """
  stdout = """
    4 positions, 2 with reports, 0 assistants, management depth 2

    Position          Role     Depth  Direct  Team  Page  Reports to
    Ada / CEO         manager      0       2     3  1     -
      Ben / CFO       staff        1       0     0  1     Ada / CEO
      Cy / COO        manager      1       1     1  1     Ada / CEO
        Di / Foreman  staff        2       0     0  2     Cy / COO

    """
  stderr = """
    untangle: -:18:20: note: left out "TBD / Planner", which is a vacancy
    untangle: -:23:1: note: left out "Vacant / Fitter", which is a vacancy
    untangle: -:23:10: note: left out "Vacant / Welder", which is a vacancy

    """
  found = untangle("- --filled-only", [], input)
  expect found == CommandResult { stdout, stderr }
}

test "a seat that's filled is added, and one that falls empty is removed" with scenarios {
  current = """
                     Ada
                     CEO
                      |
         +------------+--+----------+
         |               |          |
       Ben              Di         Gus
       East            West        CFO
         |               |
     +---+----+       +--+---+
     |        |       |      |
     Cy    Vacant    Eve    Fay
    Rep     Rep      Rep    Rep
    """
  proposed = """
                     Ada
                     CEO
                      |
        +-------------++------------+
        |              |            |
      Ben             Di           Ida
      East           West          CFO
        |              |
     +--+---+      +---+----+
     |      |      |        |
     Cy    Hal    Eve    Vacant
    Rep    Rep    Rep     Rep
    """
  stdout = """
    0 moves, 1 position added, 1 removed, 1 relabeled
    Head count stays 7, management depth stays 2

    Added
      Hal / Rep, under Ben / East

    Removed
      Fay / Rep, under Di / West

    New holder
      Gus / CFO becomes Ida / CFO

    """
  stderr = """
    untangle: current.txt:11:8: note: left out "Vacant / Rep", which is a vacancy
    untangle: proposed.txt:11:22: note: left out "Vacant / Rep", which is a vacancy

    """
  expect changes_only(current, proposed, "--names first --filled-only")
    == CommandResult { stdout, stderr }
}

test "vacancies that come and go are no change" with scenarios {
  current = """
              Ada
               |
         +-----+-----+
         |           |
        Ben         Di
         |           |
     +---+---+      Eve
     |       |
    Cy    Vacant
          Buyer
    """
  proposed = """
            Ada
             |
     +-------+-------+
     |               |
    Ben             Di
     |               |
    Cy      +--------+--------+
            |        |        |
           Eve      Open     TBD
                  Planner
    """
  stdout = """
    No changes.

    """
  stderr = """
    untangle: current.txt:9:7: note: left out "Vacant / Buyer", which is a vacancy
    untangle: proposed.txt:9:17: note: left out "Open / Planner", which is a vacancy
    untangle: proposed.txt:9:26: note: left out "TBD", which is a vacancy

    """
  expect changes_only(current, proposed, "--filled-only") == CommandResult { stdout, stderr }
}

test "a team that moves with a vacancy is intact" with scenarios {
  current = """
                    Ada
                     |
             +-------+--------+
             |                |
            Ben              Fay
             |                |
            Cy             Vacant
             |
     +-------+-------+
     |       |       |
    Di    Vacant    Eve
    """
  proposed = """
           Ada
            |
     +------+-------+
     |              |
    Ben            Fay
                    |
                   Cy
                    |
            +-------+-------+
            |       |       |
           Di    Vacant    Eve
    """
  stdout = """
    CURRENT
    6 positions, 3 with reports, 0 assistants, management depth 3

    Position   Role     Depth  Direct  Team  Page  Reports to
    Ada        manager      0       2     5  1     -
      Ben      manager      1       1     3  1     Ada
        Cy     manager      2       2     2  1     Ben
          Di   staff        3       0     0  1     Cy
          Eve  staff        3       0     0  1     Cy
      Fay      staff        1       0     0  1     Ada

    PROPOSED
    6 positions, 3 with reports, 0 assistants, management depth 3

    Position   Role     Depth  Direct  Team  Page  Reports to
    Ada        manager      0       2     5  1     -
      Ben      staff        1       0     0  1     Ada
      Fay      manager      1       1     3  1     Ada
        Cy     manager      2       2     2  1     Fay
          Di   staff        3       0     0  1     Cy
          Eve  staff        3       0     0  1     Cy

    CHANGES
    1 move, 0 positions added, 0 removed
    Head count stays 6, management depth stays 3

    Moved
      Cy, with a team of 2 intact
        from Ben
        to   Fay

    """
  stderr = """
    untangle: current.txt:7:24: note: counted "Vacant" as 2 separate positions
    untangle: current.txt:7:24: note: left out "Vacant", which is a vacancy
    untangle: current.txt:11:7: note: left out "Vacant", which is a vacancy
    untangle: proposed.txt:11:14: note: left out "Vacant", which is a vacancy

    """
  found = untangle("current.txt proposed.txt --filled-only", [
    ("current.txt", current),
    ("proposed.txt", proposed),
  ])
  expect found == CommandResult { stdout, stderr }
}

test "a side in --same that fits only a vacancy is refused" with scenarios {
  current = """
        Ada
        CEO
         |
     +---+----+
     |        |
    Ben    Vacant
    CFO    Buyer
    """
  proposed = """
        Nia
        CEO
         |
     +---+---+
     |       |
    Ben      Cy
    CFO    Buyer
    """
  same = """
    Ada / CEO => Nia / CEO
    Vacant / Buyer => Cy / Buyer
    """
  stderr = """
    untangle: current.txt:6:8: note: left out "Vacant / Buyer", which is a vacancy
    untangle: same.txt:2: "Vacant / Buyer" fits no position in the current chart

    """
  expect changes_only(current, proposed, "--same same.txt --filled-only", same)
    == CommandResult { exit_code: 1, stderr }
}

test "when a manager's seat falls empty, the team stays in the head count" with scenarios {
  current = "Ada\n|\nBen, CFO\n|\n+---+\nCy  Di"
  unpaired = """
    1 move, 1 position added, 1 removed
    Head count goes from 4 to 3, management depth stays 2

    Moved
      A whole team of 2, intact
        from Ben, CFO
        to   Vacant, CFO
        - Cy
        - Di

    Added
      Vacant, CFO, under Ada

    Removed
      Ben, CFO, under Ada

    """
  paired = """
    0 moves, 0 positions added, 0 removed, 1 relabeled
    Head count goes from 4 to 3, management depth stays 2

    #
      Ben, CFO becomes Vacant, CFO

    """
  stderr = """
    untangle: -:3:1: note: kept "Vacant, CFO" for the people below it, but didn't count it

    """
  (option, stdout) = each(
    ("", "{unpaired}"),
    (" --names first", paired.replace("#", "New holder")),
    (" --names last", paired.replace("#", "New title")),
    (" --same same", paired.replace("#", "Renamed")),
  )
  found = untangle(
    "current - --changes-only{option} --filled-only",
    [("current", current), ("same", "Ben, CFO => Vacant, CFO")],
    input: current.replace("Ben", "Vacant"),
  )
  expect found == CommandResult { stdout, stderr }
}

test "a vacant manager keeps the team and the assistant, and isn't counted" with scenarios {
  chart = """
                     Ada Okafor
                        CEO
                         |
              +----------+--------------------+
              |                               |
            Vacant                        Cara Singh
             CFO                           VP Sales
              |                               |
              +---- Sam Lee              +----+----+
              |     Secretary            |         |
           Eve Wong                   Gus Hale   Vacant
          Controller                    Rep        Rep
    """
  stdout = """
    5 positions, 2 with reports, 1 assistant, management depth 2

    Position                   Role       Depth  Direct  Team  Page  Reports to
    Ada Okafor / CEO           manager        0       1     4  1     -
      Vacant / CFO             vacant         1       2     2  1     Ada Okafor / CEO
        Sam Lee / Secretary    assistant      2       0     0  1     Vacant / CFO
        Eve Wong / Controller  staff          2       0     0  1     Vacant / CFO
      Cara Singh / VP Sales    manager        1       1     1  1     Ada Okafor / CEO
        Gus Hale / Rep         staff          2       0     0  1     Cara Singh / VP Sales

    """
  stderr = """
    untangle: chart.txt:6:9: note: kept "Vacant / CFO" for the people below it, but didn't count it
    untangle: chart.txt:11:46: note: left out "Vacant / Rep", which is a vacancy

    """
  found = untangle("chart.txt --filled-only", [("chart.txt", chart)])
  expect found == CommandResult { stdout, stderr }
}

test "--names follows a manager's seat that falls empty, even at the top" with scenarios {
  current = """
                     Ada Okafor
                        CEO
                         |
              +----------+--------------------+
              |                               |
           Ben Ruiz                       Cara Singh
             CFO                           VP Sales
              |                               |
              +---- Sam Lee              +----+----+
              |     Secretary            |         |
           Eve Wong                   Gus Hale   Ida Roy
          Controller                    Rep        Rep
    """
  proposed = """
                       Vacant
                        CEO
                         |
              +----------+--------------------+
              |                               |
           Ben Ruiz                         Vacant
             CFO                           VP Sales
              |                               |
              +---- Sam Lee              +----+----+
              |     Secretary            |         |
           Eve Wong                   Gus Hale   Ida Roy
          Controller                    Rep        Rep
    """
  stdout = """
    0 moves, 0 positions added, 0 removed, 2 relabeled
    Head count goes from 7 to 5, management depth stays 2

    New holder
      Ada Okafor / CEO becomes Vacant / CEO
      Cara Singh / VP Sales becomes Vacant / VP Sales

    """
  stderr = """
    untangle: proposed.txt:1:20: note: kept "Vacant / CEO" for the people below it, but didn't count it
    untangle: proposed.txt:6:41: note: kept "Vacant / VP Sales" for the people below it, but didn't count it

    """
  expect changes_only(current, proposed, "--names first --filled-only")
    == CommandResult { stdout, stderr }
}

test "whoever fills a vacancy in a team that moves is a gain" with scenarios {
  current = """
              Ada, CEO
                 |
         +-------+-------+
         |               |
     Ben, CFO         Cy, COO
         |
    Vacant, Controller
         |
     Eve, Clerk

    """
  proposed = """
      Ada, CEO
         |
      Cy, COO
         |
     Ben, CFO
         |
    Dee, Controller
         |
     Eve, Clerk

    """
  stdout = """
    1 move, 0 positions added, 0 removed, 1 relabeled
    Head count goes from 4 to 5, management depth goes from 3 to 4

    Moved
      Ben, CFO, with a team of 1 intact, gaining 1
        from Ada, CEO
        to   Cy, COO

    New holder
      Vacant, Controller becomes Dee, Controller

    """
  stderr = """
    untangle: current.txt:7:1: note: kept "Vacant, Controller" for the people below it, but didn't count it

    """
  expect changes_only(current, proposed, "--filled-only --names first")
    == CommandResult { stdout, stderr }
}

test "a chart of nothing but vacancies has no seat to follow" with scenarios {
  current = "Vacant, CEO\n   |\nOpen, Clerk\n"
  proposed = "Ada, CEO\n   |\nOpen, Clerk\n"
  stdout = """
    0 moves, 1 position added, 0 removed
    Head count goes from 0 to 1, management depth stays 0

    Added
      Ada, CEO, at the top

    """
  found = changes_only(current, proposed, "--filled-only --names first")
  expect without_notes(found) == CommandResult { stdout }
  expect found.stderr.contains("vacancy")
}
