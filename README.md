# Organization Chart Untangler

`untangle` reads an organization chart that's typed as plain text, over any number of pages. It
lists who reports to whom, with team sizes and management depth. If you give it a proposed chart
too, it says which teams move, and which positions are added or removed.

## List a chart

Build the program, and run it on the example:

    stet release -o out/untangle
    out/untangle examples/current.txt

That file holds this chart:

```text
--- Page 1 ---
                        Ada Okafor
                     Chief Executive
                            |
                            +------ Sam Lee
                            |       Executive Assistant
          +-----------------+-----------------+
          |                 |                 |
       Ben Ruiz         Cara Singh        Dev Patel
         CFO          V.P. Operations    V.P. Sales
          |            (see page 2)           |
          |                                   |
       Eve Wong ......................... Fay Stone
      Controller                          Sales Ops

--- Page 2 ---
                  Cara Singh (continued)
                            |
                ____________|____________
               |                         |
            Gus Hale                  Ida Roy ....... Ben Ruiz
          Plant Manager                Buyer          (page 1)
               |
         -------------
         |           |
      Jo Park     Kit Moss
      Foreman     Inspector
```

The command prints this list. Direct counts a position's own reports, and Team counts everyone below
it.

```text
11 positions, 5 with reports, 1 assistant, management depth 3

Position                         Role       Depth  Direct  Team  Page  Reports to
Ada Okafor / Chief Executive     manager        0       4    10  1     -
  Sam Lee / Executive Assistant  assistant      1       0     0  1     Ada Okafor / Chief Executive
  Ben Ruiz / CFO                 manager        1       1     1  1     Ada Okafor / Chief Executive
    Eve Wong / Controller        staff          2       0     0  1     Ben Ruiz / CFO
  Cara Singh / V.P. Operations   manager        1       2     4  1     Ada Okafor / Chief Executive
    Gus Hale / Plant Manager     manager        2       2     2  2     Cara Singh / V.P. Operations
      Jo Park / Foreman          staff          3       0     0  2     Gus Hale / Plant Manager
      Kit Moss / Inspector       staff          3       0     0  2     Gus Hale / Plant Manager
    Ida Roy / Buyer              staff          2       0     0  2     Cara Singh / V.P. Operations
  Dev Patel / V.P. Sales         manager        1       1     1  1     Ada Okafor / Chief Executive
    Fay Stone / Sales Ops        staff          2       0     0  1     Dev Patel / V.P. Sales

Dotted lines, which count in no team
  Eve Wong / Controller and Fay Stone / Sales Ops, as peers
  Ida Roy / Buyer reports to Ben Ruiz / CFO
```

**With a chart of your own, read the notes on standard error.** They name any text or dotted line
that was left out, any label that was counted as several positions, any repeat that was guessed, and
any page that's missing. A few mistakes get no note, so see [What to check](#what-to-check) too.

A chart that can't be read, or that gives someone two solid-line managers or none, is refused with a
line and column.

## Compare two charts

Give the current chart and then the proposed one:

    out/untangle examples/current.txt examples/proposed.txt --changes-only

```text
2 moves, 1 position added, 1 removed
Head count stays 11, management depth goes from 3 to 4

Moved
  Gus Hale / Plant Manager, with a team of 2 intact
    from Cara Singh / V.P. Operations
    to   Lou Diaz / Site Director
  Ida Roy / Buyer
    from Cara Singh / V.P. Operations
    to   Ben Ruiz / CFO

Added
  Lou Diaz / Site Director, under Cara Singh / V.P. Operations

Removed
  Fay Stone / Sales Ops, under Dev Patel / V.P. Sales

Dotted lines removed
  Eve Wong / Controller and Fay Stone / Sales Ops, as peers
  Ida Roy / Buyer reports to Ben Ruiz / CFO
```

Without `--changes-only`, both charts' lists come first. These are the other options:
- `--filled-only` [counts no vacancies](#counting-only-the-positions-that-are-filled), in one chart
  or two.
- `--names` and `--same` [follow a position](#when-a-label-changes) that gets a new holder or title.

A file name of `-` means standard input. The exit code is 0 for a report, with or without notes. It's
1 for a refused chart or line of `--same`, 2 for a wrong command line or a file that can't be read,
and 3 if output was lost.

## What's proved, and what's only tested

The proofs cover what's done with a chart once it has been read. They don't show that it's read as
its typist meant or that the answer is printed correctly, and they don't rule out a crash.

These things are proved about one chart:
- Everyone but the top has exactly one solid-line manager, and no chain of managers loops. A name
  that's typed in one place can't get a second manager.
- A team's size is the number of counted positions below its manager. Each position's depth is one
  more than its manager's, and the management depth is the greatest.
- Dotted lines change nobody's manager and no team's size. One that has been traced between two
  positions is kept, though its direction is only tested.
- The order that the list follows has every position just once.
- `--filled-only` keeps each filled position once, with its label, and counts just those. Nobody
  gets another manager, or starts or stops being an assistant. Each vacancy gets a note with its
  place, and stays only if one of its reports does.

To compare two charts, the program pairs each position with the one that it takes for the same in
the other chart. These things are proved about the pairs, and the changes that follow from them:
- A position is in at most one pair, and each line of `--same` that has been read is obeyed.
- A pair has one label, unless `--same` or `--names` made it. No label is left unpaired in both
  charts, unless `--same` removes or adds one of the two.
- The positions that are added and removed are exactly the unpaired ones. Those that are relabeled,
  or change role, are exactly the pairs that differ in that way. None is in a list twice.
- A position that keeps its manager is in no move. One with a new manager is in just one, from the
  old manager to the new. So if only a team's head has a new manager, there's just one move, and
  making the moves puts everyone who stays under their proposed manager.
- A dotted line is added or removed exactly when the other chart has none with the same ends and
  direction. So one that's reversed, or gains or loses its direction, is one removed and one added.

Three rules are checked on every call instead. A new position's manager is already there, the
manager of anyone whom `--filled-only` keeps is kept too, and a pair from `--names` shares a name or
a title and goes against no line of `--same`.

Everything else is only tested:
- **Reading is only tested,** including that a continuation counts once and that nothing is dropped
  in silence. Generated charts of up to 26 positions are typed out and read back, whole and damaged.
  Smaller generated charts and examples check pages, references, boxes, arrowheads and dotted lines.
- **What a label means is only tested.** That covers which spellings are the same, which labels are
  vacancies, how one divides into a name and a title, and reading the lines of `--same`.
- **Choosing the right pairs is only tested,** where labels repeat or with `--names`. A wrong pair
  can report a move for someone who stayed put. The tests use slow models, generated charts of up to
  120 positions, and every pairing of charts of up to 7.
- **The printed text is only tested,** as are the dotted lines that `--filled-only` leaves. Tests
  read lists and reports back and compare them with slow models. They also follow a report's words
  from the current chart, and arrive at the proposed one.

test/large.sh compares two charts of 51,001 positions on 2,000 pages, which takes about two seconds,
or four with `--names` when every holder is new.

## How to type a chart

| For | Type |
|-|-|
| A position | Words stacked on consecutive rows, at least two spaces from their neighbors, or the words in a box |
| Reports | Names that hang below a line from their manager: `\|`, `-`, `_`, `=`, `+` or box-drawing characters |
| An assistant | A solid line, of two dashes or more, that meets the name from the side |
| A dotted line | `....`, `. . .` or `- - -` across, and `:` or `.` down. It may cross solid lines, but it joins any dotted one that it meets. The higher name is the manager |
| An arrowhead | `v`, `V`, `^`, `<`, `>` or an arrow symbol at the end of a line. It's optional, and its direction is ignored |
| A new page | A form feed, or a header or footer such as `Page 2` or `--- Page 2 of 5 ---` |
| A continuation | The position again, with no manager above it. `(see page 2)` and `(continued)` are optional |

Where a shared line meets its other boxes at joints in their lids, such as `┴` or `+`, a box that
only lies below the line doesn't hang from it. That needs every box that's joined to the line to have
such a joint. Otherwise any box just below the line hangs from it, as a name with no box always does.

A continuation may give just one part of the label, so "Ben Ruiz" repeats "Ben Ruiz - CFO". Where it
could be several positions, page references decide first. So a "Supervisor" on page 2 continues "Ben
Ruiz, Supervisor (see page 2)", and not a plain "Supervisor". Then the whole label wins over a part,
and then a mark that names no page, such as "(continued)". If that doesn't settle whom a page's head
repeats, the chart is refused.

[NOTES.md](NOTES.md) has the fine points of lines, arrowheads, page numbers and repeats.

## What to check

The head count can be wrong in these cases:
- Other text can add positions, with no note. That happens with a signature line such as
  `Approved ________ Ann Lee`, a heading such as `Bo Ruiz -- Finance`, a footer below a rule that
  touches a name, and a caption just below a line.
- Positions that share a label and are all drawn again count again. At the head of two pages,
  `Secretary --- Ann --- Secretary` gives four Secretaries, with a note of that number.
- A lone `↓` between two names joins them into one label, with no note.

Lines and pages can be misread:
- Two dotted lines that point at one stem from both sides become one line between peers.
- Widely spaced dashes that reach no name vanish, with no note.
- A name at a dotted line's end satisfies that position's "(see page 2)", so its team can be missing
  with no note.
- A footer such as `- 2 -` ends no page. A page number is also missed between two titles, or level
  with a position's label, box or lines.
- A header's title that touches a name is read as part of its label, unless the other pages show
  that it's a running header. Leave a blank row next to it.
- Entries in a list of contents are taken for headers if they give totals, or if two share a title.
- A stray V between the lids of two boxes can crash the program, with exit code 101.

Labels can be misread too:
- "Lead 1.12" and "Lead 11.2" are one label, since dots are ignored.
- `--names first` takes "Lee, Ann, CFO" for someone called Lee.
- ".NET Lead" loses its dot where it touches a box's wall.
- A position called "Clerks etc..." is refused, since its dots are taken for a line. In a box, it
  loses them.

## Counting only the positions that are filled

With `--filled-only`, the counts are of those who hold positions, and nobody's manager changes. Each
vacancy gets a note, with its place and label.

A position is a vacancy if a line of its label, or a part of a line set off by commas or round
brackets, is just "Vacant", "Open" or "TBD", compared as labels are. So "(VACANT)", "T.B.D.", "Clerk
(open)" and "Vacant, Porter" are vacancies, and "Open Source Lead" isn't. `--names` makes no
difference.

The rule goes by those words alone, so it has a limit either way:
- An empty seat that's marked in another way is counted, as "Unfilled", "Vacant Rep", "Rep - Vacant"
  and "Rep [open]" are.
- A filled one isn't counted if one of those words stands alone in its label, as in "Ann Lee" over
  "TBD", or "Open" over "Source Lead". Read the notes, and retype such a label.

What becomes of a vacancy depends on who is below it:
- With no person below it, it's left out, and so are its dotted lines, each with a note. So a manager
  with only vacancies below is staff.
- With any person below it, it keeps its row, reports and dotted lines, even at the top. Its Role is
  `vacant`. It's a level of depth, but counts in no other number of the first line, and in nobody's
  Direct or Team. So someone above it has reports, even with a Direct of 0.

With two charts, that's done to both before they're compared, and the head count and the teams that
move are counted in people. A seat with nobody below it is added when it's filled, and removed when
it falls empty. A side in `--same` that fits only such a vacancy is refused.

A vacancy that's kept is compared like any other position. When a manager leaves, `--names` or
`--same` can follow the seat. If neither does, the manager is removed, the vacancy is added, and the
team makes one move to it.

## When a label changes

A position is known by its whole label, so a new holder is one position removed and one added. Two
options, alone or together, follow it instead. Both need a proposed chart, and neither changes the
lists.

`--names first` says that a label's first line is a person's name, and the rest a title. With
`--names last`, the name is the last line. A label of one line divides at its first or last comma,
and with no comma it has neither part. Parts are compared as labels are. "Vacant", "Open" and "TBD"
match no name.

    sed 's/Ada Okafor/Nia Bright/; s/Controller/Accountant/' examples/current.txt |
      out/untangle examples/current.txt - --changes-only --names first

```text
0 moves, 0 positions added, 0 removed, 2 relabeled
Head count stays 11, management depth stays 3

New holder
  Ada Okafor / Chief Executive becomes Nia Bright / Chief Executive

New title
  Eve Wong / Controller becomes Eve Wong / Accountant
```

`--same FILE` gives what you know. For the two charts in examples/, these lines say that one
position becomes another, that one is removed and that one is added:

```text
Fay Stone / Sales Ops => Lou Diaz / Site Director
Ida Roy / Buyer =>
=> Ida Roy / Buyer
```

Each side is a whole label or, with `--names` and if no whole label fits, a name or a title. Blank
lines are skipped. A line is refused, with `FILE:LINE` and the reason, if it has another form, if a
side fits no position or several in its chart, or if it gives a position again.

Each step pairs only positions that are still unpaired, and never one that you said is removed or
added. Steps 3 and 4 need `--names`.

1. Your lines.
2. Equal labels.
3. The same seat. Among the unpaired direct reports of paired managers, or the two tops, it pairs by
   title and then by name, wherever just one on each side has it, until no more pair.
4. Anywhere. It pairs by title and then by name, wherever just one position in each whole chart has
   it. Then it does step 3 again.

A pair is one position for every other rule. If its labels differ it's listed once, even if it also
moves: under "New holder" if the titles match, "New title" if the names do, and otherwise, or
without `--names`, "Renamed". Added, "to" and added dotted lines use proposed labels, and the other
entries use current ones.

Nothing else is guessed, and a guess can be wrong:
- Two Clerks under one manager who are both replaced are removed and added. So is a position whose
  name and title both change, or one that moves and gets a new holder while others have its title.
  Its reports then share no seats, so a team of new holders below it isn't followed either.
- Titles come before names. Two peers who swap titles are two new holders, and each team stays with
  its title.
- Equal labels come before seats. If one "Vacant / Rep" is filled and another Rep leaves, the
  vacancy is said to move.
- Two people with one name, or two jobs with one title, are taken for one if each chart has just one.

A line of `--same` puts any of these right, but it can't pick out one of several with the same label.

## When labels repeat

Two charts can't always settle which "Supervisor" or "Vacant" is which, so these rules decide:

1. If moving one team intact turns the current chart into the proposed one, the report has one
   move. If the charts differ only in left-to-right order, it's "No changes."
2. A team is distinctive if its manager and everyone below form a pattern of labels, assistants and
   solid lines that's in each chart exactly once, in any left-to-right order. Distinctive teams are
   kept whole with their managers, whether they stay or move. They're broken up only when that
   gives fewer moves in all, as when one clerk changes supervisors. On a tie they stay whole.

Beyond that the pairing is a guess, and it may give more moves than are needed. The search for it
does a limited amount of work, so that large charts still compare in seconds:
- With up to about 20 positions that share labels, it usually finds the fewest moves. With more, it
  mostly tries those near each move. Where it can't try every pairing, "fewer moves" means fewer
  than the best that it found with the distinctive teams whole.
- Dotted lines and their directions help to tell lookalikes apart. Where a great many lookalikes
  have them, a line that hasn't changed may be listed as removed and added.
- With `--names`, the choice among lookalikes also settles who shares a seat, and it may miss the
  best. It makes up no move just to pair one more seat.

The report tells lookalikes apart by line and column, as in "Supervisor (at 9:14 in the current
chart)".

## Finding your way in the code

src/main.stet is the command. It reads each chart into an `Org` (src/org.stet), and prints it with
src/listing.stet. For two charts, src/changes.stet finds the changes that the pairs give, and
src/comparison.stet puts them in words.
- The top of src/reading/chart.stet gives the stages of reading, in order.
- The top of src/pairing/matching.stet is a map of how positions are paired.
- A module's tests are beside it, and the helpers that they share are in src/helpers/. Run
  `stet prove --thorough` and `stet test --thorough --scripts` to check everything.
