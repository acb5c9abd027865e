# Organization Chart Untangler

`untangle` reads an organization chart typed as plain text, over any number of pages. It lists who
reports to whom, with team sizes and management depth. Given a proposed chart too, it says which
teams move and which positions are added or removed. With `--names` or `--same`, it also follows a
position that gets a new holder or a new title. With `--filled-only`, it counts no vacancies.

Build it with `stet release -o out/untangle`, and then:

    out/untangle examples/current.txt
    out/untangle examples/current.txt examples/proposed.txt
    out/untangle examples/current.txt examples/proposed.txt --changes-only

A file name of `-` is standard input. examples/current.txt is this:

```text
--- Page 1 ---
                        Ada Okafor
                     Chief Executive
                            |
                            +------ Sam Lee
                            |       Executive Assistant
          +-----------------+-----------------+
          |                 |                 |
       Ben Ruiz         Cara Singh        Dev Patel
         CFO          V.P. Operations    V.P. Sales
          |            (see page 2)           |
          |                                   |
       Eve Wong ......................... Fay Stone
      Controller                          Sales Ops

--- Page 2 ---
                  Cara Singh (continued)
                            |
                ____________|____________
               |                         |
            Gus Hale                  Ida Roy ....... Ben Ruiz
          Plant Manager                Buyer          (page 1)
               |
         -------------
         |           |
      Jo Park     Kit Moss
      Foreman     Inspector
```

The first command prints:

```text
11 positions, 5 with reports, 1 assistant, management depth 3

Position                         Role       Depth  Direct  Team  Page  Reports to
Ada Okafor / Chief Executive     manager        0       4    10  1     -
  Sam Lee / Executive Assistant  assistant      1       0     0  1     Ada Okafor / Chief Executive
  Ben Ruiz / CFO                 manager        1       1     1  1     Ada Okafor / Chief Executive
    Eve Wong / Controller        staff          2       0     0  1     Ben Ruiz / CFO
  Cara Singh / V.P. Operations   manager        1       2     4  1     Ada Okafor / Chief Executive
    Gus Hale / Plant Manager     manager        2       2     2  2     Cara Singh / V.P. Operations
      Jo Park / Foreman          staff          3       0     0  2     Gus Hale / Plant Manager
      Kit Moss / Inspector       staff          3       0     0  2     Gus Hale / Plant Manager
    Ida Roy / Buyer              staff          2       0     0  2     Cara Singh / V.P. Operations
  Dev Patel / V.P. Sales         manager        1       1     1  1     Ada Okafor / Chief Executive
    Fay Stone / Sales Ops        staff          2       0     0  1     Dev Patel / V.P. Sales

Dotted lines, which count in no team
  Eve Wong / Controller and Fay Stone / Sales Ops, as peers
  Ida Roy / Buyer reports to Ben Ruiz / CFO
```

The second prints both charts' lists and then the changes, and the third only the changes:

```text
2 moves, 1 position added, 1 removed
Head count stays 11, management depth goes from 3 to 4

Moved
  Gus Hale / Plant Manager, with a team of 2 intact
    from Cara Singh / V.P. Operations
    to   Lou Diaz / Site Director
  Ida Roy / Buyer
    from Cara Singh / V.P. Operations
    to   Ben Ruiz / CFO

Added
  Lou Diaz / Site Director, under Cara Singh / V.P. Operations

Removed
  Fay Stone / Sales Ops, under Dev Patel / V.P. Sales

Dotted lines removed
  Eve Wong / Controller and Fay Stone / Sales Ops, as peers
  Ida Roy / Buyer reports to Ben Ruiz / CFO
```

A dotted line that's reversed, or that gains or loses its direction, is one line removed and one
added, even if a move is the cause.

## How to type a chart

| For | Type |
|-|-|
| A position | Words stacked on consecutive rows, at least two spaces from their neighbors, or the words in a box |
| Reports | Names that hang below a line from their manager: `\|`, `-`, `_`, `=`, `+` or box-drawing characters |
| An assistant | A solid line, of two dashes or more, that meets the name from the side |
| A dotted line | `....`, `. . .` or `- - -` across, and `:` or `.` down. It may cross solid lines, but it joins any dotted one that it meets. The higher name is the manager |
| An arrowhead | `v`, `V`, `^`, `<`, `>` or an arrow symbol at the end of a line. It's optional, and its direction is ignored |
| A new page | A form feed, or a header or footer such as `Page 2` or `--- Page 2 of 5 ---` |
| A continuation | The position again, with no manager above it. `(see page 2)` and `(continued)` are optional |

A V is an arrowhead only if it stands alone below a line, and a capital also has to be just above a
name, a box, a row of dashes or a shared line's joint or corner. In "V.P. Sales", "V. Patel" or
"Clerk V" it's a letter, wherever the line meets it. So is a V inside a box, unless a line comes
through the lid to it, with words below.

Where a shared line meets its other boxes at joints in their lids, such as `┴` or `+`, a box that
only lies below the line doesn't hang from it. That needs every box that's joined to the line to have
such a joint. Otherwise any box just below the line hangs from it, as a name with no box always does.

Read the notes on standard error. They name any text that was left out, such as a heading, any label
that was counted as several positions, and repeats that were guessed. A chart that can't be read, or
that gives someone two solid-line managers or none, is refused with a line and column.

Notes change neither the output nor the exit code. These are about dotted lines:
- Wherever dotted lines meet from all four sides, they're read as joined, and a note at that place
  says that they may have been meant to cross.
- A dotted line that reaches no name is left out, with one note at its start. So is one in a legend,
  or one that reaches only a name from another page. A branch that falls short, or a line that
  reverses an earlier one, gets a note too.
- Dots or dashes that belong to a label, a box or a page number get none. NOTES.md says how they're
  known.

On a row with no part of a position, a page number may start or end the row, set off from a title by
two or more spaces, a dash or a colon, as in `Acme Ltd    Page 1 of 3` or `Page 1 of 3: Finance`.
The title is left out, with a note. The number must give a total, or have the same title as another
such row, so running headers count and a list of contents doesn't. `(Page 1 of 3)` counts too, with
or without a title.
- A number is missed between two titles, or level with a position's label, box or lines.
- Leave a blank row next to such a header. A title that touches a name is read as part of its label,
  unless the other pages show that it's a running header.
- Entries in a list of contents are taken for headers if they give totals, or if two share a title.

Where page numbers say "of 5" or "/5", one note names those of pages 1 to 5 that are missing, with
runs as ranges. If totals differ, the largest counts. A page with no position on it, or an
unnumbered cover, isn't missing. The chart is still listed, since it may be an excerpt. But a
position whose mark says "next page" or "overleaf" is refused if no later page has a position.
"From overleaf" needs no later page, and in a file with no page breaks it's enough that the position
is drawn again further down.

The exit code is 0 for a report, 1 for a refused chart or line of `--same`, 2 for a wrong command
line or a file that can't be read, and 3 if output was lost.

## Continuing a position on another page

A repeat may give just one part of the label: a line, or what's set off by commas, round brackets,
or a hyphen, en dash or em dash between spaces. So "Ben Ruiz" repeats "Ben Ruiz - CFO" and "Ben Ruiz
(CFO)". Brackets and dashes divide a label only for repeats, and not for `--names`.
- Two parts of three aren't enough, unless they're a line or lie between commas. So "Ben Ruiz - CFO"
  and "Ben Ruiz - CFO (acting)" are two positions.
- A "Clerk" with no mark or team stays separate from "Clerk (open)". But under the same manager on a
  later page it repeats "Clerk (nights)", with a note.

A page reference is taken out of the label if it's a line of its own, follows a comma or a hyphen at
a line's end, or is in brackets or after a spaced dash anywhere in a line. So "Ben Ruiz (see page 2),
CFO" is listed as "Ben Ruiz, CFO". One that wraps onto a second line has to end that line.

Where a repeat could be several positions, by whole label or by part, page references decide first.
So a "Supervisor" on page 2 continues "Ben Ruiz, Supervisor (see page 2)", and not a plain
"Supervisor". Then the whole label wins over a part, and then a mark that names no page, such as
"(continued)". If that doesn't settle whom a page's head repeats, the chart is refused.
- In that choice, "next page" and "overleaf" count as the next page's number, and "previous page"
  and "from overleaf" as the one before. So among lookalikes, "next page" doesn't reach two pages on.
  They name no page in a file with no page breaks, or if two pages of charts share a number.
- Ben's "(see page 2)" doesn't beat the closer label if page 2 also has a team below his own name.

## Counting only the positions that are filled

With `--filled-only`, the counts are of those who hold positions, and nobody's manager changes. Each
vacancy gets a note, with its place and label.

A position is a vacancy if a line of its label, or a part of a line set off by commas or round
brackets, is just "Vacant", "Open" or "TBD", compared as labels are. So "(VACANT)", "T.B.D.", "Clerk
(open)" and "Vacant, Porter" are vacancies, and "Open Source Lead" isn't. `--names` makes no
difference.

The rule goes by those words alone, so it has a limit either way:
- An empty seat that's marked in another way is counted, as "Unfilled", "Vacant Rep", "Rep - Vacant"
  and "Rep [open]" are.
- A filled one isn't counted if one of those words stands alone in its label, as in "Ann Lee" over
  "TBD", or "Open" over "Source Lead". Read the notes, and retype such a label.

What becomes of a vacancy depends on who is below it:
- With no person below it, it's left out, and so are its dotted lines, each with a note. So a manager
  with only vacancies below is staff.
- With any person below it, it keeps its row, reports and dotted lines, even at the top. Its Role is
  `vacant`. It's a level of depth, but counts in no other number of the first line, and in nobody's
  Direct or Team. So someone above it has reports, even with a Direct of 0.

With two charts, that's done to both before they're compared, and the head count and the teams that
move are counted in people. A seat with nobody below it is added when it's filled, and removed when
it falls empty. A side in `--same` that fits only such a vacancy is refused.

A vacancy that's kept is compared like any other position. When a manager leaves, `--names` or
`--same` can follow the seat. If neither does, the manager is removed, the vacancy is added, and the
team makes one move to it.

## When a label changes

A position is known by its whole label, so a new holder is one position removed and one added. Two
options, alone or together, follow it instead. Both need a proposed chart, and neither changes the
lists.

`--names first` says that a label's first line is a person's name, and the rest a title. With
`--names last`, the name is the last line. A label of one line divides at its first or last comma,
and with no comma it has neither part. Parts are compared as labels are. "Vacant", "Open" and "TBD"
match no name.

    sed 's/Ada Okafor/Nia Bright/; s/Controller/Accountant/' examples/current.txt |
      out/untangle examples/current.txt - --changes-only --names first

```text
0 moves, 0 positions added, 0 removed, 2 relabeled
Head count stays 11, management depth stays 3

New holder
  Ada Okafor / Chief Executive becomes Nia Bright / Chief Executive

New title
  Eve Wong / Controller becomes Eve Wong / Accountant
```

`--same FILE` gives what you know. For the two charts in examples/, these lines say that one
position becomes another, that one is removed and that one is added:

```text
Fay Stone / Sales Ops => Lou Diaz / Site Director
Ida Roy / Buyer =>
=> Ida Roy / Buyer
```

Each side is a whole label or, with `--names` and if no whole label fits, a name or a title. Blank
lines are skipped. A line is refused, with `FILE:LINE` and the reason, if it has another form, if a
side fits no position or several in its chart, or if it gives a position again.

Each step pairs only positions that are still unpaired, and never one that you said is removed or
added. Steps 3 and 4 need `--names`.

1. Your lines.
2. Equal labels.
3. The same seat. Among the unpaired direct reports of paired managers, or the two tops, it pairs by
   title and then by name, wherever just one on each side has it, until no more pair.
4. Anywhere. It pairs by title and then by name, wherever just one position in each whole chart has
   it. Then it does step 3 again.

A pair is one position for every other rule. If its labels differ it's listed once, even if it also
moves: under "New holder" if the titles match, "New title" if the names do, and otherwise, or
without `--names`, "Renamed". Added, "to" and added dotted lines use proposed labels, and the other
entries use current ones.

Nothing else is guessed, and a guess can be wrong:
- Two Clerks under one manager who are both replaced are removed and added. So is a position whose
  name and title both change, or one that moves and gets a new holder while others have its title.
  Its reports then share no seats, so a team of new holders below it isn't followed either.
- Titles come before names. Two peers who swap titles are two new holders, and each team stays with
  its title.
- Equal labels come before seats. If one "Vacant / Rep" is filled and another Rep leaves, the
  vacancy is said to move.
- Two people with one name, or two jobs with one title, are taken for one if each chart has just one.

A line of `--same` puts any of these right, but it can't pick out one of several with the same label.

## When labels repeat

Two charts can't always settle which "Supervisor" or "Vacant" is which, so these rules decide:

1. If moving one team intact turns the current chart into the proposed one, the report has one
   move. If the charts differ only in left-to-right order, it's "No changes."
2. A team is distinctive if its manager and everyone below form a pattern of labels, assistants and
   solid lines that's in each chart exactly once, in any left-to-right order. Distinctive teams are
   kept whole with their managers, whether they stay or move. They're broken up only when that
   gives fewer moves in all, as when one clerk changes supervisors. On a tie they stay whole.

Beyond that the pairing is a guess, and it may give more moves than are needed. The search for it
does a limited amount of work, so that large charts still compare in seconds:
- With up to about 20 positions that share labels, it usually finds the fewest moves. With more, it
  mostly tries those near each move. Where it can't try every pairing, "fewer moves" means fewer
  than the best that it found with the distinctive teams whole.
- Dotted lines and their directions help to tell lookalikes apart. Where a great many lookalikes
  have them, a line that hasn't changed may be listed as removed and added.
- With `--names`, the choice among lookalikes also settles who shares a seat, and it may miss the
  best. It makes up no move just to pair one more seat.

The report tells lookalikes apart by line and column, as in "Supervisor (at 9:14 in the current
chart)". A manager, a change of role or label and the end of a dotted line get a place if anyone in
that chart shares the label. A position that's listed under Moved, Removed or Added gets one if its
manager has another direct report with that label, unless none of those lookalikes is an assistant
or has a team or a dotted line. Even then, one who moves gets a place if any of them changes role or
label. Where several would do equally well, any may be named.

## What's proved, and what's tested

The proofs don't rule out a crash. Nor do they show that a chart is read as its typist meant, or
that an answer is printed correctly. Those are only tested.

Proved, about the organization once it has been read:
- Everyone but the top has exactly one solid-line manager, and no chain of managers loops. That a
  new position's manager is already there is checked on every call.
- A team's size is the number of counted positions below its manager, and dotted lines never change
  it. Each position's depth is one more than its manager's, and the management depth is the greatest.
- The order that the list follows has every position just once.

Proved, about what `--filled-only` leaves of it:
- Every position that isn't a vacancy is there once, with its label, and just those are counted.
  Which labels are vacancies is only tested.
- Nobody gets another manager, or starts or stops being an assistant. That the manager of each one
  who stays also stays is checked on every call.
- A vacancy stays only if one of its reports does, and each vacancy gets a note with its place.

To compare two charts, the program pairs each position with its counterpart: the one that it takes
for the same position in the other chart. Proved, about the pairs:
- A position has at most one counterpart.
- Once the lines of `--same` have been read, each is obeyed. Reading and refusing them is only tested.
- Counterparts have the same label, unless `--same` or `--names` pairs them. That a pair from
  `--names` shares a name or a title, and goes against no line of `--same`, is checked on every call.
- No label is left unpaired in both charts, unless `--same` removes or adds one of the two. Which
  spellings count as the same label, and how a label divides into name and title, are only tested.

Where labels repeat, or with `--names`, it isn't proved that the pairs are the right ones. A wrong
pair can report a move for someone who stayed put. Proved, about the changes that the pairs give:
- The relabeled are exactly those whose counterpart has another label, each once.
- Those with no counterpart are exactly the ones added and removed, each once.
- A position that keeps its manager is in no move. One with a new manager is in just one, from the
  old manager to the new. So if only a team's head has a new manager, there's just one move.
- Making the moves puts everyone who stays under their proposed manager.
- The changes of role are exactly those who stay and become or stop being assistants.
- A dotted line is added or removed exactly when the other chart has none between the same two
  positions, has it the other way around, or only one of the two charts has it between peers.

Proved, about recording a chart's lines once they've been traced:
- A name that's typed in one place can't get a second solid-line manager. This doesn't cover a
  name that's typed twice, under two managers, which is read as two positions.
- Recording a dotted line changes nobody's manager.
- Two positions that a traced dotted line joins have a dotted line in the organization. Its
  direction is only tested.

Only tested:
- The rest of reading: words, boxes and pages, tracing lines and telling dotted from solid, that a
  continuation joins the right position and counts once, and that no name is dropped in silence.
  Generated charts of up to 26 positions are typed out and read back, whole and damaged. They're
  centered or left-aligned, with lookalikes, shuffled pages, and dotted lines that cross solid ones.
- Small generated charts check headers and footers, lost pages, shortened labels, what's in a box,
  arrowheads, dotted lines that meet, and that no dotted line is dropped in silence. Only examples
  check dotted lines that stop at a solid one, and which dots belong to a label or a box.
- That true page references give each team to its own manager, among up to 5 lookalikes on shuffled
  pages, and that a row of up to 5 boxes hangs by its joints. Tables of cases check the dividers in
  a label, references in mid-line, and page numbers beside titles.
- That no letter is taken for part of a line, and no arrowhead for part of a label. Generated labels
  are typed bare and in boxes, with a line or an arrow at each of their columns.
- Choosing among lookalikes, and so both rules for labels that repeat. The first is tried on
  generated charts of up to 120 positions, and the second against every pairing of charts of up to 7.
- Steps 3 and 4, against a slow model. That a new label moves nobody is tried on generated charts of
  up to 120 positions, that an intact team is at most one move on up to 30, and that a pair is one
  position for the rules on repeated labels on up to 7.
- The list and the dotted lines that `--filled-only` leaves, and their notes, against a slow model.
  Only examples check its numbers for a team that moves.
- All the printed text. Tests read the list and the report of generated reorganizations back, and
  compare them with a slow model, including "intact", "rearranged", "gaining" and "A whole team".
  They also follow the report's words, even where labels repeat or change, and get the proposed chart.

test/large.sh compares two charts of 51,001 positions on 2,000 pages, which takes about two seconds,
or four with `--names` when every holder is new.
