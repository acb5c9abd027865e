# Reviews

## 2027-01-08, at 77609ce

Tried by hand: about 90 charts, with headings, legends, footers, boxes, arrowheads, vacancies, lost
and repeated pages, and the gaps that README.md and NOTES.md name. Generated and checked against
known answers: 4,000 charts in mixed styles, 1,200 with a routed dotted line, thousands over several
pages with lookalikes, and 8,000 single moves with and without `--names` and `--filled-only`. None
of 12,000 damaged charts caused a crash. Two charts of 15,000 positions compare in under 2 seconds.

### Bug: a continued team goes to a lookalike on another page, with no note

```text
Page 1
            Ann Lee
               |
      +--------+--------+
      |                 |
  Ben Ruiz           Cy Young
 Supervisor        (see page 3)
(see page 2)

Page 2
  Supervisor
 (continued)
      |
      Al

Page 3
   Cy Young
      |
  Supervisor ...... Ben Ruiz (page 1)
```

**Right answer:** Al reports to "Ben Ruiz / Supervisor", Ben and Cy each have a team of 1, and the
depth is 2. Ben alone says "see page 2", and page 2 has just one team. NOTES.md says that a
continuation may give one line of the label, and that if a repeat could be several positions, page
references decide. The program gives this answer if page 3's Supervisor is called Foreman.

**What it did:** it put Al under page 3's Supervisor, made Ben staff, and gave Cy a team of 2 and
the chart a depth of 3. The exit code was 0, and there was no note.

Without the dotted line, the same chart is refused: `6:3: "Ben Ruiz / Supervisor" refers to another
page, but isn't drawn anywhere else`. It should be read, since page 2 continues that position.

The head count can be wrong too. This chart has 5 positions, with Al and a second "Vacant /
Supervisor" under the one that says "see page 2". The program lists 4, with Al under the bare
"Vacant", and gives no note.

```text
Page 1
   Ann Lee
      |
    Vacant
      |
    Vacant
  Supervisor
 (see page 2)

Page 2
    Vacant
  (continued)
      |
  +---+------+
  |          |
 Al       Vacant
        Supervisor
```

### For the owner to decide

Each of these was seen. All follow a rule in README.md or NOTES.md, but could mislead a client.

1. **Should a filled seat ever repeat a vacant one?** Ann has "Clerk" over "(vacant)" on page 1, and
   a plain "Clerk" on page 2, below "Ann Lee (continued)". They count as one position, so
   `--filled-only` leaves out the filled Clerk too, against the ticket's "must hold". Only the note
   on the repeat shows it.
2. **Should a vacant top count as a person?** If the CEO of two people becomes "Vacant, CEO",
   `--filled-only` says "Head count stays 3", and lists the vacancy as added, or with `--names` as a
   new holder. If one of the two then moves under the other, it says "Head count goes from 3 to 2"
   and 2 moves, though nobody left. There's a note, but the ticket says that the count is of people.
3. **Should a signature line, a heading or a footer add positions with no note?**
   - "Approved ________ Ann Lee", below the chart, gives Ann an assistant called "Approved".
   - The page heading "Bo Ruiz -- Finance" gives Bo an assistant called "Finance".
   - A rule right under the last name, with "Acme Ltd" and "Confidential" right under the rule,
     makes those two that person's reports.
4. **Should a V on a line be a position?** It is above a joint that only assistants' lines leave, and
   between two upright strokes. It adds one to the head count and a level to the depth, with no
   note. And "V" over "Patel" loses the V, with no note.
5. **Should a wrapped title be a vacancy?** "Cy Young" over "Director, Open" over "Source" is left
   out, with a note. The other way, "Vacant Rep", "Rep - Vacant" and "Unfilled" count as people,
   with none.
6. **Should a column of names off the side of a stem all be assistants?** A team typed as "+-- Al"
   over "+-- Bo" has the right size, but each of them is listed as an assistant.
7. **Should two managers who swap titles be two new holders?** With `--names`, their teams are then
   reported as 2 moves, though everyone reports to the same person as before. `--same` corrects it.

## 2027-01-08, a second look, at d7e0a51

Tried by hand, where the review above didn't look: about 130 charts, with other forms of page number
and reference, managers drawn again above a continuation, tight layouts, other ways to type a line,
and line endings, and 30 labels with odd punctuation. Generated about 12,000 reorganizations among
lookalikes: cuts, additions, a new layer, two moves, seats filled or emptied, and `--same`. None gave
more moves than were made. Two unrelated charts of 10,000 lookalikes compare in under 2 seconds. The
slowest input, one manager's 8,000 reports on 1,000 pages, took 6. All five bugs are in reading.

### Bug 1: a continued position counts twice, with no note

```text
Page 1
    Ann
     |
 Ben Ruiz - CFO

Page 2
    Ann
     |
  Ben Ruiz
     |
     Al
```

**Right answer:** 3 positions, since a position repeated as a continuation counts once. The program
gives that for "Ben Ruiz, CFO". At the least there must be a note: NOTES.md says that a report drawn
again with a shorter label either counts once, or is another position "and a note says so".

**What it did:** it listed 4 positions, with "Ben Ruiz - CFO" as staff and "Ben Ruiz" as a manager.
The exit code was 0, and there was no note. Ben counts twice without Al too, though NOTES.md says
that a report with no mark and no team "counts once if it gives the start of the label".

The same happens with "Ben Ruiz (CFO)", and even where page 1 says where he goes on: "Ben Ruiz (see
page 2), CFO", and "Ben Ruiz — see page 2" with an em or en dash. With a hyphen, that last is right.

### Bug 2: "from previous page" gives a team to a lookalike on another page

```text
Page 1
         Ann
          |
    +-----+-----+
    |           |
Supervisor      Cy
(continued)

Page 2
    Cy
    |
Supervisor

Page 3
Supervisor
(from previous page)
    |
    Al

Page 4
Supervisor
(from page 1)
    |
    Bo
```

**Right answer:** Al reports to Cy's Supervisor, the only one on the page before. Cy has a team of
2, and the depth is 3. The program gives that for "(from page 2)". NOTES.md says that page
references decide, or else the chart is refused. It also says that marks without numbers are matched
in order, but this mark names just one page, and no owner would want it to mean another.

**What it did:** it put both Al and Bo under page 1's Supervisor, and gave Cy a team of 1 and the
chart a depth of 2. The exit code was 0, and the only note was that there are two Supervisors.

With "(see next page)" added to page 2's Supervisor, the chart is refused as unclear, though the two
marks point at each other.

### Bug 3: a box that only lies below a shared line is taken to hang from it

```text
             ┌─────┐
             │ Ann │
             └──┬──┘
   ┌────────────┴─────────────┐
┌──┴──┐    ┌─────────┐     ┌──┴──┐
│ Ben │....│ Auditor │     │ Cy  │
└─────┘    └─────────┘     └─────┘
```

**Right answer:** a refusal, since the Auditor has only a dotted line. Ben's and Cy's boxes are
joined to Ann's line, and the Auditor's isn't. SPEC.md says that dotted links never add to head
counts. The program refuses it if the drops to Ben and Cy are one row longer.

**What it did:** it listed the Auditor as Ann's direct report, and gave Ann a team of 3. The exit
code was 0, and there was no note. A name from another page in that place is counted a second time.

With `├────┤` in place of `│....│`, the Auditor is plainly Ben's assistant. That valid chart is
refused: `6:14: "Auditor" has two solid-line managers, "Ann" and "Ben"`.

### Bug 4: a lost page isn't named if the page number shares its line with a title

```text
Acme Ltd        Page 1 of 2

    Ann
     |
    Ben
```

**Right answer:** a note that page 2 is missing. README.md promises one "where page numbers say 'of
5'", and neither it nor NOTES.md says that the number needs a line to itself. The program gives the
note if "Acme Ltd" is on the line above.

**What it did:** its only notes were that it left out "Acme Ltd" and "Page 1 of 2", which a complete
file gets too. Given as the proposal for the complete two-page chart, it reported page 2's position
as removed. "Acme Ltd - Page 1 of 3", "Page 1 of 3: Finance" and "(Page 1 of 3)" fail the same way.

With such headers and no form feeds, the list also puts every position on page 1, and a chart whose
lookalikes say "(see page 2)" and "(see page 3)" is refused.

### Bug 5: two dotted lines that point at one stem become one line between peers

```text
          Ann
           |
 +---------+---------+
 |         |         |
Ben       Dee        Cy
 |         |         |
 Al ......>|<...... Bo
           |
          Eve
```

**Right answer:** the dotted lines "Al reports to Dee" and "Bo reports to Dee". README.md says that
an arrowhead is at the end of a line, and NOTES.md that a dotted line that stops at a solid one
reaches that line's manager. The program reads each line so if it's typed alone.

**What it did:** it listed only "Al and Bo, as peers". The exit code was 0, and there was no note.

### For the owner to decide

Each of these was seen, with exit code 0.

1. **Should a dotted line's end satisfy "(see page 2)"?** If Ben has that mark and his team is
   nowhere in the file, the chart is refused. But if a dotted line ends at "Ben Ruiz (page 1)", he's
   listed as staff, with no note.
2. **Should lookalikes who are all drawn again count again?** "Secretary --- Ann --- Secretary" at
   the head of two pages gives four Secretaries, though a single one would count once. A page that's
   in the file twice doubles its two Clerks. A note gives the count, but NOTES.md has no such rule.
3. **Should a lone `↓` or `!` between two names be a line?** "Ben" over "↓" over "Dee" is one
   position, "Ben / ↓ / Dee", with no note.
4. **Should a caption just below a line be a position?** "FINANCE" below a shared line, or "(staff)"
   below an assistant's, is one more report, with no note.
5. **Should widely spaced dashes get a note?** `-  -  -  -` that stops short of both names vanishes.
   Widely spaced dots get one.
6. **Should dots between digits be ignored?** A clerk who moves from "Lead 1.12" to its peer "Lead
   11.2" gives "No changes." Only a note that the label is two positions hints at it.
7. **Should `--names first` allow for a surname and a comma?** "Lee, Ann, CFO" and "Lee, Bob, Driver"
   are taken for one person, under "New title".
