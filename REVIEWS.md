# Reviews

## 2027-01-08, at 77609ce

Tried by hand: about 90 charts, with headings, legends, footers, boxes, arrowheads, vacancies, lost
and repeated pages, and the gaps that README.md and NOTES.md name. Generated and checked against
known answers: 4,000 charts in mixed styles, 1,200 with a routed dotted line, thousands over several
pages with lookalikes, and 8,000 single moves with and without `--names` and `--filled-only`. None
of 12,000 damaged charts caused a crash. Two charts of 15,000 positions compare in under 2 seconds.

### Bug: a continued team goes to a lookalike on another page, with no note

```text
Page 1
            Ann Lee
               |
      +--------+--------+
      |                 |
  Ben Ruiz           Cy Young
 Supervisor        (see page 3)
(see page 2)

Page 2
  Supervisor
 (continued)
      |
      Al

Page 3
   Cy Young
      |
  Supervisor ...... Ben Ruiz (page 1)
```

**Right answer:** Al reports to "Ben Ruiz / Supervisor", Ben and Cy each have a team of 1, and the
depth is 2. Ben alone says "see page 2", and page 2 has just one team. NOTES.md says that a
continuation may give one line of the label, and that if a repeat could be several positions, page
references decide. The program gives this answer if page 3's Supervisor is called Foreman.

**What it did:** it put Al under page 3's Supervisor, made Ben staff, and gave Cy a team of 2 and
the chart a depth of 3. The exit code was 0, and there was no note.

Without the dotted line, the same chart is refused: `6:3: "Ben Ruiz / Supervisor" refers to another
page, but isn't drawn anywhere else`. It should be read, since page 2 continues that position.

The head count can be wrong too. This chart has 5 positions, with Al and a second "Vacant /
Supervisor" under the one that says "see page 2". The program lists 4, with Al under the bare
"Vacant", and gives no note.

```text
Page 1
   Ann Lee
      |
    Vacant
      |
    Vacant
  Supervisor
 (see page 2)

Page 2
    Vacant
  (continued)
      |
  +---+------+
  |          |
 Al       Vacant
        Supervisor
```

### For the owner to decide

Each of these was seen. All follow a rule in README.md or NOTES.md, but could mislead a client.

1. **Should a filled seat ever repeat a vacant one?** Ann has "Clerk" over "(vacant)" on page 1, and
   a plain "Clerk" on page 2, below "Ann Lee (continued)". They count as one position, so
   `--filled-only` leaves out the filled Clerk too, against the ticket's "must hold". Only the note
   on the repeat shows it.
2. **Should a vacant top count as a person?** If the CEO of two people becomes "Vacant, CEO",
   `--filled-only` says "Head count stays 3", and lists the vacancy as added, or with `--names` as a
   new holder. If one of the two then moves under the other, it says "Head count goes from 3 to 2"
   and 2 moves, though nobody left. There's a note, but the ticket says that the count is of people.
3. **Should a signature line, a heading or a footer add positions with no note?**
   - "Approved ________ Ann Lee", below the chart, gives Ann an assistant called "Approved".
   - The page heading "Bo Ruiz -- Finance" gives Bo an assistant called "Finance".
   - A rule right under the last name, with "Acme Ltd" and "Confidential" right under the rule,
     makes those two that person's reports.
4. **Should a V on a line be a position?** It is above a joint that only assistants' lines leave, and
   between two upright strokes. It adds one to the head count and a level to the depth, with no
   note. And "V" over "Patel" loses the V, with no note.
5. **Should a wrapped title be a vacancy?** "Cy Young" over "Director, Open" over "Source" is left
   out, with a note. The other way, "Vacant Rep", "Rep - Vacant" and "Unfilled" count as people,
   with none.
6. **Should a column of names off the side of a stem all be assistants?** A team typed as "+-- Al"
   over "+-- Bo" has the right size, but each of them is listed as an assistant.
7. **Should two managers who swap titles be two new holders?** With `--names`, their teams are then
   reported as 2 moves, though everyone reports to the same person as before. `--same` corrects it.
