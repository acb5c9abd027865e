# Notes

## Rules that must always hold
These are about the chart as it's read. README.md lists the layouts that are misread.

1. Everyone but the top has exactly one solid-line manager. A chart that says otherwise is refused, with the place to look at.
2. A team's size is the number of positions below its manager by solid lines. A dotted line never adds to a head count. **Limit:** if only some of a line's joined boxes have joints in their lids, a box that only lies below the line hangs from it and is counted, even if it has just a dotted line.
3. A position that's repeated to continue on another page counts once, and its team never goes to a lookalike against the page references.
4. No name or dotted line is dropped in silence. It's in the list, or a note says that it was left out, or the chart is refused.
5. A team that moves intact is reported as one move, and nobody who keeps their manager is said to move. A pair is one position whatever its labels, so that holds whoever is relabeled. Where labels repeat, it's within README.md's two rules for them.
6. The changes are complete: with the two charts' places to hand, following the report's words from the current chart gives the proposed one, labels and dotted directions included, even where labels repeat.
7. Positions with different labels are paired only if a line of `--same` says so, or if `--names` is given and they share a name or a title. Every line of `--same` is obeyed or refused.
8. No letter of a label is taken for part of a line, and no arrowhead between a line and its name is taken for part of the label.
9. `--filled-only` leaves out nobody who holds a position, as README.md's rule tells them from vacancies. It changes nobody's manager, and its counts, team sizes included, are of exactly those who hold positions. **Limit:** a plain "Clerk" under the same manager on a continuation repeats "Clerk" over "(vacant)", or "Clerk, open", with a note. If they're really two seats, neither is counted.

## Other rules
Labels
- Labels are the same if they have the same words, in any case or wrapping. Dots and apostrophes are ignored, `+`, `#` and `&` count as letters, and other punctuation parts words. So "Co-founder" and "Cofounder" are different labels.
- One dash between words is punctuation, and two are a line, so "Ann -- CFO" is two positions.
- Stacked rows that each have a dotted line to the same side are separate names, unless an upright or a side line that's solid touches them.

Solid lines
- An upright line may miss its name by one column or one blank row. A side line may stop three columns short of the name, or of the label's widest line. Slanted lines are refused.
- A name that only stands on a shared line is its manager unless another comes down to that line.
- Every sideways solid link is an assistant's, even in a column of names off the side of a stem. So is a line that leaves a manager's side and turns down, unless several names hang from it.
- Of two names side by side, the manager is the one with a manager, or else with reports, or else the one that repeats a label or its start. A tie is refused, even if the other could repeat only a title. If neither is any of those, both are left out, as a legend is.

Boxes
- In a box, rows of dashes or dots are left out of the label. A box with no words is refused, as is any other ring in a solid line between names. One with an upright line in it is split there or refused.
- Among boxes with joints in their lids, one with a plain lid may lie below the `+` where the manager's stem meets the line. It hangs from that `+`, unless it has a dotted line or a side line. From a `┼` it always does.

Arrowheads
- A capital V that's an arrowhead may miss its name by a column, or point only at a longer second line. But on a solid line, it's then a position itself if another solid line comes down to that unboxed name.
- A lone V just below a line is an arrowhead above a name, so "V" over "Patel" is "Patel", with no note. It's one above a shared line too, at a dash, a joint or a corner. A capital is a position above a blank row, or above a joint from which only assistants' lines branch off.

Dotted lines
- Of two level names on a dotted line, the manager is the one nearer the top. At the same depth they're peers.
- Two positions have at most one dotted line. If it's drawn twice, the first direction that's given counts, and a line the other way gets a note.
- A dotted line that stops at a solid one reaches that line's manager. On the drop to one of several reports, it's refused.
- A dotted line may run two columns past a corner. Any further and it's a branch, which gets a note at its tip if it reaches no name.
- A position with only dotted lines is refused, unless it repeats one that has a solid line.
- These dots get no note when they link nobody: up to three that touch a word, one that's a space from a word, an underline as wide as its words, a closed rectangle, the lids of a box with solid walls, and a row with no words next to a page number, unless it touches a name. Any others around a heading, or in a legend, get one. But two or more dots that trail off an unboxed position are a line that runs out, and are refused.

Pages
- Page numbers are footers if there's a chart just above the first and none below the last. Otherwise each heads a page, unless it's below a chart on the page of that number. If they begin at 2 and any words follow the last, they're headers.
- A title that touches a label, or is a blank row from a line's end, is still a header if no upright line is on or next to its row, and either another page has it as a header, or it's just above different words on two pages. That needs a total, or two spaces beside the number. A bare "(Page 1 of 3)" may top a label too.
- An entry in a list of contents, above the first position, is no header just because its own page's header has the same title, so long as another titled number comes between the two.
- A page with no number isn't missing if it has a position, or if form feeds set it apart, even if it's blank. Nothing but blanks after the last form feed is no page. Words above the first header are a cover, and so page 1, unless the same words are above another page number.

Page references
- "p. 4" and "P 4" are page references, but "P-4" and "P4" are grades, and stay in the label. "Pages 2-4" refers to page 3 too.
- A page reference, or a solid line that runs out, is refused unless the position is drawn again. So is a reference to a page that the file lacks, if it has several pages. A page with no position counts as lacking, unless it's a cover.
- For "next page" and "overleaf", a later page is one with a higher number. If two pages with positions share a number, it's one that's later in the file. Such words that are on no position are ignored.

Repeats
- A label that hangs in two places is two positions, and a note says so. A repeat is one position only where it heads a continuation, or hangs under the same manager again on one.
- If a continuation gives more than the position's label, the list has the shorter one, and a note has the longer.
- A report that's drawn again with no mark and no team counts once if it gives the start of the label, as "Ben" does for "Ben / CFO". With any other longer or shorter label, such as the title alone, it's another position, and a note says so.
- An unmarked continuation is refused if the same label hangs anywhere else, on any page, except below the continuation itself.
- Among lookalikes, page numbers decide in any order of pages, and "(see page 3)" says nothing about a repeat on page 2. Marks without numbers are matched in the order that the pages come.
- A repeat's own reference means the position that has a solid line on that page, even if "Lead" is "Ann / Lead" there. It comes before a lookalike's reference if it says "from", is to an earlier page, or is on a name at the end of a dotted line. One to a later page where the same label heads a team only says where the team goes on.

The list and the notes
- Assistants count in a team. Management depth is the number of solid lines up to the top, which has depth 0.
- The list's Page is where the position hangs from its manager. Indenting stops at depth 20.
- Tabs stop every 8 columns, and a message's column is the one on screen.

Vacancies, with `--filled-only`
- Vacancies are left out after the whole chart has been read and checked. The label that's judged is the one that the list would have.
- A dotted line that's left out with a vacancy gets its note at that vacancy.
- A team may move while a seat in it is filled or falls empty. If `--names` or `--same` follows the seat, the team's size is that of the current chart, and whoever fills a vacancy is a gain.
- If only the head count changes, as when "Lead (open)" becomes "Lead - open", the report has its first two lines, and not "No changes."
- A chart of nothing but vacancies has 0 positions, and management depth 0.

Pairing
- A name or a title with no words matches nothing.
- In `--same`, "Vacant" fits a position only as its whole label or its title. A side that's one position's name and another's title fits several. A line with no side, or with two arrows, has another form.
- A position that `--same` removes or adds competes for no seat in README.md's step 3, but its title and name still count in step 4.
- A team is distinctive if it's so either with its manager's own role or without it. A position with nobody below it isn't a team.
- Of pairings with as many moves, the report takes the one that breaks up the fewest distinctive teams, then the one with the fewest changes of role and dotted lines, then the one where the fewest get a new manager, and then, with `--names`, the one that pairs the most seats. But one move and nothing else comes before no move with changes of role or dotted lines, even if that breaks up a distinctive team.

Moves
- All who go from the same old manager to the same new one are one move. If a label such as "Clerk" is lost in one place and gained in another, that's a move too.
- A team is intact if everyone in it stays and keeps their manager, even if it gains people. It's rearranged if everyone is still in it, but not all under the same managers.
- A move of several is "a whole team" if they're all of their old manager's reports, and each one's team is intact.
