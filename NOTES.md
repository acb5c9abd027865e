# Notes

## Rules that must always hold
These are about the chart as it's read. README.md lists the layouts that are misread.

1. Everyone but the top has exactly one solid-line manager. A chart that says otherwise is refused, with the place to look at.
2. A team's size is the number of positions below its manager by solid lines. A dotted line never adds to a head count. **Limit:** if only some of a line's joined boxes have joints in their lids, a box that only lies below the line hangs from it and is counted, even if it has just a dotted line.
3. A position that's repeated to continue on another page counts once, and its team never goes to a lookalike against the page references.
4. No name or dotted line is dropped in silence. It's in the list, or a note says that it was left out, or the chart is refused.
5. A team that moves intact is reported as one move, and nobody who keeps their manager is said to move. A pair is one position whatever its labels, so that holds whoever is relabeled. Where labels repeat, it's within README.md's two rules for them.
6. The changes are complete: with the two charts' places to hand, following the report's words from the current chart gives the proposed one, labels and dotted directions included, even where labels repeat.
7. Positions with different labels are paired only if a line of `--same` says so, or if `--names` is given and they share a name or a title. Every line of `--same` is obeyed or refused.
8. No letter of a label is taken for part of a line, and no arrowhead between a line and its name is taken for part of the label.
9. `--filled-only` leaves out nobody who holds a position, as README.md's rule tells them from vacancies. It changes nobody's manager, and its counts, team sizes included, are of exactly those who hold positions. **Limit:** a plain "Clerk" under the same manager on a continuation repeats "Clerk" over "(vacant)", or "Clerk, open", with a note. If they're really two seats, neither is counted.

## Other rules
Labels
- Labels are the same if they have the same words, in any case or wrapping. Dots and apostrophes are ignored, `+`, `#` and `&` count as letters, and other punctuation parts words. So "Co-founder" and "Cofounder" are different labels.
- One dash between words is punctuation, and two are a line, so "Ann -- CFO" is two positions.
- Stacked rows that each have a dotted line to the same side are separate names, unless an upright or a side line that's solid touches them.

Solid lines
- An upright line may miss its name by one column or one blank row. A side line may stop three columns short of the name, or of the label's widest line. Slanted lines are refused.
- A name that only stands on a shared line is its manager unless another comes down to that line.
- Every sideways solid link is an assistant's, even in a column of names off the side of a stem. So is a line that leaves a manager's side and turns down, unless several names hang from it.
- Of two names side by side, the manager is the one with a manager, or else with reports, or else the one that repeats a label or its start. A tie is refused, even if the other could repeat only a title. If neither is any of those, both are left out, as a legend is.

Boxes
- In a box, rows of dashes or dots are left out of the label. A box with no words is refused, as is any other ring in a solid line between names. One with an upright line in it is split there or refused.
- Among boxes with joints in their lids, one with a plain lid may lie below the `+` where the manager's stem meets the line. It hangs from that `+`, unless it has a dotted line or a side line. From a `┼` it always does.

Arrowheads
- A V is an arrowhead only if it stands alone below a line. In "V.P. Sales", "V. Patel" or "Clerk V" it's a letter, wherever the line meets it. So is a V inside a box, unless a line comes through the lid to it, with words below.
- A capital V also has to be just above a name, a box, a row of dashes, or a shared line's joint or corner. So "V" over "Patel" is "Patel", with no note. It's a position above a blank row, or above a joint from which only assistants' lines branch off.
- It may miss its name by a column, or point only at a longer second line. But on a solid line, it's then a position itself if another solid line comes down to that unboxed name.

Dotted lines
- Of two level names on a dotted line, the manager is the one nearer the top. At the same depth they're peers.
- Two positions have at most one dotted line. If it's drawn twice, the first direction that's given counts, and a line the other way gets a note.
- A dotted line that stops at a solid one reaches that line's manager. On the drop to one of several reports, it's refused.
- Dotted lines that meet from all four sides are read as joined, and a note at that place says that they may have been meant to cross.
- A dotted line is left out, with one note at its start, if it reaches no name, is in a legend, or reaches only a name from another page. One that runs more than two columns past a corner is a branch, which gets a note at its tip if it reaches no name.
- A position with only dotted lines is refused, unless it repeats one that has a solid line.
- These dots get no note when they link nobody: up to three that touch a word, one that's a space from a word, an underline as wide as its words, a closed rectangle, the lids of a box with solid walls, and a row with no words next to a page number, unless it touches a name. Any others around a heading, or in a legend, get one. But two or more dots that trail off an unboxed position are a line that runs out, and are refused.

Pages
- Page numbers are footers if there's a chart just above the first and none below the last. Otherwise each heads a page, unless it's below a chart on the page of that number. If they begin at 2 and any words follow the last, they're headers.
- On a row with no part of a position, a page number may start or end the row, set off from a title by two or more spaces, a dash or a colon, as in `Acme Ltd    Page 1 of 3` or `Page 1 of 3: Finance`. The title is left out, with a note. The number must give a total, or have the same title as another such row. `(Page 1 of 3)` counts too, with or without a title.
- A title that touches a label, or is a blank row from a line's end, is still a header if no upright line is on or next to its row, and either another page has it as a header, or it's just above different words on two pages. That needs a total, or two spaces beside the number. A bare "(Page 1 of 3)" may top a label too.
- An entry in a list of contents, above the first position, is no header just because its own page's header has the same title, so long as another titled number comes between the two.
- Where page numbers say "of 5" or "/5", one note names those of pages 1 to 5 that are missing, with runs as ranges. If totals differ, the largest counts. The chart is still listed, since it may be an excerpt.
- A page isn't missing just because it has no position. One with no number isn't missing if it has a position, or if form feeds set it apart, even if it's blank. Nothing but blanks after the last form feed is no page. Words above the first header are a cover, and so page 1, unless the same words are above another page number.

Page references
- A page reference is taken out of the label if it's a line of its own, follows a comma or a hyphen at a line's end, or is in brackets or after a spaced dash anywhere in a line. So "Ben Ruiz (see page 2), CFO" is listed as "Ben Ruiz, CFO". One that wraps onto a second line has to end that line.
- "p. 4" and "P 4" are page references, but "P-4" and "P4" are grades, and stay in the label. "Pages 2-4" refers to page 3 too.
- A page reference, or a solid line that runs out, is refused unless the position is drawn again. So is a reference to a page that the file lacks, if it has several pages. A page with no position counts as lacking, unless it's a cover.
- A position that says "next page" or "overleaf" is refused if no later page has a position. That's one with a higher number or, if two pages with positions share a number, one that's later in the file. With no page breaks, it's enough that the position is drawn again further down. "From overleaf" needs no later page, and such words on no position are ignored.
- In choosing among lookalikes, "next page" and "overleaf" count as the next page's number, and "previous page" and "from overleaf" as the one before. They name no page in a file with no page breaks, or if two pages of charts share a number.

Repeats
- A label that hangs in two places is two positions, and a note says so. A repeat is one position only where it heads a continuation, or hangs under the same manager again on one.
- The part of a label that a repeat may give is a line, or what's set off by commas, round brackets, or a hyphen, en dash or em dash between spaces. Two parts of three aren't enough, unless they're a line or lie between commas, so "Ben Ruiz - CFO" and "Ben Ruiz - CFO (acting)" are two positions. Brackets and dashes don't divide a label for `--names`.
- If a continuation gives more than the position's label, the list has the shorter one, and a note has the longer.
- A report that's drawn again with no mark and no team counts once if it gives the start of the label, as "Ben" does for "Ben / CFO", and "Clerk" for "Clerk (nights)", with a note. With any other longer or shorter label, such as the title alone, or "Clerk" for "Clerk (open)", it's another position, and a note says so.
- An unmarked continuation is refused if the same label hangs anywhere else, on any page, except below the continuation itself.
- Among lookalikes, page numbers decide in any order of pages, and "(see page 3)" says nothing about a repeat on page 2. Marks without numbers are matched in the order that the pages come.
- A repeat's own reference means the position that has a solid line on that page, even if "Lead" is "Ann / Lead" there. It comes before a lookalike's reference if it says "from", is to an earlier page, or is on a name at the end of a dotted line. One to a later page where the same label heads a team only says where the team goes on.
- "Ben, Lead (see page 2)" doesn't take a plain Lead's team on page 2 if that page also has a team below Ben's own name.

The list and the notes
- Assistants count in a team. Management depth is the number of solid lines up to the top, which has depth 0.
- The list's Page is where the position hangs from its manager. Indenting stops at depth 20.
- Tabs stop every 8 columns, and a message's column is the one on screen.

Vacancies, with `--filled-only`
- Vacancies are left out after the whole chart has been read and checked. The label that's judged is the one that the list would have.
- A dotted line that's left out with a vacancy gets its note at that vacancy.
- A team may move while a seat in it is filled or falls empty. If `--names` or `--same` follows the seat, the team's size is that of the current chart, and whoever fills a vacancy is a gain.
- If only the head count changes, as when "Lead (open)" becomes "Lead - open", the report has its first two lines, and not "No changes."
- A chart of nothing but vacancies has 0 positions, and management depth 0.

Pairing
- A name or a title with no words matches nothing.
- In `--same`, "Vacant" fits a position only as its whole label or its title. A side that's one position's name and another's title fits several. A line with no side, or with two arrows, has another form.
- A position that `--same` removes or adds competes for no seat in README.md's step 3, but its title and name still count in step 4.
- A team is distinctive if it's so either with its manager's own role or without it. A position with nobody below it isn't a team.
- Of pairings with as many moves, the report takes the one that breaks up the fewest distinctive teams, then the one with the fewest changes of role and dotted lines, then the one where the fewest get a new manager, and then, with `--names`, the one that pairs the most seats. But one move and nothing else comes before no move with changes of role or dotted lines, even if that breaks up a distinctive team.

The changes
- All who go from the same old manager to the same new one are one move. If a label such as "Clerk" is lost in one place and gained in another, that's a move too.
- A team is intact if everyone in it stays and keeps their manager, even if it gains people. It's rearranged if everyone is still in it, but not all under the same managers.
- A move of several is "a whole team" if they're all of their old manager's reports, and each one's team is intact.
- A manager, a change of role or label and the end of a dotted line get a line and column if anyone in that chart shares the label. A position that's listed under Moved, Removed or Added gets them if its manager has another direct report with that label, unless none of those lookalikes is an assistant or has a team or a dotted line. Even then, one who moves gets them if any of those changes role or label. Where several would do equally well, any may be named.
