# Notes

## Open questions
SPEC.md is a short brief, so these were decided here. The owner may want them otherwise.
- **Is a name that hangs in two places one position or two?** Charts are full of labels such as "Engineer" and "Vacant", so it's two, and a note says so. A repeat is one position only where it heads a continuation, or hangs under the same manager again on one.
- **Is a column of names off the side of a stem a list of assistants?** Yes. Every sideways solid link is read as an assistant's, though some charts draw ordinary staff that way to save width.
- **Do assistants count in a team?** Yes, like any solid-line report.
- **What is management depth?** The number of solid lines between a position and the top, which has depth 0.

## Rules that must always hold
1. Everyone but the top has exactly one solid-line manager. A chart that says otherwise is refused, with the place to look at.
2. A team's size is the number of positions below its manager by solid lines. A dotted line never adds to a head count.
3. A position that's repeated to continue on another page counts once.
4. No name is dropped in silence. It's in the list, or a note says that it was left out, or the chart is refused.
5. A team that moves intact is reported as one move, and nobody who keeps their manager is said to move.
6. The changes are complete: making them to the current chart gives the proposed one.
