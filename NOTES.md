# Notes

## Open questions
- The spec only says that anyone made later can refuse. Here anyone who would pay can refuse too, since otherwise a deal could help itself to a purse.
- "Later" and "worse off" are measured from the line as it stands when a deal is offered. So an advantage that was bought can't be taken back without asking, even if the buyer would still be ahead of the original line.

## Rules that must always hold
1. Nobody is moved to a later finishing time without agreeing, even someone who keeps their place in line.
2. Dates paid always equal dates received.
3. Nobody pays without agreeing, or pays more than they have.
4. The trough never gives more water than it holds.
5. A computer herder never accepts, or proposes, a deal that leaves it worse off.
6. Private reasons stay private until the results: a computer herder goes only by its own urgency and by what was said aloud.
