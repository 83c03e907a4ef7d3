# Notes

## Rules that must always hold
These hold on every day of a season.

1. Nobody is moved to a later finishing time without agreeing, even someone who keeps their place in line.
2. Dates paid always equal dates received. Nobody pays without agreeing, or pays more than they have.
3. The trough never gives more water than it holds.
4. A computer herder never accepts, or proposes, a deal that leaves it worse off.
5. Nobody else's true urgency or gain is shown before the season's results, and a computer herder goes only by its own urgency and by what was said aloud. What can be worked out from a public claim is fair play.
6. A finished day never changes, and each herder's season gain is exactly the sum of their days' gains.
7. Notes hold exactly what the herder said aloud in each decided offer, and reading them changes nothing.
8. **Held-back offers.** A line that drops your draft's payments, and gives none of its own, never makes an offer. It leaves the line, the purses, the round and the camp's guesses as they were.
   - Such a line has a `swap`, `move` or `order`, has no `pay` or `ask` (even of 0), and replaces a draft that shows dates for anyone.
   - The game says so and shows the new draft, which stands without payments. A line that's rejected gets only the message that rejects it.
9. **Tips.** At most one is heard each day. It never uses your turn or ends a round, and only the herder just ahead is asked. A tip that's turned away changes nothing.
   - It's turned away for the first of these that applies: `tip` isn't followed by one amount from 0 to 2500 and nothing else, an offer is waiting for you, you've already tipped today, nobody is ahead of you, you don't have the dates, or the trade would make anyone but the herder ahead finish later.
   - One that's heard, even of 0, counts as an offer of yours in the notes, the guesses, the results and the day's refused deals. No other offer follows it.
   - It's never held back, and never becomes your draft. If it's refused, your draft stays.
10. **Refused lines.** Once you've refused a line by `no` or `counter`, no computer herder offers it again that day, from the same standing line, without more dates for you.
    - Dates that you'd pay count as negative. One date more than in each such offer is enough, whoever made it and whatever the others would pay or get.
    - The herder offers the most promising of its other deals, and doesn't raise a price to get past the rule.

## Other rules

### Mornings and days
- The trough is full at 6:00, and water that doesn't fit spills. A herd takes 6 minutes to lead up. Its camels then drink 40 litres each, one a minute, and each waits for a whole drink.
- Urgency is from 1 to 6 dates a minute, and a computer herder claims 1 to 4 more.
- A morning is kept if your best move or swap gains the camp at least 60 dates in all, and is otherwise drawn again.
- Each day after the first has the well, herds and line of the next seed up from the last one used. A seed is skipped if it falls short of that 60 by this season's urgencies. After 9223372036854775807 comes 0.
- A day begins as soon as the one before it ends, with a full trough and no draft.
- `quit` or the end of the input ends the whole season. Either of those, or `next`, drops an offer that's waiting. It isn't accepted, teaches the camp nothing and leaves no note.
- The results cover every day begun. In a season of two days or more they name each day's best line, even if you stop on the first.

### Bargaining
- The computer herders take turns to speak first, beginning each day with Amina, and the floor goes to the first who has a deal.
- You may offer any order. A computer herder only offers to move or swap itself.
- "Later" and "worse off" are measured from the line as it stands when a deal is offered. So an advantage that was bought can't be taken back without asking, even if the buyer would still be ahead of the original line.
- You're asked only once every computer herder who could refuse has agreed.
- A computer herder holds out for a profit that shrinks each round, to one date in the last. It always accepts a delay that's paid for at the rate that it claims. "It was close" means that one more date for each minute at stake would have done it.
- Offers and answers are public, and all four computer herders learn from them. Drafts are private.

### Drafts
- You can't draft while an offer waits for your answer.
- A payment is rejected until the draft changes the line.
- An offer that doesn't change the line, or that someone can't afford, is rejected and costs no turn. If it doesn't change the line, your draft stays as it was. If someone can't afford it, it becomes your draft.
- Any bargain drops your draft, even if the next one puts the line back as it was. The line is then shown again, unless the day is over.
- In a countered draft, your dates are a payment between you and the proposer, and everyone else's stay with the proposer. So if Amina offers you 65 and Bashir 35, `ask amina 80` gets you 80 and costs her 115.
- `counter` in a day's last round only refuses, since no draft outlasts its day.

### Notes on a herder
- They have a row for each decided offer that the herder made or was asked about, oldest first, with the herder's change in time from the line as it stood then.
- The rate is dates per minute, to one decimal, with halves rounded up. It's blank unless the herder would be paid for a delay or would pay for a gain.

### Typing
- `tip` and `notes` have to begin their line, and a one-word command such as `next` has to stand alone. `notes` takes one other herder's name and nothing else.
- A comma with a digit on each side is part of its word, and such a word isn't a number, so `pay a 1,000` is answered as `pay a 3.5` is. Any other comma separates words.
