# Notes

## Open questions
None.

## Rules that must always hold
These hold on every day of a season.

1. Nobody is moved to a later finishing time without agreeing, even someone who keeps their place in line.
2. Dates paid always equal dates received.
3. Nobody pays without agreeing, or pays more than they have.
4. The trough never gives more water than it holds.
5. A computer herder never accepts, or proposes, a deal that leaves it worse off.
6. Private reasons stay private until the season's results: nobody else's true urgency or gain is shown before then, and a computer herder goes only by its own urgency and by what was said aloud.
7. A line that drops your draft's payments, and gives none of its own, never makes an offer.
8. An offer that's held back leaves the line, the purses, the round and the camp's guesses as they were.
9. A finished day never changes.
10. Each herder's season gain is exactly the sum of their days' gains.
11. Notes hold exactly what the herder said aloud in each decided offer, and reading them changes nothing.
12. A tip never uses your turn or ends a round, and at most one is heard each day.
13. A tip that's turned away changes nothing.
14. Only the herder just ahead is ever asked about a tip, and a tip that would delay anyone else is turned away.
15. Once you've refused a line, no computer herder offers it again that day, from the same standing line, without more dates for you.

## Other rules
- The trough is full at 6:00, and water that doesn't fit spills. A herd takes 6 minutes to lead up. Its camels then drink 40 litres each, one a minute, and each waits for a whole drink.
- Urgency is from 1 to 6 dates a minute, and everyone starts with 500 dates.
- A morning is kept if your best move or swap gains the camp at least 60 dates in all, and is otherwise drawn again. A seed always gives the same morning.
- A season has 1 to 7 days. Day 1 is the seed's own morning, and everyone keeps its urgency, claim and reason.
- Each later day has the well, herds and line of the next seed up from the last one used. A seed is skipped if, by this season's urgencies, your best move or swap there gains the camp under 60. After 9223372036854775807 comes 0.
- Each day starts with six rounds, a full trough, 500 dates each, a new tip and no draft, and Amina may speak first. Only the camp's guesses carry on.
- In each round you may make one offer, not counting a tip, and then one computer herder may. They take turns to speak first, and the floor goes to the first who has a deal.
- You may offer any order. A computer herder only offers to move or swap itself, and never offers a deal that was refused earlier that day.
- For rule 15, only your `no` or `counter` is a refusal, and dates that you'd pay count as negative. One date more than in each such offer is enough, whoever made it and whatever the others would pay or get. The herder offers the most promising of its other deals, and doesn't raise a price to get past the rule. Your own offers and tips aren't limited.
- Anyone who would pay may refuse, as may anyone who would finish later.
- "Later" and "worse off" are measured from the line as it stands when a deal is offered. So an advantage that was bought can't be taken back without asking, even if the buyer would still be ahead of the original line.
- Someone who is sped up and pays nothing isn't asked. You're asked only once every computer herder who could refuse has agreed.
- A computer herder holds out for a profit that shrinks each round, to one date in the last. "It was close" means that one more date for each minute at stake would have done it.
- Offers and answers are public, and all four computer herders learn from them. Drafts are private.
- What can be worked out from a public claim is fair play. So a claim of 2 or 10 a minute may give the true urgency away, since 2 can only mean 1, and 10 only 6.
- An offer that doesn't change the line, or that someone can't afford, is rejected and costs no turn. If it doesn't change the line, your draft stays as it was. If someone can't afford it, it becomes your draft.
- An offer is held back if its line has a `swap`, `move` or `order`, has no `pay` or `ask` (even of 0), and replaces a draft that shows dates for anyone. The game says so and shows the new draft, which stands without payments. A line that's rejected gets only the message that rejects it.
- A payment is rejected until the draft changes the line.
- In a countered draft, your dates are a payment between you and the proposer, and everyone else's stay with the proposer. So if Amina offers you 65 and Bashir 35, `ask amina 80` gets you 80 and costs her 115.
- A tip is recorded as an offer of yours, even a tip of 0, so a computer herder never offers the deal of a tip that was refused that day. It's never held back, and never becomes your draft.
- A comma with a digit on each side is part of its word, and such a word isn't a number, so `pay a 1,000` is answered as `pay a 3.5` is. Any other comma separates words.
- `tip` has to begin its line, and be followed by one amount from 0 to 2500 and nothing else. So `swap a tip 30` is an unknown command.
- A tip is turned away, and not used up, for the first of these that applies: its amount is wrong, an offer is waiting for you, you've already tipped today, nobody is ahead of you, you don't have the dates, or the trade would make anyone but the herder ahead finish later.
- Any bargain drops your draft, even if the next one puts the line back as it was. The line is then shown again, unless the day is over.
- `counter` in a day's last round only refuses, since no draft outlasts its day.
- `next`, typed alone, ends the day at once, and `quit` or the end of the input ends the whole season. An offer that's waiting is dropped: it isn't accepted, teaches the camp nothing and leaves no note.
- A day begins as soon as the one before it ends, and the results cover every day begun. In a season of two days or more they name each day's best line, even if you stop on the first.
- A herder's notes have a row for each decided offer that they made or were asked about, with their change in time from the line as it stood then.
- A note's rate is dates per minute, to one decimal, with halves rounded up. It's blank unless they'd be paid for a delay or would pay for a gain.
- `notes` has to begin its line, and be followed by one other herder's name and nothing else. So `notes a a` asks for a name, as `notes a b` does.
