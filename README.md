# Turns at the Trough

A bargaining game for the terminal. Five camel herders reach a well that refills slowly, and a big herd leaves the next one waiting. You have six rounds to buy and sell places in line for dates. The other four search for deals of their own, overstate their hurry, and work out yours from what you offer, accept and refuse. At the end, each bargain is compared with the original line, and the truth comes out.

## Playing

    stet build
    tmp/main             # a new morning
    tmp/main --seed 7    # the same morning each time
    tmp/main --days 3    # a season of three days

Each minute is worth a secret number of dates to you. Your score is the worth of the time that you save, plus the dates that you receive, less those that you pay.

| Type | To |
|-|-|
| `ideas` | see what each of your simple moves does to everyone |
| `swap amina`, `move 1`, `order c me a d b` | start a new draft, with that line and no payments |
| `pay amina 30`, `ask daoud 20` | set the payment between you and that herder in the draft |
| `offer`, `pass` | use your turn |
| `tip 30` | offer the herder just ahead 30 dates to trade places, once a day, without using your turn |
| `yes`, `no`, `counter` | answer an offer; `counter` refuses it and keeps it as your draft |
| `notes amina` | see each offer that she has made or answered |
| `next` | end the day |
| `line`, `help`, `quit` | see the line, see the commands, or go to the results |

With seed 7, try `swap amina pay amina 160 offer`. She claims that the delay costs her 172 dates, but takes less. Everyone gives way in what they accept as the rounds run out, though someone else may get to the bargain first.

What they offer needn't get better: a later offer of a different line may be worse for you. But once you've answered `no` or `counter`, no computer herder offers that line again that day, from the same standing line, without more dates for you.

If your draft has payments, a line such as `move 3 offer` would drop them, so it only shows the new draft. Type `offer` again if you mean it. An offer that wouldn't change the line is rejected, and leaves your draft alone.

## Tips

`tip 30` is a quick offer to the herder just ahead of you, and needs no draft. Nobody makes an offer after it, and it's still your turn, even in the last round. It counts as an offer of yours in the notes, the camp's guesses and the results. If it's struck, your draft is dropped, and if it's refused, your draft stays. Either way it's your one tip for that day. A tip that can't be made is turned away with the reason, and isn't used up.

Only that herder is asked. A full trough spills, so now and then trading places would make those behind you later too. Such a tip is turned away, whatever its amount, and you can still tip that day once the line is different. It takes a drafted offer to pay the others. `ideas` shows beforehand who would lose time.

## Seasons

`--days N` plays 1 to 7 days with the same four herders. Everyone's hurry, claim and reason stay the same throughout, so what you learn on one day pays on the next. They remember too, and the camp's guesses about all five of you carry on.

Each day has a new well, herds and line, with six rounds, a full trough and 500 dates each. It ends after its last round, or when you type `next`, and you're told your own gain. The results come once, after the last day or when you `quit`. They go through each day that was begun, and then rank everyone by the season's total.

`notes amina`, or `notes a`, works at any time, even in a game of one day:

    Amina claims 4/min.
      Day  Round          Change  Dates  Rate  Said
        1      1    43 min later   +122   2.8  close
        1      1   153 min later   +632   4.1  offered
        1      2  66 min earlier   -102   1.5  agreed

Rate is the dates a minute that she'd be paid for a delay, or would pay for a gain. An offer is only listed once it's decided.

## What's proved

These rules hold on every day of a season. Times and purses are compared within a day, since each day starts afresh.

They're proved of the game's moves, its drafts and its record of offers. All of them rely on these jobs, which are only tested:
- turning what you type into the right move or draft
- printing the right thing, such as an offer that waits for you, the reason that a tip is turned away, the notes and the results
- working out how long a herd waits for water, and so the exact finishing times
- recording the answers that were really given, and having the camp learn from just those
- never crashing or hanging

**Consent**
- A deal never makes anyone later or poorer unless they agree. Those who would finish later or pay can refuse it, and nobody else can.
- A deal is valid if it changes the line, its payments balance, and everyone can afford it. It's struck exactly when it's valid and all who can refuse it agree, and is then carried out exactly as offered.
- Only your own `yes`, `offer` or `tip` can make you later or poorer. Your offer costs you no more time or dates than its terms say.
- A valid offer of yours is struck exactly when every computer herder who can refuse it says yes.
- You're only asked about a deal when your answer decides it, and accepting strikes that very deal.

**Drafts**
- While an offer waits for your answer, you can't draft, and trying to changes nothing.
- An offer that wouldn't change the line is rejected, and leaves the game and your draft as they were.
- A payment replaces your last one with that herder, and costs you only the difference.
- A command such as `move 3 offer`, with no `pay` or `ask`, is held back if it would drop your draft's payments. Only the draft changes. Any other valid offer on your turn is put to the camp.

**Tips**
- A tip never uses your turn or ends a round, and no other offer follows it.
- You can tip exactly when it's your turn, you haven't tipped that day, someone is ahead of you, you have the dates, and trading places would make nobody else later. Otherwise a tip changes nothing.
- It's recorded as your offer to trade places with the herder just ahead, for that amount. It's struck unless that herder refuses.
- It never makes a third herder later, or changes their purse.
- No other herder is ever asked about it. That the herder ahead is always asked is only tested.
- A tip that's struck drops your draft, and one that's refused leaves it as it was.

**Dates and water**
- The five purses always add up to the same number of dates, and none goes below zero.
- The recorded bargains account for every date in each purse, and for every change to the line.
- A camel only drinks when the trough holds a whole drink, and every litre is accounted for.
- Each herd starts when the one ahead finishes.

**Computer herders**
- No move of the game, by anyone, leaves a computer herder worse off by its true urgency.
- A computer herder only proposes a valid deal that it gains by, and never one that was refused earlier that day. That it finds any is only tested.
- Once you've refused a line, no computer herder offers it again that day, from the same standing line, without more dates for you. That one date more is enough, and that the herder then offers the most promising of its other deals, is only tested.
- It claims more urgency than it has, and always accepts a delay that's paid for at the rate that it claims.
- If it would accept some minutes and dates in one round, it accepts the same in any later round. In the last, it takes any gain.
- A refusal is "close" exactly when one more date a minute would have won a yes.
- The camp's first guesses come from the claims alone, and a herder who looks for a deal is told nobody else's true urgency. That secrets stay out of the later guesses, and off the screen, is only tested.

**Seasons**
- Nothing that you type changes a finished day.
- Each herder's season gain is the sum of their days' gains, and a computer herder's never falls.
- A new day starts with your turn in round 1, 500 dates each, a new tip, no draft and no offers on record. Everyone's urgency and claim are as they were, and so are the camp's guesses. Which well, herds and line the day gets is only tested.
- Ending a day early leaves the line, the purses, the record and the guesses as they were.

**Notes**
- A herder has one note for each recorded offer that they made or answered, oldest first, with its day, round, minutes, dates and answer.
- A note has a rate exactly when the herder would be paid for a delay or pay for a gain. It's the nearest tenth, with halves rounded up.
- Reading notes changes nothing.

## What's only tested

- Finishing times, against a minute-by-minute model, for all 120 orders of generated camps.
- Mornings. One whose best move gains 60 is kept, one that gains 59 isn't, and 1,100 seeds are checked against a record of their mornings. A later day's seed is skipped at the same edge, and the search for one is tried with every set of urgencies.
- The rounds, against a referee that replays generated games and seasons: who speaks first, which deals your refusals rule out, who is asked, which answers are recorded, and whose answers the camp learns from. It shares the herders' search and their way of learning, which are tested on examples. These games have tips, which are also tried at generated wells.
- Secrets, in twin games that differ only in one herder's urgency. If it's a computer herder's, the screens and the guesses match until someone offers or answers differently. If it's yours, the camp acts the same throughout. The lowest and highest claims have no twin: 2 a minute can only mean 1, and 10 only 6. Twin seasons are compared too, with their notes, unless they come to different wells: which seeds are skipped goes by the true urgencies.
- Notes, against those of a listener who only reads the screen in generated seasons.
- What's printed. The times, dates and gains in offers, the line, the ideas, each day's end and the results are worked out afresh for generated games. Layout, stories and the best possible line have examples, and 22 whole games are compared with the transcripts in src/transcripts.
- Reading your commands. Payments in new and countered drafts are checked against a ledger. A line that ends in `offer` is compared with typing `offer` afterwards, which checks what's shown and drafted when it's held back.

## What's checked as it runs

- An order has each of the five herders once.
