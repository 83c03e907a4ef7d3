# Turns at the Trough

This is a bargaining game for the terminal. Five camel herders reach a well that refills slowly, and a big herd leaves the next one waiting. You have six rounds to buy and sell places in line for dates, and everyone starts with 500. The other four search for deals of their own, overstate their hurry, and work out yours from what you offer, accept and refuse.

Each minute is worth a secret number of dates to you. Your score is the worth of the time that you save, plus the dates that you receive, less those that you pay. At the end, each bargain is compared with the original line, and the truth comes out.

## Playing

Build the game and start it. A seed always gives the same morning, and without `--seed` you get a random one.

    stet build
    tmp/main --seed 7

The opening shows Amina first in line and you second, and ends with this prompt:

    Round 1 of 6. They guess that your minute is worth 3.5. Your move?

Type this to offer her 160 dates for her place:

    swap amina pay amina 160 offer

She takes less than she claims that the delay costs her. The reply begins as below, and goes on to a deal that she makes with the others.

    You offer:
         Herder  Done          Change  Dates
      1  You     6:18  49 min earlier   -160  you gain 36 in all
      2  Amina   7:07    43 min later   +160  claims that the delay costs 172
      3  Bashir  8:13            same
      4  Daoud   8:27            same
      5  Chadia  8:57            same
    Amina agrees.
    The bargain is struck.

| Type | To |
|-|-|
| `ideas` | see what each of your simple moves does to everyone |
| `swap amina`, `move 1`, `order c me a d b` | start a new draft, with that line and no payments |
| `pay amina 30`, `ask daoud 20` | set the payment between you and that herder in the draft |
| `offer`, `pass` | use your turn |
| `tip 30` | offer the herder just ahead 30 dates to trade places, once a day, without using your turn |
| `yes`, `no`, `counter` | answer an offer; `counter` refuses it and keeps it as your draft |
| `notes amina` | see each offer that she has made or answered |
| `next` | end the day |
| `line`, `help`, `quit` | see the line, see the commands, or go to the results |

In each round you may make one offer, and then one of the others may. Only those who would finish later or pay can refuse it. The others give way in what they accept as the rounds run out, though someone else may get to the bargain first. What they offer needn't get better, and a later offer of a different line may be worse for you.

Add `--days 3` to play a season, which can have 1 to 7 days. Everyone's hurry, claim and reason stay the same, and the camp's guesses carry on. Each day has a new well, herds and line, with six rounds and 500 dates each. You're told your own gain between days, and the results rank everyone by the season's total.

[NOTES.md](NOTES.md) has the finer rules.

## What's proved

The four promises of [SPEC.md](SPEC.md) are proved for every day of a season. Times and purses are compared within a day.

1. **Nobody is moved to a later finishing time without agreeing.** Nobody pays without agreeing either.
2. **Dates paid always equal dates received,** and no purse goes below zero.
3. **The trough never gives more water than it holds.**
4. **A computer herder never accepts a deal that leaves it worse off,** and never proposes one.

These rules are proved too:

- A deal that changes the line, balances and can be afforded is struck exactly when all who can refuse it agree, and is carried out as offered.
- A command such as `move 3 offer` makes no offer if it would drop your draft's payments.
- A tip is heard at most once a day, never uses your turn, and never asks, delays or charges a third herder.
- A computer herder never offers a deal that was refused that day. Nor does it offer a line that you refused that day, from the same standing line, without more dates for you.
- A finished day never changes, and a season's gain is the sum of its days' gains.
- A herder's notes match the record of offers, and reading them changes nothing.

## What's only tested

The proofs are about the game's moves, drafts and record of offers. They all rely on these jobs, which are only tested:

- The game reads what you type as the right move, prints the right thing, and never crashes or hangs.
- It works out the right finishing times, which are compared with a minute-by-minute model.
- It records the answers that were really given, and the camp learns from just those. A referee replays generated games to check this, but shares the herders' search and learning, which are tested on examples.

These rules are only tested as well:

- Each morning has the well, herds and line that it should, and the herders speak in turn.
- A computer herder finds deals at all, and offers the most promising one that it may. One more date for you is enough to bring a refused line back.
- The herder just ahead is always asked about a tip.
- True urgencies stay off the screen and out of the camp's later guesses. Twin games that differ in one urgency are compared until someone acts differently, or until they come to different wells, since that goes by the true urgencies. A claim of 2 or 10 a minute has no twin, because it can only mean 1 or 6.

The game checks as it runs that each herder stands in the line exactly once.

To run the proofs and the tests, use `stet prove --thorough` and `stet test --thorough --scripts`.
