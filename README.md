# Turns at the Trough

A bargaining game for the terminal. Five camel herders reach a well that refills slowly, and a big herd leaves the next one waiting. You have six rounds to buy and sell places in line for dates. The other four search for deals of their own, overstate their hurry, and work out yours from what you offer, accept and refuse. At the end, each bargain is compared with the original line, and the truth comes out.

## Playing

    stet build
    tmp/main             # a new morning
    tmp/main --seed 7    # the same morning each time

Each minute is worth a secret number of dates to you. Your score is the worth of the time that you save, plus the dates that you receive, less those that you pay.

| Type | To |
|-|-|
| `ideas` | see what each of your simple moves does to everyone |
| `swap amina`, `move 1`, `order c me a d b` | draft a new line |
| `pay amina 30`, `ask daoud 20` | add payments to the draft |
| `offer`, `pass` | use your turn |
| `yes`, `no`, `counter` | answer an offer; `counter` refuses it and keeps it as your draft |
| `line`, `help`, `quit` | see the line, see the commands, or go to the results |

With seed 7, try `swap amina pay amina 160 offer`. She claims that the delay costs her 172 dates, but takes less. Everyone gives way as the rounds run out, though someone else may get to the bargain first.

## What's proved

- A deal never makes anyone later or poorer unless they're counted as agreeing, and a sound deal with all its consents is carried out exactly as offered.
- The five purses always add up to the same number of dates, and none goes below zero.
- A camel only drinks when the trough holds a whole drink, and every litre is accounted for.
- No move of the game, by anyone, leaves a computer herder worse off by its true urgency.
- If you pass, refuse or quit, you end up no later and no poorer.
- A computer herder claims more urgency than it has, and always accepts a delay that's paid for at the rate that it claims.

## What's only tested

- The exact finishing times that those rules go by, against a minute-by-minute model.
- Which deals count as sound, and that nobody is asked who needn't be.
- That the answers which are counted are the ones that were given, and that only typing `offer` or `yes` gives yours.
- The computer herders' search and learning, and that they can't see your urgency.
- Reading your commands, and everything that's printed, including the results.
