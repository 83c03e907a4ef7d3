# Reviews

## 2027-01-09, at 0ab7e5e
**No bug found.** This one looked where the review below didn't: counters and drafts, the computer herders' own offers, the camp's guesses, `ideas`, the line's bars and a real terminal.

### For the owner to decide
1. **A herder whom you refuse often comes back with the same line on worse terms.** With `--seed 19`, type `pass`, `no`, `pass`. Bashir asks you for 34 dates, and then for 37 for the same 48 minutes. With `--seed 97` and `pass`, `no` six times, he asks 351 in round 2 and all your 500 in round 6, both for 113 minutes. Played that way, 302 of seeds 0 to 999 have such an offer. Of the 982 repeats, 431 were worse for you, 521 better and 30 the same. No rule is broken, and each offer shows what you'd gain or lose. But README.md says "Everyone gives way as the rounds run out", which holds for what they accept and not for what they offer, so a player who holds out on that advice can lose by it.
2. **A computer herder can miss a deal that can't fail,** which is the gap that README.md names ("That it finds any is only tested"). It's rare, and seems harmless. In 2 of 19,052 rounds with "nothing to offer", one of them could have gained by paying the others' claimed rates, and you 7 a minute.

### What was tried
- 3,000 games (seeds 10000 to 12999, with 1, 3 or 7 days), played through a pipe by a separate program that reads each reply. It played at random, refused everything, emptied purses on purpose, or knew the secrets and bought the best of all 120 orders at the lowest price. Nothing differed from its own model in:
  - 9,745 counters and 36,337 payments, against a ledger that was kept across rounds, tips, refusals and days
  - 2,522 counters offered straight back unchanged, and 3,978 offers at exactly the lowest price, all of which were struck
  - 47,224 computer offers. Each was one move or swap, none repeated a refused deal, none paid another herder who wasn't delayed, and none was a sure loss for a computer herder by its public claim
  - 70,430 guesses of your urgency, worked out again in exact fractions from your offers and answers alone
  - 65,105 rows of `ideas`, each typed back in as a command, and every line's Finds, Done and bars
- A terminal: Ctrl-D on an empty and on a half-typed line, Ctrl-C, a resize and a stop in the middle of a line, an arrow key and pasted lines. Also input that doesn't block, closed input, and a full disk for output.
- A byte order mark, a no-break space, lone CRs, a last line with no newline, `+10`, `-0`, `1_0` and `pay a 1,000`. The last is refused, though only with "I don't know that command".
- Repeated, empty and signed options. 300 games without `--seed` all had different seeds, and each printed seed gave its game again.

## 2027-01-09, at 7fa1700
**No bug found.**

### For the owner to decide
1. **A tip can be used up on a trade that no amount could buy.** With `--seed 47`, type `tip 100`. Daoud, just ahead, agrees. But Amina, Bashir and Chadia would finish 1 or 2 minutes later, so they're asked too, and refuse. A second tip gets "You have already tipped today." The ticket says that only the herder ahead is asked, and SPEC.md that nobody is made later without agreeing, so one has to give way. It's deliberate, and is the open question in NOTES.md. It came up in 97 of 9,917 tips. The help doesn't warn of it. A drafted offer does work: `move 1 pay d 100 pay a 10 pay b 20 pay c 10 offer`.
2. **A claim gives away a herder's secret on about 3 mornings in 10.** With `--seed 7`, Bashir claims 2 a minute, and the opening says that everyone overstates by 1 to 4, so his true urgency is 1. A claim of 10 likewise means 6. Of seeds 0 to 999, 305 have such a herder, and it lasts the whole season. NOTES.md calls this fair play, but doesn't say how common it is.

### What was tried
- 4,000 games of random input (seeds -500 to 3499, with 1, 2 or 7 days), replayed from the screen by a separate referee with its own minute-by-minute well. They had 38,935 bargains, 9,917 tips that were heard and 71,878 that were turned away. It checked times, purses, who was asked, each answer, each tip's trade or reason, repeats of refused deals, the notes, each day's gain and the results. Nothing differed, no computer herder lost by a deal, and no line was over 80 columns.
- Odd tips: no amount, -1, 501, 2500, 2501, `1,000`, `3.5`, `0x10`, wide digits, capitals with a tab and CRLF, a tip in the middle of a line, two in a day, and a refused tip with a draft open.
- The smallest seed, a seed that's too large, 0 and 8 days, a folder as input, 5 MB of random bytes, the game piped into itself, and play through a pipe a line at a time.
- A million tip lines took 0.4 s, and a line of a million swaps took 0.1 s.
- The ticket's 7 cases, the 16 older ones and README.md's example with seed 7 all match.

### What's called proved
Three slips were made in a scratch copy, and every claim of the changed functions was still proved: typing a tip that's refused drops your draft, `pass` doesn't print the offer that you're then asked about, and the camp learns from a third herder who wasn't asked about a tip. The program has none of these faults, but README.md's proved rules could be read as ruling them out.
