# Reviews

## 2027-01-09, at 7fa1700
**No bug found.**

### For the owner to decide
1. **A tip can be used up on a trade that no amount could buy.** With `--seed 47`, type `tip 100`. Daoud, just ahead, agrees. But Amina, Bashir and Chadia would finish 1 or 2 minutes later, so they're asked too, and refuse. A second tip gets "You have already tipped today." The ticket says that only the herder ahead is asked, and SPEC.md that nobody is made later without agreeing, so one has to give way. It's deliberate, and is the open question in NOTES.md. It came up in 97 of 9,917 tips. The help doesn't warn of it. A drafted offer does work: `move 1 pay d 100 pay a 10 pay b 20 pay c 10 offer`.
2. **A claim gives away a herder's secret on about 3 mornings in 10.** With `--seed 7`, Bashir claims 2 a minute, and the opening says that everyone overstates by 1 to 4, so his true urgency is 1. A claim of 10 likewise means 6. Of seeds 0 to 999, 305 have such a herder, and it lasts the whole season. NOTES.md calls this fair play, but doesn't say how common it is.

### What was tried
- 4,000 games of random input (seeds -500 to 3499, with 1, 2 or 7 days), replayed from the screen by a separate referee with its own minute-by-minute well. They had 38,935 bargains, 9,917 tips that were heard and 71,878 that were turned away. It checked times, purses, who was asked, each answer, each tip's trade or reason, repeats of refused deals, the notes, each day's gain and the results. Nothing differed, no computer herder lost by a deal, and no line was over 80 columns.
- Odd tips: no amount, -1, 501, 2500, 2501, `1,000`, `3.5`, `0x10`, wide digits, capitals with a tab and CRLF, a tip in the middle of a line, two in a day, and a refused tip with a draft open.
- The smallest seed, a seed that's too large, 0 and 8 days, a folder as input, 5 MB of random bytes, the game piped into itself, and play through a pipe a line at a time.
- A million tip lines took 0.4 s, and a line of a million swaps took 0.1 s.
- The ticket's 7 cases, the 16 older ones and README.md's example with seed 7 all match.

### What's called proved
Three slips were made in a scratch copy, and every claim of the changed functions was still proved: typing a tip that's refused drops your draft, `pass` doesn't print the offer that you're then asked about, and the camp learns from a third herder who wasn't asked about a tip. The program has none of these faults, but README.md's proved rules could be read as ruling them out.
