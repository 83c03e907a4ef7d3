TURNS AT THE TROUGH (seed 25)

Five herders reach the well at dawn. The trough holds 300 litres and refills
at 12 a minute, and each camel drinks 40. You have 6 rounds to bargain over
the line. Anyone who would finish later, or would pay, can refuse a deal.

Your secret: you have nothing but a saddle to mend.
Each minute is worth 1 date to you. Leave as far ahead as you can.

The others all overstate what a minute is worth to them, by 1 to 4 dates:
  Amina   "My only daughter is married within the hour!"
  Bashir  "The best stalls at the market go early."
  Chadia  "A sandstorm is bearing down on my tents!"
  Daoud   "The salt caravan won't wait for me."

     Herder  Camels  Claims  Dates  Finds  Done  # watering  . waiting
  1  Chadia       5   9/min    500  300 L  6:11  #
  2  You         10            500  232 L  6:32   ###
  3  Bashir      24   4/min    500   84 L  7:52      ####......
  4  Amina        3   9/min    500   84 L  8:02                #
  5  Daoud       16   5/min    500   84 L  8:56                 ###....

Type ideas to see your options, or help for the commands.

Round 1 of 6. They guess that your minute is worth 3.5. Your move?
Draft an offer. A line that rearranges anyone starts a new draft.
  swap amina          trade places with Amina (or two others: swap a d)
  move 1              go to place 1 (or move another: move bashir 5)
  order c me a d b    set the whole line
  pay amina 30        Amina gets 30 dates from you
  ask daoud 20        Daoud gives you 20 dates
A payment replaces the last one between you and that herder.
Drafting is free and private. Then use your turn:
  offer               put the draft to the camp
  pass                make no offer this round
You can do it all at once: swap a pay a 30 offer
Once a day, without using your turn:
  tip 30              offer the herder just ahead 30 dates to trade places
When you're made an offer:
  yes, no             accept or refuse it
  counter             refuse it, and keep it as your draft
In a counter, the dates that you get or give are between you and whoever
made the offer. What the others pay each other stays as it was.
At any time:
  ideas               compare your simple moves
  line                show the line again
  notes amina         see what Amina has offered and answered so far
  next                end the day, and go on to the next if there is one
  quit                stop bargaining, and see the results
In the line, Claims is what a herder says a minute is worth in dates, and
Finds is the water in the trough when their herd steps up.
Round 1 of 6. They guess that your minute is worth 3.5. Your move?

Amina offers:
     Herder  Done           Change  Dates
  1  Chadia  6:11             same
  2  Amina   6:20  102 min earlier   -100
  3  You     6:42     10 min later    +65  you gain 55 in all
  4  Bashir  8:02     10 min later    +35  claims that the delay costs 40
  5  Daoud   8:56             same

Yes, no or counter?
Draft an offer. A line that rearranges anyone starts a new draft.
  swap amina          trade places with Amina (or two others: swap a d)
  move 1              go to place 1 (or move another: move bashir 5)
  order c me a d b    set the whole line
  pay amina 30        Amina gets 30 dates from you
  ask daoud 20        Daoud gives you 20 dates
A payment replaces the last one between you and that herder.
Drafting is free and private. Then use your turn:
  offer               put the draft to the camp
  pass                make no offer this round
You can do it all at once: swap a pay a 30 offer
Once a day, without using your turn:
  tip 30              offer the herder just ahead 30 dates to trade places
When you're made an offer:
  yes, no             accept or refuse it
  counter             refuse it, and keep it as your draft
In a counter, the dates that you get or give are between you and whoever
made the offer. What the others pay each other stays as it was.
At any time:
  ideas               compare your simple moves
  line                show the line again
  notes amina         see what Amina has offered and answered so far
  next                end the day, and go on to the next if there is one
  quit                stop bargaining, and see the results
In the line, Claims is what a herder says a minute is worth in dates, and
Finds is the water in the trough when their herd steps up.
The minutes that each herder would gain or lose:
  Try         Worth to you   You  Amina  Bashir  Chadia  Daoud
  move 1               +16   +16      0       0     -21      0
  move 3               -80   -80      0     +33       0      0
  move 4               -90   -90    +33     +33       0      0
  swap amina           -90   -90   +102     +23       0      0
  move 5              -144  -144    +33     +33       0    +34
  swap daoud          -144  -144    -20     -20       0   +124
Pay those who lose time, and ask a share from those who gain it.
     Herder  Camels  Claims  Dates  Finds  Done  # watering  . waiting
  1  Chadia       5   9/min    500  300 L  6:11  #
  2  You         10            500  232 L  6:32   ###
  3  Bashir      24   4/min    500   84 L  7:52      ####......
  4  Amina        3   9/min    500   84 L  8:02                #
  5  Daoud       16   5/min    500   84 L  8:56                 ###....
Bashir agrees.
No deal.

Round 2 of 6. They guess that your minute is worth 3.5. Your move?

RESULTS

The original line was Chadia, You, Bashir, Amina, Daoud.
No bargain was struck, so it stands.

The truth comes out:
  Herder  Gain  Claimed  Truly  The real reason
  You        0           1/min  nothing but a saddle to mend
  Amina      0    9/min  5/min  a bride to fetch from the next valley
  Bashir     0    4/min  2/min  a nap in the shade
  Chadia     0    9/min  6/min  a lame calf left alone at camp
  Daoud      0    5/min  3/min  a load of salt to pack

Together you gained 0 of a possible 661.
The best line was Amina, Chadia, Daoud, You, Bashir.
They guessed that your minute was worth 3.5, and it was 1.
You leave no better and no worse off than you came.
