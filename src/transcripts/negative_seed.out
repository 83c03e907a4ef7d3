TURNS AT THE TROUGH (seed -2)

Five herders reach the well at dawn. The trough holds 500 litres and refills
at 12 a minute, and each camel drinks 40. You have 6 rounds to bargain over
the line. Anyone who would finish later, or would pay, can refuse a deal.

Your secret: you have nothing but a saddle to mend.
Each minute is worth 2 dates to you. Leave as far ahead as you can.

The others all overstate what a minute is worth to them, by 1 to 4 dates:
  Amina   "I have forty wedding guests to feed."
  Bashir  "A rich buyer is asking for me by name."
  Chadia  "I don't like the look of that sky."
  Daoud   "My knee is no good once the sun is up."

     Herder  Camels  Claims  Dates  Finds  Done  # watering  . waiting
  1  You         12            500  500 L  6:18  ##
  2  Amina        3   5/min    500  236 L  6:27    #
  3  Chadia      17   4/min    500  224 L  7:12     ####..
  4  Bashir       5   7/min    500   84 L  7:29           ##
  5  Daoud       18   4/min    500   88 L  8:29             ###....

Type ideas to see your options, or help for the commands.

The season has 2 days. Everyone's hurry stays the same throughout.

Day 1 of 2. Round 1 of 6. They guess that your minute is worth 3.5. Your move?

Amina offers:
     Herder  Done          Change  Dates
  1  Amina   6:09  18 min earlier    -22
  2  You     6:27     9 min later    +22  you gain 4 in all
  3  Chadia  7:12            same
  4  Bashir  7:29            same
  5  Daoud   8:29            same

Yes, no or counter?
The bargain is struck.

     Herder  Camels  Claims  Dates  Finds  Done  # watering  . waiting
  1  Amina        3   5/min    478  500 L  6:09  #
  2  You         12            522  488 L  6:27   ##
  3  Chadia      17   4/min    500  224 L  7:12     ####..
  4  Bashir       5   7/min    500   84 L  7:29           ##
  5  Daoud       18   4/min    500   88 L  8:29             ###....

Day 1 of 2. Round 2 of 6. They guess that your minute is worth 2.0. Your move?

Bashir offers:
     Herder  Done          Change  Dates
  1  Amina   6:09            same
  2  Bashir  6:20  69 min earlier    -83
  3  You     6:38    11 min later    +26  you gain 4 in all
  4  Chadia  7:29    17 min later    +57  claims that the delay costs 68
  5  Daoud   8:29            same

Yes, no or counter?

RESULTS

Day 1. The original line was You, Amina, Chadia, Bashir, Daoud.
The best line was Bashir, Amina, Daoud, You, Chadia.

Bargain 1, offered by Amina in round 1:
     Herder  Original   Now          Change  Net dates  Net gain  This deal
  1  Amina       6:27  6:09  18 min earlier        -22       +14        +14
  2  You         6:18  6:27     9 min later        +22        +4         +4
  3  Chadia      7:12  7:12            same          0         0          0
  4  Bashir      7:29  7:29            same          0         0          0
  5  Daoud       8:29  8:29            same          0         0          0

The truth comes out:
  Herder  Gain  Claimed  Truly  The real reason
  Amina    +14    5/min  2/min  a game of draughts with her sister
  You       +4           2/min  nothing but a saddle to mend
  Bashir     0    7/min  3/min  a buyer who won't wait long
  Chadia     0    4/min  1/min  a poem that she wants to finish
  Daoud      0    4/min  3/min  a load of salt to pack

Together you gained 18 of a possible 314.
They guessed that your minute was worth 2.0, and it was 2.
You leave 4 dates better off than you came. 1 of the others did better.
