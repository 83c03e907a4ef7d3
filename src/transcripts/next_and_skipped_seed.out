TURNS AT THE TROUGH (seed 28)

Five herders reach the well at dawn. The trough holds 300 litres and refills
at 12 a minute, and each camel drinks 40. You have 6 rounds to bargain over
the line. Anyone who would finish later, or would pay, can refuse a deal.

Your secret: you have a baby due at home any hour.
Each minute is worth 5 dates to you. Leave as far ahead as you can.

The others all overstate what a minute is worth to them, by 1 to 4 dates:
  Amina   "My family will be wondering where I am."
  Bashir  "A rich buyer is asking for me by name."
  Chadia  "I left the goats with a child of six."
  Daoud   "The Sultan himself is waiting for this milk!"

     Herder  Camels  Claims  Dates  Finds  Done  # watering  . waiting
  1  Chadia       7   5/min    500  300 L  6:13  #
  2  Amina       12   4/min    500  176 L  6:46   ###.
  3  Bashir       3   6/min    500   92 L  6:56       ##
  4  You         24            500   92 L  8:16         ####......
  5  Daoud       14  10/min    500   92 L  9:02                   ###..

Type ideas to see your options, or help for the commands.

The season has 3 days. Everyone's hurry stays the same throughout.

Day 1 of 3. Round 1 of 6. They guess that your minute is worth 3.5. Your move?
Your draft:
     Herder  Done          Change  Dates
  1  Chadia  6:13            same
  2  Amina   6:46            same    +20
  3  You     8:06  10 min earlier    -20  you gain 30 in all
  4  Bashir  8:16    80 min later         claims that the delay costs 480
  5  Daoud   9:02            same
It needs a yes from Bashir. Use pay, ask or offer.

Day 1 is over. Your gain is 0 today, and 0 so far.

DAY 2

The trough holds 300 litres and refills at 10 a minute.

     Herder  Camels  Claims  Dates  Finds  Done  # watering  . waiting
  1  Chadia       2   5/min    500  300 L  6:08  #
  2  Daoud       20  10/min    500  300 L  7:05   ####...
  3  Amina        8   4/min    500   70 L  7:37          ##..
  4  Bashir      13   6/min    500   70 L  8:29              ###...
  5  You         12            500   70 L  9:17                    ###...

Day 2 of 3. Round 1 of 6. They guess that your minute is worth 3.5. Your move?
An offer has to change the line. Use swap, move or order.

Day 2 is over. Your gain is 0 today, and 0 so far.

DAY 3

The trough holds 500 litres and refills at 12 a minute.

     Herder  Camels  Claims  Dates  Finds  Done  # watering  . waiting
  1  Bashir       3   6/min    500  500 L  6:09  #
  2  Amina        6   4/min    500  488 L  6:21   #
  3  You         15            500  392 L  6:46    ###
  4  Chadia      22   5/min    500   92 L  7:59       ####.....
  5  Daoud       12  10/min    500   88 L  8:39                ###..

Day 3 of 3. Round 1 of 6. They guess that your minute is worth 3.5. Your move?

RESULTS

Day 1. The original line was Chadia, Amina, Bashir, You, Daoud.
The best line was Bashir, Daoud, Chadia, You, Amina.
No bargain was struck, so it stands.

Day 2. The original line was Chadia, Daoud, Amina, Bashir, You.
The best line was Chadia, You, Daoud, Bashir, Amina.
No bargain was struck, so it stands.

Day 3. The original line was Bashir, Amina, You, Chadia, Daoud.
The best line was Daoud, Bashir, You, Amina, Chadia.
No bargain was struck, so it stands.

The truth comes out:
  Herder  Gain  Claimed  Truly  The real reason
  You        0           5/min  a baby due at home any hour
  Amina      0    4/min  1/min  a game of draughts with her sister
  Bashir     0    6/min  3/min  a buyer who won't wait long
  Chadia     0    5/min  3/min  good grazing that won't last
  Daoud      0   10/min  6/min  a caravan that leaves without him

Together you gained 0 of a possible 1577.
They guessed that your minute was worth 3.5, and it was 5.
You leave no better and no worse off than you came.
