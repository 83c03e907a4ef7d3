TURNS AT THE TROUGH (seed 1495)

Five herders reach the well at dawn. The trough holds 400 litres and refills
at 10 a minute, and each camel drinks 40. You have 6 rounds to bargain over
the line. Anyone who would finish later, or would pay, can refuse a deal.

Your secret: you have nothing but a saddle to mend.
Each minute is worth 1 date to you. Leave as far ahead as you can.

The others all overstate what a minute is worth to them, by 1 to 4 dates:
  Amina   "I have forty wedding guests to feed."
  Bashir  "The best stalls at the market go early."
  Chadia  "I left the goats with a child of six."
  Daoud   "The salt caravan won't wait for me."

     Herder  Camels  Claims  Dates  Finds  Done  # watering  . waiting
  1  Chadia       8   7/min    500  400 L  6:14  #
  2  Amina       10   5/min    500  220 L  6:39   ##.
  3  You         22            500   70 L  8:07      ####.......
  4  Daoud       16   7/min    500   70 L  9:11                 ###.....
  5  Bashir       3   4/min    500   70 L  9:23                         ##

Type ideas to see your options, or help for the commands.

Round 1 of 6. They guess that your minute is worth 3.5. Your move?

Amina offers:
     Herder  Done           Change  Dates
  1  Chadia  6:14             same
  2  Bashir  6:23  180 min earlier   -259
  3  You     7:39   28 min earlier    -81  you LOSE 53 in all
  4  Daoud   8:43   28 min earlier   -101
  5  Amina   9:23    164 min later   +441  claims that the delay costs 820

Yes, no or counter?
Bashir agrees.
Daoud agrees.
The bargain is struck.

     Herder  Camels  Claims  Dates  Finds  Done  # watering  . waiting
  1  Chadia       8   7/min    500  400 L  6:14  #
  2  Bashir       3   4/min    241  220 L  6:23   #
  3  You         22            419  190 L  7:39    ####......
  4  Daoud       16   7/min    399   70 L  8:43              ###.....
  5  Amina       10   5/min    941   70 L  9:23                      ##...

Round 2 of 6. They guess that your minute is worth 4.4. Your move?

Daoud offers:
     Herder  Done          Change  Dates
  1  Chadia  6:14            same
  2  Bashir  6:23            same
  3  Daoud   7:15  88 min earlier   -342
  4  You     8:43    64 min later   +342  you gain 278 in all
  5  Amina   9:23            same

Yes, no or counter?
No deal.

Round 3 of 6. They guess that your minute is worth 4.9. Your move?

The others have nothing to offer this round.

Round 4 of 6. They guess that your minute is worth 4.9. Your move?

RESULTS

The original line was Chadia, Amina, You, Daoud, Bashir.

Bargain 1, offered by Amina in round 1:
     Herder  Original   Now           Change  Net dates  Net gain  This deal
  1  Chadia      6:14  6:14             same          0         0          0
  2  Bashir      9:23  6:23  180 min earlier       -259      +101       +101
  3  You         8:07  7:39   28 min earlier        -81       -53        -53
  4  Daoud       9:11  8:43   28 min earlier       -101       +67        +67
  5  Amina       6:39  9:23    164 min later       +441      +277       +277

The truth comes out:
  Herder  Gain  Claimed  Truly  The real reason
  Amina   +277    5/min  1/min  a game of draughts with her sister
  Bashir  +101    4/min  2/min  a nap in the shade
  Daoud    +67    7/min  6/min  a caravan that leaves without him
  Chadia     0    7/min  5/min  a lame calf left alone at camp
  You      -53           1/min  nothing but a saddle to mend

Together you gained 392 of a possible 904.
The best line was Chadia, Bashir, Daoud, Amina, You.
They guessed that your minute was worth 4.9, and it was 1.
You leave 53 dates worse off than you came.
