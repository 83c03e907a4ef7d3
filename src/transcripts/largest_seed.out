TURNS AT THE TROUGH (seed 9223372036854775807)

Five herders reach the well at dawn. The trough holds 300 litres and refills
at 10 a minute, and each camel drinks 40. You have 6 rounds to bargain over
the line. Anyone who would finish later, or would pay, can refuse a deal.

Your secret: you have a long ride before the heat.
Each minute is worth 4 dates to you. Leave as far ahead as you can.

The others all overstate what a minute is worth to them, by 1 to 4 dates:
  Amina   "My only daughter is married within the hour!"
  Bashir  "The best stalls at the market go early."
  Chadia  "I left the goats with a child of six."
  Daoud   "The salt caravan won't wait for me."

     Herder  Camels  Claims  Dates  Finds  Done  # watering  . waiting
  1  Bashir       5   4/min    500  300 L  6:11  #
  2  Chadia       9   5/min    500  210 L  6:33   ###
  3  Amina       16   8/min    500   70 L  7:37      ###.....
  4  You         23            500   70 L  9:09              ####.......
  5  Daoud        3   5/min    500   70 L  9:21                         ##

Type ideas to see your options, or help for the commands.

The season has 2 days. Everyone's hurry stays the same throughout.

Day 1 of 2. Round 1 of 6. They guess that your minute is worth 3.5. Your move?

Day 1 is over. Your gain is 0 today, and 0 so far.

DAY 2

The trough holds 400 litres and refills at 12 a minute.

     Herder  Camels  Claims  Dates  Finds  Done  # watering  . waiting
  1  Bashir      20   4/min    500  400 L  6:41  ####.
  2  Chadia      17   5/min    500   92 L  7:37       ###....
  3  Amina        2   8/min    500   84 L  7:45              #
  4  Daoud       11   5/min    500  100 L  8:21               ##..
  5  You          6            500   92 L  8:41                   ##.

Day 2 of 2. Round 1 of 6. They guess that your minute is worth 3.5. Your move?

RESULTS

Day 1. The original line was Bashir, Chadia, Amina, You, Daoud.
The best line was Bashir, Daoud, Amina, Chadia, You.
No bargain was struck, so it stands.

Day 2. The original line was Bashir, Chadia, Amina, Daoud, You.
The best line was Amina, You, Daoud, Bashir, Chadia.
No bargain was struck, so it stands.

The truth comes out:
  Herder  Gain  Claimed  Truly  The real reason
  You        0           4/min  a long ride before the heat
  Amina      0    8/min  4/min  a wedding feast to cook for
  Bashir     0    4/min  3/min  a buyer who won't wait long
  Chadia     0    5/min  2/min  a poem that she wants to finish
  Daoud      0    5/min  2/min  lunch with a cousin

Together you gained 0 of a possible 1092.
They guessed that your minute was worth 3.5, and it was 4.
You leave no better and no worse off than you came.
