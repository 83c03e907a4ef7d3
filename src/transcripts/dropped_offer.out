TURNS AT THE TROUGH (seed 25)

Five herders reach the well at dawn. The trough holds 300 litres and refills
at 12 a minute, and each camel drinks 40. You have 6 rounds to bargain over
the line. Anyone who would finish later, or would pay, can refuse a deal.

Your secret: you have nothing but a saddle to mend.
Each minute is worth 1 date to you. Leave as far ahead as you can.

The others all overstate what a minute is worth to them, by 1 to 4 dates:
  Amina   "My only daughter is married within the hour!"
  Bashir  "The best stalls at the market go early."
  Chadia  "A sandstorm is bearing down on my tents!"
  Daoud   "The salt caravan won't wait for me."

     Herder  Camels  Claims  Dates  Finds  Done  # watering  . waiting
  1  Chadia       5   9/min    500  300 L  6:11  #
  2  You         10            500  232 L  6:32   ###
  3  Bashir      24   4/min    500   84 L  7:52      ####......
  4  Amina        3   9/min    500   84 L  8:02                #
  5  Daoud       16   5/min    500   84 L  8:56                 ###....

Type ideas to see your options, or help for the commands.

The season has 2 days. Everyone's hurry stays the same throughout.

Day 1 of 2. Round 1 of 6. They guess that your minute is worth 3.5. Your move?

Amina offers:
     Herder  Done           Change  Dates
  1  Chadia  6:11             same
  2  Amina   6:20  102 min earlier   -100
  3  You     6:42     10 min later    +65  you gain 55 in all
  4  Bashir  8:02     10 min later    +35  claims that the delay costs 40
  5  Daoud   8:56             same

Yes, no or counter?
There are no notes on Amina yet.

Day 1 is over. Your gain is 0 today, and 0 so far.

DAY 2

The trough holds 300 litres and refills at 11 a minute.

     Herder  Camels  Claims  Dates  Finds  Done  # watering  . waiting
  1  Amina       15   9/min    500  300 L  6:35  ###.
  2  Bashir      24   4/min    500   85 L  8:02      ####.......
  3  You          9            500   82 L  8:35                 ##..
  4  Chadia       5   9/min    500   85 L  8:53                     ##
  5  Daoud        2   5/min    500   83 L  9:01                       #

Day 2 of 2. Round 1 of 6. They guess that your minute is worth 3.5. Your move?
There are no notes on Amina yet.
Name one of the other herders, as in: notes amina
Name one of the other herders, as in: notes amina
Name one of the other herders, as in: notes amina

RESULTS

Day 1. The original line was Chadia, You, Bashir, Amina, Daoud.
The best line was Amina, Chadia, Daoud, You, Bashir.
No bargain was struck, so it stands.

Day 2. The original line was Amina, Bashir, You, Chadia, Daoud.
The best line was Chadia, Daoud, Amina, You, Bashir.
No bargain was struck, so it stands.

The truth comes out:
  Herder  Gain  Claimed  Truly  The real reason
  You        0           1/min  nothing but a saddle to mend
  Amina      0    9/min  5/min  a bride to fetch from the next valley
  Bashir     0    4/min  2/min  a nap in the shade
  Chadia     0    9/min  6/min  a lame calf left alone at camp
  Daoud      0    5/min  3/min  a load of salt to pack

Together you gained 0 of a possible 1940.
They guessed that your minute was worth 3.5, and it was 1.
You leave no better and no worse off than you came.
