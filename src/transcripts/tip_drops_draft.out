TURNS AT THE TROUGH (seed 36)

Five herders reach the well at dawn. The trough holds 500 litres and refills
at 11 a minute, and each camel drinks 40. You have 6 rounds to bargain over
the line. Anyone who would finish later, or would pay, can refuse a deal.

Your secret: you have a baby due at home any hour.
Each minute is worth 5 dates to you. Leave as far ahead as you can.

The others all overstate what a minute is worth to them, by 1 to 4 dates:
  Amina   "I have forty wedding guests to feed."
  Bashir  "My creditors are one dune behind me!"
  Chadia  "I don't like the look of that sky."
  Daoud   "The salt caravan won't wait for me."

     Herder  Camels  Claims  Dates  Finds  Done  # watering  . waiting
  1  Amina        8   6/min    500  500 L  6:14  #
  2  Daoud       13   6/min    500  334 L  6:38   ###
  3  You          3            500   78 L  6:49      ##
  4  Chadia      10   3/min    500   79 L  7:26        ##..
  5  Bashir      20   8/min    500   86 L  8:38            ####.....

Type ideas to see your options, or help for the commands.

Round 1 of 6. They guess that your minute is worth 3.5. Your move?
Your draft:
     Herder  Done          Change  Dates
  1  You     6:09  40 min earlier    -90  you gain 110 in all
  2  Amina   6:23     9 min later    +90  claims that the delay costs 54
  3  Daoud   6:49    11 min later         claims that the delay costs 66
  4  Chadia  7:26            same
  5  Bashir  8:38            same
It needs a yes from Amina, Daoud. Use pay, ask or offer.
You don't have that many dates.

You offer:
     Herder  Done          Change  Dates
  1  Amina   6:14            same
  2  You     6:23  26 min earlier    -54  you gain 76 in all
  3  Daoud   6:49    11 min later    +54  claims that the delay costs 66
  4  Chadia  7:26            same
  5  Bashir  8:38            same
Daoud agrees.
The bargain is struck.

     Herder  Camels  Claims  Dates  Finds  Done  # watering  . waiting
  1  Amina        8   6/min    500  500 L  6:14  #
  2  You          3            446  334 L  6:23   #
  3  Daoud       13   6/min    554  313 L  6:49    ###.
  4  Chadia      10   3/min    500   79 L  7:26        ##..
  5  Bashir      20   8/min    500   86 L  8:38            ####.....

Round 1 of 6. They guess that your minute is worth 4.4. Your move?
An offer has to change the line. Use swap, move or order.

RESULTS

The original line was Amina, Daoud, You, Chadia, Bashir.

Bargain 1, offered by you in round 1:
     Herder  Original   Now          Change  Net dates  Net gain  This deal
  1  Amina       6:14  6:14            same          0         0          0
  2  You         6:49  6:23  26 min earlier        -54       +76        +76
  3  Daoud       6:38  6:49    11 min later        +54       +10        +10
  4  Chadia      7:26  7:26            same          0         0          0
  5  Bashir      8:38  8:38            same          0         0          0

The truth comes out:
  Herder  Gain  Claimed  Truly  The real reason
  You      +76           5/min  a baby due at home any hour
  Daoud    +10    6/min  4/min  a load of salt to pack
  Amina      0    6/min  5/min  a bride to fetch from the next valley
  Bashir     0    8/min  5/min  a debt that falls due at noon
  Chadia     0    3/min  1/min  a poem that she wants to finish

Together you gained 86 of a possible 219.
The best line was You, Amina, Daoud, Bashir, Chadia.
They guessed that your minute was worth 4.4, and it was 5.
You leave 76 dates better off than you came. Nobody bargained better!
