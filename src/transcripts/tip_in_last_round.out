TURNS AT THE TROUGH (seed 5)

Five herders reach the well at dawn. The trough holds 300 litres and refills
at 12 a minute, and each camel drinks 40. You have 6 rounds to bargain over
the line. Anyone who would finish later, or would pay, can refuse a deal.

Your secret: you have a long ride before the heat.
Each minute is worth 3 dates to you. Leave as far ahead as you can.

The others all overstate what a minute is worth to them, by 1 to 4 dates:
  Amina   "I have forty wedding guests to feed."
  Bashir  "A rich buyer is asking for me by name."
  Chadia  "A sandstorm is bearing down on my tents!"
  Daoud   "My knee is no good once the sun is up."

     Herder  Camels  Claims  Dates  Finds  Done  # watering  . waiting
  1  Daoud       14   4/min    500  300 L  6:29  ###
  2  Bashir      12   7/min    500   88 L  7:09     ###..
  3  Chadia      23   8/min    500   88 L  8:26          ####......
  4  You          5            500   92 L  8:42                    ##
  5  Amina        4   6/min    500   84 L  8:56                      ##

Type ideas to see your options, or help for the commands.

Round 1 of 6. They guess that your minute is worth 3.5. Your move?

Amina offers:
     Herder  Done          Change  Dates
  1  Daoud   6:29            same
  2  Bashir  7:09            same
  3  Amina   7:22  94 min earlier     -7
  4  You     7:39  63 min earlier   -181  you gain 8 in all
  5  Chadia  8:56    30 min later   +188  claims that the delay costs 240

Yes, no or counter?
Chadia agrees.
No deal.

Round 2 of 6. They guess that your minute is worth 2.7. Your move?

Bashir offers:
     Herder  Done           Change  Dates
  1  Daoud   6:29             same
  2  Amina   6:42  134 min earlier   -417
  3  Chadia  7:59   27 min earlier   -104
  4  You     8:16   26 min earlier    -40  you gain 38 in all
  5  Bashir  8:56    107 min later   +561  claims that the delay costs 749
Amina refuses flatly.
Chadia agrees.
No deal.

Round 3 of 6. They guess that your minute is worth 2.7. Your move?

Chadia offers:
     Herder  Done          Change  Dates
  1  Daoud   6:29            same
  2  Bashir  7:09            same
  3  Amina   7:22  94 min earlier   -234
  4  You     7:39  63 min earlier   -104  you gain 85 in all
  5  Chadia  8:56    30 min later   +338  claims that the delay costs 240
Amina hesitates, and refuses. It was close.
No deal.

Round 4 of 6. They guess that your minute is worth 2.7. Your move?

Daoud offers:
     Herder  Done           Change  Dates
  1  Amina   6:10  166 min earlier   -295
  2  Bashir  6:36   33 min earlier    -87
  3  Chadia  7:52   34 min earlier   -120
  4  You     8:09   33 min earlier    -29  you gain 70 in all
  5  Daoud   8:56    147 min later   +531  claims that the delay costs 588

Yes, no or counter?
Amina agrees.
Bashir agrees.
Chadia agrees.
No deal.

Round 5 of 6. They guess that your minute is worth 2.7. Your move?

Amina offers:
     Herder  Done          Change  Dates
  1  Daoud   6:29            same
  2  Bashir  7:09            same
  3  Amina   7:22  94 min earlier    -68
  4  You     7:39  63 min earlier   -118  you gain 71 in all
  5  Chadia  8:56    30 min later   +186  claims that the delay costs 240

Yes, no or counter?
Chadia agrees.
No deal.

Round 6 of 6. They guess that your minute is worth 2.1. Your move?

You offer:
     Herder  Done          Change  Dates
  1  Daoud   6:29            same
  2  Bashir  7:09            same
  3  You     7:26  76 min earlier    -81  you gain 147 in all
  4  Chadia  8:42    16 min later    +81  claims that the delay costs 128
  5  Amina   8:56            same
Chadia agrees.
The bargain is struck.

     Herder  Camels  Claims  Dates  Finds  Done  # watering  . waiting
  1  Daoud       14   4/min    500  300 L  6:29  ###
  2  Bashir      12   7/min    500   88 L  7:09     ###..
  3  You          5            419   88 L  7:26          ##
  4  Chadia      23   8/min    581   92 L  8:42            ####......
  5  Amina        4   6/min    500   84 L  8:56                      ##

Round 6 of 6. They guess that your minute is worth 3.0. Your move?
     Herder  Camels  Claims  Dates  Finds  Done  # watering  . waiting
  1  Daoud       14   4/min    500  300 L  6:29  ###
  2  Bashir      12   7/min    500   88 L  7:09     ###..
  3  You          5            419   88 L  7:26          ##
  4  Chadia      23   8/min    581   92 L  8:42            ####......
  5  Amina        4   6/min    500   84 L  8:56                      ##

RESULTS

The original line was Daoud, Bashir, Chadia, You, Amina.

Bargain 1, offered by you in round 6:
     Herder  Original   Now          Change  Net dates  Net gain  This deal
  1  Daoud       6:29  6:29            same          0         0          0
  2  Bashir      7:09  7:09            same          0         0          0
  3  You         8:42  7:26  76 min earlier        -81      +147       +147
  4  Chadia      8:26  8:42    16 min later        +81        +1         +1
  5  Amina       8:56  8:56            same          0         0          0

The truth comes out:
  Herder  Gain  Claimed  Truly  The real reason
  You     +147           3/min  a long ride before the heat
  Chadia    +1    8/min  5/min  a lame calf left alone at camp
  Amina      0    6/min  2/min  a game of draughts with her sister
  Bashir     0    7/min  3/min  a buyer who won't wait long
  Daoud      0    4/min  3/min  a load of salt to pack

Together you gained 148 of a possible 458.
The best line was You, Amina, Bashir, Chadia, Daoud.
They guessed that your minute was worth 3.0, and it was 3.
You leave 147 dates better off than you came. Nobody bargained better!
