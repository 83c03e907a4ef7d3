TURNS AT THE TROUGH (seed 405)

Five herders reach the well at dawn. The trough holds 300 litres and refills
at 10 a minute, and each camel drinks 40. You have 6 rounds to bargain over
the line. Anyone who would finish later, or would pay, can refuse a deal.

Your secret: you have nothing but a saddle to mend.
Each minute is worth 2 dates to you. Leave as far ahead as you can.

The others all overstate what a minute is worth to them, by 1 to 4 dates:
  Amina   "My family will be wondering where I am."
  Bashir  "The best stalls at the market go early."
  Chadia  "A sandstorm is bearing down on my tents!"
  Daoud   "My knee is no good once the sun is up."

     Herder  Camels  Claims  Dates  Finds  Done  # watering  . waiting
  1  You          5            500  300 L  6:11  #
  2  Daoud       12   4/min    500  210 L  6:45   ###.
  3  Chadia       2   9/min    500   70 L  6:53       #
  4  Bashir      21   4/min    500   70 L  8:17        ####.......
  5  Amina       17   3/min    500   70 L  9:25                   ###.....

Type ideas to see your options, or help for the commands.

Round 1 of 6. They guess that your minute is worth 3.5. Your move?

Chadia offers:
     Herder  Done          Change  Dates
  1  Chadia  6:08  45 min earlier    -80
  2  You     6:19     8 min later    +52  you gain 36 in all
  3  Daoud   6:53     8 min later    +28  claims that the delay costs 32
  4  Bashir  8:17            same
  5  Amina   9:25            same

Yes, no or counter?
Daoud agrees.
No deal.

Round 2 of 6. They guess that your minute is worth 3.5. Your move?

Chadia offers:
     Herder  Done          Change  Dates
  1  You     6:11            same
  2  Chadia  6:19  34 min earlier    -27
  3  Daoud   6:53     8 min later    +27  claims that the delay costs 32
  4  Bashir  8:17            same
  5  Amina   9:25            same
Daoud agrees.
The bargain is struck.

     Herder  Camels  Claims  Dates  Finds  Done  # watering  . waiting
  1  You          5            500  300 L  6:11  #
  2  Chadia       2   9/min    473  210 L  6:19   #
  3  Daoud       12   4/min    527  210 L  6:53    ###.
  4  Bashir      21   4/min    500   70 L  8:17        ####.......
  5  Amina       17   3/min    500   70 L  9:25                   ###.....

Round 3 of 6. They guess that your minute is worth 3.5. Your move?

Chadia offers:
     Herder  Done          Change  Dates
  1  Chadia  6:08  11 min earlier    -35
  2  You     6:19     8 min later    +35  you gain 19 in all
  3  Daoud   6:53            same
  4  Bashir  8:17            same
  5  Amina   9:25            same

Yes, no or counter?

RESULTS

The original line was You, Daoud, Chadia, Bashir, Amina.

Bargain 1, offered by Chadia in round 2:
     Herder  Original   Now          Change  Net dates  Net gain  This deal
  1  You         6:11  6:11            same          0         0          0
  2  Chadia      6:53  6:19  34 min earlier        -27      +177       +177
  3  Daoud       6:45  6:53     8 min later        +27       +19        +19
  4  Bashir      8:17  8:17            same          0         0          0
  5  Amina       9:25  9:25            same          0         0          0

The truth comes out:
  Herder  Gain  Claimed  Truly  The real reason
  Chadia  +177    9/min  6/min  a lame calf left alone at camp
  Daoud    +19    4/min  1/min  lunch with a cousin
  You        0           2/min  nothing but a saddle to mend
  Amina      0    3/min  2/min  a game of draughts with her sister
  Bashir     0    4/min  1/min  a nap in the shade

Together you gained 196 of a possible 374.
The best line was Chadia, You, Amina, Daoud, Bashir.
They guessed that your minute was worth 3.5, and it was 2.
You leave no better and no worse off than you came.
