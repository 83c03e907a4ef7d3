TURNS AT THE TROUGH (seed 47)

Five herders reach the well at dawn. The trough holds 400 litres and refills
at 12 a minute, and each camel drinks 40. You have 6 rounds to bargain over
the line. Anyone who would finish later, or would pay, can refuse a deal.

Your secret: you have nothing but a saddle to mend.
Each minute is worth 1 date to you. Leave as far ahead as you can.

The others all overstate what a minute is worth to them, by 1 to 4 dates:
  Amina   "I have forty wedding guests to feed."
  Bashir  "My creditors are one dune behind me!"
  Chadia  "I don't like the look of that sky."
  Daoud   "The salt caravan won't wait for me."

     Herder  Camels  Claims  Dates  Finds  Done  # watering  . waiting
  1  Daoud        6   6/min    500  400 L  6:12  #
  2  You          2            500  304 L  6:20   #
  3  Bashir      14   8/min    500  320 L  6:47    ###
  4  Chadia      21   2/min    500   84 L  7:57       ####.....
  5  Amina       11   6/min    500   84 L  8:34                ###..

Type ideas to see your options, or help for the commands.

Round 1 of 6. They guess that your minute is worth 3.5. Your move?
You don't have that many dates.
That trade would delay others too. Draft an offer that pays them.
That trade would delay others too. Draft an offer that pays them.
There are no notes on Daoud yet.

You offer:
     Herder  Done          Change  Dates
  1  You     6:08  12 min earlier   -140  you LOSE 128 in all
  2  Daoud   6:20     8 min later   +100  claims that the delay costs 48
  3  Bashir  6:49     2 min later    +20  claims that the delay costs 16
  4  Chadia  7:59     2 min later    +10  claims that the delay costs 4
  5  Amina   8:35     1 min later    +10  claims that the delay costs 6
Amina agrees.
Bashir agrees.
Chadia agrees.
Daoud agrees.
The bargain is struck.

Amina offers:
     Herder  Done          Change  Dates
  1  You     6:08            same
  2  Daoud   6:20            same
  3  Bashir  6:49            same
  4  Amina   7:25  70 min earlier    -52
  5  Chadia  8:35    36 min later    +52  claims that the delay costs 72
Chadia agrees.
The bargain is struck.

     Herder  Camels  Claims  Dates  Finds  Done  # watering  . waiting
  1  You          2            360  400 L  6:08  #
  2  Daoud        6   6/min    600  400 L  6:20   #
  3  Bashir      14   8/min    520  304 L  6:49    ###.
  4  Amina       11   6/min    458   92 L  7:25        ##..
  5  Chadia      21   2/min    562   84 L  8:35            ####.....

Round 2 of 6. They guess that your minute is worth 3.5. Your move?

RESULTS

The original line was Daoud, You, Bashir, Chadia, Amina.

Bargain 1, offered by you in round 1:
     Herder  Original   Now          Change  Net dates  Net gain  This deal
  1  You         6:20  6:08  12 min earlier       -140      -128       -128
  2  Daoud       6:12  6:20     8 min later       +100       +84        +84
  3  Bashir      6:47  6:49     2 min later        +20       +12        +12
  4  Chadia      7:57  7:59     2 min later        +10        +8         +8
  5  Amina       8:34  8:35     1 min later        +10        +7         +7

Bargain 2, offered by Amina in round 1:
     Herder  Original   Now          Change  Net dates  Net gain  This deal
  1  You         6:20  6:08  12 min earlier       -140      -128          0
  2  Daoud       6:12  6:20     8 min later       +100       +84          0
  3  Bashir      6:47  6:49     2 min later        +20       +12          0
  4  Amina       8:34  7:25  69 min earlier        -42      +165       +158
  5  Chadia      7:57  8:35    38 min later        +62       +24        +16

The truth comes out:
  Herder  Gain  Claimed  Truly  The real reason
  Amina   +165    6/min  3/min  a wedding feast to cook for
  Daoud    +84    6/min  2/min  lunch with a cousin
  Chadia   +24    2/min  1/min  a poem that she wants to finish
  Bashir   +12    8/min  4/min  a buyer who won't wait long
  You     -128           1/min  nothing but a saddle to mend

Together you gained 157 of a possible 198.
The best line was Bashir, You, Daoud, Amina, Chadia.
They guessed that your minute was worth 3.5, and it was 1.
You leave 128 dates worse off than you came.
