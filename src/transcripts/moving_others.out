TURNS AT THE TROUGH (seed 45)

Five herders reach the well at dawn. The trough holds 300 litres and refills
at 10 a minute, and each camel drinks 40. You have 6 rounds to bargain over
the line. Anyone who would finish later, or would pay, can refuse a deal.

Your secret: you have a long ride before the heat.
Each minute is worth 3 dates to you. Leave as far ahead as you can.

The others all overstate what a minute is worth to them, by 1 to 4 dates:
  Amina   "I have forty wedding guests to feed."
  Bashir  "A rich buyer is asking for me by name."
  Chadia  "I don't like the look of that sky."
  Daoud   "My knee is no good once the sun is up."

     Herder  Camels  Claims  Dates  Finds  Done  # watering  . waiting
  1  Amina        2   6/min    500  300 L  6:08  #
  2  Chadia       7   4/min    500  300 L  6:21   #
  3  Daoud       21   4/min    500  150 L  7:37    ####......
  4  Bashir      10   7/min    500   70 L  8:17              ##...
  5  You         16            500   70 L  9:21                   ###.....

Type ideas to see your options, or help for the commands.

Round 1 of 6. They guess that your minute is worth 3.5. Your move?
Your draft:
     Herder  Done          Change  Dates
  1  Amina   6:08            same
  2  Chadia  6:21            same
  3  Daoud   7:37            same
  4  You     8:41  40 min earlier         you gain 120 in all
  5  Bashir  9:21    64 min later         claims that the delay costs 448
It needs a yes from Bashir. Use pay, ask or offer.

You offer:
     Herder  Done         Change  Dates
  1  Chadia  6:13  8 min earlier
  2  Amina   6:21   13 min later   +100  claims that the delay costs 78
  3  Daoud   7:37           same
  4  Bashir  8:17           same
  5  You     9:21           same   -100  you LOSE 100 in all
Amina agrees.
The bargain is struck.

Amina offers:
     Herder  Done          Change  Dates
  1  Amina   6:08  13 min earlier    -28
  2  Chadia  6:21     8 min later    +28  claims that the delay costs 32
  3  Daoud   7:37            same
  4  Bashir  8:17            same
  5  You     9:21            same
Chadia agrees.
The bargain is struck.

     Herder  Camels  Claims  Dates  Finds  Done  # watering  . waiting
  1  Amina        2   6/min    572  300 L  6:08  #
  2  Chadia       7   4/min    528  300 L  6:21   #
  3  Daoud       21   4/min    500  150 L  7:37    ####......
  4  Bashir      10   7/min    500   70 L  8:17              ##...
  5  You         16            400   70 L  9:21                   ###.....

Round 2 of 6. They guess that your minute is worth 3.5. Your move?
An offer has to change the line. Use swap, move or order.
Your draft:
     Herder  Done           Change  Dates
  1  You     6:41  160 min earlier         you gain 480 in all
  2  Bashir  7:21   56 min earlier
  3  Amina   7:29     81 min later         claims that the delay costs 486
  4  Daoud   8:53     76 min later         claims that the delay costs 304
  5  Chadia  9:21    180 min later         claims that the delay costs 720
It needs a yes from Amina, Chadia, Daoud. Use pay, ask or offer.

RESULTS

The original line was Amina, Chadia, Daoud, Bashir, You.

Bargain 1, offered by you in round 1:
     Herder  Original   Now         Change  Net dates  Net gain  This deal
  1  Chadia      6:21  6:13  8 min earlier          0        +8         +8
  2  Amina       6:08  6:21   13 min later       +100       +48        +48
  3  Daoud       7:37  7:37           same          0         0          0
  4  Bashir      8:17  8:17           same          0         0          0
  5  You         9:21  9:21           same       -100      -100       -100

Bargain 2, offered by Amina in round 1:
     Herder  Original   Now  Change  Net dates  Net gain  This deal
  1  Amina       6:08  6:08    same        +72       +72        +24
  2  Chadia      6:21  6:21    same        +28       +28        +20
  3  Daoud       7:37  7:37    same          0         0          0
  4  Bashir      8:17  8:17    same          0         0          0
  5  You         9:21  9:21    same       -100      -100          0

The truth comes out:
  Herder  Gain  Claimed  Truly  The real reason
  Amina    +72    6/min  4/min  a wedding feast to cook for
  Chadia   +28    4/min  1/min  a poem that she wants to finish
  Bashir     0    7/min  3/min  a buyer who won't wait long
  Daoud      0    4/min  3/min  a load of salt to pack
  You     -100           3/min  a long ride before the heat

Together you gained 0 of a possible 264.
The best line was Amina, Bashir, You, Daoud, Chadia.
They guessed that your minute was worth 3.5, and it was 3.
You leave 100 dates worse off than you came.
