TURNS AT THE TROUGH (seed 19)

Five herders reach the well at dawn. The trough holds 500 litres and refills
at 11 a minute, and each camel drinks 40. You have 6 rounds to bargain over
the line. Anyone who would finish later, or would pay, can refuse a deal.

Your secret: you have a long ride before the heat.
Each minute is worth 3 dates to you. Leave as far ahead as you can.

The others all overstate what a minute is worth to them, by 1 to 4 dates:
  Amina   "My family will be wondering where I am."
  Bashir  "My creditors are one dune behind me!"
  Chadia  "I left the goats with a child of six."
  Daoud   "My knee is no good once the sun is up."

     Herder  Camels  Claims  Dates  Finds  Done  # watering  . waiting
  1  Daoud       16   3/min    500  500 L  6:22  ##
  2  Chadia       6   6/min    500  102 L  6:42    ##.
  3  You         12            500   82 L  7:26       ###..
  4  Bashir       2   8/min    500   86 L  7:34            #
  5  Amina       20   3/min    500   94 L  8:46             ####.....

Type ideas to see your options, or help for the commands.

Round 1 of 6. They guess that your minute is worth 3.5. Your move?

Bashir offers:
     Herder  Done          Change  Dates
  1  Bashir  6:08  86 min earlier   -109
  2  Chadia  6:20  22 min earlier    -32
  3  You     6:38  48 min earlier    -34  you gain 110 in all
  4  Daoud   7:34    72 min later   +175  claims that the delay costs 216
  5  Amina   8:46            same

Yes, no or counter?
Chadia agrees.
Daoud agrees.
No deal.

Round 2 of 6. They guess that your minute is worth 3.5. Your move?

Bashir offers:
     Herder  Done          Change  Dates
  1  Bashir  6:08  86 min earlier   -113
  2  Daoud   6:30     8 min later    +19  claims that the delay costs 24
  3  Chadia  6:50     8 min later    +43  claims that the delay costs 48
  4  You     7:34     8 min later    +51  you gain 27 in all
  5  Amina   8:46            same

Yes, no or counter?

RESULTS

The original line was Daoud, Chadia, You, Bashir, Amina.
No bargain was struck, so it stands.

The truth comes out:
  Herder  Gain  Claimed  Truly  The real reason
  You        0           3/min  a long ride before the heat
  Amina      0    3/min  1/min  a game of draughts with her sister
  Bashir     0    8/min  6/min  a debt that falls due at noon
  Chadia     0    6/min  4/min  good grazing that won't last
  Daoud      0    3/min  1/min  lunch with a cousin

Together you gained 0 of a possible 676.
The best line was Bashir, Chadia, You, Daoud, Amina.
They guessed that your minute was worth 3.5, and it was 3.
You leave no better and no worse off than you came.
