TURNS AT THE TROUGH (seed 200)

Five herders reach the well at dawn. The trough holds 400 litres and refills
at 10 a minute, and each camel drinks 40. You have 6 rounds to bargain over
the line. Anyone who would finish later, or would pay, can refuse a deal.

Your secret: you have a baby due at home any hour.
Each minute is worth 6 dates to you. Leave as far ahead as you can.

The others all overstate what a minute is worth to them, by 1 to 4 dates:
  Amina   "My family will be wondering where I am."
  Bashir  "My creditors are one dune behind me!"
  Chadia  "I left the goats with a child of six."
  Daoud   "The salt caravan won't wait for me."

     Herder  Camels  Claims  Dates  Finds  Done  # watering  . waiting
  1  Bashir       3   8/min    500  400 L  6:09  #
  2  Amina       14   2/min    500  370 L  6:35   ###
  3  You          5            500   70 L  6:55      ##
  4  Daoud       12   7/min    500   70 L  7:43        ###...
  5  Chadia      19   5/min    500   70 L  8:59              ####......

Type ideas to see your options, or help for the commands.

Round 1 of 6. They guess that your minute is worth 3.5. Your move?

Amina offers:
     Herder  Done          Change  Dates
  1  Bashir  6:09            same
  2  Daoud   6:27  76 min earlier   -164
  3  You     6:47   8 min earlier     -6  you gain 42 in all
  4  Amina   7:43    68 min later   +170  claims that the delay costs 136
  5  Chadia  8:59            same

Yes, no or counter?
Daoud agrees.
No deal.

Round 2 of 6. They guess that your minute is worth 3.5. Your move?
Your draft:
     Herder  Done          Change  Dates
  1  Bashir  6:09            same
  2  Daoud   6:27  76 min earlier   -164
  3  You     6:47   8 min earlier     -6  you gain 42 in all
  4  Amina   7:43    68 min later   +170  claims that the delay costs 136
  5  Chadia  8:59            same
It needs a yes from Amina, Daoud. Use pay, ask or offer.

Daoud offers:
     Herder  Done          Change  Dates
  1  Bashir  6:09            same
  2  Daoud   6:27  76 min earlier   -178
  3  Amina   7:23    48 min later    +65  claims that the delay costs 96
  4  You     7:43    48 min later   +113  you LOSE 175 in all
  5  Chadia  8:59            same

Yes, no or counter?

RESULTS

The original line was Bashir, Amina, You, Daoud, Chadia.
No bargain was struck, so it stands.

The truth comes out:
  Herder  Gain  Claimed  Truly  The real reason
  You        0           6/min  a baby due at home any hour
  Amina      0    2/min  1/min  a game of draughts with her sister
  Bashir     0    8/min  4/min  a buyer who won't wait long
  Chadia     0    5/min  2/min  a poem that she wants to finish
  Daoud      0    7/min  4/min  a load of salt to pack

Together you gained 0 of a possible 412.
The best line was You, Bashir, Daoud, Chadia, Amina.
They guessed that your minute was worth 3.5, and it was 6.
You leave no better and no worse off than you came.
