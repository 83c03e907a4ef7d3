TURNS AT THE TROUGH (seed 97)

Five herders reach the well at dawn. The trough holds 400 litres and refills
at 10 a minute, and each camel drinks 40. You have 6 rounds to bargain over
the line. Anyone who would finish later, or would pay, can refuse a deal.

Your secret: you have nothing but a saddle to mend.
Each minute is worth 1 date to you. Leave as far ahead as you can.

The others all overstate what a minute is worth to them, by 1 to 4 dates:
  Amina   "I have forty wedding guests to feed."
  Bashir  "The best stalls at the market go early."
  Chadia  "I left the goats with a child of six."
  Daoud   "The salt caravan won't wait for me."

     Herder  Camels  Claims  Dates  Finds  Done  # watering  . waiting
  1  Bashir       9   2/min    500  400 L  6:15  #
  2  Chadia      23   5/min    500  190 L  7:35   ####......
  3  Amina        3   7/min    500   70 L  7:47             ##
  4  You          7            500   70 L  8:15               ##.
  5  Daoud       14   6/min    500   70 L  9:11                  ###....

Type ideas to see your options, or help for the commands.

Round 1 of 6. They guess that your minute is worth 3.5. Your move?

Amina offers:
     Herder  Done          Change  Dates
  1  Amina   6:09  98 min earlier    -67
  2  Bashir  6:24     9 min later    +13  claims that the delay costs 18
  3  Chadia  7:47    12 min later    +54  claims that the delay costs 60
  4  You     8:15            same
  5  Daoud   9:11            same
Bashir agrees.
Chadia agrees.
The bargain is struck.

     Herder  Camels  Claims  Dates  Finds  Done  # watering  . waiting
  1  Amina        3   7/min    433  400 L  6:09  #
  2  Bashir       9   2/min    513  370 L  6:24   ##
  3  Chadia      23   5/min    554  160 L  7:47     ####......
  4  You          7            500   70 L  8:15               ##.
  5  Daoud       14   6/min    500   70 L  9:11                  ###....

Round 2 of 6. They guess that your minute is worth 3.5. Your move?

Bashir offers:
     Herder  Done           Change  Dates
  1  Amina   6:09             same
  2  You     6:22  113 min earlier   -351  you LOSE 238 in all
  3  Chadia  7:39    8 min earlier    -18
  4  Bashir  8:15    111 min later   +369  claims that the delay costs 222
  5  Daoud   9:11             same

Yes, no or counter?
Chadia agrees.
No deal.

Round 3 of 6. They guess that your minute is worth 2.7. Your move?

Chadia offers:
     Herder  Done          Change  Dates
  1  Amina   6:09            same
  2  Bashir  6:24            same
  3  You     6:43  92 min earlier   -153  you LOSE 61 in all
  4  Daoud   7:39  92 min earlier   -306
  5  Chadia  9:11    84 min later   +459  claims that the delay costs 420

Yes, no or counter?
Daoud agrees.
No deal.

Round 4 of 6. They guess that your minute is worth 2.1. Your move?

Daoud offers:
     Herder  Done           Change  Dates
  1  Amina   6:09             same
  2  Daoud   6:35  156 min earlier   -343
  3  Chadia  8:07     20 min later    +84  claims that the delay costs 100
  4  You     8:35     20 min later    +64  you gain 44 in all
  5  Bashir  9:11    167 min later   +195  claims that the delay costs 334

Yes, no or counter?
Bashir agrees.
Chadia agrees.
No deal.

Round 5 of 6. They guess that your minute is worth 2.8. Your move?

Bashir offers:
     Herder  Done           Change  Dates
  1  Amina   6:09             same
  2  Daoud   6:35  156 min earlier   -500
  3  Chadia  8:07     20 min later    +82  claims that the delay costs 100
  4  You     8:35     20 min later    +82  you gain 62 in all
  5  Bashir  9:11    167 min later   +336  claims that the delay costs 334

Yes, no or counter?
Chadia agrees.
Daoud agrees.
No deal.

Round 6 of 6. They guess that your minute is worth 3.8. Your move?

Bashir offers:
     Herder  Done           Change  Dates
  1  Amina   6:09             same
  2  Daoud   6:35  156 min earlier   -500
  3  Chadia  8:07     20 min later    +81  claims that the delay costs 100
  4  You     8:35     20 min later   +121  you gain 101 in all
  5  Bashir  9:11    167 min later   +298  claims that the delay costs 334

Yes or no?
Chadia agrees.
Daoud agrees.
No deal.

RESULTS

The original line was Bashir, Chadia, Amina, You, Daoud.

Bargain 1, offered by Amina in round 1:
     Herder  Original   Now          Change  Net dates  Net gain  This deal
  1  Amina       7:47  6:09  98 min earlier        -67      +227       +227
  2  Bashir      6:15  6:24     9 min later        +13        +4         +4
  3  Chadia      7:35  7:47    12 min later        +54       +18        +18
  4  You         8:15  8:15            same          0         0          0
  5  Daoud       9:11  9:11            same          0         0          0

The truth comes out:
  Herder  Gain  Claimed  Truly  The real reason
  Amina   +227    7/min  3/min  a wedding feast to cook for
  Chadia   +18    5/min  3/min  good grazing that won't last
  Bashir    +4    2/min  1/min  a nap in the shade
  You        0           1/min  nothing but a saddle to mend
  Daoud      0    6/min  4/min  a load of salt to pack

Together you gained 249 of a possible 634.
The best line was Amina, Daoud, You, Chadia, Bashir.
They guessed that your minute was worth 3.8, and it was 1.
You leave no better and no worse off than you came.
