TURNS AT THE TROUGH (seed 12)

Five herders reach the well at dawn. The trough holds 300 litres and refills
at 13 a minute, and each camel drinks 40. You have 6 rounds to bargain over
the line. Anyone who would finish later, or would pay, can refuse a deal.

Your secret: you have nothing but a saddle to mend.
Each minute is worth 2 dates to you. Leave as far ahead as you can.

The others all overstate what a minute is worth to them, by 1 to 4 dates:
  Amina   "My family will be wondering where I am."
  Bashir  "A rich buyer is asking for me by name."
  Chadia  "I left the goats with a child of six."
  Daoud   "My knee is no good once the sun is up."

     Herder  Camels  Claims  Dates  Finds  Done  # watering  . waiting
  1  Chadia      10   7/min    500  300 L  6:16  ##
  2  Amina        8   2/min    500  108 L  6:40    ##.
  3  Daoud       23   2/min    500  100 L  7:51       ####....
  4  Bashir      14   5/min    500  103 L  8:34               ###...
  5  You          4            500  102 L  8:46                     #

Type ideas to see your options, or help for the commands.

The season has 2 days. Everyone's hurry stays the same throughout.

Day 1 of 2. Round 1 of 6. They guess that your minute is worth 3.5. Your move?

You offer:
     Herder  Done          Change  Dates
  1  Chadia  6:16            same
  2  Amina   6:40            same
  3  Daoud   7:51            same
  4  You     8:03  43 min earlier         you gain 86 in all
  5  Bashir  8:46    12 min later         claims that the delay costs 60
Bashir refuses flatly.
No deal.

Day 1 of 2. Round 1 of 6. They guess that your minute is worth 3.5. Your move?
You have already tipped today.

Day 1 is over. Your gain is 0 today, and 0 so far.

DAY 2

The trough holds 300 litres and refills at 13 a minute.

     Herder  Camels  Claims  Dates  Finds  Done  # watering  . waiting
  1  Amina       15   2/min    500  300 L  6:31  ###
  2  Daoud       11   2/min    500  103 L  7:04     ###..
  3  You          4            500   92 L  7:17          #
  4  Chadia      18   7/min    500  101 L  8:12           ####...
  5  Bashir       5   5/min    500   96 L  8:27                  ##

Day 2 of 2. Round 1 of 6. They guess that your minute is worth 3.5. Your move?

You offer:
     Herder  Done          Change  Dates
  1  Amina   6:31            same
  2  You     6:43  34 min earlier    -19  you gain 49 in all
  3  Daoud   7:17    13 min later    +19  claims that the delay costs 26
  4  Chadia  8:12            same
  5  Bashir  8:27            same
Daoud agrees.
The bargain is struck.

     Herder  Camels  Claims  Dates  Finds  Done  # watering  . waiting
  1  Amina       15   2/min    500  300 L  6:31  ###
  2  You          4            481  103 L  6:43     ##
  3  Daoud       11   2/min    519   99 L  7:17       ##..
  4  Chadia      18   7/min    500  101 L  8:12           ####...
  5  Bashir       5   5/min    500   96 L  8:27                  ##

Day 2 of 2. Round 1 of 6. They guess that your minute is worth 3.5. Your move?
Bashir claims 5/min.
  Day  Round        Change  Dates  Rate  Said
    1      1  12 min later      0        refused

RESULTS

Day 1. The original line was Chadia, Amina, Daoud, Bashir, You.
The best line was Chadia, You, Bashir, Amina, Daoud.
No bargain was struck, so it stands.

Day 2. The original line was Amina, Daoud, You, Chadia, Bashir.
The best line was You, Bashir, Chadia, Daoud, Amina.

Bargain 1, offered by you in round 1:
     Herder  Original   Now          Change  Net dates  Net gain  This deal
  1  Amina       6:31  6:31            same          0         0          0
  2  You         7:17  6:43  34 min earlier        -19       +49        +49
  3  Daoud       7:04  7:17    13 min later        +19        +6         +6
  4  Chadia      8:12  8:12            same          0         0          0
  5  Bashir      8:27  8:27            same          0         0          0

The truth comes out:
  Herder  Gain  Claimed  Truly  The real reason
  You      +49           2/min  nothing but a saddle to mend
  Daoud     +6    2/min  1/min  lunch with a cousin
  Amina      0    2/min  1/min  a game of draughts with her sister
  Bashir     0    5/min  2/min  a nap in the shade
  Chadia     0    7/min  5/min  a lame calf left alone at camp

Together you gained 55 of a possible 892.
They guessed that your minute was worth 3.5, and it was 2.
You leave 49 dates better off than you came. Nobody bargained better!
