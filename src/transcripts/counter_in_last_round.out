TURNS AT THE TROUGH (seed 24)

Five herders reach the well at dawn. The trough holds 500 litres and refills
at 13 a minute, and each camel drinks 40. You have 6 rounds to bargain over
the line. Anyone who would finish later, or would pay, can refuse a deal.

Your secret: you have a long ride before the heat.
Each minute is worth 3 dates to you. Leave as far ahead as you can.

The others all overstate what a minute is worth to them, by 1 to 4 dates:
  Amina   "My only daughter is married within the hour!"
  Bashir  "The best stalls at the market go early."
  Chadia  "I don't like the look of that sky."
  Daoud   "The salt caravan won't wait for me."

     Herder  Camels  Claims  Dates  Finds  Done  # watering  . waiting
  1  Chadia      18   3/min    500  500 L  6:24  ###
  2  Daoud        3   7/min    500   92 L  6:34     #
  3  Amina       12   8/min    500  102 L  7:11      ##..
  4  Bashir       8   4/min    500  103 L  7:35          ##.
  5  You         13            500   95 L  8:15             ###..

Type ideas to see your options, or help for the commands.

The season has 3 days. Everyone's hurry stays the same throughout.

Day 1 of 3. Round 1 of 6. They guess that your minute is worth 3.5. Your move?

Amina offers:
     Herder  Done          Change  Dates
  1  Amina   6:18  53 min earlier    -99
  2  Daoud   6:27   7 min earlier    -15
  3  Chadia  7:11    47 min later   +114  claims that the delay costs 141
  4  Bashir  7:35            same
  5  You     8:15            same
Chadia agrees.
Daoud agrees.
The bargain is struck.

     Herder  Camels  Claims  Dates  Finds  Done  # watering  . waiting
  1  Amina       12   8/min    401  500 L  6:18  ##
  2  Daoud        3   7/min    485  254 L  6:27    #
  3  Chadia      18   3/min    614  251 L  7:11     ###..
  4  Bashir       8   4/min    500  103 L  7:35          ##.
  5  You         13            500   95 L  8:15             ###..

Day 1 of 3. Round 2 of 6. They guess that your minute is worth 3.5. Your move?

Bashir offers:
     Herder  Done          Change  Dates
  1  Amina   6:18            same
  2  Daoud   6:27            same
  3  Bashir  6:41  54 min earlier    -57
  4  Chadia  7:35    24 min later    +57  claims that the delay costs 72
  5  You     8:15            same
Chadia agrees.
The bargain is struck.

     Herder  Camels  Claims  Dates  Finds  Done  # watering  . waiting
  1  Amina       12   8/min    401  500 L  6:18  ##
  2  Daoud        3   7/min    485  254 L  6:27    #
  3  Bashir       8   4/min    443  251 L  6:41     ##
  4  Chadia      18   3/min    671  113 L  7:35       ###...
  5  You         13            500   95 L  8:15             ###..

Day 1 of 3. Round 3 of 6. They guess that your minute is worth 3.5. Your move?

Chadia offers:
     Herder  Done          Change  Dates
  1  Amina   6:18            same
  2  Daoud   6:27            same
  3  Bashir  6:41            same
  4  You     7:20  55 min earlier   -183  you LOSE 18 in all
  5  Chadia  8:15    40 min later   +183  claims that the delay costs 120

Yes, no or counter?
The bargain is struck.

     Herder  Camels  Claims  Dates  Finds  Done  # watering  . waiting
  1  Amina       12   8/min    401  500 L  6:18  ##
  2  Daoud        3   7/min    485  254 L  6:27    #
  3  Bashir       8   4/min    443  251 L  6:41     ##
  4  You         13            317  113 L  7:20       ###..
  5  Chadia      18   3/min    854  100 L  8:15            ###...

Day 1 of 3. Round 4 of 6. They guess that your minute is worth 4.7. Your move?

Daoud offers:
     Herder  Done          Change  Dates
  1  Daoud   6:09  18 min earlier    -43
  2  Amina   6:27     9 min later    +43  claims that the delay costs 72
  3  Bashir  6:41            same
  4  You     7:20            same
  5  Chadia  8:15            same
Amina agrees.
The bargain is struck.

     Herder  Camels  Claims  Dates  Finds  Done  # watering  . waiting
  1  Daoud        3   7/min    442  500 L  6:09  #
  2  Amina       12   8/min    444  497 L  6:27   ##
  3  Bashir       8   4/min    443  251 L  6:41     ##
  4  You         13            317  113 L  7:20       ###..
  5  Chadia      18   3/min    854  100 L  8:15            ###...

Day 1 of 3. Round 5 of 6. They guess that your minute is worth 4.7. Your move?

Amina offers:
     Herder  Done          Change  Dates
  1  Daoud   6:09            same
  2  You     6:28  52 min earlier   -294  you LOSE 138 in all
  3  Bashir  6:43     2 min later     +5  claims that the delay costs 8
  4  Amina   7:20    53 min later   +289  claims that the delay costs 424
  5  Chadia  8:15            same
Bashir hesitates, and refuses. It was close.
No deal.

Day 1 of 3. Round 6 of 6. They guess that your minute is worth 4.7. Your move?

Bashir offers:
     Herder  Done          Change  Dates
  1  Daoud   6:09            same
  2  Amina   6:27            same
  3  You     6:55  25 min earlier   -149  you LOSE 74 in all
  4  Bashir  7:20    39 min later   +149  claims that the delay costs 156
  5  Chadia  8:15            same

Yes or no?
No deal.

Day 1 is over. Your gain is -18 today, and -18 so far.

DAY 2

The trough holds 300 litres and refills at 12 a minute.

     Herder  Camels  Claims  Dates  Finds  Done  # watering  . waiting
  1  Chadia       5   3/min    500  300 L  6:11  #
  2  You         10            500  232 L  6:32   ###
  3  Bashir      24   4/min    500   84 L  7:52      ####......
  4  Amina        3   8/min    500   84 L  8:02                #
  5  Daoud       16   7/min    500   84 L  8:56                 ###....

Day 2 of 3. Round 1 of 6. They guess that your minute is worth 4.4. Your move?
An offer has to change the line. Use swap, move or order.

Amina offers:
     Herder  Done           Change  Dates
  1  Amina   6:09  113 min earlier   -122
  2  Chadia  6:20      9 min later    +22  claims that the delay costs 27
  3  You     6:42     10 min later    +65  you gain 35 in all
  4  Bashir  8:02     10 min later    +35  claims that the delay costs 40
  5  Daoud   8:56             same

Yes, no or counter?

RESULTS

Day 1. The original line was Chadia, Daoud, Amina, Bashir, You.
The best line was Daoud, Amina, Bashir, You, Chadia.

Bargain 1, offered by Amina in round 1:
     Herder  Original   Now          Change  Net dates  Net gain  This deal
  1  Amina       7:11  6:18  53 min earlier        -99      +113       +113
  2  Daoud       6:34  6:27   7 min earlier        -15        +6         +6
  3  Chadia      6:24  7:11    47 min later       +114       +20        +20
  4  Bashir      7:35  7:35            same          0         0          0
  5  You         8:15  8:15            same          0         0          0

Bargain 2, offered by Bashir in round 2:
     Herder  Original   Now          Change  Net dates  Net gain  This deal
  1  Amina       7:11  6:18  53 min earlier        -99      +113          0
  2  Daoud       6:34  6:27   7 min earlier        -15        +6          0
  3  Bashir      7:35  6:41  54 min earlier        -57      +105       +105
  4  Chadia      6:24  7:35    71 min later       +171       +29         +9
  5  You         8:15  8:15            same          0         0          0

Bargain 3, offered by Chadia in round 3:
     Herder  Original   Now          Change  Net dates  Net gain  This deal
  1  Amina       7:11  6:18  53 min earlier        -99      +113          0
  2  Daoud       6:34  6:27   7 min earlier        -15        +6          0
  3  Bashir      7:35  6:41  54 min earlier        -57      +105          0
  4  You         8:15  7:20  55 min earlier       -183       -18        -18
  5  Chadia      6:24  8:15   111 min later       +354      +132       +103

Bargain 4, offered by Daoud in round 4:
     Herder  Original   Now          Change  Net dates  Net gain  This deal
  1  Daoud       6:34  6:09  25 min earlier        -58       +17        +11
  2  Amina       7:11  6:27  44 min earlier        -56      +120         +7
  3  Bashir      7:35  6:41  54 min earlier        -57      +105          0
  4  You         8:15  7:20  55 min earlier       -183       -18          0
  5  Chadia      6:24  8:15   111 min later       +354      +132          0

Day 2. The original line was Chadia, You, Bashir, Amina, Daoud.
The best line was Amina, You, Chadia, Daoud, Bashir.
No bargain was struck, so it stands.

The truth comes out:
  Herder  Gain  Claimed  Truly  The real reason
  Chadia  +132    3/min  2/min  a poem that she wants to finish
  Amina   +120    8/min  4/min  a wedding feast to cook for
  Bashir  +105    4/min  3/min  a buyer who won't wait long
  Daoud    +17    7/min  3/min  a load of salt to pack
  You      -18           3/min  a long ride before the heat

Together you gained 356 of a possible 812.
They guessed that your minute was worth 4.4, and it was 3.
You leave 18 dates worse off than you came.
