TURNS AT THE TROUGH (seed 7)

Five herders reach the well at dawn. The trough holds 500 litres and refills
at 11 a minute, and each camel drinks 40. You have 6 rounds to bargain over
the line. Anyone who would finish later, or would pay, can refuse a deal.

Your secret: you have a long ride before the heat.
Each minute is worth 4 dates to you. Leave as far ahead as you can.

The others all overstate what a minute is worth to them, by 1 to 4 dates:
  Amina   "My family will be wondering where I am."
  Bashir  "The best stalls at the market go early."
  Chadia  "I left the goats with a child of six."
  Daoud   "The salt caravan won't wait for me."

     Herder  Camels  Claims  Dates  Finds  Done  # watering  . waiting
  1  Amina       17   4/min    500  500 L  6:24  ###
  2  You         12            500   84 L  7:07     ###..
  3  Bashir      18   2/min    500   77 L  8:13          ###.....
  4  Daoud        4   5/min    500   83 L  8:27                  ##
  5  Chadia       8   7/min    500   77 L  8:57                    ##..

Type ideas to see your options, or help for the commands.

The season has 2 days. Everyone's hurry stays the same throughout.

Day 1 of 2. Round 1 of 6. They guess that your minute is worth 3.5. Your move?
The minutes that each herder would gain or lose:
  Try          Worth to you   You  Amina  Bashir  Chadia  Daoud
  move 1               +196   +49    -43       0       0      0
  move 3               -264   -66      0     +44       0      0
  move 4               -320   -80      0     +44       0    +43
  swap daoud           -320   -80      0     +29       0   +109
  move 5               -440  -110      0     +44     +44    +43
  swap chadia          -440  -110      0     +15    +124    +14
Pay those who lose time, and ask a share from those who gain it.

You offer:
     Herder  Done          Change  Dates
  1  You     6:18  49 min earlier   -160  you gain 36 in all
  2  Amina   7:07    43 min later   +160  claims that the delay costs 172
  3  Bashir  8:13            same
  4  Daoud   8:27            same
  5  Chadia  8:57            same
Amina agrees.
The bargain is struck.

Amina offers:
     Herder  Done           Change  Dates
  1  You     6:18             same
  2  Chadia  6:35  142 min earlier   -410
  3  Bashir  7:40   33 min earlier    -23
  4  Daoud   7:55   32 min earlier    -46
  5  Amina   8:57    110 min later   +479  claims that the delay costs 440
Bashir agrees.
Chadia agrees.
Daoud agrees.
The bargain is struck.

     Herder  Camels  Claims  Dates  Finds  Done  # watering  . waiting
  1  You         12            340  500 L  6:18  ##
  2  Chadia       8   7/min     90  218 L  6:35    ##
  3  Bashir      18   2/min    477   85 L  7:40      ###.....
  4  Daoud        4   5/min    454   80 L  7:55              ##
  5  Amina       17   4/min   1139   85 L  8:57                ###.....

Day 1 of 2. Round 2 of 6. They guess that your minute is worth 4.7. Your move?
The minutes that each herder would gain or lose:
  Try          Worth to you   You  Amina  Bashir  Chadia  Daoud
  move 2                -68   -17      0       0     +21      0
  move 3               -328   -82      0     +43     +21      0
  swap bashir          -328   -82      0     +73     -22      0
  move 4               -388   -97      0     +43     +21    +44
  swap daoud           -388   -97      0     +29     +11   +105
  move 5               -636  -159    +44     +43     +21    +44
  swap amina           -636  -159   +153     -18     -18    -18
Pay those who lose time, and ask a share from those who gain it.

Day 1 is over. Your gain is +36 today, and +36 so far.

DAY 2

The trough holds 500 litres and refills at 12 a minute.

     Herder  Camels  Claims  Dates  Finds  Done  # watering  . waiting
  1  Chadia      21   7/min    500  500 L  6:36  ###.
  2  Amina        8   4/min    500   92 L  7:02      ##.
  3  Daoud       14   5/min    500   84 L  7:49         ###...
  4  You          3            500   88 L  7:59               #
  5  Bashir      10   2/min    500   88 L  8:32                ###..

Day 2 of 2. Round 1 of 6. They guess that your minute is worth 4.7. Your move?
The minutes that each herder would gain or lose:
  Try          Worth to you   You  Amina  Bashir  Chadia  Daoud
  move 1               +440  +110    -10       0     -10    -10
  swap chadia          +440  +110    +39       0     -83    +60
  move 2               +292   +73    -10       0       0    -10
  swap amina           +292   +73    -57       0       0    +17
  move 3               +188   +47      0       0       0    -10
  move 5               -132   -33      0     +10       0      0
Pay those who lose time, and ask a share from those who gain it.

RESULTS

Day 1. The original line was Amina, You, Bashir, Daoud, Chadia.
The best line was Chadia, You, Daoud, Amina, Bashir.

Bargain 1, offered by you in round 1:
     Herder  Original   Now          Change  Net dates  Net gain  This deal
  1  You         7:07  6:18  49 min earlier       -160       +36        +36
  2  Amina       6:24  7:07    43 min later       +160       +31        +31
  3  Bashir      8:13  8:13            same          0         0          0
  4  Daoud       8:27  8:27            same          0         0          0
  5  Chadia      8:57  8:57            same          0         0          0

Bargain 2, offered by Amina in round 1:
     Herder  Original   Now           Change  Net dates  Net gain  This deal
  1  You         7:07  6:18   49 min earlier       -160       +36          0
  2  Chadia      8:57  6:35  142 min earlier       -410      +158       +158
  3  Bashir      8:13  7:40   33 min earlier        -23       +10        +10
  4  Daoud       8:27  7:55   32 min earlier        -46       +18        +18
  5  Amina       6:24  8:57    153 min later       +639      +180       +149

Day 2. The original line was Chadia, Amina, Daoud, You, Bashir.
The best line was You, Amina, Chadia, Daoud, Bashir.
No bargain was struck, so it stands.

The truth comes out:
  Herder  Gain  Claimed  Truly  The real reason
  Amina   +180    4/min  3/min  a wedding feast to cook for
  Chadia  +158    7/min  4/min  good grazing that won't last
  You      +36           4/min  a long ride before the heat
  Daoud    +18    5/min  2/min  lunch with a cousin
  Bashir   +10    2/min  1/min  a nap in the shade

Together you gained 402 of a possible 1064.
They guessed that your minute was worth 4.7, and it was 4.
You leave 36 dates better off than you came. 2 of the others did better.
