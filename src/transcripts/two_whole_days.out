TURNS AT THE TROUGH (seed 7)

Five herders reach the well at dawn. The trough holds 500 litres and refills
at 11 a minute, and each camel drinks 40. You have 6 rounds to bargain over
the line. Anyone who would finish later, or would pay, can refuse a deal.

Your secret: you have a long ride before the heat.
Each minute is worth 4 dates to you. Leave as far ahead as you can.

The others all overstate what a minute is worth to them, by 1 to 4 dates:
  Amina   "My family will be wondering where I am."
  Bashir  "The best stalls at the market go early."
  Chadia  "I left the goats with a child of six."
  Daoud   "The salt caravan won't wait for me."

     Herder  Camels  Claims  Dates  Finds  Done  # watering  . waiting
  1  Amina       17   4/min    500  500 L  6:24  ###
  2  You         12            500   84 L  7:07     ###..
  3  Bashir      18   2/min    500   77 L  8:13          ###.....
  4  Daoud        4   5/min    500   83 L  8:27                  ##
  5  Chadia       8   7/min    500   77 L  8:57                    ##..

Type ideas to see your options, or help for the commands.

The season has 2 days. Everyone's hurry stays the same throughout.

Day 1 of 2. Round 1 of 6. They guess that your minute is worth 3.5. Your move?

You offer:
     Herder  Done          Change  Dates
  1  You     6:18  49 min earlier   -122  you gain 74 in all
  2  Amina   7:07    43 min later   +122  claims that the delay costs 172
  3  Bashir  8:13            same
  4  Daoud   8:27            same
  5  Chadia  8:57            same
Amina hesitates, and refuses. It was close.
No deal.

Amina offers:
     Herder  Done           Change  Dates
  1  Chadia  6:14  163 min earlier   -471
  2  You     6:35   32 min earlier    -92  you gain 36 in all
  3  Bashir  7:40   33 min earlier    -23
  4  Daoud   7:55   32 min earlier    -46
  5  Amina   8:57    153 min later   +632  claims that the delay costs 612

Yes, no or counter?
Bashir agrees.
Chadia agrees.
Daoud agrees.
The bargain is struck.

     Herder  Camels  Claims  Dates  Finds  Done  # watering  . waiting
  1  Chadia       8   7/min     29  500 L  6:14  #
  2  You         12            408  334 L  6:35   ###
  3  Bashir      18   2/min    477   85 L  7:40      ###.....
  4  Daoud        4   5/min    454   80 L  7:55              ##
  5  Amina       17   4/min   1132   85 L  8:57                ###.....

Day 1 of 2. Round 2 of 6. They guess that your minute is worth 4.5. Your move?

Bashir offers:
     Herder  Done          Change  Dates
  1  Chadia  6:14            same
  2  You     6:35            same
  3  Daoud   6:49  66 min earlier   -102
  4  Amina   7:51  66 min earlier   -102
  5  Bashir  8:57    77 min later   +204  claims that the delay costs 154
Amina agrees.
Daoud agrees.
The bargain is struck.

     Herder  Camels  Claims  Dates  Finds  Done  # watering  . waiting
  1  Chadia       8   7/min     29  500 L  6:14  #
  2  You         12            408  334 L  6:35   ###
  3  Daoud        4   5/min    352   85 L  6:49      ##
  4  Amina       17   4/min   1030   79 L  7:51        ###....
  5  Bashir      18   2/min    681   81 L  8:57               ####.....

Day 1 of 2. Round 3 of 6. They guess that your minute is worth 4.5. Your move?

You offer:
     Herder  Done          Change  Dates
  1  Chadia  6:14            same
  2  Daoud   6:24  25 min earlier    -83
  3  You     6:49    14 min later    +83  you gain 27 in all
  4  Amina   7:51            same
  5  Bashir  8:57            same
Daoud refuses flatly.
No deal.

The others have nothing to offer this round.

Day 1 of 2. Round 4 of 6. They guess that your minute is worth 4.0. Your move?

The others have nothing to offer this round.

Day 1 of 2. Round 5 of 6. They guess that your minute is worth 4.0. Your move?
Amina claims 4/min.
  Day  Round          Change  Dates  Rate  Said
    1      1    43 min later   +122   2.8  close
    1      1   153 min later   +632   4.1  offered
    1      2  66 min earlier   -102   1.5  agreed

Daoud offers:
     Herder  Done          Change  Dates
  1  Chadia  6:14            same
  2  Daoud   6:24  25 min earlier    -44
  3  You     6:49    14 min later    +44  you LOSE 12 in all
  4  Amina   7:51            same
  5  Bashir  8:57            same

Yes, no or counter?
No deal.

Day 1 of 2. Round 6 of 6. They guess that your minute is worth 4.4. Your move?

Chadia offers:
     Herder  Done          Change  Dates
  1  Daoud   6:10  39 min earlier   -116
  2  You     6:28   7 min earlier    -34  you LOSE 6 in all
  3  Chadia  6:49    35 min later   +150  claims that the delay costs 245
  4  Amina   7:51            same
  5  Bashir  8:57            same
Daoud hesitates, and refuses. It was close.
No deal.

Day 1 is over. Your gain is +36 today, and +36 so far.

DAY 2

The trough holds 500 litres and refills at 12 a minute.

     Herder  Camels  Claims  Dates  Finds  Done  # watering  . waiting
  1  Chadia      21   7/min    500  500 L  6:36  ###.
  2  Amina        8   4/min    500   92 L  7:02      ##.
  3  Daoud       14   5/min    500   84 L  7:49         ###...
  4  You          3            500   88 L  7:59               #
  5  Bashir      10   2/min    500   88 L  8:32                ###..

Day 2 of 2. Round 1 of 6. They guess that your minute is worth 4.4. Your move?

You offer:
     Herder  Done           Change  Dates
  1  You     6:09  110 min earlier   -121  you gain 319 in all
  2  Chadia  6:46     10 min later    +53  claims that the delay costs 70
  3  Amina   7:12     10 min later    +35  claims that the delay costs 40
  4  Daoud   7:59     10 min later    +33  claims that the delay costs 50
  5  Bashir  8:32             same
Amina agrees.
Chadia agrees.
Daoud agrees.
The bargain is struck.

The others have nothing to offer this round.

     Herder  Camels  Claims  Dates  Finds  Done  # watering  . waiting
  1  You          3            379  500 L  6:09  #
  2  Chadia      21   7/min    553  488 L  6:46   ###.
  3  Amina        8   4/min    535   92 L  7:12       ###.
  4  Daoud       14   5/min    533   84 L  7:59           ###..
  5  Bashir      10   2/min    500   88 L  8:32                ###..

Day 2 of 2. Round 2 of 6. They guess that your minute is worth 4.4. Your move?

Amina offers:
     Herder  Done          Change  Dates
  1  You     6:09            same
  2  Amina   6:23  49 min earlier   -113
  3  Chadia  7:12    26 min later   +113  claims that the delay costs 182
  4  Daoud   7:59            same
  5  Bashir  8:32            same
Chadia hesitates, and refuses. It was close.
No deal.

Day 2 of 2. Round 3 of 6. They guess that your minute is worth 4.4. Your move?

The others have nothing to offer this round.

Day 2 of 2. Round 4 of 6. They guess that your minute is worth 4.4. Your move?

Amina offers:
     Herder  Done          Change  Dates
  1  You     6:09            same
  2  Amina   6:23  49 min earlier   -118
  3  Chadia  7:12    26 min later   +118  claims that the delay costs 182
  4  Daoud   7:59            same
  5  Bashir  8:32            same
Chadia agrees.
The bargain is struck.

     Herder  Camels  Claims  Dates  Finds  Done  # watering  . waiting
  1  You          3            379  500 L  6:09  #
  2  Amina        8   4/min    417  488 L  6:23   #
  3  Chadia      21   7/min    671  336 L  7:12    ####...
  4  Daoud       14   5/min    533   84 L  7:59           ###..
  5  Bashir      10   2/min    500   88 L  8:32                ###..

Day 2 of 2. Round 5 of 6. They guess that your minute is worth 4.4. Your move?
Daoud claims 5/min.
  Day  Round          Change  Dates  Rate  Said
    1      1  32 min earlier    -46   1.4  agreed
    1      2  66 min earlier   -102   1.5  agreed
    1      3  25 min earlier    -83   3.3  refused
    1      5  25 min earlier    -44   1.8  offered
    1      6  39 min earlier   -116   3.0  close
    2      1    10 min later    +33   3.3  agreed

The others have nothing to offer this round.

Day 2 of 2. Round 6 of 6. They guess that your minute is worth 4.4. Your move?

The others have nothing to offer this round.

RESULTS

Day 1. The original line was Amina, You, Bashir, Daoud, Chadia.
The best line was Chadia, You, Daoud, Amina, Bashir.

Bargain 1, offered by Amina in round 1:
     Herder  Original   Now           Change  Net dates  Net gain  This deal
  1  Chadia      8:57  6:14  163 min earlier       -471      +181       +181
  2  You         7:07  6:35   32 min earlier        -92       +36        +36
  3  Bashir      8:13  7:40   33 min earlier        -23       +10        +10
  4  Daoud       8:27  7:55   32 min earlier        -46       +18        +18
  5  Amina       6:24  8:57    153 min later       +632      +173       +173

Bargain 2, offered by Bashir in round 2:
     Herder  Original   Now           Change  Net dates  Net gain  This deal
  1  Chadia      8:57  6:14  163 min earlier       -471      +181          0
  2  You         7:07  6:35   32 min earlier        -92       +36          0
  3  Daoud       8:27  6:49   98 min earlier       -148       +48        +30
  4  Amina       6:24  7:51     87 min later       +530      +269        +96
  5  Bashir      8:13  8:57     44 min later       +181      +137       +127

Day 2. The original line was Chadia, Amina, Daoud, You, Bashir.
The best line was You, Amina, Chadia, Daoud, Bashir.

Bargain 1, offered by you in round 1:
     Herder  Original   Now           Change  Net dates  Net gain  This deal
  1  You         7:59  6:09  110 min earlier       -121      +319       +319
  2  Chadia      6:36  6:46     10 min later        +53       +13        +13
  3  Amina       7:02  7:12     10 min later        +35        +5         +5
  4  Daoud       7:49  7:59     10 min later        +33       +13        +13
  5  Bashir      8:32  8:32             same          0         0          0

Bargain 2, offered by Amina in round 4:
     Herder  Original   Now           Change  Net dates  Net gain  This deal
  1  You         7:59  6:09  110 min earlier       -121      +319          0
  2  Amina       7:02  6:23   39 min earlier        -83       +34        +29
  3  Chadia      6:36  7:12     36 min later       +171       +27        +14
  4  Daoud       7:49  7:59     10 min later        +33       +13          0
  5  Bashir      8:32  8:32             same          0         0          0

The truth comes out:
  Herder  Gain  Claimed  Truly  The real reason
  You     +355           4/min  a long ride before the heat
  Amina   +303    4/min  3/min  a wedding feast to cook for
  Chadia  +208    7/min  4/min  good grazing that won't last
  Bashir  +137    2/min  1/min  a nap in the shade
  Daoud    +61    5/min  2/min  lunch with a cousin

Together you gained 1064, and no line could have done better.
They guessed that your minute was worth 4.4, and it was 4.
You leave 355 dates better off than you came. Nobody bargained better!
