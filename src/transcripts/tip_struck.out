TURNS AT THE TROUGH (seed 8)

Five herders reach the well at dawn. The trough holds 500 litres and refills
at 12 a minute, and each camel drinks 40. You have 6 rounds to bargain over
the line. Anyone who would finish later, or would pay, can refuse a deal.

Your secret: you have a baby due at home any hour.
Each minute is worth 6 dates to you. Leave as far ahead as you can.

The others all overstate what a minute is worth to them, by 1 to 4 dates:
  Amina   "I have forty wedding guests to feed."
  Bashir  "A rich buyer is asking for me by name."
  Chadia  "I left the goats with a child of six."
  Daoud   "The Sultan himself is waiting for this milk!"

     Herder  Camels  Claims  Dates  Finds  Done  # watering  . waiting
  1  Chadia      21   5/min    500  500 L  6:36  ###.
  2  Amina        8   5/min    500   92 L  7:02      ##.
  3  Daoud       14   8/min    500   84 L  7:49         ###...
  4  You          3            500   88 L  7:59               #
  5  Bashir      10   5/min    500   88 L  8:32                ###..

Type ideas to see your options, or help for the commands.

Round 1 of 6. They guess that your minute is worth 3.5. Your move?

You offer:
     Herder  Done          Change  Dates
  1  Chadia  6:36            same
  2  Amina   7:02            same
  3  You     7:12  47 min earlier    -63  you gain 219 in all
  4  Daoud   7:59    10 min later    +63  claims that the delay costs 80
  5  Bashir  8:32            same
Daoud agrees.
The bargain is struck.

     Herder  Camels  Claims  Dates  Finds  Done  # watering  . waiting
  1  Chadia      21   5/min    500  500 L  6:36  ###.
  2  Amina        8   5/min    500   92 L  7:02      ##.
  3  You          3            437   84 L  7:12         ##
  4  Daoud       14   8/min    563   84 L  7:59           ###..
  5  Bashir      10   5/min    500   88 L  8:32                ###..

Round 1 of 6. They guess that your minute is worth 3.9. Your move?
You have already tipped today.
Daoud claims 8/min.
  Day  Round        Change  Dates  Rate  Said
    1      1  10 min later    +63   6.3  agreed

Amina offers:
     Herder  Done          Change  Dates
  1  Amina   6:14  48 min earlier   -115
  2  Chadia  7:02    26 min later   +115  claims that the delay costs 130
  3  You     7:12            same
  4  Daoud   7:59            same
  5  Bashir  8:32            same
Chadia agrees.
The bargain is struck.

     Herder  Camels  Claims  Dates  Finds  Done  # watering  . waiting
  1  Amina        8   5/min    385  500 L  6:14  #
  2  Chadia      21   5/min    615  348 L  7:02   ####..
  3  You          3            437   84 L  7:12         ##
  4  Daoud       14   8/min    563   84 L  7:59           ###..
  5  Bashir      10   5/min    500   88 L  8:32                ###..

Round 2 of 6. They guess that your minute is worth 3.9. Your move?

RESULTS

The original line was Chadia, Amina, Daoud, You, Bashir.

Bargain 1, offered by you in round 1:
     Herder  Original   Now          Change  Net dates  Net gain  This deal
  1  Chadia      6:36  6:36            same          0         0          0
  2  Amina       7:02  7:02            same          0         0          0
  3  You         7:59  7:12  47 min earlier        -63      +219       +219
  4  Daoud       7:49  7:59    10 min later        +63       +13        +13
  5  Bashir      8:32  8:32            same          0         0          0

Bargain 2, offered by Amina in round 1:
     Herder  Original   Now          Change  Net dates  Net gain  This deal
  1  Amina       7:02  6:14  48 min earlier       -115       +77        +77
  2  Chadia      6:36  7:02    26 min later       +115       +89        +89
  3  You         7:59  7:12  47 min earlier        -63      +219          0
  4  Daoud       7:49  7:59    10 min later        +63       +13          0
  5  Bashir      8:32  8:32            same          0         0          0

The truth comes out:
  Herder  Gain  Claimed  Truly  The real reason
  You     +219           6/min  a baby due at home any hour
  Chadia   +89    5/min  1/min  a poem that she wants to finish
  Amina    +77    5/min  4/min  a wedding feast to cook for
  Daoud    +13    8/min  5/min  a caravan that leaves without him
  Bashir     0    5/min  3/min  a buyer who won't wait long

Together you gained 398 of a possible 1210.
The best line was You, Amina, Daoud, Bashir, Chadia.
They guessed that your minute was worth 3.9, and it was 6.
You leave 219 dates better off than you came. Nobody bargained better!
