TURNS AT THE TROUGH (seed 243)

Five herders reach the well at dawn. The trough holds 400 litres and refills
at 12 a minute, and each camel drinks 40. You have 6 rounds to bargain over
the line. Anyone who would finish later, or would pay, can refuse a deal.

Your secret: you have nothing but a saddle to mend.
Each minute is worth 1 date to you. Leave as far ahead as you can.

The others all overstate what a minute is worth to them, by 1 to 4 dates:
  Amina   "My family will be wondering where I am."
  Bashir  "My creditors are one dune behind me!"
  Chadia  "A sandstorm is bearing down on my tents!"
  Daoud   "The salt caravan won't wait for me."

     Herder  Camels  Claims  Dates  Finds  Done  # watering  . waiting
  1  Amina       21   4/min    500  400 L  6:44  ####.
  2  Daoud        8   5/min    500   88 L  7:11       ##.
  3  Chadia      14   8/min    500   92 L  7:57          ###...
  4  Bashir       3  10/min    500   84 L  8:07                #
  5  You         11            500   84 L  8:44                 ###..

Type ideas to see your options, or help for the commands.

Round 1 of 6. They guess that your minute is worth 3.5. Your move?

Amina offers:
     Herder  Done           Change  Dates
  1  Bashir  6:09  118 min earlier   -500
  2  Daoud   6:23   48 min earlier    -34
  3  Chadia  6:57   60 min earlier   -173
  4  Amina   8:07     83 min later   +707  claims that the delay costs 332
  5  You     8:44             same
Bashir agrees.
Chadia agrees.
Daoud agrees.
The bargain is struck.

     Herder  Camels  Claims  Dates  Finds  Done  # watering  . waiting
  1  Bashir       3  10/min      0  400 L  6:09  #
  2  Daoud        8   5/min    466  388 L  6:23   #
  3  Chadia      14   8/min    327  236 L  6:57    ###..
  4  Amina       21   4/min   1207   84 L  8:07         ####....
  5  You         11            500   84 L  8:44                 ###..

Round 2 of 6. They guess that your minute is worth 3.5. Your move?

Daoud offers:
     Herder  Done          Change  Dates
  1  Bashir  6:09            same
  2  Chadia  6:31  26 min earlier   -121
  3  Daoud   6:57    34 min later   +121  claims that the delay costs 170
  4  Amina   8:07            same
  5  You     8:44            same
Chadia refuses flatly.
No deal.

Round 3 of 6. They guess that your minute is worth 3.5. Your move?

Chadia offers:
     Herder  Done          Change  Dates
  1  Bashir  6:09            same
  2  Chadia  6:31  26 min earlier    -69
  3  Daoud   6:57    34 min later    +69  claims that the delay costs 170
  4  Amina   8:07            same
  5  You     8:44            same
Daoud hesitates, and refuses. It was close.
No deal.

Round 4 of 6. They guess that your minute is worth 3.5. Your move?

Daoud offers:
     Herder  Done           Change  Dates
  1  Bashir  6:09             same
  2  You     6:26  138 min earlier   -490  you LOSE 352 in all
  3  Chadia  7:07     10 min later    +56  claims that the delay costs 80
  4  Amina   8:17     10 min later    +24  claims that the delay costs 40
  5  Daoud   8:44    141 min later   +410  claims that the delay costs 705
Amina hesitates, and refuses. It was close.
Chadia agrees.
No deal.

Round 5 of 6. They guess that your minute is worth 3.5. Your move?

Amina offers:
     Herder  Done          Change  Dates
  1  Bashir  6:09            same
  2  Daoud   6:23            same
  3  Chadia  6:57            same
  4  You     7:34  70 min earlier   -264  you LOSE 194 in all
  5  Amina   8:44    37 min later   +264  claims that the delay costs 148

Yes, no or counter?
No deal.

Round 6 of 6. They guess that your minute is worth 2.7. Your move?

Chadia offers:
     Herder  Done          Change  Dates
  1  Bashir  6:09            same
  2  Chadia  6:31  26 min earlier   -103
  3  Daoud   6:57    34 min later   +103  claims that the delay costs 170
  4  Amina   8:07            same
  5  You     8:44            same
Daoud agrees.
The bargain is struck.

RESULTS

The original line was Amina, Daoud, Chadia, Bashir, You.

Bargain 1, offered by Amina in round 1:
     Herder  Original   Now           Change  Net dates  Net gain  This deal
  1  Bashir      8:07  6:09  118 min earlier       -500      +208       +208
  2  Daoud       7:11  6:23   48 min earlier        -34       +62        +62
  3  Chadia      7:57  6:57   60 min earlier       -173       +67        +67
  4  Amina       6:44  8:07     83 min later       +707      +458       +458
  5  You         8:44  8:44             same          0         0          0

Bargain 2, offered by Chadia in round 6:
     Herder  Original   Now           Change  Net dates  Net gain  This deal
  1  Bashir      8:07  6:09  118 min earlier       -500      +208          0
  2  Chadia      7:57  6:31   86 min earlier       -276       +68         +1
  3  Daoud       7:11  6:57   14 min earlier        +69       +97        +35
  4  Amina       6:44  8:07     83 min later       +707      +458          0
  5  You         8:44  8:44             same          0         0          0

The truth comes out:
  Herder  Gain  Claimed  Truly  The real reason
  Amina   +458    4/min  3/min  a wedding feast to cook for
  Bashir  +208   10/min  6/min  a debt that falls due at noon
  Daoud    +97    5/min  2/min  lunch with a cousin
  Chadia   +68    8/min  4/min  good grazing that won't last
  You        0           1/min  nothing but a saddle to mend

Together you gained 831, and no line could have done better.
They guessed that your minute was worth 2.7, and it was 1.
You leave no better and no worse off than you came.
