TURNS AT THE TROUGH (seed 576)

Five herders reach the well at dawn. The trough holds 300 litres and refills
at 11 a minute, and each camel drinks 40. You have 6 rounds to bargain over
the line. Anyone who would finish later, or would pay, can refuse a deal.

Your secret: you have nothing but a saddle to mend.
Each minute is worth 1 date to you. Leave as far ahead as you can.

The others all overstate what a minute is worth to them, by 1 to 4 dates:
  Amina   "My family will be wondering where I am."
  Bashir  "My creditors are one dune behind me!"
  Chadia  "I left the goats with a child of six."
  Daoud   "The Sultan himself is waiting for this milk!"

     Herder  Camels  Claims  Dates  Finds  Done  # watering  . waiting
  1  Bashir      22   9/min    500  300 L  7:00  ####...
  2  You          2            500   80 L  7:08         #
  3  Chadia      11   6/min    500   88 L  7:47          ###..
  4  Daoud        5  10/min    500   77 L  8:06               ##
  5  Amina       14   2/min    500   86 L  8:57                 ###....

Type ideas to see your options, or help for the commands.

Round 1 of 6. They guess that your minute is worth 3.5. Your move?
Your draft:
     Herder  Done          Change  Dates
  1  You     6:08  60 min earlier    -40  you gain 20 in all
  2  Bashir  7:08     8 min later    +40  claims that the delay costs 72
  3  Chadia  7:48     1 min later         claims that the delay costs 6
  4  Daoud   8:06            same
  5  Amina   8:57            same
It needs a yes from Bashir, Chadia. Use pay, ask or offer.
That trade would delay others too. Draft an offer that pays them.
Your draft:
     Herder  Done          Change  Dates
  1  You     6:08  60 min earlier    -45  you gain 15 in all
  2  Bashir  7:08     8 min later    +40  claims that the delay costs 72
  3  Chadia  7:48     1 min later     +5  claims that the delay costs 6
  4  Daoud   8:06            same
  5  Amina   8:57            same
It needs a yes from Bashir, Chadia. Use pay, ask or offer.

Bashir offers:
     Herder  Done           Change  Dates
  1  Daoud   6:11  115 min earlier   -498
  2  You     6:19   49 min earlier    -35  you gain 14 in all
  3  Chadia  6:46   61 min earlier    -88
  4  Bashir  8:06     66 min later   +621  claims that the delay costs 594
  5  Amina   8:57             same

Yes, no or counter?
Chadia agrees.
Daoud agrees.
The bargain is struck.

     Herder  Camels  Claims  Dates  Finds  Done  # watering  . waiting
  1  Daoud        5  10/min      2  300 L  6:11  #
  2  You          2            465  221 L  6:19   #
  3  Chadia      11   6/min    412  229 L  6:46    ##.
  4  Bashir      22   9/min   1121   86 L  8:06       ####......
  5  Amina       14   2/min    500   86 L  8:57                 ###....

Round 2 of 6. They guess that your minute is worth 3.5. Your move?

You offer:
     Herder  Done          Change  Dates
  1  You     6:08  11 min earlier    -59  you LOSE 48 in all
  2  Daoud   6:19     8 min later    +59  claims that the delay costs 80
  3  Chadia  6:46            same
  4  Bashir  8:06            same
  5  Amina   8:57            same
Daoud agrees.
The bargain is struck.

     Herder  Camels  Claims  Dates  Finds  Done  # watering  . waiting
  1  You          2            406  300 L  6:08  #
  2  Daoud        5  10/min     61  300 L  6:19   #
  3  Chadia      11   6/min    412  221 L  6:46    ##.
  4  Bashir      22   9/min   1121   78 L  8:06       ####......
  5  Amina       14   2/min    500   78 L  8:57                 ###....

Round 2 of 6. They guess that your minute is worth 5.0. Your move?
You have already tipped today.

RESULTS

The original line was Bashir, You, Chadia, Daoud, Amina.

Bargain 1, offered by Bashir in round 1:
     Herder  Original   Now           Change  Net dates  Net gain  This deal
  1  Daoud       8:06  6:11  115 min earlier       -498      +192       +192
  2  You         7:08  6:19   49 min earlier        -35       +14        +14
  3  Chadia      7:47  6:46   61 min earlier        -88       +34        +34
  4  Bashir      7:00  8:06     66 min later       +621      +291       +291
  5  Amina       8:57  8:57             same          0         0          0

Bargain 2, offered by you in round 2:
     Herder  Original   Now           Change  Net dates  Net gain  This deal
  1  You         7:08  6:08   60 min earlier        -94       -34        -48
  2  Daoud       8:06  6:19  107 min earlier       -439      +203        +11
  3  Chadia      7:47  6:46   61 min earlier        -88       +34          0
  4  Bashir      7:00  8:06     66 min later       +621      +291          0
  5  Amina       8:57  8:57             same          0         0          0

The truth comes out:
  Herder  Gain  Claimed  Truly  The real reason
  Bashir  +291    9/min  5/min  a debt that falls due at noon
  Daoud   +203   10/min  6/min  a caravan that leaves without him
  Chadia   +34    6/min  2/min  a poem that she wants to finish
  Amina      0    2/min  1/min  a game of draughts with her sister
  You      -34           1/min  nothing but a saddle to mend

Together you gained 494 of a possible 571.
The best line was Daoud, You, Bashir, Chadia, Amina.
They guessed that your minute was worth 5.0, and it was 1.
You leave 34 dates worse off than you came.
