TURNS AT THE TROUGH (seed 7)

Five herders reach the well at dawn. The trough holds 500 litres and refills
at 11 a minute, and each camel drinks 40. You have 6 rounds to bargain over
the line. Anyone who would finish later, or would pay, can refuse a deal.

Your secret: you have a long ride before the heat.
Each minute is worth 4 dates to you. Leave as far ahead as you can.

The others all overstate what a minute is worth to them, by 1 to 4 dates:
  Amina   "My family will be wondering where I am."
  Bashir  "The best stalls at the market go early."
  Chadia  "I left the goats with a child of six."
  Daoud   "The salt caravan won't wait for me."

     Herder  Camels  Claims  Dates  Finds  Done  # watering  . waiting
  1  Amina       17   4/min    500  500 L  6:24  ###
  2  You         12            500   84 L  7:07     ###..
  3  Bashir      18   2/min    500   77 L  8:13          ###.....
  4  Daoud        4   5/min    500   83 L  8:27                  ##
  5  Chadia       8   7/min    500   77 L  8:57                    ##..

Type ideas to see your options, or help for the commands.

Round 1 of 6. They guess that your minute is worth 3.5. Your move?
Your draft:
     Herder  Done          Change  Dates
  1  You     6:18  49 min earlier   -160  you gain 36 in all
  2  Amina   7:07    43 min later   +160  claims that the delay costs 172
  3  Bashir  8:13            same
  4  Daoud   8:27            same
  5  Chadia  8:57            same
It needs a yes from Amina. Use pay, ask or offer.
Give a whole number of dates that the camp could pay, as in: pay amina 20
Give a whole number of dates that the camp could pay, as in: pay amina 20
Give a place from 1 to 5, as in: move me 1
Give a whole number of dates that you could pay, as in: tip 30

You offer:
     Herder  Done          Change  Dates
  1  You     6:18  49 min earlier   -150  you gain 46 in all
  2  Amina   7:07    43 min later   +150  claims that the delay costs 172
  3  Bashir  8:13            same
  4  Daoud   8:27            same
  5  Chadia  8:57            same
Amina agrees.
The bargain is struck.

Amina offers:
     Herder  Done           Change  Dates
  1  You     6:18             same
  2  Chadia  6:35  142 min earlier   -410
  3  Bashir  7:40   33 min earlier    -23
  4  Daoud   7:55   32 min earlier    -46
  5  Amina   8:57    110 min later   +479  claims that the delay costs 440
Bashir agrees.
Chadia agrees.
Daoud agrees.
The bargain is struck.

     Herder  Camels  Claims  Dates  Finds  Done  # watering  . waiting
  1  You         12            350  500 L  6:18  ##
  2  Chadia       8   7/min     90  218 L  6:35    ##
  3  Bashir      18   2/min    477   85 L  7:40      ###.....
  4  Daoud        4   5/min    454   80 L  7:55              ##
  5  Amina       17   4/min   1129   85 L  8:57                ###.....

Round 2 of 6. They guess that your minute is worth 4.7. Your move?

RESULTS

The original line was Amina, You, Bashir, Daoud, Chadia.

Bargain 1, offered by you in round 1:
     Herder  Original   Now          Change  Net dates  Net gain  This deal
  1  You         7:07  6:18  49 min earlier       -150       +46        +46
  2  Amina       6:24  7:07    43 min later       +150       +21        +21
  3  Bashir      8:13  8:13            same          0         0          0
  4  Daoud       8:27  8:27            same          0         0          0
  5  Chadia      8:57  8:57            same          0         0          0

Bargain 2, offered by Amina in round 1:
     Herder  Original   Now           Change  Net dates  Net gain  This deal
  1  You         7:07  6:18   49 min earlier       -150       +46          0
  2  Chadia      8:57  6:35  142 min earlier       -410      +158       +158
  3  Bashir      8:13  7:40   33 min earlier        -23       +10        +10
  4  Daoud       8:27  7:55   32 min earlier        -46       +18        +18
  5  Amina       6:24  8:57    153 min later       +629      +170       +149

The truth comes out:
  Herder  Gain  Claimed  Truly  The real reason
  Amina   +170    4/min  3/min  a wedding feast to cook for
  Chadia  +158    7/min  4/min  good grazing that won't last
  You      +46           4/min  a long ride before the heat
  Daoud    +18    5/min  2/min  lunch with a cousin
  Bashir   +10    2/min  1/min  a nap in the shade

Together you gained 402 of a possible 671.
The best line was Chadia, You, Daoud, Amina, Bashir.
They guessed that your minute was worth 4.7, and it was 4.
You leave 46 dates better off than you came. 2 of the others did better.
