TURNS AT THE TROUGH (seed 7)

Five herders reach the well at dawn. The trough holds 500 litres and refills
at 11 a minute, and each camel drinks 40. You have 6 rounds to bargain over
the line. Anyone who would finish later, or would pay, can refuse a deal.

Your secret: you have a long ride before the heat.
Each minute is worth 4 dates to you. Leave as far ahead as you can.

The others all overstate what a minute is worth to them, by 1 to 4 dates:
  Amina   "My family will be wondering where I am."
  Bashir  "The best stalls at the market go early."
  Chadia  "I left the goats with a child of six."
  Daoud   "The salt caravan won't wait for me."

     Herder  Camels  Claims  Dates  Finds  Done  # watering  . waiting
  1  Amina       17   4/min    500  500 L  6:24  ###
  2  You         12            500   84 L  7:07     ###..
  3  Bashir      18   2/min    500   77 L  8:13          ###.....
  4  Daoud        4   5/min    500   83 L  8:27                  ##
  5  Chadia       8   7/min    500   77 L  8:57                    ##..

Type ideas to see your options, or help for the commands.

Round 1 of 6. They guess that your minute is worth 3.5. Your move?
Nobody is waiting for your answer.
Round 1 of 6. They guess that your minute is worth 3.5. Your move?
Nobody is waiting for your answer.
Round 1 of 6. They guess that your minute is worth 3.5. Your move?
Change the line first, with swap, move or order. Then pay or ask.
Amina doesn't have that many dates.
There aren't that many dates in the whole camp.
Your draft:
     Herder  Done          Change  Dates
  1  You     6:18  49 min earlier   -196  you break even
  2  Amina   7:07    43 min later   +196  claims that the delay costs 172
  3  Bashir  8:13            same
  4  Daoud   8:27            same
  5  Chadia  8:57            same
It needs a yes from Amina. Use pay, ask or offer.

RESULTS

The original line was Amina, You, Bashir, Daoud, Chadia.
No bargain was struck, so it stands.

The truth comes out:
  Herder  Gain  Claimed  Truly  The real reason
  You        0           4/min  a long ride before the heat
  Amina      0    4/min  3/min  a wedding feast to cook for
  Bashir     0    2/min  1/min  a nap in the shade
  Chadia     0    7/min  4/min  good grazing that won't last
  Daoud      0    5/min  2/min  lunch with a cousin

Together you gained 0 of a possible 671.
The best line was Chadia, You, Daoud, Amina, Bashir.
They guessed that your minute was worth 3.5, and it was 4.
You leave no better and no worse off than you came.
