TURNS AT THE TROUGH (seed 4)

Five herders reach the well at dawn. The trough holds 400 litres and refills
at 10 a minute, and each camel drinks 40. You have 6 rounds to bargain over
the line. Anyone who would finish later, or would pay, can refuse a deal.

Your secret: you have nothing but a saddle to mend.
Each minute is worth 1 date to you. Leave as far ahead as you can.

The others all overstate what a minute is worth to them, by 1 to 4 dates:
  Amina   "I have forty wedding guests to feed."
  Bashir  "My creditors are one dune behind me!"
  Chadia  "I don't like the look of that sky."
  Daoud   "My knee is no good once the sun is up."

     Herder  Camels  Claims  Dates  Finds  Done  # watering  . waiting
  1  You         22            500  400 L  6:55  ####..
  2  Chadia       7   4/min    500   70 L  7:23        ##..
  3  Amina        9   6/min    500   70 L  7:59            ##..
  4  Bashir      16   9/min    500   70 L  9:03                ###.....
  5  Daoud        4   3/min    500   70 L  9:19                        ##

Type ideas to see your options, or help for the commands.

Round 1 of 6. They guess that your minute is worth 3.5. Your move?
Your draft:
     Herder  Done           Change  Dates
  1  Amina   6:15  104 min earlier   -200
  2  Chadia  6:31   52 min earlier
  3  You     7:59     64 min later   +200  you gain 136 in all
  4  Bashir  9:03             same
  5  Daoud   9:19             same
It needs a yes from Amina. Use pay, ask or offer.
I don't know that command. Type help to see them all.
I don't know that command. Type help to see them all.
Type that word on a line by itself.
Type that word on a line by itself.
Put offer at the end of the line.
Name a herder: me, amina, bashir, chadia or daoud (or a, b, c, d).
Name a herder: me, amina, bashir, chadia or daoud (or a, b, c, d).
Give a place from 1 to 5, as in: move me 1
Name each of the five herders once, as in: order c me a d b
Name the other herder. Your own share is whatever balances the rest.
Give a whole number of dates that the camp could pay, as in: pay amina 20

You offer:
     Herder  Done           Change  Dates
  1  Amina   6:15  104 min earlier   -200
  2  Chadia  6:31   52 min earlier
  3  You     7:59     64 min later   +200  you gain 136 in all
  4  Bashir  9:03             same
  5  Daoud   9:19             same
Amina hesitates, and refuses. It was close.
No deal.

Amina offers:
     Herder  Done           Change  Dates
  1  Amina   6:15  104 min earlier    -80
  2  Chadia  6:31   52 min earlier    -75
  3  You     7:59     64 min later   +155  you gain 91 in all
  4  Bashir  9:03             same
  5  Daoud   9:19             same

Yes, no or counter?

RESULTS

The original line was You, Chadia, Amina, Bashir, Daoud.
No bargain was struck, so it stands.

The truth comes out:
  Herder  Gain  Claimed  Truly  The real reason
  You        0           1/min  nothing but a saddle to mend
  Amina      0    6/min  2/min  a game of draughts with her sister
  Bashir     0    9/min  5/min  a debt that falls due at noon
  Chadia     0    4/min  2/min  a poem that she wants to finish
  Daoud      0    3/min  1/min  lunch with a cousin

Together you gained 0 of a possible 804.
The best line was Bashir, Chadia, Daoud, Amina, You.
They guessed that your minute was worth 2.3, and it was 1.
You leave no better and no worse off than you came.
