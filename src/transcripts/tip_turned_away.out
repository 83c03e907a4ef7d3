TURNS AT THE TROUGH (seed 3)

Five herders reach the well at dawn. The trough holds 500 litres and refills
at 12 a minute, and each camel drinks 40. You have 6 rounds to bargain over
the line. Anyone who would finish later, or would pay, can refuse a deal.

Your secret: you have nothing but a saddle to mend.
Each minute is worth 1 date to you. Leave as far ahead as you can.

The others all overstate what a minute is worth to them, by 1 to 4 dates:
  Amina   "I have forty wedding guests to feed."
  Bashir  "My creditors are one dune behind me!"
  Chadia  "I left the goats with a child of six."
  Daoud   "The salt caravan won't wait for me."

     Herder  Camels  Claims  Dates  Finds  Done  # watering  . waiting
  1  You         10            500  500 L  6:16  ##
  2  Amina        7   5/min    500  292 L  6:29    #
  3  Daoud       14   5/min    500  168 L  7:09     ###..
  4  Bashir       2   8/min    500   88 L  7:17          #
  5  Chadia      19   7/min    500  104 L  8:19           ####....

Type ideas to see your options, or help for the commands.

Round 1 of 6. They guess that your minute is worth 3.5. Your move?
Give a whole number of dates that you could pay, as in: tip 30
Give a whole number of dates that you could pay, as in: tip 30
Give a whole number of dates that you could pay, as in: tip 30
Give a whole number of dates that you could pay, as in: tip 30
Give a whole number of dates that you could pay, as in: tip 30
Nobody is ahead of you.
Nobody is ahead of you.

RESULTS

The original line was You, Amina, Daoud, Bashir, Chadia.
No bargain was struck, so it stands.

The truth comes out:
  Herder  Gain  Claimed  Truly  The real reason
  You        0           1/min  nothing but a saddle to mend
  Amina      0    5/min  1/min  a game of draughts with her sister
  Bashir     0    8/min  5/min  a debt that falls due at noon
  Chadia     0    7/min  4/min  good grazing that won't last
  Daoud      0    5/min  1/min  lunch with a cousin

Together you gained 0 of a possible 573.
The best line was Bashir, Chadia, Amina, You, Daoud.
They guessed that your minute was worth 3.5, and it was 1.
You leave no better and no worse off than you came.
