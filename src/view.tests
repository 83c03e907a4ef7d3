import ./line { swapped }
import ./samples { by_name, sample_morning }

expect clock(0) == "6:00"
expect clock(247) == "10:07"

test "the line shows who waits for water" {
  expect line_table(Game.new(sample_morning)) == """
         Herder  Camels  Claims  Dates  Finds  Done  # watering  . waiting
      1  You          5            500  400 L  6:11  #
      2  Amina       18   5/min    500  310 L  6:59   ###...
      3  Bashir       2   6/min    500   70 L  7:07         #
      4  Chadia      12   5/min    500   70 L  7:55          ###...
      5  Daoud        8   8/min    500   70 L  8:27                ##..

    """
}

test "a draft shows your true gain, and what the others claim" {
  deal = Deal { order: swapped(by_name, :you, :bashir), dates: [150, 0, -150, 0, 0] }
  expect draft(Game.new(sample_morning), deal) == """
    Your draft:
         Herder  Done          Change  Dates
      1  Bashir  6:08  59 min earlier   -150
      2  Amina   6:47  12 min earlier
      3  You     7:07    56 min later   +150  you LOSE 18 in all
      4  Chadia  7:55            same
      5  Daoud   8:27            same
    It needs a yes from Bashir. Use pay, ask or offer.

    """
}

test "a herder's true urgency can't be told from their claim" {
  var other = copy sample_morning
  other.minds[1] = mind.Mind { urgency: 4, bluff: 1 }
  deal = Deal { order: swapped(by_name, :amina, :daoud), dates: [-9, 9, 0, 0, 0] }
  expect opening(Season.new(other, 1, 1), 1) == opening(Season.new(sample_morning, 1, 1), 1)
  expect draft(Game.new(other), deal) == draft(Game.new(sample_morning), deal)
}

test "the opening has your reason and their stories, but not their reasons" {
  text = opening(Season.new(sample_morning, 1, 1), 1)
  expect text.contains("you have a long ride before the heat.\nEach minute is worth 3 dates")
  expect text.contains("Amina   \"I have forty wedding guests to feed.\"")
  expect not text.contains("draughts")
}

test "a deal that doesn't touch you has no remark about you" {
  deal = Deal.unpaid(swapped(by_name, :chadia, :daoud))
  expect draft(Game.new(sample_morning), deal).contains("You     6:11            same\n")
}

expect help.contains("\n  notes amina ") and help.contains("\n  next ")
expect help.contains("\n  tip 30 ")
