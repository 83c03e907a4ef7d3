import ./line { swapped }
import ./market { Deal }
import ./samples { by_name, sample_morning }

// You trade places with Bashir for this many dates, and stop once the others have had their turn.
fn after_selling_for(price: Int) -> Game {
  var game = Game.new(sample_morning)
  game.play(:offer(Deal {
    order: swapped(by_name, :you, :bashir),
    dates: [price, 0, -price, 0, 0],
  }))

  game.play(:leave)
  game
}

test "each bargain is compared with the original line" {
  expect report(after_selling_for(200)) == """

    RESULTS

    The original line was You, Amina, Bashir, Chadia, Daoud.

    Bargain 1, offered by you in round 1:
         Herder  Original   Now          Change  Net dates  Net gain  This deal
      1  Bashir      7:07  6:08  59 min earlier       -200       +95        +95
      2  Amina       6:59  6:47  12 min earlier          0       +24        +24
      3  You         6:11  7:07    56 min later       +200       +32        +32
      4  Chadia      7:55  7:55            same          0         0          0
      5  Daoud       8:27  8:27            same          0         0          0

    The truth comes out:
      Herder  Gain  Claimed  Truly  The real reason
      Bashir   +95    6/min  5/min  a debt that falls due at noon
      You      +32           3/min  a long ride before the heat
      Amina    +24    5/min  2/min  a game of draughts with her sister
      Chadia     0    5/min  1/min  a poem that she wants to finish
      Daoud      0    8/min  6/min  a caravan that leaves without him

    Together you gained 151 of a possible 867.
    The best line was Bashir, Daoud, You, Amina, Chadia.
    They guessed that your minute was worth 2.3, and it was 3.
    You leave 32 dates better off than you came. 1 of the others did better.

    """
}

// The delay of 56 minutes costs you 168 dates.
expect your_result(after_selling_for(167)) == "You leave 1 date worse off than you came."

test "a later bargain shows its own gain, and the running total against the original line" {
  // Bashir has already paid you 200 for your place, and now you pay Amina 70 to pass her.
  before = swapped(by_name, :you, :bashir)
  deal = Deal { order: swapped(before, :you, :amina), dates: [-70, 70, 0, 0, 0] }
  bargain = Hearing {
    round: 2,
    proposal: game.Proposal { proposer: :you, deal },
    order_before: before,
    answers: [some(:yes), some(:yes), none, none, none],
    is_settled: true,
  }

  rows = bargain_table(sample_morning, bargain, [130, 70, -200, 0, 0]).lines().map(row => "{row}")
  expect rows[1] == "  1  Bashir      7:07  6:08  59 min earlier       -200       +95          0"
  expect rows[2] == "  2  You         6:11  6:19     8 min later       +130      +106        +74"
}
