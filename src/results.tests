import ./line { swapped }
import ./market { Deal }
import ./model { change, finishing_times, squeezed, time_of_day, with_sign }
import ./record { Proposal }
import ./samples { by_name, sample_morning }

// You trade places with Bashir for this many dates, and stop once the others have had their turn.
fn after_selling_for(price: Int) -> Season {
  var season = Season.new(sample_morning, 0, 1)
  season.play(:offer(Deal {
    order: swapped(by_name, :you, :bashir),
    dates: [price, 0, -price, 0, 0],
  }))

  season.stop()
  season
}

test "each bargain is compared with the original line" {
  expect report(after_selling_for(200)) == """

    RESULTS

    The original line was You, Amina, Bashir, Chadia, Daoud.

    Bargain 1, offered by you in round 1:
         Herder  Original   Now          Change  Net dates  Net gain  This deal
      1  Bashir      7:07  6:08  59 min earlier       -200       +95        +95
      2  Amina       6:59  6:47  12 min earlier          0       +24        +24
      3  You         6:11  7:07    56 min later       +200       +32        +32
      4  Chadia      7:55  7:55            same          0         0          0
      5  Daoud       8:27  8:27            same          0         0          0

    The truth comes out:
      Herder  Gain  Claimed  Truly  The real reason
      Bashir   +95    6/min  5/min  a debt that falls due at noon
      You      +32           3/min  a long ride before the heat
      Amina    +24    5/min  2/min  a game of draughts with her sister
      Chadia     0    5/min  1/min  a poem that she wants to finish
      Daoud      0    8/min  6/min  a caravan that leaves without him

    Together you gained 151 of a possible 867.
    The best line was Bashir, Daoud, You, Amina, Chadia.
    They guessed that your minute was worth 2.3, and it was 3.
    You leave 32 dates better off than you came. 1 of the others did better.

    """
}

// The delay of 56 minutes costs you 168 dates.
expect your_result(after_selling_for(167)) == "You leave 1 date worse off than you came."

test "a later bargain shows its own gain, and the running total against the original line" {
  // Bashir has already paid you 200 for your place, and now you pay Amina 70 to pass her.
  before = swapped(by_name, :you, :bashir)
  deal = Deal { order: swapped(before, :you, :amina), dates: [-70, 70, 0, 0, 0] }
  bargain = Hearing {
    round: 2,
    proposal: Proposal { proposer: :you, deal },
    order_before: before,
    answers: [some(:yes), some(:yes), none, none, none],
    is_settled: true,
  }

  rows = bargain_table(sample_morning, bargain, [130, 70, -200, 0, 0]).lines().map(row => "{row}")
  expect rows[1] == "  1  Bashir      7:07  6:08  59 min earlier       -200       +95          0"
  expect rows[2] == "  2  You         6:11  6:19     8 min later       +130      +106        +74"
}

// Passes every turn of every day, and answers each round's offer as told.
fn played_out(take season: Season, accepts: [Bool; 6]) -> Season {
  while not season.is_over() {
    if season.is_between_days() { season.begin_next_day() }
    for accept in accepts {
      season.play(:pass)
      if season.today.stage is :awaiting_answer(_) {
        season.play(if accept { :accept } else { :refuse })
      }
    }
  }

  season
}

// Adds up each herder's gain a bargain at a time, and expects the report to agree at each.
fn check_bargains(game: Game, text: Str) -> [Int; 5] {
  original = finishing_times(game.morning.camp, game.morning.order)
  var before = original, dates = [0; 5], gains = [0; 5], count = 0
  for hearing in game.hearings {
    if not hearing.is_settled { continue }
    count += 1
    deal = hearing.proposal.deal
    after = finishing_times(game.morning.camp, deal.order)
    proposer = hearing.proposal.proposer.title
    var expected = "Bargain {count}, offered by {proposer} in round {hearing.round}:\n"
    expected.add("Herder Original Now Change Net dates Net gain This deal\n")
    for place, herder in deal.order {
      i = Int(herder)
      this_deal = (before[i] - after[i]) * game.morning.minds[i].urgency + deal.dates[i]
      dates[i] += deal.dates[i]
      gains[i] += this_deal
      expected.add("{place + 1} {herder.title} {time_of_day(original[i])} {time_of_day(after[i])} ")
      expected.add("{change(original[i], after[i])} {with_sign(dates[i])} ")
      expected.add("{with_sign(gains[i])} {with_sign(this_deal)}\n")
    }

    expect text.contains(expected)
    before = after
  }

  expect text.count("Bargain ") == count
  expect text.contains("No bargain was struck") == (count == 0)
  gains
}

test "the results add up every bargain, and rank everyone by the total" (
  seed: Int,
  accepts: [Bool; 6],
) {
  season = played_out(Season.new(Morning.from_seed(seed), seed, 1), accepts)
  text = squeezed(report(season))
  check_totals(season, text, check_bargains(season.today, text))
}

fn check_totals(season: Season, text: Str, gains: [Int; 5]) {
  rows = squeezed(standings(season))
  for rank, herder in Herder.all.sorted_by(herder => -gains[Int(herder)]) {
    expect rows.lines()[2 + rank].starts_with("{herder.title} {with_sign(gains[Int(herder)])} ")
  }

  expect text.contains("Together you gained {gains.sum()} of")
    or text.contains("Together you gained {gains.sum()},")
  ahead = gains.count(other => other > gains[0])
  expect text.ends_with("Nobody bargained better!\n") == (gains[0] > 0 and ahead == 0)
  expect text.ends_with("{ahead} of the others did better.\n") == (gains[0] > 0 and ahead > 0)
}

test "a line that was the best already is said to be" {
  morning = Morning { ..sample_morning, order: [:bashir, :daoud, :you, :amina, :chadia] }
  text = report(played_out(Season.new(morning, 0, 1), [false; 6]))
  expect text.contains("No bargain was struck, so it stands.\n")
  expect text.contains("Together you gained 0, and no line could have done better.\n")
}

// Tries every order, and returns what the best one gains the camp, and all that gain as much.
fn best_lines(morning: Morning) -> (Int, List<Order>) {
  original = finishing_times(morning.camp, morning.order)
  totals = all_orders().map(order => {
    times = finishing_times(morning.camp, order)
    (order, List.filled_by(5, i => (original[i] - times[i]) * morning.minds[i].urgency).sum())
  })

  most = totals.map(pair => pair.1).max() else panic("there are 120 orders")
  (most, totals.filter(pair => pair.1 == most).map(pair => pair.0))
}

test "a season's results give each day by itself, and then the totals" (
  seed: Int,
  length: season.Days,
  accepts: [Bool; 6],
) {
  season = played_out(Season.new(Morning.from_seed(seed), seed, max(length, 2)), accepts)
  text = squeezed(report(season))
  parts = text.split_text("\nDay ").list()
  expect parts.size == season.length + 1 and parts[0] == "RESULTS"

  var gains = [0; 5], possible = 0
  for index, game in season.days() {
    part = parts[index + 1] + "\n"
    (most, best) = best_lines(game.morning)
    expect part.lines()[0] == "{index + 1}. The original line was {view.names(game.morning.order)}."
    expect best.any(order => part.lines()[1] == "The best line was {view.names(order)}.")
    for i, gain in check_bargains(game, part) { gains[i] += gain }
    possible += most
  }

  check_totals(season, text, gains)
  expect text.count("The best line") == season.length
  expect text.contains(" of a possible {possible}.\nThey guessed") == (gains.sum() < possible)
}
