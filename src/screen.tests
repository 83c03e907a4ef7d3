// What's printed for a move, the line and the ideas, against text that's worked out afresh.
import ./game { Game }
import ./line { Order, computers, nearby_orders }
import ./mind { Mind, rounds }
import ./model { change, finishing_times, squeezed, time_of_day, with_sign }
import ./morning { Morning }
import ./player { Turn, game_of, started, whole_game }
import ./record { Hearing, Proposal }
import ./samples { sample_morning }
import ./session { Session }
import ./view

pub fn expected_offer(morning: Morning, from: Order, proposal: Proposal) -> Text {
  before = finishing_times(morning.camp, from)
  after = finishing_times(morning.camp, proposal.deal.order)
  var text = if proposal.proposer == :you {
    "You offer"
  } else {
    "{proposal.proposer.title} offers"
  }

  text.add(":\nHerder Done Change Dates\n")
  for place, herder in proposal.deal.order {
    i = Int(herder)
    Mind { urgency, bluff } = morning.minds[i]
    (delay, dates) = (after[i] - before[i], proposal.deal.dates[i])
    text.add("{place + 1} {herder.title} {time_of_day(after[i])} {change(before[i], after[i])}")
    if dates != 0 { text.add(" {with_sign(dates)}") }

    if herder != :you and delay > 0 {
      text.add(" claims that the delay costs {(urgency + bluff) * delay}")
    } else if herder == :you and (delay, dates) != (0, 0) {
      gain = dates - urgency * delay
      if gain > 0 { text.add(" you gain {gain} in all") }
      if gain < 0 { text.add(" you LOSE {-gain} in all") }
      if gain == 0 { text.add(" you break even") }
    }

    text.add("\n")
  }

  text
}

pub fn expected_verdict(hearing: Hearing) -> Text {
  var text = ""
  for herder in computers.filter(other => other != hearing.proposal.proposer) {
    answer = hearing.answers[Int(herder)]
    if answer == :yes { text.add("{herder.title} agrees.\n") }
    if answer == :nearly {
      text.add("{herder.title} hesitates, and refuses. It was close.\n")
    }

    if answer == :no { text.add("{herder.title} refuses flatly.\n") }
  }

  text + if hearing.is_settled { "The bargain is struck.\n" } else { "No deal.\n" }
}

// All that should be printed for the move that took the game from `before` to `after`.
pub fn expected_report(before: Game, after: Game) -> Text {
  var text = "", order = before.market.order
  news = after.hearings[before.hearings.size..]
  for hearing in news {
    if before.stage is :your_turn {
      text += expected_offer(after.morning, order, hearing.proposal)
    }

    text += expected_verdict(hearing)
    if hearing.is_settled { order = hearing.proposal.deal.order }
  }

  if after.stage is :awaiting_answer(proposal) {
    text += expected_offer(after.morning, order, proposal)
  } else if news.all(hearing => hearing.proposal.proposer == :you) {
    text += "The others have nothing to offer this round.\n"
  }

  if text.contains("struck") and after.stage is not :over {
    text += squeezed(view.line_table(after))
  }

  guess = after.guesses[0].urgency().to_fixed(1)
  text + match after.stage {
    :your_turn =>
      "Round {after.round} of 6. They guess that your minute is worth {guess}. Your move?\n"
    :awaiting_answer(_) => if after.round == 6 { "Yes or no?\n" } else { "Yes, no or counter?\n" }
    :over => ""
  }
}

test "each offer and answer is shown once, with the minutes and dates that were at stake" (
  seed: Int,
  turns: [Turn; rounds],
) {
  morning = Morning.from_seed(seed)
  var session = started(morning)
  for typed in whole_game(morning, turns) {
    before = session
    reply = session.respond(typed)
    if typed is "offer" | "pass" | "yes" | "no" | "counter" {
      var expected = expected_report(game_of(before), game_of(session))
      if typed == "counter"
          and game_of(before).round < 6
          and game_of(before).stage is :awaiting_answer(refused) {
        expected += squeezed(view.draft(game_of(session), refused.deal))
      }

      expect squeezed(reply) == expected
    } else if not typed.starts_with("tip ") {  // tip.tests checks what a tip prints.
      expect game_of(session) == game_of(before)
    }

    // What you offer is the draft, on the terms that the draft showed.
    if typed == "offer" {
      expect game_of(session).hearings[game_of(before).hearings.size].proposal.deal
        == before.draft.deal
      expect reply.lines()[2..8] == view.draft(game_of(before), before.draft.deal).lines()[1..7]
    }
  }
}

pub fn check_line(edit session: Session) {
  rows = squeezed(session.respond("line"))
  market = game_of(session).market
  times = finishing_times(market.camp, market.order)
  for place, herder in market.order {
    i = Int(herder)
    Mind { urgency, bluff } = game_of(session).morning.minds[i]
    claimed = if herder == :you { "" } else { " {urgency + bluff}/min" }
    row = rows.lines()[place + 1]
    expect row.starts_with(
      "{place + 1} {herder.title} {market.camp.camels[i]}{claimed} {market.purses[i]} "
    )
    expect row.contains(" L {time_of_day(times[i])}")
  }
}

// Types each idea as it's shown, and expects a draft that does to everyone what the idea said.
fn check_ideas(edit session: Session) {
  rows = squeezed(session.respond("ideas")).lines().map(row => "{row}")
  (camp, order) = (game_of(session).market.camp, game_of(session).market.order)
  before = finishing_times(camp, order)
  var drafted = List<Order>()
  for row in rows[2..rows.size - 1] {
    words = row.words().list()
    _ = session.respond(words[..2].join(" "))
    after = finishing_times(camp, session.draft.deal.order)
    expect words[2].to_int() == game_of(session).morning.minds[0].urgency * (before[0] - after[0])
    for i in 0..5 { expect words[3 + i].to_int() == before[i] - after[i] }
    drafted.push(session.draft.deal.order)
  }

  expect drafted == nearby_orders(order, :you)
}

test "the line, the ideas and a new draft all go by the line as it stands" (
  seed: Int,
  turns: [Turn; rounds],
) {
  morning = Morning.from_seed(seed)
  var session = started(morning)
  for typed in whole_game(morning, turns) {
    if typed == "line" {
      check_line(edit session)
    } else if typed == "ideas" and game_of(session).stage is :your_turn {
      check_ideas(edit session)
    } else {
      _ = session.respond(typed)
    }
  }
}

test "each idea can be typed as it's shown, and is worth what it says" {
  var session = started(sample_morning)
  rows = session.respond("ideas").lines().map(row => "{row}")
  expect rows.size == 10
  for row in rows[2..9] {
    [verb, target, worth, ..] = row.words().list() else panic("a short row")
    _ = session.respond("{verb} {target}")
    expect worth.to_int()
      == 3 * game_of(session).market.minutes_saved(session.draft.deal.order, :you)
  }
}
