// Tips, as moves of the game and as they're typed. The referee in game.tests judges them too.
import ./draft { Draft }
import ./line { Place, moved }
import ./model { finishing_times, squeezed }
import ./player { Tip, Turn, after_typing, game_of, started, whole_game }
import ./samples { by_name, sample_morning }
import ./screen { expected_offer, expected_verdict }
import ./session { Session }
import ./view

// Amina is ahead of you, and would be 20 minutes later behind you. She holds out for 66 dates.
fn behind_amina() -> Game {
  Game.new(Morning { ..sample_morning, order: swapped(by_name, :you, :amina) })
}

test "a tip is put to the herder ahead, and it's still your turn whatever they answer" {
  (dates, answer) = each((66, Answer.yes), (65, Answer.nearly), (0, Answer.no))
  var game = behind_amina()
  game.play(:tip(dates))
  expect game.hearings.size == 1 and game.round == 1 and game.stage is :your_turn
  expect game.hearings[0].proposal
    == Proposal { proposer: :you, deal: Deal { order: by_name, dates: [-dates, dates, 0, 0, 0] } }

  expect game.hearings[0].answers == [some(:yes), some(answer), none, none, none]
  expect (game.market.order == by_name) == (answer is :yes)
}

test "there's one tip a day, whether it's struck or refused" {
  var game = behind_amina()
  game.play(:tip(each(0, 66)))
  while game.stage is not :over {
    if game.stage is :your_turn {
      expect game.play(:tip(501)) fails Rejection.no_tip(:already_tipped)
    }

    game.play(if game.stage is :your_turn { :pass } else { :refuse })
  }

  var tomorrow = game.followed_by(game.morning)
  tomorrow.play(:tip(500))
  expect tomorrow.market.purse(:you) == 0
}

test "a tip that can't be made changes nothing" {
  var first = Game.new(sample_morning), second = behind_amina()
  expect first.play(:tip(501)) fails Rejection.no_tip(:nobody_ahead)
  expect second.play(:tip(501)) fails Rejection.flawed(:cannot_pay(:you))
  expect first == Game.new(sample_morning) and second == behind_amina()

  second.play(:end_day)
  expect second.play(:tip(66)) fails Rejection.out_of_turn
}

test "a tip that's struck drops your draft, and one that's refused leaves it" {
  // Amina holds out for 147 dates.
  (typed, is_struck) = each(("tip 146", false), ("tip 147", true), ("tip 0", false))
  before = after_typing(7, ["swap b ask b 200"])
  var session = copy before
  reply = session.respond(typed)
  expect reply.contains(view.line_table(game_of(session))) == is_struck
  expect session.draft
    == if is_struck { Draft.unpaid(game_of(session).market.order) } else { before.draft }
}

test "a tip that's turned away is given the first reason that applies, and changes nothing" {
  // With seed 25, Amina makes you an offer once you pass. With seed 7, you're second in line.
  (seed, lines, typed, reply) = each<(Int, List<Str>, Str, Str)>(
    (25, ["pass"], "tip 2501", "Give a whole number of dates that you could pay, as in: tip 30\n"),
    (25, ["pass"], "tip 501", "Answer the offer first.\nYes, no or counter?\n"),
    (5, ["tip 0", "pass"], "tip 501", "Answer the offer first.\nYes, no or counter?\n"),
    (7, ["tip 160"], "tip 501", "You have already tipped today.\n"),
    (3, ["swap a ask a 9"], "tip 501", "Nobody is ahead of you.\n"),
    (7, ["swap b ask b 9"], "tip 501", "You don't have that many dates.\n"),
    (47, [], "tip 501", "You don't have that many dates.\n"),
  )
  before = after_typing(seed, lines)
  var session = copy before
  expect session.respond(typed) == reply
  expect session == before
}

test "a tip that would delay others is turned away, whatever its amount, and changes nothing" {
  // Passing Daoud would make each of the three behind you a minute or two later.
  before = after_typing(47, ["swap b ask b 9"])
  var session = copy before
  expect session.respond("tip {each(0, 100, 500)}")
    == "That trade would delay others too. Draft an offer that pays them.\n"
  expect session == before
}

// Whether moving up from this place would make anyone but the herder ahead finish later.
fn delays_others(game: Game, place: Place) -> Bool {
  (camp, order) = (game.market.camp, game.market.order)
  before = finishing_times(camp, order)
  after = finishing_times(camp, moved(order, :you, place - 1))
  order.any(herder => herder != order[place - 1] and after[Int(herder)] > before[Int(herder)])
}

// Types the tip, and expects what's printed and what becomes of the draft.
fn check_tip(before: Session, typed: Str) {
  var session = copy before
  reply = session.respond(typed)
  dates = typed.trim_prefix("tip ").to_int() else panic("a tip has an amount")
  game = game_of(before)
  place = game.market.order.find(:you) else panic("you're in the line")
  reason: Text? = if game.stage is not :your_turn {
    "Answer the offer first.\n{view.prompt(before.season)}"
  } else if game.has_tipped {
    "You have already tipped today.\n"
  } else if place == 0 {
    "Nobody is ahead of you.\n"
  } else if dates > game.market.purses[0] {
    "You don't have that many dates.\n"
  } else if delays_others(game, place) {
    "That trade would delay others too. Draft an offer that pays them.\n"
  } else {
    none
  }

  if reason is some(text) {
    expect reply == text and session == before
    return
  }

  [heard] = game_of(session).hearings[game.hearings.size..] else panic("only the tip is heard")
  expect heard.proposal.deal.order == moved(game.market.order, :you, place - 1)
  expect heard.proposal.deal.dates[Int(game.market.order[place - 1])] == dates
  expect game_of(session).round == game.round and game_of(session).stage is :your_turn
  expect squeezed(reply)
    == expected_offer(game.morning, game.market.order, heard.proposal)
      + expected_verdict(heard)
      + (if heard.is_settled { squeezed(view.line_table(game_of(session))) } else { "" })
      + view.prompt(session.season)
  expect session.draft
    == if heard.is_settled { Draft.unpaid(heard.proposal.deal.order) } else { before.draft }
}

test "a day's first tip can come at any point, with a draft or without" (
  seed: Int,
  turns: [Turn; rounds],
  dates: Tip,
) {
  morning = Morning.from_seed(seed)
  var session = started(morning), untipped = copy turns
  for edit turn in untipped { turn.tip = none }
  for typed in whole_game(morning, untipped) {
    if typed is "line" | "offer" | "pass" { check_tip(session, "tip {dates}") }
    _ = session.respond(typed)
  }
}

test "each tip in a game is heard or is given its reason" (seed: Int, turns: [Turn; rounds]) {
  morning = Morning.from_seed(seed)
  var session = started(morning)
  for typed in whole_game(morning, turns) {
    if typed.starts_with("tip ") { check_tip(session, typed) }
    _ = session.respond(typed)
  }
}

// Few seeds have a tip that would delay others, but many of these mornings do.
test "at any well, a tip is heard or is given its reason" (morning: Morning, dates: Tip) {
  check_tip(started(morning), "tip {dates}")
}
