import ./line { moved, nearby_orders, swapped }
import ./mind { Mind }
import ./samples { by_name, sample_morning }

// You let Amina go first. That saves her 8 minutes, which are worth 16 dates.
fn sale_to_amina(price: Int) -> Deal {
  Deal { order: swapped(by_name, :you, :amina), dates: [price, -price, 0, 0, 0] }
}

test "an offer that everyone accepts is carried out, and then a computer herder speaks" {
  var game = Game.new(sample_morning)
  game.play(:offer(sale_to_amina(5)))
  expect game.hearings[0].answers == [some(:yes), some(:yes), none, none, none]
  expect game.hearings[0].is_settled
  expect game.stage is :awaiting_answer(_) or game.hearings.size == 2
}

test "an offer that would leave a computer herder worse off is refused" {
  var game = Game.new(sample_morning)
  game.play(:offer(sale_to_amina(100)))
  expect game.hearings[0].answers[1] == :no
  expect not game.hearings[0].is_settled
}

test "a flawed offer or a move out of turn is rejected" {
  var game = Game.new(sample_morning)
  expect game.play(:offer(sale_to_amina(501))) fails Flaw.cannot_pay(:amina)
  expect game.play(:accept) fails OutOfTurn {}
  game.play(:leave)
  expect game.play(:pass) fails OutOfTurn {}
}

// Passes every turn, and gives the same answer to every offer.
fn played_out(morning: Morning, answer: Move) -> Game {
  var game = Game.new(morning)
  while game.stage is not :over {
    game.play(if game.stage is :your_turn { :pass } else { answer })
  }

  game
}

test "the computer herders make bargains among themselves" {
  game = played_out(sample_morning, :refuse)
  expect game.round == rounds
  expect game.hearings.any(hearing => hearing.is_settled)
}

test "the computer herders can't see your urgency" (seed: Int) {
  morning = Morning.from_seed(seed)
  var other = copy morning
  other.minds[0].urgency = morning.minds[0].urgency % 6 + 1
  expect played_out(morning, :accept).hearings == played_out(other, :accept).hearings
}

test "the camp learns your urgency from your offers" {
  var game = Game.new(sample_morning)
  game.play(:offer(sale_to_amina(60)))  // You would take 60 dates for a delay of about 40 minutes.
  expect game.guesses[0].urgency() < 2.5
}

type Rate = Int where 0 <= it <= 10
data Turn { mover: Herder, to: line.Place, rate: Rate, accepts: Bool }

// Moves someone, and has everyone's minutes paid for at one rate.
fn offer_for(game: Game, turn: Turn) -> Move {
  var deal = Deal { order: moved(game.market.order, turn.mover, turn.to), dates: [0; 5] }
  for herder in computers {
    dates = -game.market.minutes_saved(deal.order, herder) * turn.rate
    deal = deal.with_payment(herder, dates, banker: :you) else return :pass
  }

  if game.market.flaw(deal) is none { :offer(deal) } else { :pass }
}

test "the hearings account for every change, and each settled one had its consents" (
  seed: Int,
  turns: [Turn; rounds],
) {
  morning = Morning.from_seed(seed)
  var game = Game.new(morning)
  for turn in turns {
    game.play(offer_for(game, turn))
    if game.stage is :awaiting_answer(_) {
      game.play(if turn.accepts { :accept } else { :refuse })
    }
  }

  expect game.stage is :over

  var order = morning.order, purses = [500; 5]
  for hearing in game.hearings {
    expect hearing.order_before == order
    expect hearing.is_settled == hearing.answers.all(answer => answer is none | some(:yes))
    if not hearing.is_settled { continue }

    deal = hearing.proposal.deal
    before = morning.camp.turns(order)
    after = morning.camp.turns(deal.order)
    for i in 0..5 {
      delay = after[i].finishes - before[i].finishes
      if delay > 0 or deal.dates[i] < 0 { expect hearing.answers[i] == :yes }
      if i > 0 { expect deal.dates[i] >= delay * morning.minds[i].urgency }
      purses[i] += deal.dates[i]
    }

    order = deal.order
  }

  expect game.market.order == order and game.market.purses == purses
}
