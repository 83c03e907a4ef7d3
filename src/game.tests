import ./line { moved, nearby_orders, swapped }
import ./mind { Mind, Terms }
import ./model { finishing_times }
import ./player { Reply, Tip, Turn }
import ./samples { blocking_amina, by_name, refusal, sample_morning }

// You let Amina go first. That saves her 8 minutes, which are worth 16 dates.
fn sale_to_amina(price: Int) -> Deal {
  Deal { order: swapped(by_name, :you, :amina), dates: [price, -price, 0, 0, 0] }
}

test "an offer that everyone accepts is carried out, and then a computer herder speaks" {
  var game = Game.new(sample_morning)
  game.play(:offer(sale_to_amina(5)))
  expect game.hearings[0].answers == [some(:yes), some(:yes), none, none, none]
  expect game.hearings[0].is_settled
  expect game.stage is :awaiting_answer(_) or game.hearings.size == 2
}

test "an offer that would leave a computer herder worse off is refused" {
  var game = Game.new(sample_morning)
  game.play(:offer(sale_to_amina(100)))
  expect game.hearings[0].answers[1] == :no
  expect not game.hearings[0].is_settled
}

test "a flawed offer or a move out of turn is rejected" {
  var game = Game.new(sample_morning)
  expect game.play(:offer(sale_to_amina(501))) fails Rejection.flawed(:cannot_pay(:amina))
  expect game.play(:accept) fails Rejection.out_of_turn
  game.play(:end_day)
  expect game.play(:pass) fails Rejection.out_of_turn
}

// Passes every turn, and gives the same answer to every offer.
fn played_out(morning: Morning, answer: Move) -> Game {
  var game = Game.new(morning)
  while game.stage is not :over {
    game.play(if game.stage is :your_turn { :pass } else { answer })
  }

  game
}

test "the computer herders make bargains among themselves" {
  game = played_out(sample_morning, :refuse)
  expect game.round == rounds
  expect game.hearings.any(hearing => hearing.is_settled)
}

test "a line that you refused doesn't come back on worse terms" {
  var game = Game.new(Morning.from_seed(19))
  game.play(:pass)
  :awaiting_answer(refused) = copy game.stage else panic("Bashir asks you for 34 dates")
  game.play(:refuse)
  game.play(:pass)
  expect game.stage is :awaiting_answer(next) and next.deal.order != refused.deal.order
}

test "a deal that a computer herder refused isn't offered again that day" {
  // Daoud refuses Chadia's offer in round 3, and it would still be her best in round 6.
  hearings = played_out(Morning.from_seed(243), :refuse).hearings
  expect hearings[2].answers[Int(Herder.daoud)] == :nearly
  expect hearings[5].proposal.deal.order == hearings[2].proposal.deal.order
  expect hearings[5].proposal.deal != hearings[2].proposal.deal
}

test "a deal that was refused on an earlier day may be offered again" {
  var yesterday = Game.new(blocking_amina)
  yesterday.play(:pass)
  :awaiting_answer(refused) = copy yesterday.stage else panic("Amina wants to pass you")
  yesterday.play(:refuse)

  // Without what it learned from your refusal, the camp has no reason to offer anything else.
  yesterday.guesses = Game.new(blocking_amina).guesses
  var today = yesterday.followed_by(blocking_amina)
  today.play(:pass)
  expect today.stage == :awaiting_answer(refused)
}

test "the computer herders can't see your urgency" (seed: Int) {
  morning = Morning.from_seed(seed)
  var other = copy morning
  other.minds[0].urgency = morning.minds[0].urgency % 6 + 1
  expect played_out(morning, :accept).hearings == played_out(other, :accept).hearings
}

test "the camp learns your urgency from your offers" {
  var game = Game.new(sample_morning)
  game.play(:offer(sale_to_amina(60)))  // You would take 60 dates for a delay of about 40 minutes.
  expect game.guesses[0].urgency() < 2.5
}

// Moves someone, and has everyone's minutes paid for at one rate.
fn offer_for(game: Game, turn: Turn) -> Move {
  var deal = Deal { order: moved(game.market.order, turn.mover, turn.to), dates: [0; 5] }
  for herder in computers {
    dates = -game.market.minutes_saved(deal.order, herder) * turn.rate
    deal = deal.with_payment(herder, dates, banker: :you) else return :pass
  }

  if turn.offers and game.market.flaw(deal) is none { :offer(deal) } else { :pass }
}

fn is_tip_heard(edit game: Game, dates: Tip) -> Bool {
  game.play(:tip(dates)) catch _ { return false }
  true
}

test "the hearings account for every change, and each settled one had its consents" (
  seed: Int,
  turns: [Turn; rounds],
) {
  morning = Morning.from_seed(seed)
  var game = Game.new(morning)
  for turn in turns {
    if turn.tip is some(dates) { _ = is_tip_heard(edit game, dates) }
    game.play(offer_for(game, turn))
    if game.stage is :awaiting_answer(_) {
      game.play(if turn.reply is :yes { :accept } else { :refuse })
    }
  }

  expect game.stage is :over

  var order = morning.order, purses = [500; 5]
  for hearing in game.hearings {
    expect hearing.order_before == order
    expect hearing.is_settled == hearing.answers.all(answer => answer is none | some(:yes))
    if not hearing.is_settled { continue }

    deal = hearing.proposal.deal
    before = morning.camp.turns(order)
    after = morning.camp.turns(deal.order)
    for i in 0..5 {
      delay = after[i].finishes - before[i].finishes
      if delay > 0 or deal.dates[i] < 0 { expect hearing.answers[i] == :yes }
      if i > 0 { expect deal.dates[i] >= delay * morning.minds[i].urgency }
      purses[i] += deal.dates[i]
    }

    order = deal.order
  }

  expect game.market.order == order and game.market.purses == purses
}

// Runs the rounds as NOTES.md describes them, without Game. The herders' searching, answering and
// learning are the real ones, which have tests of their own.
type Referee {
  morning: Morning,
  market: Market,
  guesses: List<Guess>,
  hearings: List<Hearing> = [],
  refused: List<Deal> = [],
  best_refused: Map<(Order, Order), Int> = Map(),  // your dates, by standing line and new line
  tips: Int = 0,
}

fn Referee.new(morning: Morning) -> Referee {
  var guesses = morning.minds.map(mind => Guess.from_claim(mind.urgency + mind.bluff))
  guesses[0] = Guess.of_stranger()
  Referee { morning, market: Market.open(morning.camp, morning.order), guesses }
}

fn Referee.terms(self, deal: Deal) -> List<Terms> {
  before = finishing_times(@morning.camp, @market.order)
  after = finishing_times(@morning.camp, deal.order)
  List.filled_by(5, i => Terms { minutes_saved: before[i] - after[i], dates: deal.dates[i] })
}

table speaking_order(round: Round) -> [Herder; 4] {
  1 or 5 => [:amina, :bashir, :chadia, :daoud]
  2 or 6 => [:bashir, :chadia, :daoud, :amina]
  3      => [:chadia, :daoud, :amina, :bashir]
  4      => [:daoud, :amina, :bashir, :chadia]
}

fn Referee.proposal(self, round: Round) -> Proposal? {
  for herder in speaking_order(round) {
    searcher = Searcher { herder, mind: @morning.minds[Int(herder)], round, guesses: @guesses }

    // Goes down the herder's deals, from the most promising, to one that it may offer. The search
    // is never told that you refused anything, so that the referee alone applies that rule.
    var passed_over = @refused.map(deal => refusal(deal, :amina))
    while searcher.best_deal(@market, passed_over) is some(deal) {
      if @best_refused.get((@market.order, deal.order)) is some(dates) and deal.dates[0] <= dates {
        passed_over.push(refusal(deal, :amina))
      } else {
        return Proposal { proposer: herder, deal }
      }
    }
  }

  none
}

// Returns whether you had a say. If so, your answer was `yours`.
fn Referee.hear(edit self, round: Round, proposal: Proposal, yours: Answer) -> Bool {
  terms = @terms(proposal.deal)
  var answers: [Answer?; 5] = [none; 5], is_settled = true
  for i in reverse 0..5 {  // You come last.
    is_proposer = i == Int(proposal.proposer)
    may_refuse = terms[i].minutes_saved < 0 or terms[i].dates < 0
    is_asked = may_refuse and (i > 0 or is_settled)
    if not is_proposer and not is_asked { continue }

    answer = if i == 0 { yours } else { @morning.minds[i].answer(terms[i], round) }
    answers[i] = answer
    @guesses[i].learn(terms[i], round, agreed: answer is :yes)
    if answer is not :yes { is_settled = false }
  }

  @hearings.push(Hearing { round, proposal, order_before: @market.order, answers, is_settled })

  if is_settled {
    expect @market.settle(proposal.deal, [true; 5])
  } else {
    @refused.push(proposal.deal)
  }

  if answers[0] == :no {
    dates = proposal.deal.dates[0]
    edit best = @best_refused.get_or_insert((@market.order, proposal.deal.order), dates)
    best = max(best, dates)
  }

  answers[0] is not none
}

// Returns whether the tip was heard.
fn Referee.tip(edit self, round: Round, dates: Tip) -> Bool {
  place = @market.order.find(:you) else panic("you're in the line")
  if @tips > 0 or place == 0 or dates > @market.purses[0] { return false }

  ahead = Int(@market.order[place - 1])
  var deal = Deal.unpaid(moved(@market.order, :you, place - 1))
  deal.dates[0] = -dates
  deal.dates[ahead] = dates
  for i, terms in @terms(deal) {
    if i != ahead and terms.minutes_saved < 0 { return false }
  }

  @tips += 1
  _ = @hear(round, Proposal { proposer: :you, deal }, :yes)
  true
}

fn refereed(morning: Morning, turns: [Turn; rounds]) -> Game {
  var game = Game.new(morning), referee = Referee.new(morning)
  play_day(edit game, edit referee, turns)
  game
}

// Plays a whole day beside the referee, and expects them to agree after every round.
fn play_day(edit game: Game, edit referee: Referee, turns: [Turn; rounds]) {
  for round in 1..=rounds {
    turn = turns[round - 1]
    if turn.tip is some(dates) {
      expect is_tip_heard(edit game, dates) == referee.tip(round, dates)
    }

    expect game.round == round and game.stage is :your_turn
    move = offer_for(game, turn)
    game.play(move)
    if move is :offer(deal) {
      _ = referee.hear(round, Proposal { proposer: :you, deal }, :yes)
    }

    if referee.proposal(round) is some(proposal)
        and referee.hear(round, proposal, if turn.reply is :yes { :yes } else { :no }) {
      expect game.stage == :awaiting_answer(proposal)
      game.play(if turn.reply is :yes { :accept } else { :refuse })
    }

    expect game.hearings == referee.hearings
    expect game.market == referee.market
    expect game.guesses == referee.guesses
  }

  expect game.stage is :over
}

test "a game goes as the referee says" (seed: Int, turns: [Turn; rounds]) {
  _ = refereed(Morning.from_seed(seed), turns)
}

test "later days go as a referee says who only remembers the guesses" (
  seed: i32,
  days: [[Turn; rounds]; 3],
) {
  first = Morning.from_seed(seed)
  var game = Game.new(first), referee = Referee.new(first)
  for index, turns in days {
    play_day(edit game, edit referee, turns)

    morning = Morning { ..Morning.from_seed(Int(seed) + index + 1), minds: first.minds }
    game = game.followed_by(morning)
    referee = Referee { ..Referee.new(morning), guesses: referee.guesses }
  }
}

test "the referee agrees in games that have every kind of ending to a late proposal" {
  var late = List<Hearing>()
  for seed in 0..20 {
    reply: Reply = if seed % 2 == 0 { :yes } else { :no }
    turn = Turn { mover: :you, to: seed % 5, rate: seed % 7, offers: true, reply, tip: none }
    game = refereed(Morning.from_seed(seed), [turn; rounds])
    late += game.hearings.filter(past => past.round > 1 and past.proposal.proposer != :you)
  }

  expect late.any(past => past.answers[0] == :yes)
  expect late.any(past => past.answers[0] == :no)
  expect late.any(past => past.answers[0] is none and past.is_settled)

  // You would have paid, but someone else refused first.
  expect late.any(past => past.answers[0] is none and past.proposal.deal.dates[0] < 0)
}

test "at any well, a tip is answered as the referee says, and delays only the herder it pays" (
  morning: Morning,
  round: Round,
  dates: Tip,
) {
  var game = Game { ..Game.new(morning), round }, referee = Referee.new(morning)
  is_heard = is_tip_heard(edit game, dates)
  expect is_heard == referee.tip(round, dates)
  expect game.hearings == referee.hearings and game.guesses == referee.guesses
  expect game.round == round and game.stage is :your_turn
  if is_heard {
    // It's put to the herder ahead, and to nobody else.
    ahead = morning.order[place_of(morning.order, :you) - 1]
    expect computers.filter(herder => game.hearings[0].answers[Int(herder)] is not none) == [ahead]
  } else {
    expect game == Game { ..Game.new(morning), round }
  }

  before = finishing_times(morning.camp, morning.order)
  after = finishing_times(morning.camp, game.market.order)
  for i in 0..5 {
    expect after[i] <= before[i] or (game.market.purses[i] == 500 + dates and dates > 0)
  }
}
