// One day's rounds of bargaining. In each, you may make one offer, and then one computer herder
// may. Once a day you may also tip the herder ahead of you, which uses no turn.
part tip

import ./guess { Guess }
import ./line { Herder, computers }
import ./market { Amount, Deal, Flaw, Market, starting_purse }
import ./mind { Answer, Round, rounds }
import ./morning { Morning }
import ./record { Hearing, Proposal, beats_your_refusals, net_dates, order_after }
import ./search { Searcher }

pub type Stage = your_turn | awaiting_answer(Proposal) | over
pub type Move = offer(Deal) | tip(Amount) | pass | accept | refuse | end_day

// Why a move can't be made. It's out of turn if it doesn't fit the stage that the game is in.
pub type Rejection = out_of_turn | flawed(Flaw) | no_tip(NoTip)

pub type Game {
  pub readonly morning: Morning,
  pub readonly market: Market,
  pub readonly guesses: [Guess; 5],
  pub readonly round: Round = 1,
  pub readonly stage: Stage = :your_turn,
  pub readonly hearings: List<Hearing> = [],
  pub readonly has_tipped: Bool = false,
}
  // Nothing that happens leaves a computer herder worse off, by its true urgency.
  claim every method {
    @morning == old @morning and every herder: Herder {
      herder == :you or @fortune(herder) >= (old self).fortune(herder)
    }
  }

  // The results are worked out from the morning and the hearings, so those have to tell it all.
  claim @market.camp == @morning.camp
  claim every herder: Herder {
    @market.purse(herder) == starting_purse + net_dates(@hearings, herder)
  }
  claim @market.order == order_after(@morning.order, @hearings)
  claim every i, hearing in @hearings {
    hearing.order_before == order_after(@morning.order, @hearings[..i])
  }

  // A line that you've refused only comes back with more dates for you. That goes for each computer
  // herder's offer on record, and for one that's waiting. Nothing is ever taken off the record.
  claim every i, hearing in @hearings {
    hearing.proposal.proposer == :you
      or beats_your_refusals(hearing.proposal.deal, hearing.order_before, @hearings[..i])
  }
  claim if @stage is :awaiting_answer(proposal) {
    beats_your_refusals(proposal.deal, @market.order, @hearings)
  }
  claim every method {
    every i, past in old @hearings { @hearings.get(i) == past }
  }

spec fn Game.fortune(self, herder: Herder) -> Int {
  @market.purse(herder) - @morning.minds[Int(herder)].urgency * @market.finish(herder)
}

// A herder's gain by the record: the worth of the time that the bargains saved, and their dates.
pub spec fn Game.recorded_gain(self, herder: Herder) -> Int {
  spec saved = @morning.camp.finish(@morning.order, herder)
    - @morning.camp.finish(order_after(@morning.order, @hearings), herder)
  @morning.minds[Int(herder)].urgency * saved + net_dates(@hearings, herder)
}

// It's your turn in round 1, nothing has been offered or tipped, and everyone has 500 dates.
pub spec fn Game.is_fresh(self) -> Bool {
  @round == 1
    and @stage is :your_turn
    and @hearings.is_empty()
    and not @has_tipped
    and @market.order == @morning.order
    and @market.purses == [500; 5]
}

pub spec fn spares_you(before: Market, after: Market) -> Bool {
  after.finish(:you) <= before.finish(:you) and after.purse(:you) >= before.purse(:you)
}

spec fn carries_out(deal: Deal, before: Market, after: Market) -> Bool {
  after.order == deal.order
    and every i in 0..5 { after.purses[i] == before.purses[i] + deal.dates[i] }
}

// The deal is sound, you may refuse it, and every computer herder who has a say agrees to it.
spec fn Game.hangs_on_you(self, proposal: Proposal) -> Bool {
  @market.is_sound(proposal.deal)
    and @market.needs_consent(proposal.deal, :you)
    and every herder in computers { @computer_answer(proposal, herder) is none | some(:yes) }
}

// Every computer herder who may refuse the deal says yes to it, by its own mind and in this round.
spec fn Game.wins_over(self, deal: Deal) -> Bool {
  every herder in computers {
    not @market.needs_consent(deal, herder)
      or @morning.mind(herder).answer(@market.terms(deal, herder), @round) is :yes
  }
}

pub fn Game.new(morning: Morning) -> Game {
  // The camp starts out knowing each computer herder's claim, and nothing about you.
  claim identical(result.guesses[Int(Herder.you)], Guess.of_stranger())
  claim every herder in computers {
    identical(result.guesses[Int(herder)], Guess.from_claim(morning.mind(herder).claimed_urgency()))
  }

  var guesses = [Guess.of_stranger(); 5]
  for herder in computers {
    guesses[Int(herder)] = Guess.from_claim(morning.mind(herder).claimed_urgency())
  }

  Game { morning, market: Market.open(morning.camp, morning.order), guesses }
}

// The next day's game, in which the camp remembers what it has guessed.
pub fn Game.followed_by(self, morning: Morning) -> Game {
  Game { morning, market: Market.open(morning.camp, morning.order), guesses: copy @guesses }
}

// How much better off a herder is than in the original line.
pub fn Game.gain(self, herder: Herder) -> Int {
  claim result == @recorded_gain(herder)

  @morning.gain(@market.order, herder, @market.purse(herder) - starting_purse)
}

// Makes your move, and plays on until it's up to you again. A move that fails changes nothing.
pub fn Game.play(edit self, move: Move) {
  // Only your own offer or tip, or your acceptance, can make you later or poorer.
  claim move is :offer(_) | :tip(_) | :accept or spares_you(old @market, @market)
  claim if fails or old @stage is :over { identical(self, old self) }

  // Ending the day does nothing else, so an offer that's waiting isn't recorded, and teaches
  // nothing.
  claim if move is :end_day {
    @stage is :over
      and @market == old @market
      and @hearings == old @hearings
      and identical(@guesses, old @guesses)
  }

  // Your offer costs you no more time and no more dates than it says.
  claim if move is :offer(deal) and not spares_you(old @market, @market) {
    @market.finish(:you) <= @market.camp.finish(deal.order, :you)
      and @market.purse(:you) >= (old @market).purse(:you) + deal.dates[Int(Herder.you)]
  }

  // Your sound offer is heard, and is struck exactly if those who may refuse it say yes.
  claim if old @stage is :your_turn and move is :offer(deal) and (old @market).is_sound(deal) {
    succeeds
      and @hearings.get((old @hearings).size) is some(heard)
      and heard.proposal == Proposal { proposer: :you, deal }
      and heard.is_settled == (old self).wins_over(deal)
  }

  // You're only asked when your answer decides the matter.
  claim if succeeds and @stage is :awaiting_answer(proposal) { @hangs_on_you(proposal) }

  // Your yes then carries out that very deal and no other, and any other move strikes none.
  claim if old @stage is :awaiting_answer(proposal) and (old self).hangs_on_you(proposal) {
    if move is :accept {
      carries_out(proposal.deal, old @market, @market)
    } else {
      @market == old @market
    }
  }

  // Your no goes on the record, with the line as it stood.
  claim if old @stage is :awaiting_answer(proposal) and move is :refuse {
    @hearings.last() is some(heard)
      and heard.proposal == proposal
      and heard.order_before == old @market.order
      and heard.answers[Int(Herder.you)] == :no
  }

  claim if move is :tip(dates) {
    succeeds == (old self).allows_tip(dates) and if succeeds { @follows_tip(old self, dates) }
  }

  // No other move uses the day's tip up, or brings it back.
  claim @has_tipped == (old @has_tipped or (succeeds and move is :tip(_)))

  match (copy @stage, move) {
    (_, :end_day) => @stage = :over
    (:your_turn, :offer(deal)) => {
      if @market.flaw(deal) is some(flaw) { fail Rejection.flawed(flaw) }
      @hear(Proposal { proposer: :you, deal }, :yes)
      @give_floor_to_computers()
    }
    (:your_turn, :tip(dates)) => @tip(dates)
    (:your_turn, :pass) => @give_floor_to_computers()
    (:awaiting_answer(proposal), :accept | :refuse) => {
      @stage = :your_turn  // The offer stops waiting before it goes on the record.
      @hear(proposal, if move is :accept { :yes } else { :no })
      @end_round()
    }
    else => fail Rejection.out_of_turn
  }
}

fn Game.give_floor_to_computers(edit self) {
  proved require @stage is :your_turn
  claim spares_you(old @market, @market)
  claim every i, past in old @hearings { @hearings.get(i) == past }
  claim if @stage is :awaiting_answer(proposal) { @hangs_on_you(proposal) }

  if @next_proposal() is some(proposal) {
    // You're only troubled for an answer if it would decide the matter.
    others_agree = @answers(proposal, none).all(answer => answer is none | some(:yes))
    if others_agree and @market.needs_consent(proposal.deal, :you) {
      @stage = :awaiting_answer(proposal)
      return
    }

    @hear(proposal, none)
  }

  @end_round()
}

// The computer herders take turns to speak first, and the floor goes to the first who has a deal.
fn Game.next_proposal(self) -> Proposal? {
  // A computer herder only proposes a sound deal that leaves it better off.
  claim if result is some(Proposal { proposer, deal }) {
    proposer != :you
      and @market.is_sound(deal)
      and @morning.mind(proposer).gain(@market.terms(deal, proposer)) > 0
  }

  // It never proposes one that was refused before, or that's no better for you than one you
  // refused.
  claim if result is some(proposal) {
    every past in @hearings { past.is_settled or past.proposal.deal != proposal.deal }
      and beats_your_refusals(proposal.deal, @market.order, @hearings)
  }

  // It searches with its own mind, and knows the others only by the camp's guesses.
  claim before Searcher.best_deal(asker, _, _, _) {
    asker.herder != :you
      and asker.mind == @morning.mind(asker.herder)
      and identical(asker.guesses, @guesses[..])
  }

  refused = @hearings.filter(past => not past.is_settled).map(past => past.proposal.deal)
  refused_by_you = @hearings
    .filter(past => past.answers[Int(Herder.you)] == :no and past.order_before == @market.order)
    .map(past => past.proposal.deal)
  for wait in 0..computers.size {
    herder = computers[(@round - 1 + wait) % computers.size]
    searcher = Searcher { herder, mind: @morning.mind(herder), round: @round, guesses: @guesses }
    if searcher.best_deal(@market, refused, refused_by_you) is some(deal) {
      return Proposal { proposer: herder, deal }
    }
  }

  none
}

fn Game.end_round(edit self) {
  claim @market == old @market
  claim @stage is :your_turn | :over

  if @round == rounds {
    @stage = :over
  } else {
    @round += 1
    @stage = :your_turn
  }
}

// A computer herder is asked if it may refuse, and holds its own proposals to the same standard.
fn Game.computer_answer(self, proposal: Proposal, herder: Herder) -> Answer? {
  if herder != proposal.proposer and not @market.needs_consent(proposal.deal, herder) {
    return none
  }

  @morning.mind(herder).answer(@market.terms(proposal.deal, herder), @round)
}

fn Game.answers(self, proposal: Proposal, yours: Answer?) -> [Answer?; 5] {
  claim result[0] == yours
  claim every herder: Herder {
    if herder != :you and result[Int(herder)] == :yes {
      @morning.mind(herder).gain(@market.terms(proposal.deal, herder)) > 0
    }
  }

  [
    yours,
    @computer_answer(proposal, :amina),
    @computer_answer(proposal, :bashir),
    @computer_answer(proposal, :chadia),
    @computer_answer(proposal, :daoud),
  ]
}

fn consents(answers: [Answer?; 5]) -> [Bool; 5] {
  claim every i in 0..5 { result[i] == (answers[i] == :yes) }

  var agreed = [false; 5]
  for i, answer in answers { agreed[i] = answer == :yes }
  agreed
}

fn Game.learn_from(edit self, deal: Deal, answers: [Answer?; 5]) {
  claim identical(@market, old @market)

  for herder in Herder.all {
    answer = answers[Int(herder)] else continue
    @guesses[Int(herder)].learn(@market.terms(deal, herder), @round, answer is :yes)
  }
}

// Collects the answers, lets the camp learn from them, and settles the deal if it has its consents.
fn Game.hear(edit self, proposal: Proposal, yours: Answer?) {
  proved require @stage is :your_turn
  proved require proposal.proposer == :you
    or beats_your_refusals(proposal.deal, @market.order, @hearings)
  claim yours == :yes or spares_you(old @market, @market)
  claim @market == old @market or carries_out(proposal.deal, old @market, @market)
  claim @hearings.last() is some(heard)
    and @hearings == old @hearings + [heard]
    and heard.proposal == proposal
    and if proposal.proposer == :you and yours == :yes and (old @market).is_sound(proposal.deal) {
      heard.is_settled == (old self).wins_over(proposal.deal)
    }

  // The record has each computer herder's own answer, and none for those who weren't asked.
  claim @hearings.last() is some(heard) and every herder in computers {
    heard.answers[Int(herder)] == (old self).computer_answer(proposal, herder)
  }

  claim if (old self).hangs_on_you(proposal) {
    if yours == :yes {
      carries_out(proposal.deal, old @market, @market)
    } else {
      @market == old @market
    }
  }

  answers = @answers(proposal, yours)
  @learn_from(proposal.deal, answers)

  order_before = @market.order
  is_settled = @market.settle(proposal.deal, consents(answers))

  // A herder who agreed gains by their own reckoning, and any other is no later and no poorer.
  prove every herder: Herder {
    herder == :you or @fortune(herder) >= (old self).fortune(herder)
  }

  @hearings.push(Hearing { round: @round, proposal, order_before, answers, is_settled })
}
