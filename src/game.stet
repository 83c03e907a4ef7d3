// One day's rounds of bargaining. In each, you may make one offer, and then one computer herder
// may. consent.stet decides each offer, record.stet describes what's kept of it, and tip.stet has
// the one offer a day that uses no turn.
part consent, tip

import ./guess { Guess }
import ./line { Herder, computers }
import ./market { Amount, Deal, Flaw, Market, starting_purse }
import ./mind { Round, rounds }
import ./morning { Morning }
import ./record { Hearing, Proposal, beats_your_refusals, net_dates, order_after }
import ./search { Searcher }

pub type Stage = your_turn | awaiting_answer(Proposal) | over
pub type Move = offer(Deal) | tip(Amount) | pass | accept | refuse | end_day

// Why a move can't be made. It's out of turn if it doesn't fit the stage that the game is in.
pub type Rejection = out_of_turn | flawed(Flaw) | no_tip(NoTip)

pub type Game {
  pub readonly morning: Morning,
  pub readonly market: Market,
  pub readonly guesses: [Guess; 5],
  pub readonly round: Round = 1,
  pub readonly stage: Stage = :your_turn,
  pub readonly hearings: List<Hearing> = [],
  pub readonly has_tipped: Bool = false,
}
  // Nothing that happens leaves a computer herder worse off, by its true urgency.
  claim every method {
    @morning == old @morning and every herder: Herder {
      herder == :you or @fortune(herder) >= (old self).fortune(herder)
    }
  }

  // The results are worked out from the morning and the hearings, so those have to tell it all.
  claim @market.camp == @morning.camp
  claim every herder: Herder {
    @market.purse(herder) == starting_purse + net_dates(@hearings, herder)
  }
  claim @market.order == order_after(@morning.order, @hearings)
  claim every i, hearing in @hearings {
    hearing.order_before == order_after(@morning.order, @hearings[..i])
  }

  // A line that you've refused only comes back with more dates for you. That goes for each computer
  // herder's offer on record, and for one that's waiting. Nothing is ever taken off the record.
  claim every i, hearing in @hearings {
    hearing.proposal.proposer == :you
      or beats_your_refusals(hearing.proposal.deal, hearing.order_before, @hearings[..i])
  }
  claim if @stage is :awaiting_answer(proposal) {
    beats_your_refusals(proposal.deal, @market.order, @hearings)
  }
  claim every method {
    every i, past in old @hearings { @hearings.get(i) == past }
  }

pub fn Game.new(morning: Morning) -> Game {
  // The camp starts out knowing each computer herder's claim, and nothing about you.
  claim identical(result.guesses[Int(Herder.you)], Guess.of_stranger())
  claim every herder in computers {
    identical(result.guesses[Int(herder)], Guess.from_claim(morning.mind(herder).claimed_urgency()))
  }

  var guesses = [Guess.of_stranger(); 5]
  for herder in computers {
    guesses[Int(herder)] = Guess.from_claim(morning.mind(herder).claimed_urgency())
  }

  Game { morning, market: Market.open(morning.camp, morning.order), guesses }
}

// The next day's game, in which the camp remembers what it has guessed.
pub fn Game.followed_by(self, morning: Morning) -> Game {
  Game { morning, market: Market.open(morning.camp, morning.order), guesses: copy @guesses }
}

// It's your turn in round 1, nothing has been offered or tipped, and everyone has 500 dates.
pub spec fn Game.is_fresh(self) -> Bool {
  @round == 1
    and @stage is :your_turn
    and @hearings.is_empty()
    and not @has_tipped
    and @market.order == @morning.order
    and @market.purses == [500; 5]
}

// How much better off a herder is than in the original line.
pub fn Game.gain(self, herder: Herder) -> Int {
  claim result == @recorded_gain(herder)

  @morning.gain(@market.order, herder, @market.purse(herder) - starting_purse)
}

// A herder's gain by the record: the worth of the time that the bargains saved, and their dates.
pub spec fn Game.recorded_gain(self, herder: Herder) -> Int {
  spec saved = @morning.camp.finish(@morning.order, herder)
    - @morning.camp.finish(order_after(@morning.order, @hearings), herder)
  @morning.minds[Int(herder)].urgency * saved + net_dates(@hearings, herder)
}

// What a herder has, less what their time at the well costs them.
spec fn Game.fortune(self, herder: Herder) -> Int {
  @market.purse(herder) - @morning.minds[Int(herder)].urgency * @market.finish(herder)
}

// Makes your move, and plays on until it's up to you again. A move that fails changes nothing.
pub fn Game.play(edit self, move: Move) {
  claim if fails or old @stage is :over { identical(self, old self) }

  // Only your own offer or tip, or your acceptance, can make you later or poorer.
  claim move is :offer(_) | :tip(_) | :accept or spares_you(old @market, @market)
  claim if move is :offer(deal) {
    succeeds == (old self).allows_offer(deal) and if succeeds { @follows_offer(old self, deal) }
  }

  // You're only asked when your answer decides the matter.
  claim if succeeds and @stage is :awaiting_answer(proposal) { @hangs_on_you(proposal) }
  claim if old @stage is :awaiting_answer(proposal) { @follows_answer(old self, proposal, move) }

  // Only a tip that's heard uses up the day's one, and no move brings it back.
  claim @has_tipped == (old @has_tipped or (succeeds and move is :tip(_)))
  claim if move is :tip(dates) {
    succeeds == (old self).allows_tip(dates) and if succeeds { @follows_tip(old self, dates) }
  }

  claim if move is :end_day { @follows_end_of_day(old self) }

  match (copy @stage, move) {
    (_, :end_day) => @stage = :over
    (:your_turn, :offer(deal)) => {
      if @market.flaw(deal) is some(flaw) { fail Rejection.flawed(flaw) }
      @hear(Proposal { proposer: :you, deal }, :yes)
      @give_floor_to_computers()
    }
    (:your_turn, :tip(dates)) => @tip(dates)
    (:your_turn, :pass) => @give_floor_to_computers()
    (:awaiting_answer(proposal), :accept | :refuse) => {
      @stage = :your_turn  // The offer stops waiting before it goes on the record.
      @hear(proposal, if move is :accept { :yes } else { :no })
      @end_round()
    }
    else => fail Rejection.out_of_turn
  }
}

// Nothing else changes, so an offer that was waiting isn't recorded, and teaches nothing.
spec fn Game.follows_end_of_day(self, before: Game) -> Bool {
  @stage is :over
    and @market == before.market
    and @hearings == before.hearings
    and identical(@guesses, before.guesses)
}

fn Game.give_floor_to_computers(edit self) {
  proved require @stage is :your_turn
  claim spares_you(old @market, @market)
  claim every i, past in old @hearings { @hearings.get(i) == past }
  claim if @stage is :awaiting_answer(proposal) { @hangs_on_you(proposal) }

  if @next_proposal() is some(proposal) {
    // You're only troubled for an answer if it would decide the matter.
    others_agree = @answers(proposal, none).all(answer => answer is none | some(:yes))
    if others_agree and @market.needs_consent(proposal.deal, :you) {
      @stage = :awaiting_answer(proposal)
      return
    }

    @hear(proposal, none)
  }

  @end_round()
}

// The computer herders take turns to speak first, and the floor goes to the first who has a deal.
fn Game.next_proposal(self) -> Proposal? {
  // A computer herder only proposes a sound deal that leaves it better off.
  claim if result is some(Proposal { proposer, deal }) {
    proposer != :you
      and @market.is_sound(deal)
      and @morning.mind(proposer).gain(@market.terms(deal, proposer)) > 0
  }

  // It never proposes one that was refused before, or that's no better for you than one you
  // refused.
  claim if result is some(proposal) {
    every past in @hearings { past.is_settled or past.proposal.deal != proposal.deal }
      and beats_your_refusals(proposal.deal, @market.order, @hearings)
  }

  // It searches with its own mind, and knows the others only by the camp's guesses.
  claim before Searcher.best_deal(asker, _, _) {
    asker.herder != :you
      and asker.mind == @morning.mind(asker.herder)
      and identical(asker.guesses, @guesses[..])
  }

  for wait in 0..computers.size {
    herder = computers[(@round - 1 + wait) % computers.size]
    searcher = Searcher { herder, mind: @morning.mind(herder), round: @round, guesses: @guesses }
    if searcher.best_deal(@market, @hearings) is some(deal) {
      return Proposal { proposer: herder, deal }
    }
  }

  none
}

fn Game.end_round(edit self) {
  claim @market == old @market
  claim @stage is :your_turn | :over

  if @round == rounds {
    @stage = :over
  } else {
    @round += 1
    @stage = :your_turn
  }
}
