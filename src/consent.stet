// How an offer is decided: who is asked, what they answer, and what their answers bring about.
part of game

import ./mind { Answer }

// Collects the answers, lets the camp learn from them, and settles the deal if it has its consents.
fn Game.hear(edit self, proposal: Proposal, yours: Answer?) {
  proved require @stage is :your_turn
  proved require proposal.proposer == :you
    or beats_your_refusals(proposal.deal, @market.order, @hearings)
  claim yours == :yes or spares_you(old @market, @market)
  claim @market == old @market or carries_out(proposal.deal, old @market, @market)
  claim @hearings.last() is some(heard)
    and @hearings == old @hearings + [heard]
    and heard.proposal == proposal
    and if proposal.proposer == :you and yours == :yes and (old @market).is_sound(proposal.deal) {
      heard.is_settled == (old self).wins_over(proposal.deal)
    }

  // The record has each computer herder's own answer, and none for those who weren't asked.
  claim @hearings.last() is some(heard) and every herder in computers {
    heard.answers[Int(herder)] == (old self).computer_answer(proposal, herder)
  }

  claim if (old self).hangs_on_you(proposal) {
    if yours == :yes {
      carries_out(proposal.deal, old @market, @market)
    } else {
      @market == old @market
    }
  }

  answers = @answers(proposal, yours)
  @learn_from(proposal.deal, answers)

  order_before = @market.order
  is_settled = @market.settle(proposal.deal, consents(answers))

  // A herder who agreed gains by their own reckoning, and any other is no later and no poorer.
  prove every herder: Herder {
    herder == :you or @fortune(herder) >= (old self).fortune(herder)
  }

  @hearings.push(Hearing { round: @round, proposal, order_before, answers, is_settled })
}

// A computer herder is asked if it may refuse, and holds its own proposals to the same standard.
fn Game.computer_answer(self, proposal: Proposal, herder: Herder) -> Answer? {
  if herder != proposal.proposer and not @market.needs_consent(proposal.deal, herder) {
    return none
  }

  @morning.mind(herder).answer(@market.terms(proposal.deal, herder), @round)
}

fn Game.answers(self, proposal: Proposal, yours: Answer?) -> [Answer?; 5] {
  claim result[0] == yours
  claim every herder: Herder {
    if herder != :you and result[Int(herder)] == :yes {
      @morning.mind(herder).gain(@market.terms(proposal.deal, herder)) > 0
    }
  }

  [
    yours,
    @computer_answer(proposal, :amina),
    @computer_answer(proposal, :bashir),
    @computer_answer(proposal, :chadia),
    @computer_answer(proposal, :daoud),
  ]
}

fn consents(answers: [Answer?; 5]) -> [Bool; 5] {
  claim every i in 0..5 { result[i] == (answers[i] == :yes) }

  var agreed = [false; 5]
  for i, answer in answers { agreed[i] = answer == :yes }
  agreed
}

fn Game.learn_from(edit self, deal: Deal, answers: [Answer?; 5]) {
  claim identical(@market, old @market)

  for herder in Herder.all {
    answer = answers[Int(herder)] else continue
    @guesses[Int(herder)].learn(@market.terms(deal, herder), @round, answer is :yes)
  }
}

// You're no later and no poorer.
pub spec fn spares_you(before: Market, after: Market) -> Bool {
  after.finish(:you) <= before.finish(:you) and after.purse(:you) >= before.purse(:you)
}

spec fn carries_out(deal: Deal, before: Market, after: Market) -> Bool {
  after.order == deal.order
    and every i in 0..5 { after.purses[i] == before.purses[i] + deal.dates[i] }
}

// The deal is sound, you may refuse it, and every computer herder who has a say agrees to it.
spec fn Game.hangs_on_you(self, proposal: Proposal) -> Bool {
  @market.is_sound(proposal.deal)
    and @market.needs_consent(proposal.deal, :you)
    and every herder in computers { @computer_answer(proposal, herder) is none | some(:yes) }
}

// Every computer herder who may refuse the deal says yes to it, by its own mind and in this round.
spec fn Game.wins_over(self, deal: Deal) -> Bool {
  every herder in computers {
    not @market.needs_consent(deal, herder)
      or @morning.mind(herder).answer(@market.terms(deal, herder), @round) is :yes
  }
}

spec fn Game.allows_offer(self, deal: Deal) -> Bool {
  @stage is :your_turn and @market.is_sound(deal)
}

// What your offer, and the rest of its round, do to the game `before`.
spec fn Game.follows_offer(self, before: Game, deal: Deal) -> Bool {
  heard = @hearings.get(before.hearings.size) else return false

  // It's the next to be heard, and is struck exactly if those who may refuse it say yes.
  spec is_decided = heard.proposal == Proposal { proposer: :you, deal }
    and heard.is_settled == before.wins_over(deal)

  // It costs you no more time and no more dates than it says.
  spec keeps_to_its_terms = @market.finish(:you) <= @market.camp.finish(deal.order, :you)
    and @market.purse(:you) >= before.market.purse(:you) + deal.dates[Int(Herder.you)]

  is_decided and (spares_you(before.market, @market) or keeps_to_its_terms)
}

// What a move does to the game `before`, in which this proposal was waiting for your answer.
spec fn Game.follows_answer(self, before: Game, proposal: Proposal, move: Move) -> Bool {
  // Your yes carries out that very deal and no other, and any other move strikes none.
  spec is_decided = if move is :accept {
    carries_out(proposal.deal, before.market, @market)
  } else {
    @market == before.market
  }

  // Your no goes on the record, with the line as it stood.
  spec is_recorded = @hearings.last() is some(heard)
    and heard.proposal == proposal
    and heard.order_before == before.market.order
    and heard.answers[Int(Herder.you)] == :no

  (if before.hangs_on_you(proposal) { is_decided }) and (if move is :refuse { is_recorded })
}
