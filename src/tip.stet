// The day's one tip: a quick offer to the herder just ahead of you, which uses no turn.
part of game

import ./line { Order, place_of, swapped }

// Why you can't tip, however many dates you offer.
pub type NoTip = already_tipped | nobody_ahead | delays_others

// Offers the herder just ahead of you these dates to trade places.
fn Game.tip(edit self, dates: Amount) {
  proved require @stage is :your_turn
  claim succeeds == (old self).allows_tip(dates)
  claim if succeeds { @follows_tip(old self, dates) }
  claim if fails { identical(self, old self) }

  if @has_tipped { fail Rejection.no_tip(:already_tipped) }
  place = place_of(@market.order, :you)
  if place == 0 { fail Rejection.no_tip(:nobody_ahead) }

  ahead = @market.order[place - 1]
  var deal = Deal.unpaid(swapped(@market.order, :you, ahead))
  deal.dates[Int(ahead)] = dates
  deal.dates[Int(Herder.you)] = -dates
  if @market.flaw(deal) is some(flaw) { fail Rejection.flawed(flaw) }

  // A full trough spills, so the trade can delay those behind you too, and a tip doesn't pay them.
  if Herder.all.any(herder => herder != ahead and @market.minutes_saved(deal.order, herder) < 0) {
    fail Rejection.no_tip(:delays_others)
  }

  @hear(Proposal { proposer: :you, deal }, :yes)
  @has_tipped = true
}

// It's your turn, you haven't tipped today, someone is ahead of you, you have the dates, and
// trading places would make nobody else later.
pub spec fn Game.allows_tip(self, dates: Int) -> Bool {
  @stage is :your_turn
    and not @has_tipped
    and @market.order[0] != :you
    and dates <= @market.purse(:you)
    and every ahead in computers {
      if is_just_ahead(@market.order, ahead) {
        delays_only(ahead, @market, swapped(@market.order, :you, ahead))
      }
    }
}

// What a tip that's heard does to the game `before`.
spec fn Game.follows_tip(self, before: Game, dates: Int) -> Bool {
  heard = @hearings.last() else return false

  // It doesn't use your turn or end a round.
  spec keeps_your_turn = @round == before.round and @stage == before.stage

  // It's recorded as your offer of that trade and no other, and no other offer follows it.
  spec is_recorded = @hearings == before.hearings + [heard]
    and heard.proposal.proposer == :you
    and is_tip(heard.proposal.deal, before.market.order, dates)

  // It's struck exactly if those who may refuse it say yes.
  spec is_decided = heard.is_settled == before.wins_over(heard.proposal.deal)
    and if heard.is_settled {
      carries_out(heard.proposal.deal, before.market, @market)
    } else {
      @market == before.market
    }

  // It's never lost unless the herder just ahead refuses. No other is asked, delayed or charged.
  spec is_between_you_two = every herder in computers {
    if is_just_ahead(before.market.order, herder) {
      heard.is_settled == (heard.answers[Int(herder)] is none | some(:yes))
    } else {
      heard.answers[Int(herder)] is none
        and @market.finish(herder) <= before.market.finish(herder)
        and @market.purse(herder) == before.market.purse(herder)
    }
  }

  keeps_your_turn and is_recorded and is_decided and is_between_you_two
}

spec fn delays_only(herder: Herder, market: Market, order: Order) -> Bool {
  every other: Herder {
    other == herder or market.camp.finish(order, other) <= market.finish(other)
  }
}

spec fn is_just_ahead(order: Order, herder: Herder) -> Bool {
  any place in 1..5 { order[place] == :you and order[place - 1] == herder }
}

// You and the herder just ahead trade places, you pay them the dates, and that's all.
spec fn is_tip(deal: Deal, order: Order, dates: Int) -> Bool {
  every place, herder in order {
    if herder == :you {
      place > 0 and deal.order[place] == order[place - 1] and deal.dates[Int(herder)] == -dates
    } else if is_just_ahead(order, herder) {
      deal.order[place] == :you and deal.dates[Int(herder)] == dates
    } else {
      deal.order[place] == herder and deal.dates[Int(herder)] == 0
    }
  }
}
