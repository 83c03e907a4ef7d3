// How a computer herder looks for a deal. It's given its own mind, the camp's guesses and the
// day's record, and so can't know anyone else's urgency.
import ./guess { Guess }
import ./line { Herder, Order, nearby_orders }
import ./market { Deal, Market }
import ./mind { Mind, Round }
import ./record { Hearing, beats_your_refusals }

// How sure of each answer a proposer tries to be, from a gamble to a near certainty.
const confidences = [0.3, 0.5, 0.7, 0.95]

pub data Searcher { herder: Herder, mind: Mind, round: Round, guesses: [Guess] }

// Pays those whom the order delays, and asks a share from those it speeds up.
fn Searcher.priced(self, market: Market, order: Order, confidence: F64) -> Deal? {
  var deal = Deal.unpaid(order)
  for other in Herder.all {
    saved = market.minutes_saved(order, other)
    if other == @herder or saved == 0 { continue }

    price = @guesses[Int(other)].price(saved, @round, confidence)
    dates = if saved < 0 { price } else { price.clamp(-market.purse(other), 0) }
    deal = try deal.with_payment(other, dates, banker: @herder)
  }

  deal
}

// The searcher's gain, times the chance that nobody refuses.
fn Searcher.prospect(self, market: Market, deal: Deal) -> F64 {
  var prospect = F64(@mind.gain(market.terms(deal, @herder)))
  for other in Herder.all {
    if other != @herder and market.needs_consent(deal, other) {
      prospect *= @guesses[Int(other)].chance_of_yes(market.terms(deal, other), @round)
    }
  }

  prospect
}

// A deal that anyone refused isn't offered again that day.
fn was_refused(deal: Deal, hearings: [Hearing]) -> Bool {
  hearings.any(past => not past.is_settled and past.proposal.deal == deal)
}

// A line that you refused, from the one that's standing now, only comes back with more dates for
// you.
fn is_no_better_than_you_refused(deal: Deal, standing: Order, hearings: [Hearing]) -> Bool {
  you = Int(Herder.you)
  hearings.any(past => {
    past.answers[you] == :no
      and past.order_before == standing
      and past.proposal.deal.order == deal.order
      and past.proposal.deal.dates[you] >= deal.dates[you]
  })
}

// Returns the most promising deal that moves the searcher, and that no refusal among the day's
// hearings rules out.
pub fn Searcher.best_deal(self, market: Market, hearings: [Hearing]) -> Deal? {
  claim if result is some(deal) {
    market.is_sound(deal)
      and @mind.gain(market.terms(deal, @herder)) > 0
      and not was_refused(deal, hearings)
      and beats_your_refusals(deal, market.order, hearings)
  }

  var candidates = List<Deal>()
  for order in nearby_orders(market.order, @herder) {
    for confidence in confidences {
      deal = @priced(market, order, confidence) else continue
      is_worthwhile = @mind.answer(market.terms(deal, @herder), @round) is :yes
      if is_worthwhile
          and market.flaw(deal) is none
          and not was_refused(deal, hearings)
          and not is_no_better_than_you_refused(deal, market.order, hearings) {
        candidates.push(deal)
      }
    }
  }

  candidates.max_by(deal => @prospect(market, deal))
}
