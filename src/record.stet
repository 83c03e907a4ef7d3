// The day's record of offers, which everyone has heard, and what can be read from it.
import ./line { Herder, Order }
import ./market { Deal }
import ./mind { Answer, Round }

pub data Proposal { proposer: Herder, deal: Deal }

// A proposal and what came of it. `answers` is by herder, and is none for those who weren't asked.
pub data Hearing {
  round: Round,
  proposal: Proposal,
  order_before: Order,
  answers: [Answer?; 5],
  is_settled: Bool,
}

// Comparing orders wouldn't tell you this, since a second bargain can put the line back as it was.
pub fn has_bargain(hearings: [Hearing]) -> Bool { hearings.any(hearing => hearing.is_settled) }

// The deal has more dates for you than each offer of its line that you refused while the line stood
// in the order `standing`.
pub spec fn beats_your_refusals(deal: Deal, standing: Order, hearings: [Hearing]) -> Bool {
  every past in hearings {
    if past.answers[Int(Herder.you)] == :no
        and past.order_before == standing
        and past.proposal.deal.order == deal.order {
      deal.dates[Int(Herder.you)] > past.proposal.deal.dates[Int(Herder.you)]
    }
  }
}

// What the bargains have paid the herder, less what the herder has paid.
pub spec fn net_dates(hearings: [Hearing], herder: Herder) -> Int {
  hearings.sum(hearing => if hearing.is_settled {
    hearing.proposal.deal.dates[Int(herder)]
  } else {
    0
  })
}

// The line that the bargains have left.
pub spec fn order_after(original: Order, hearings: [Hearing]) -> Order {
  latest = hearings.last() else return original
  if latest.is_settled { latest.proposal.deal.order } else { latest.order_before }
}
