// The mornings that the tests share, and a made-up refusal.
import ./line { Camp, Herder, Order }
import ./market { Deal }
import ./mind { Answer, Mind }
import ./morning { Morning }
import ./record { Hearing, Proposal }
import ./well { Well }

// In `by_name` order, the herders finish after 11, 59, 67, 115 and 147 minutes.
pub const camp = Camp { well: Well { capacity: 400, flow: 10 }, camels: [5, 18, 2, 12, 8] }
pub const by_name: Order = [:you, :amina, :bashir, :chadia, :daoud]

pub const sample_morning = Morning {
  camp,
  order: by_name,
  minds: [
    Mind { urgency: 3, bluff: 1 },
    Mind { urgency: 2, bluff: 3 },
    Mind { urgency: 5, bluff: 1 },
    Mind { urgency: 1, bluff: 4 },
    Mind { urgency: 6, bluff: 2 },
  ],
}

// With two camels behind your eighteen, Amina offers to pass you as soon as she may speak.
pub const blocking_amina = Morning {
  ..sample_morning,
  camp: Camp { ..camp, camels: [18, 2, 5, 12, 8] },
}

// The record of Bashir's offer of this deal, which one herder refused.
pub fn refusal(deal: Deal, refuser: Herder, standing: Order = by_name) -> Hearing {
  var answers: [Answer?; 5] = [none; 5]
  answers[Int(refuser)] = :no
  proposal = Proposal { proposer: :bashir, deal }
  Hearing { round: 1, proposal, order_before: standing, answers, is_settled: false }
}
