// The offer that the player is putting together.
import ./command { Edit }
import ./line { Herder, Order, computers, moved, swapped }
import ./market { Deal }
import ./record { Proposal }

// A deal only has each herder's total. `among_others` is the part of it that isn't to or from you,
// which a counter inherits and your payments leave alone.
pub type Draft { pub readonly deal: Deal, among_others: [Int; 5] }
  claim @among_others[Int(Herder.you)] == 0 and @among_others.sum() == 0

// Why a line of edits can't be made.
pub type Snag = too_many_dates | nothing_to_buy

// What a herder receives from you. It's negative if they pay you.
spec fn Draft.from_you(self, herder: Herder) -> Int {
  @deal.dates[Int(herder)] - @among_others[Int(herder)]
}

pub fn Draft.unpaid(order: Order) -> Draft {
  claim result.deal.order == order
  claim every herder: Herder {
    result.deal.dates[Int(herder)] == 0 and result.from_you(herder) == 0
  }

  Draft { deal: Deal.unpaid(order), among_others: [0; 5] }
}

// Everyone's dates in a proposal, and so yours too, go to or come from its proposer.
pub fn Draft.countering(proposal: Proposal) -> Draft {
  require proposal.proposer != :you
  claim result.deal == proposal.deal
  claim every herder in computers { herder == proposal.proposer or result.from_you(herder) == 0 }

  Proposal { proposer, deal } = proposal
  var among_others = [0; 5]
  for herder in computers {
    among_others[Int(herder)] += deal.dates[Int(herder)]
    among_others[Int(proposer)] -= deal.dates[Int(herder)]
  }

  Draft { deal, among_others }
}

// Sets what the herder receives from you. Returns none if a total would be out of range.
fn Draft.paying(self, herder: Herder, dates: Int) -> Draft? {
  require herder != :you

  // It replaces your last payment to that herder, and the difference is all that it costs you.
  claim if result is some(changed) {
    changed.from_you(herder) == dates
      and changed.deal.dates[Int(Herder.you)]
        == @deal.dates[Int(Herder.you)] + @from_you(herder) - dates
      and changed.among_others == @among_others
  }

  total = @among_others[Int(herder)] + dates
  Draft { ..self, deal: try @deal.with_payment(herder, total, banker: :you) }
}

pub spec fn names_no_payment(edits: [Edit]) -> Bool {
  every change in edits { change is not :payment(_, _) }
}

fn rearranges_anyone(edits: [Edit]) -> Bool { edits.any(change => change is not :payment(_, _)) }

fn has_payment(edits: [Edit]) -> Bool { edits.any(change => change is :payment(_, _)) }

// Whether the edits would drop this draft's payments, and give none of their own.
pub fn Draft.is_left_unpaid_by(self, edits: [Edit]) -> Bool {
  @deal.dates != [0; 5] and rearranges_anyone(edits) and not has_payment(edits)
}

// Edits that rearrange anyone start afresh from `current`, the line as it stands.
pub fn Draft.edited(self, edits: [Edit], current: Order) -> Draft {
  // Payments without a change to the line could never be offered.
  claim if succeeds { result.deal.order != current or result.deal.dates == [0; 5] }

  // No edits leave the draft alone, and rearranging alone leaves it unpaid.
  claim if succeeds and names_no_payment(edits) {
    if edits.is_empty() { result == self } else { result.deal.dates == [0; 5] }
  }

  var draft = if rearranges_anyone(edits) { Draft.unpaid(current) } else { self }
  for change in edits {
    match change {
      :swap(first, second) => draft.deal.order = swapped(draft.deal.order, first, second)
      :move(herder, place) => draft.deal.order = moved(draft.deal.order, herder, place)
      :order(order) => draft.deal.order = order
      :payment(herder, dates) => draft = draft.paying(herder, dates) else fail Snag.too_many_dates
    }
  }

  if draft.deal.order == current and draft.deal.dates != [0; 5] { fail Snag.nothing_to_buy }
  draft
}
