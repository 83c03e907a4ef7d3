// The line and the purses. They change only by a deal, and only with the consent that it needs.
import ./line { Camp, Herder, Order }
import ./mind { Terms }

pub const starting_purse = 500
pub const all_dates = 5 * starting_purse

// What a herder receives in a deal. It's negative for one who pays.
pub type Payment = Int where -all_dates <= it <= all_dates

// What one herder offers to pay another.
pub type Amount = Int where 0 <= it <= all_dates

// A new order, and each herder's payment.
pub data Deal { order: Order, dates: [Payment; 5] }

pub fn Deal.unpaid(order: Order) -> Deal { Deal { order, dates: [0; 5] } }

// Sets one herder's payment, and has `banker` make up the difference. Returns none if that would
// take more dates than there are.
pub fn Deal.with_payment(self, herder: Herder, dates: Int, banker: Herder) -> Deal? {
  require herder != banker
  claim if result is some(changed) {
    changed.order == @order
      and changed.dates[Int(herder)] == dates
      and changed.dates.sum() == @dates.sum()
      and every other: Herder {
        other == herder or other == banker or changed.dates[Int(other)] == @dates[Int(other)]
      }
  }

  var deal = self
  deal.dates[Int(herder)] = try Payment.of(dates)
  deal.dates[Int(banker)] = try Payment.of(@dates[Int(banker)] + @dates[Int(herder)] - dates)
  deal
}

// Why a deal can't even be offered.
pub type Flaw = same_order | unbalanced | cannot_pay(Herder)

pub type Market {
  pub readonly camp: Camp,
  pub readonly order: Order,
  pub readonly purses: [Int; 5],
}
  // No date is made or lost, and nobody is in debt.
  claim @purses.sum() == all_dates
  claim every purse in @purses { purse >= 0 }

pub fn Market.open(camp: Camp, order: Order) -> Market {
  claim result.camp == camp and result.order == order
  claim every purse in result.purses { purse == starting_purse }

  Market { camp, order, purses: [starting_purse; 5] }
}

pub fn Market.finish(self, herder: Herder) -> Int { @camp.finish(@order, herder) }

pub fn Market.purse(self, herder: Herder) -> Int { @purses[Int(herder)] }

pub fn Market.minutes_saved(self, order: Order, herder: Herder) -> Int {
  @camp.minutes_saved(@order, order, herder)
}

pub fn Market.terms(self, deal: Deal, herder: Herder) -> Terms {
  Terms { minutes_saved: @minutes_saved(deal.order, herder), dates: deal.dates[Int(herder)] }
}

// A sound deal changes the line, balances, and takes no more from anyone than they have.
pub spec fn Market.is_sound(self, deal: Deal) -> Bool {
  deal.order != @order
    and deal.dates.sum() == 0
    and every i in 0..5 { -deal.dates[i] <= @purses[i] }
}

pub fn Market.flaw(self, deal: Deal) -> Flaw? {
  claim (result is none) == @is_sound(deal)

  if deal.order == @order { return :same_order }
  if deal.dates.sum(paid => Int(paid)) != 0 { return :unbalanced }
  for herder in Herder.all {
    if @purse(herder) + deal.dates[Int(herder)] < 0 { return :cannot_pay(herder) }
  }

  none
}

// This goes by finishing time and not by place, since a herder who stays put can still be delayed.
pub fn Market.needs_consent(self, deal: Deal, herder: Herder) -> Bool {
  claim result
    == (@camp.finish(deal.order, herder) > @finish(herder) or deal.dates[Int(herder)] < 0)

  @minutes_saved(deal.order, herder) < 0 or deal.dates[Int(herder)] < 0
}

// Carries out the deal, unless it has a flaw or lacks someone's consent. `agreed` is by herder.
pub fn Market.settle(edit self, deal: Deal, agreed: [Bool; 5]) -> Bool {
  // Whoever hasn't agreed is no later and no poorer.
  claim every herder: Herder {
    if not agreed[Int(herder)] {
      @finish(herder) <= (old self).finish(herder) and @purse(herder) >= (old self).purse(herder)
    }
  }

  // A sound deal goes through unless someone who may refuse does.
  claim result
    == ((old self).flaw(deal) is none and every herder: Herder {
      agreed[Int(herder)] or not (old self).needs_consent(deal, herder)
    })

  // It's carried out exactly as offered, or not at all.
  claim @camp == old @camp
  claim if result {
    @order == deal.order and every i in 0..5 { @purses[i] == (old @purses)[i] + deal.dates[i] }
  } else {
    identical(self, old self)
  }

  if @flaw(deal) is not none { return false }
  if Herder.all.any(herder => @needs_consent(deal, herder) and not agreed[Int(herder)]) {
    return false
  }

  @order = deal.order
  for i in 0..5 { @purses[i] += deal.dates[i] }
  true
}
