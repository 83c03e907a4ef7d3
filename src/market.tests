import ./line { swapped }
import ./samples { by_name, camp }
import ./well { Well }

// Bashir pays 30 dates to pass Amina, which saves him 48 minutes and costs her 8.
const passing = Deal { order: swapped(by_name, :amina, :bashir), dates: [0, 30, -30, 0, 0] }

test "a deal changes the line and the purses" {
  var market = Market.open(camp, by_name)
  expect market.settle(passing, [false, true, true, false, false])
  expect market.order == [:you, :bashir, :amina, :chadia, :daoud]
  expect market.purses == [500, 530, 470, 500, 500]
}

test "the herder who's delayed and the one who pays can each refuse" {
  var market = Market.open(camp, by_name)
  agreed = each([true, false, true, true, true], [true, true, false, true, true])
  expect not market.settle(passing, agreed)
  expect market.order == by_name
  expect market.purses == [500; 5]
}

test "a herder who keeps their place but finishes later can refuse" {
  var market = Market.open(Camp { ..camp, well: Well { capacity: 400, flow: 15 } }, by_name)
  deal = Deal { order: swapped(by_name, :you, :bashir), dates: [0; 5] }
  expect not market.settle(deal, [true, true, true, true, false])
}

test "a deal has to change the line, balance, and be affordable" {
  market = Market.open(camp, by_name)
  expect market.flaw(Deal { ..passing, order: by_name }) == :same_order
  expect market.flaw(Deal { ..passing, dates: [0, 31, -30, 0, 0] }) == :unbalanced
  expect market.flaw(Deal { ..passing, dates: [0, 501, -501, 0, 0] }) == :cannot_pay(:bashir)
  expect market.flaw(Deal { ..passing, dates: [0, 500, -500, 0, 0] }) is none
}

test "changing a payment keeps the deal balanced" {
  expect passing.with_payment(:amina, 50, banker: :you)?.dates == [-20, 50, -30, 0, 0]
  expect passing.with_payment(:amina, Int.min_value(), banker: :you) is none
  expect passing.with_payment(:amina, -all_dates, banker: :you) is none
}
