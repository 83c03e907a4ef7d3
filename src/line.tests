import ./model { finishing_times }
import ./samples { by_name, camp }

fn finishes(order: Order) -> List<Int> { camp.turns(order).map(turn => turn.finishes) }

expect swapped(by_name, :amina, :daoud) == [:you, :daoud, :bashir, :chadia, :amina]
expect moved(by_name, :you, 2) == [:amina, :bashir, :you, :chadia, :daoud]
expect moved(by_name, :daoud, 1) == [:you, :daoud, :amina, :bashir, :chadia]
expect moved(by_name, :bashir, 2) == by_name

// With a neighbor, moving and swapping come to the same thing.
expect nearby_orders(by_name, :you).size == 7
expect nearby_orders(by_name, :bashir).size == 6
expect all_orders().size == 120 and Set.of(all_orders()).size == 120

test "each herd starts when the one ahead has finished" {
  expect finishes(by_name) == [11, 59, 67, 115, 147]
  expect camp.turns(by_name).map(turn => turn.starts) == [0, 11, 59, 67, 115]
}

test "a swap can delay those who keep their places, since a full trough spills" {
  // Bashir's two camels take 80 litres, and 120 arrive before the next herd can drink.
  faster = Camp { ..camp, well: Well { capacity: 400, flow: 15 } }
  swap = swapped(by_name, :you, :bashir)
  expect place_of(swap, :daoud) == place_of(by_name, :daoud)
  expect faster.minutes_saved(by_name, swap, :daoud) == -2
}

test "a move leaves the others in their order" {
  herder = each(Herder.all)
  to = each(0..5)
  order = moved(by_name, herder, to)
  expect order[to] == herder
  expect order.filter(other => other != herder) == by_name.filter(other => other != herder)
}

test "each herder finishes when the model says, in any order" (any_camp: Camp) {
  for order in all_orders() {
    expect Herder.all.map(herder => any_camp.finish(order, herder))
      == finishing_times(any_camp, order)
  }
}
