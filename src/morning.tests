import ./line { swapped }
import ./samples { by_name, sample_morning }

test "the herds all differ, and you have a bargain to look for" (seed: Int) {
  morning = Morning.from_seed(seed)
  expect Set.of(morning.camp.camels).size == 5
  expect nearby_orders(morning.order, :you).any(order => morning.total_gain(order) >= 60)
  expect morning == Morning.from_seed(seed)
}

expect Morning.from_seed(1) != Morning.from_seed(2)

// Bashir saves 48 minutes at 5 dates each, and Amina loses 8 at 2.
expect sample_morning.total_gain(swapped(by_name, :amina, :bashir)) == 224
