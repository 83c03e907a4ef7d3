import crc
import ./line { swapped }
import ./samples { by_name, sample_morning }

test "the herds all differ, and you have a bargain to look for" (seed: Int) {
  morning = Morning.from_seed(seed)
  expect Set.of(morning.camp.camels).size == 5
  expect nearby_orders(morning.order, :you).any(order => morning.total_gain(order) >= 60)
  expect morning == Morning.from_seed(seed)
}

fn best_gain(morning: Morning) -> Int? {
  nearby_orders(morning.order, :you).map(order => morning.total_gain(order)).max()
}

test "a morning is kept if your best move gains 60, and drawn again if it gains 59" {
  (seed, gain) = each((117, 60), (2304, 59))
  var rng = random.new(seed)
  first = draw(edit rng)
  expect best_gain(first) == gain
  expect Morning.from_seed(seed) == if gain == 60 { first } else { draw(edit rng) }
}

fn summary(morning: Morning) -> Text {
  herders = morning.order.map(herder => {
    Mind { urgency, bluff } = morning.mind(herder)
    "{herder.name} {morning.camp.camels[Int(herder)]} {urgency}+{bluff}"
  })

  "{morning.camp.well.capacity} L at {morning.camp.well.flow}: {herders.join(", ")}"
}

// Players share seeds, so these record the mornings that they already have.
test "every seed keeps its morning" {
  expect summary(Morning.from_seed(117))
    == "400 L at 11: bashir 11 5+4, chadia 2 1+1, you 8 6+3, amina 18 1+1, daoud 16 2+1"

  var checksum: u32 = 0
  for seed in -100..1000 {
    checksum = crc.crc32(checksum, summary(Morning.from_seed(seed)))
  }

  expect checksum == 257633563
}

expect Morning.from_seed(1) != Morning.from_seed(2)

// Bashir saves 48 minutes at 5 dates each, and Amina loses 8 at 2.
expect sample_morning.total_gain(swapped(by_name, :amina, :bashir)) == 224
