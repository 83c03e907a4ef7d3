import crc
import ./line { swapped }
import ./model { finishing_times }
import ./samples { by_name, sample_morning }

test "the herds all differ, and you have a bargain to look for" (seed: Int) {
  morning = Morning.from_seed(seed)
  expect Set.of(morning.camp.camels).size == 5
  expect nearby_orders(morning.order, :you).any(order => morning.total_gain(order) >= 60)
  expect morning == Morning.from_seed(seed)
}

fn best_gain(morning: Morning) -> Int? {
  nearby_orders(morning.order, :you).map(order => morning.total_gain(order)).max()
}

test "a morning is kept if your best move gains 60, and drawn again if it gains 59" {
  (seed, gain) = each((117, 60), (2304, 59))
  var rng = random.new(seed)
  first = draw(edit rng)
  expect best_gain(first) == gain
  expect Morning.from_seed(seed) == if gain == 60 { first } else { draw(edit rng) }
}

fn summary(morning: Morning) -> Text {
  herders = morning.order.map(herder => {
    Mind { urgency, bluff } = morning.mind(herder)
    "{herder.name} {morning.camp.camels[Int(herder)]} {urgency}+{bluff}"
  })

  "{morning.camp.well.capacity} L at {morning.camp.well.flow}: {herders.join(", ")}"
}

// Players share seeds, so these record the mornings that they already have.
test "every seed keeps its morning" {
  expect summary(Morning.from_seed(117))
    == "400 L at 11: bashir 11 5+4, chadia 2 1+1, you 8 6+3, amina 18 1+1, daoud 16 2+1"

  var checksum: u32 = 0
  for seed in -100..1000 {
    checksum = crc.crc32(checksum, summary(Morning.from_seed(seed)))
  }

  expect checksum == 257633563
}

expect Morning.from_seed(1) != Morning.from_seed(2)

// Bashir saves 48 minutes at 5 dates each, and Amina loses 8 at 2.
expect sample_morning.total_gain(swapped(by_name, :amina, :bashir)) == 224

test "a later morning is kept if your best move gains 60 this season, and skipped at 59" {
  (seed, gain, used) = each((44, 60, 45), (1151, 59, 1153))
  minds = Morning.from_seed(seed).minds
  expect best_gain(Morning { ..Morning.from_seed(seed + 1), minds }) == gain
  expect Morning.after_seed(seed, minds) == (used, Morning { ..Morning.from_seed(used), minds })
}

test "the seeds go on from the largest to 0" {
  (last_used, seed) = each(
    (Int.max_value() - 1, Int.max_value()),
    (Int.max_value(), 0),
    (-1, 0),
    (Int.min_value(), Int.min_value() + 1),
  )
  morning = Morning.from_seed(seed)
  expect Morning.after_seed(last_used, morning.minds) == (seed, morning)
}

fn is_worth_playing(seed: Int, minds: [Mind; 5]) -> Bool {
  Morning { camp, order, .. } = Morning.from_seed(seed)
  before = finishing_times(camp, order)
  nearby_orders(order, :you).any(nearby => {
    after = finishing_times(camp, nearby)
    List.filled_by(5, i => minds[i].urgency * (before[i] - after[i])).sum() >= 60
  })
}

test "a later morning is the first seed up that's worth playing" (
  last_used: i32,
  minds: [Mind; 5],
) {
  (used, morning) = Morning.after_seed(last_used, minds)
  expect used > last_used and morning == Morning { ..Morning.from_seed(used), minds }
  for seed in Int(last_used) + 1..=used { expect is_worth_playing(seed, minds) == (seed == used) }
}

test "the search for a later morning soon ends, whatever the urgencies" {
  for code in 0..max_urgency.pow(5) {
    var minds = sample_morning.minds
    for i in 0..5 {
      minds[i].urgency = code / max_urgency.pow(i) % max_urgency + 1
    }

    expect Morning.after_seed(code, minds).0 < code + 100
  }
}
