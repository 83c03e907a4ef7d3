// How a day begins: the well, the herds, the original line and everyone's private urgency.
import random
import ./line { Camp, Herder, Order, nearby_orders }
import ./mind { Mind, Terms, max_bluff, max_urgency }
import ./well { Camels, Well }

// One herd comes from each band, so that the sizes differ, and by enough to matter.
const herd_sizes = [(2, 4), (5, 8), (9, 12), (13, 17), (18, 24)]

// A morning is drawn again unless some move of yours gains the camp this many dates.
const least_opportunity = 60

// Your own mind's bluff is never used, since you do your own bluffing.
pub data Morning { camp: Camp, order: Order, minds: [Mind; 5] }

pub fn Morning.mind(self, herder: Herder) -> Mind { @minds[Int(herder)] }

// How much better off a herder is than in the original line, having received this many dates.
pub fn Morning.gain(self, order: Order, herder: Herder, dates: Int) -> Int {
  @mind(herder).gain(Terms { minutes_saved: @camp.minutes_saved(@order, order, herder), dates })
}

// What the time that an order saves is worth to all five together, against the original line.
pub fn Morning.total_gain(self, order: Order) -> Int {
  Herder.all.sum(herder => @mind(herder).urgency * @camp.minutes_saved(@order, order, herder))
}

fn Morning.has_opportunity(self) -> Bool {
  nearby_orders(@order, :you).any(order => @total_gain(order) >= least_opportunity)
}

pub fn Morning.from_seed(seed: Int) -> Morning {
  var rng = random.new(seed)
  loop {
    morning = draw(edit rng)
    if morning.has_opportunity() { return morning }
  }
}

// Returns the next seed up whose well, herds and line leave an opportunity with these minds, and
// that morning.
pub fn Morning.after_seed(last_used: Int, minds: [Mind; 5]) -> (Int, Morning) {
  claim result.1.minds == minds

  var seed = last_used
  loop {
    seed = if seed == Int.max_value() { 0 } else { seed + 1 }
    morning = Morning { ..Morning.from_seed(seed), minds }
    if morning.has_opportunity() { return (seed, morning) }
  }
}

fn draw(edit rng: random.Rng) -> Morning {
  well = Well { capacity: 100 * rng.between(3, 5), flow: rng.between(10, 13) }

  var camels: [Camels; 5] = [1; 5]
  for i, (fewest, most) in herd_sizes { camels[i] = rng.between(fewest, most) }
  rng.shuffle(edit camels)

  var order: [Herder; 5] = [:you, :amina, :bashir, :chadia, :daoud]
  rng.shuffle(edit order)

  var minds = [Mind { urgency: 1, bluff: 1 }; 5]
  for edit mind in minds {
    mind = Mind { urgency: rng.between(1, max_urgency), bluff: rng.between(1, max_bluff) }
  }

  Morning { camp: Camp { well, camels }, order, minds }
}
