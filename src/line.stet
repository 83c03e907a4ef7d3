// The five herders, the order that they stand in, and when that has each of them finish.
import ./well { Camels, Trough, Turn, Well }

pub table Herder | title: Str {
  you            | "You"
  amina          | "Amina"
  bashir         | "Bashir"
  chadia         | "Chadia"
  daoud          | "Daoud"
}

pub const computers: [Herder; 4] = [:amina, :bashir, :chadia, :daoud]

// The front of the line is place 0.
pub type Place = Int where 0 <= it < 5

pub type Order = [Herder; 5]
  where every i in 0..5 {
    every j in 0..i { it[i] != it[j] }
  }

// What everyone can see. Like every array of five that isn't an Order, `camels` is indexed by
// herder.
pub data Camp { well: Well, camels: [Camels; 5] }

pub fn place_of(order: Order, herder: Herder) -> Place {
  order.find(herder) else panic("five different herders are all the herders")
}

pub fn swapped(order: Order, first: Herder, second: Herder) -> Order {
  var places: [Herder; 5] = order
  places.swap(place_of(order, first), place_of(order, second))
  places
}

// Those whom the herder passes each shift by one place.
pub fn moved(order: Order, herder: Herder, to: Place) -> Order {
  var places: [Herder; 5] = order
  from = place_of(order, herder)
  if from < to { places[from..to + 1].rotate_left(1) } else { places[to..from + 1].rotate_right(1) }
  places
}

pub fn all_orders() -> List<Order> {
  var orders: List<Order> = [[:you, :amina, :bashir, :chadia, :daoud]]
  for last in 1..5 {
    // Each arrangement of the places before `last` has the next herder put into every gap.
    orders = orders.flat_map(order => List.filled_by(last + 1, to => moved(order, order[last], to)))
  }

  orders
}

// Every other order that the herder can reach by one move or one swap.
pub fn nearby_orders(order: Order, herder: Herder) -> List<Order> {
  var orders = List<Order>()
  for place, other in order {
    if other == herder { continue }
    orders.push_unique(moved(order, herder, place))
    orders.push_unique(swapped(order, herder, other))
  }

  orders
}

// Returns each herder's turn, indexed by herder.
pub fn Camp.turns(self, order: Order) -> [Turn; 5] {
  // When a herd finishes, it and those ahead of it have drunk no more than the well has supplied.
  claim every place in 0..5 {
    order[..place + 1].sum(herder => @camels[Int(herder)]) * well.drink
      <= @well.capacity + @well.flow * result[Int(order[place])].finishes
  }

  // The first herd starts at dawn, and each of the others as soon as the one ahead has finished.
  claim result[Int(order[0])].starts == 0
  claim every place in 1..5 {
    result[Int(order[place])].starts == result[Int(order[place - 1])].finishes
  }

  var trough = Trough.at_dawn(@well)
  var turns = [Turn { starts: 0, found: 0, waited: 0, finishes: 0 }; 5]
  for herder in order { turns[Int(herder)] = trough.water(@camels[Int(herder)]) }
  turns
}

pub fn Camp.finish(self, order: Order, herder: Herder) -> Int {
  @turns(order)[Int(herder)].finishes
}

// This is negative if the change makes the herder later.
pub fn Camp.minutes_saved(self, from: Order, to: Order, herder: Herder) -> Int {
  @finish(from, herder) - @finish(to, herder)
}
