// Slow, plain ways to work out and write what the game shows. They check the real code, so they
// call none of it.
import ./game { Game }
import ./line { Camp, Herder, Order }
import ./well { Camels, Well }

// Goes through the morning a minute at a time, and returns when each herd finishes.
pub fn finishes_by_minutes(well: Well, herds: [Camels]) -> List<Int> {
  var level: Int = well.capacity, minute = 0, finishes = List<Int>()
  for camels in herds {
    var gathering = 6, thirsty: Int = camels
    while thirsty > 0 {
      if gathering > 0 {
        gathering -= 1
      } else if level >= 40 {
        level -= 40
        thirsty -= 1
      }

      level = min(level + well.flow, well.capacity)
      minute += 1
    }

    finishes.push(minute)
  }

  finishes
}

// When each herder finishes, indexed by herder.
pub fn finishing_times(camp: Camp, order: Order) -> [Int; 5] {
  by_place = finishes_by_minutes(camp.well, order.map(herder => camp.camels[Int(herder)]))
  var times = [0; 5]
  for place, herder in order { times[Int(herder)] = by_place[place] }
  times
}

// How much better off the herder is than at the start of the day.
pub fn modeled_gain(game: Game, herder: Herder) -> Int {
  i = Int(herder)
  saved = finishing_times(game.morning.camp, game.morning.order)[i]
    - finishing_times(game.morning.camp, game.market.order)[i]
  saved * game.morning.minds[i].urgency + game.market.purses[i] - 500
}

pub fn time_of_day(minute: Int) -> Text { "{6 + minute / 60}:{minute % 60 / 10}{minute % 10}" }

pub fn with_sign(number: Int) -> Text { "{if number > 0 { "+" } else { "" }}{number}" }

pub fn change(before: Int, after: Int) -> Text {
  if after < before { return "{before - after} min earlier" }
  if after > before { "{after - before} min later" } else { "same" }
}

// Leaves one space between words, and no blank lines, so that tables compare whatever their layout.
pub fn squeezed(text: Str) -> Text {
  text.lines()
    .filter(row => not row.is_blank())
    .map(row => "{row.words().list().join(" ")}\n")
    .join("")
}
