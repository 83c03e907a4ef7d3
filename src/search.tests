import ./line { Camp }
import ./mind { Terms, rounds }
import ./morning { Morning }
import ./samples { by_name, camp, refusal }

// Everyone but you is known to value a minute at one date.
fn calm_camp() -> [Guess; 5] {
  calm = Guess.from_claim(2)
  [Guess.of_stranger(), calm, calm, calm, calm]
}

const hurried = Mind { urgency: 6, bluff: 1 }

fn bashirs_deal(guesses: [Guess; 5], hearings: [Hearing] = []) -> Deal? {
  searcher = Searcher { herder: :bashir, mind: hurried, round: rounds, guesses }
  searcher.best_deal(Market.open(camp, by_name), hearings)
}

test "a small herd in a hurry buys its way to the front" {
  deal = bashirs_deal(calm_camp()) else panic("no deal")
  expect deal.order == [:bashir, :you, :amina, :chadia, :daoud]
  expect deal.dates == [49, 9, -58, 0, 0]
}

test "a herder who has been seen to sell time cheaply is offered less" {
  var guesses = calm_camp()
  for _ in 0..2 {
    guesses[0].learn(Terms { minutes_saved: -10, dates: 15 }, 1, agreed: true)
  }

  expect bashirs_deal(guesses)?.dates == [9, 9, -18, 0, 0]
}

test "a refused deal isn't offered again" {
  first = bashirs_deal(calm_camp()) else panic("no deal")
  expect bashirs_deal(calm_camp(), [refusal(first, :amina)]) is some(second) and second != first
}

test "a line that you refused needs one date more for you, whatever the others were to get" {
  best = bashirs_deal(calm_camp()) else panic("no deal")
  expect best.dates == [49, 9, -58, 0, 0]

  (dates, is_offered) = each((-49, true), (48, true), (49, false), (50, false))
  refused = Deal { order: best.order, dates: [dates, 200, -200 - dates, 0, 0] }
  expect (bashirs_deal(calm_camp(), [refusal(refused, :you)]) == best) == is_offered
}

test "a line may come back for less if someone else refused it, or you did from another line" {
  best = bashirs_deal(calm_camp()) else panic("no deal")
  richer = Deal { order: best.order, dates: [50, 9, -59, 0, 0] }
  past = each(refusal(richer, :amina), refusal(richer, :you, line.swapped(by_name, :you, :daoud)))
  expect bashirs_deal(calm_camp(), [past]) == best
}

test "a herder with nothing to gain proposes nothing" {
  guesses = calm_camp()
  searcher = Searcher { herder: :amina, mind: hurried, round: 1, guesses }
  alike = Camp { ..camp, camels: [10; 5] }
  expect searcher.best_deal(Market.open(alike, [:amina, :bashir, :chadia, :daoud, :you]), [])
    is none
}

test "a herder only offers to move or swap itself" (seed: Int, round: Round) {
  morning = Morning.from_seed(seed)
  guesses = calm_camp()
  for herder in line.computers {
    searcher = Searcher { herder, mind: morning.mind(herder), round, guesses }
    deal = searcher.best_deal(Market.open(morning.camp, morning.order), []) else continue
    is_swap = Herder.all.count(other => deal.order.find(other) != morning.order.find(other)) == 2
    is_move =
      deal.order.filter(other => other != herder) == morning.order.filter(other => other != herder)
    expect deal.order.find(herder) != morning.order.find(herder)
    expect is_swap or is_move
  }
}
