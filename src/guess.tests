import ./mind { rounds }

fn delay(minutes: Int, dates: Int) -> Terms { Terms { minutes_saved: -minutes, dates } }

expect Guess.of_stranger().urgency() == 3.5
expect Guess.from_claim(2).urgency() == 1.0
expect Guess.from_claim(7).urgency() == 4.5
expect Guess.from_claim(10).urgency() == 6.0

test "paying a lot for time gives away a hurry, and selling it cheaply gives away the opposite" {
  var buyer = Guess.of_stranger(), seller = Guess.of_stranger()
  buyer.learn(Terms { minutes_saved: 10, dates: -45 }, 1, agreed: true)
  seller.learn(delay(10, 25), 1, agreed: true)
  expect buyer.urgency() > 4.9
  expect seller.urgency() < 2.1
}

test "refusing to be delayed raises the next offer" {
  var guess = Guess.of_stranger()
  expect guess.price(-10, rounds, 0.5) == 31
  guess.learn(delay(10, 31), rounds, agreed: false)
  expect guess.price(-10, rounds, 0.5) == 51
}

test "more confidence costs more" {
  expect Guess.of_stranger().price(-10, rounds, 1.0) == 61
  expect Guess.of_stranger().price(10, rounds, 0.5) == -39
  expect Guess.of_stranger().price(10, rounds, 1.0) == -9
}

test "answers to a range of offers reveal an honest herder's urgency" {
  truth = Mind { urgency: each(1..=max_urgency), bluff: 1 }
  var guess = Guess.of_stranger()
  for dates in 5..70 by 5 {
    terms = delay(10, dates)
    guess.learn(terms, rounds, agreed: truth.answer(terms, rounds) is :yes)
  }

  expect (guess.urgency() - F64(truth.urgency)).abs() < 0.5
}

test "agreeing to break even isn't taken for accepting a loss" {
  var even = Guess.of_stranger(), gaining = Guess.of_stranger(), losing = Guess.of_stranger()
  losing.learn(delay(10, 29), 1, agreed: true)
  even.learn(delay(10, 30), 1, agreed: true)
  gaining.learn(delay(10, 31), 1, agreed: true)
  expect even == gaining and even != losing
}
