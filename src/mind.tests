const bluffer = Mind { urgency: 3, bluff: 4 }

fn answer_to(minutes_saved: Int, dates: Int, round: Round) -> Answer {
  bluffer.answer(Terms { minutes_saved, dates }, round)
}

expect bluffer.claimed_urgency() == 7

// Ten minutes are worth 30 dates to this herder, who says that they're worth 70.
test answer_to {
  -10, 47, 1 => :yes
  -10, 46, 1 => :nearly
  -10, 37, 1 => :nearly
  -10, 36, 1 => :no
  -10, 31, 6 => :yes
  -10, 30, 6 => :nearly
  10, -21, 1 => :yes
  10, -22, 1 => :nearly
  10, -29, 6 => :yes
  10, -30, 6 => :nearly
  0, -1, 6   => :no
}

test "a price never rises as the rounds go by" (mind: Mind, minutes_saved: i16) {
  for round in 1..rounds {
    expect mind.price(minutes_saved, round + 1) <= mind.price(minutes_saved, round)
  }
}
