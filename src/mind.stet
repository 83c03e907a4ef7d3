// What a herder's time is really worth, what they say it's worth, and how they answer an offer.

pub const rounds = 6
pub const max_urgency = 6
pub const max_bluff = 4

pub type Round = Int where 1 <= it <= rounds

// The dates that one minute is worth.
pub type Urgency = Int where 1 <= it <= max_urgency

// The dates a minute that a herder adds when they speak of their urgency.
pub type Bluff = Int where 1 <= it <= max_bluff

pub data Mind { urgency: Urgency, bluff: Bluff }

// What a deal does to one herder. Either number may be negative.
pub data Terms { minutes_saved: Int, dates: Int }

// `nearly` is a refusal too, but one more date for each minute at stake would have done it.
pub type Answer = yes | nearly | no

pub fn Mind.claimed_urgency(self) -> Int {
  claim result > @urgency

  @urgency + @bluff
}

// How much better off the terms leave this herder, in dates.
pub fn Mind.gain(self, terms: Terms) -> Int { @urgency * terms.minutes_saved + terms.dates }

// The gain that a herder holds out for. One who's delayed wants about half of their bluff paid for,
// and one who's sped up wants to keep about a third of the benefit. Both give way as the rounds run
// out.
fn Mind.margin(self, minutes_saved: Int, round: Round) -> Int {
  claim result >= 1

  wanted = if minutes_saved < 0 {
    @bluff * -minutes_saved / 2
  } else {
    @urgency * minutes_saved / 3
  }

  1 + wanted * (rounds - round) / rounds
}

// The least payment that this herder accepts. If it's negative, they would pay that much.
pub fn Mind.price(self, minutes_saved: Int, round: Round) -> Int {
  @margin(minutes_saved, round) - @urgency * minutes_saved
}

pub fn Mind.answer(self, terms: Terms, round: Round) -> Answer {
  // They only agree to what leaves them better off.
  claim if result is :yes { @urgency * terms.minutes_saved + terms.dates > 0 }

  // They always agree to a delay that's paid for at the rate that they claim.
  claim if terms.minutes_saved < 0 and terms.dates >= @claimed_urgency() * -terms.minutes_saved {
    result is :yes
  }

  shortfall = @price(terms.minutes_saved, round) - terms.dates
  if shortfall <= 0 { :yes } else if shortfall <= terms.minutes_saved.abs() { :nearly } else { :no }
}

// A refusal is called close exactly when one more date for each minute would have won a yes.
pub proof fn close_means_a_date_a_minute(mind: Mind, minutes_saved: i32, dates: i32, round: Round) {
  spec answer = mind.answer(Terms { minutes_saved, dates }, round)
  spec sweeter = Terms { minutes_saved, dates: dates + Int(minutes_saved).abs() }
  claim (answer is :nearly) == (answer is not :yes and mind.answer(sweeter, round) is :yes)
}

// What a herder would accept in one round, it accepts in any later one, and in the last it takes
// any gain at all.
pub proof fn herders_give_way(
  mind: Mind,
  minutes_saved: i32,
  dates: i32,
  round: Round,
  later: Round,
) {
  require round <= later

  spec terms = Terms { minutes_saved, dates }
  claim if mind.answer(terms, round) is :yes { mind.answer(terms, later) is :yes }
  claim (mind.answer(terms, rounds) is :yes) == (mind.urgency * minutes_saved + dates > 0)
}
