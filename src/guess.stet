// What the camp believes about one herder's urgency. It's built only from what was said aloud, so
// all the computer herders share it.
import ./mind { Bluff, Mind, Round, Terms, max_urgency }

// People seldom agree to a loss, but they often refuse a gain in the hope of a better one. Neither
// rules a suspect out, so the camp can recover from being misled.
const odds_of_taking_a_loss = 0.1
const odds_of_refusing_a_gain = 0.3

// A mind that the herder might have.
type Suspect { mind: Mind, weight: F64 }

pub type Guess { suspects: List<Suspect> }

// You claim nothing, so any urgency is possible. They expect you to want a small profit.
pub fn Guess.of_stranger() -> Guess {
  var suspects = List<Suspect>()
  for urgency in 1..=max_urgency {
    suspects.push(Suspect { mind: Mind { urgency, bluff: 1 }, weight: 1.0 })
  }

  Guess { suspects }
}

pub fn Guess.from_claim(claimed_urgency: Int) -> Guess {
  var suspects = List<Suspect>()
  for urgency in 1..=max_urgency {
    if Bluff.of(claimed_urgency - urgency) is some(bluff) {
      suspects.push(Suspect { mind: Mind { urgency, bluff }, weight: 1.0 })
    }
  }

  Guess { suspects }
}

// Proposing terms counts as agreeing to them.
pub fn Guess.learn(edit self, terms: Terms, round: Round, agreed: Bool) {
  for edit suspect in @suspects {
    if agreed and suspect.mind.gain(terms) < 0 { suspect.weight *= odds_of_taking_a_loss }
    if not agreed and suspect.mind.answer(terms, round) is :yes {
      suspect.weight *= odds_of_refusing_a_gain
    }
  }
}

fn Guess.average(self, measure: fn(Mind) -> F64) -> F64 {
  @suspects.sum(suspect => suspect.weight * measure(suspect.mind))
    / @suspects.sum(suspect => suspect.weight)
}

pub fn Guess.urgency(self) -> F64 { @average(mind => F64(mind.urgency)) }

pub fn Guess.chance_of_yes(self, terms: Terms, round: Round) -> F64 {
  @average(mind => if mind.answer(terms, round) is :yes { 1.0 } else { 0.0 })
}

// The least payment that has at least this chance, from 0 to 1, of being accepted.
pub fn Guess.price(self, minutes_saved: Int, round: Round, confidence: F64) -> Int {
  @suspects
      .map(suspect => suspect.mind.price(minutes_saved, round))
      .filter(dates => @chance_of_yes(Terms { minutes_saved, dates }, round) >= confidence)
      .min()
    else panic("every suspect accepts the highest of their prices")
}
