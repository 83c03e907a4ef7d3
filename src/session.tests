// Which typed lines are obeyed, and which can cost you anything. Sessions are also played by the
// tests of drafts, tips, screens, secrets, seasons and notes, which each have their own file.
import ./game { Game }
import ./morning { Morning }
import ./player { game_of, started }
import ./results
import ./samples { blocking_amina, by_name, sample_morning }

fn awaiting_answer() -> Session {
  var session = started(blocking_amina)
  expect session.respond("pass").ends_with("Yes, no or counter?\n")
  session
}

test "a line that can't be obeyed says why, and changes nothing" {
  (typed, reply) = each(
    ("offer", "An offer has to change the line."),
    ("swap a pay a 501 offer", "You don't have that many dates."),
    ("swap a ask a 501 offer", "Amina doesn't have that many dates."),
    ("pay a 2500 pay b 2500", "There aren't that many dates in the whole camp."),
    ("ask a 200", "Change the line first"),
    ("yes", "Nobody is waiting for your answer."),
    ("counter", "Nobody is waiting for your answer."),
    ("sing", "I don't know that command."),
  )
  var session = started(sample_morning)
  expect session.respond(typed).starts_with(reply)
  expect game_of(session) == Game.new(sample_morning)
}

test "only yes accepts an offer" {
  var session = awaiting_answer()
  _ = session.respond(each("no", "counter", "quit", "pass", "offer", "", "yes please", "line"))
  expect game_of(session).market.order == by_name
}

test "yes strikes the bargain, and counter makes it your draft" {
  var accepting = awaiting_answer(), countering = awaiting_answer()
  expect accepting.respond("yes").contains("The bargain is struck.\n")
  expect countering.respond("counter").contains("No deal.\n")
  expect countering.draft.deal == game_of(accepting).hearings[0].proposal.deal
  expect game_of(accepting).market.order == countering.draft.deal.order
}

table Phrase  | text: Str {
  swap        | "swap a"
  swap_others | "swap b d"
  front       | "move 1"
  back        | "move me 5"
  pay         | "pay a 90"
  overpay     | "pay b 2500"
  ask         | "ask d 40"
  offer       | "offer"
  tip         | "tip 90"
  pass        | "pass"
  yes         | "yes"
  no          | "no"
  counter     | "counter"
  ideas       | "ideas"
}

test "whatever is typed, only offer, yes or a tip can delay you or cost you dates" (
  seed: Int,
  lines: List<(Phrase, Phrase?)>,
) {
  var session = started(Morning.from_seed(seed))
  for (first, second) in lines {
    if session.is_over() { break }
    before = game_of(session).market
    expect not session.respond("{first.text} {second?.text else ""}").is_empty()

    after = game_of(session).market
    if first is :tip and second is none {
      expect after.finish(:you) <= before.finish(:you)
      expect after.purse(:you) == before.purse(:you) - if after == before { 0 } else { 90 }
    } else if (second else first) is not :offer | :yes {
      expect after.finish(:you) <= before.finish(:you) and after.purse(:you) >= before.purse(:you)
    }
  }

  session.quit()
  expect results.report(session.season).contains("You leave")
}

// The only way on from a draft that leaves the line alone is to start a new one.
test "whatever is typed, a draft only has payments if it changes the line" (
  seed: Int,
  lines: List<(Phrase, Phrase?)>,
) {
  var session = started(Morning.from_seed(seed))
  for (first, second) in lines {
    if session.is_over() { break }
    _ = session.respond("{first.text} {second?.text else ""}")
    deal = session.draft.deal
    expect deal.order != game_of(session).market.order or deal.dates == [0; 5]
  }
}
