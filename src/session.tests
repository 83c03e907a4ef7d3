import ./results
import ./samples { by_name, sample_morning }

// With two camels behind your eighteen, Amina offers to pass you as soon as she may speak.
fn blocking_amina() -> Session {
  var morning = copy sample_morning
  morning.camp.camels = [18, 2, 5, 12, 8]
  Session.new(morning)
}

fn awaiting_answer() -> Session {
  var session = blocking_amina()
  expect session.respond("pass").ends_with("Yes, no or counter?\n")
  session
}

test "drafting costs no turn, and tells the camp nothing" {
  var session = Session.new(sample_morning)
  expect session.respond("swap b ask b 200").starts_with("Your draft:\n")
  expect session.game == Game.new(sample_morning)
}

test "payments adjust the draft, and a rearrangement starts a new one" {
  var session = Session.new(sample_morning)
  _ = session.respond("swap b ask b 200")
  _ = session.respond("ask b 190 ask a 5")
  expect session.draft
    == Deal { order: [:bashir, :amina, :you, :chadia, :daoud], dates: [195, -5, -190, 0, 0] }
  _ = session.respond("swap c d move 2")
  expect session.draft == Deal.unpaid([:amina, :you, :bashir, :daoud, :chadia])
}

test "a refused draft is kept for haggling, and a settled one is cleared" {
  var session = blocking_amina()
  expect session.respond("swap a ask a 290 offer").contains("Amina refuses flatly.\nNo deal.\n")
  _ = session.respond("no")
  expect session.draft.dates == [290, -290, 0, 0, 0]
  expect session.respond("ask a 20 offer").contains("Amina agrees.\nThe bargain is struck.\n")
  expect session.draft == Deal.unpaid(session.game.market.order)
}

test "a computer herder's bargain drops your draft, and the new line is shown" {
  // Amina needs your yes only if you're in her way.
  is_asked = each(false, true)
  var session = if is_asked { blocking_amina() } else { Session.new(sample_morning) }
  _ = session.respond("swap d pay d 9")
  var reply = session.respond("pass")
  if is_asked { reply = session.respond("yes") }

  expect session.game.market.order != by_name
  expect session.draft == Deal.unpaid(session.game.market.order)
  expect reply.contains(view.line_table(session.game))
}

test "a settled draft is dropped even if the next bargain puts the line back" {
  var session = Session.new(Morning.from_seed(45))
  reply = session.respond("swap a c pay a 100 offer")
  expect session.game.hearings.map(hearing => hearing.is_settled) == [true, true]
  expect session.game.market.order == session.game.morning.order

  expect reply.contains(view.line_table(session.game))
  expect session.respond("offer").starts_with("An offer has to change the line.")
}

test "a line that can't be obeyed says why, and changes nothing" {
  (typed, reply) = each(
    ("offer", "An offer has to change the line."),
    ("swap a pay a 501 offer", "You don't have that many dates."),
    ("swap a ask a 501 offer", "Amina doesn't have that many dates."),
    ("pay a 2500 pay b 2500", "There aren't that many dates in the whole camp."),
    ("yes", "Nobody is waiting for your answer."),
    ("counter", "Nobody is waiting for your answer."),
    ("sing", "I don't know that command."),
  )
  var session = Session.new(sample_morning)
  expect session.respond(typed).starts_with(reply)
  expect session.game == Game.new(sample_morning)
}

test "only yes accepts an offer" {
  var session = awaiting_answer()
  _ = session.respond(each("no", "counter", "quit", "pass", "offer", "", "yes please", "line"))
  expect session.game.market.order == by_name
}

test "yes strikes the bargain, and counter makes it your draft" {
  var accepting = awaiting_answer(), countering = awaiting_answer()
  expect accepting.respond("yes").contains("The bargain is struck.\n")
  expect countering.respond("counter").contains("No deal.\n")
  expect countering.draft == accepting.game.hearings[0].proposal.deal
  expect accepting.game.market.order == countering.draft.order
}

test "each idea can be typed as it's shown, and is worth what it says" {
  var session = Session.new(sample_morning)
  rows = session.respond("ideas").lines().map(row => "{row}")
  expect rows.size == 10
  for row in rows[2..9] {
    [verb, target, worth, ..] = row.words().list() else panic("a short row")
    _ = session.respond("{verb} {target}")
    expect worth.to_int() == 3 * session.game.market.minutes_saved(session.draft.order, :you)
  }
}

table Phrase  | text: Str {
  swap        | "swap a"
  swap_others | "swap b d"
  front       | "move 1"
  back        | "move me 5"
  pay         | "pay a 90"
  overpay     | "pay b 2500"
  ask         | "ask d 40"
  offer       | "offer"
  pass        | "pass"
  yes         | "yes"
  no          | "no"
  counter     | "counter"
  ideas       | "ideas"
}

test "whatever is typed, only offer or yes can delay you or cost you dates" (
  seed: Int,
  lines: List<(Phrase, Phrase?)>,
) {
  var session = Session.new(Morning.from_seed(seed))
  for (first, second) in lines {
    if session.is_over() { break }
    before = session.game.market
    expect not session.respond("{first.text} {second?.text else ""}").is_empty()

    after = session.game.market
    if (second else first) is not :offer | :yes {
      expect after.finish(:you) <= before.finish(:you) and after.purse(:you) >= before.purse(:you)
    }
  }

  _ = session.leave()
  expect results.report(session.game).contains("You leave")
}
