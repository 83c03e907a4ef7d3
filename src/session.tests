import ./game { Game }
import ./line { Herder }
import ./mind { Mind }
import ./model { modeled_gain, squeezed, with_sign }
import ./morning { Morning }
import ./player { Computer, DayPlan, after_typing, game_of, started, whole_season }
import ./results
import ./samples { blocking_amina, by_name, sample_morning }
import ./screen { check_line, expected_report }

fn awaiting_answer() -> Session {
  var session = started(blocking_amina)
  expect session.respond("pass").ends_with("Yes, no or counter?\n")
  session
}

test "a line that can't be obeyed says why, and changes nothing" {
  (typed, reply) = each(
    ("offer", "An offer has to change the line."),
    ("swap a pay a 501 offer", "You don't have that many dates."),
    ("swap a ask a 501 offer", "Amina doesn't have that many dates."),
    ("pay a 2500 pay b 2500", "There aren't that many dates in the whole camp."),
    ("ask a 200", "Change the line first"),
    ("yes", "Nobody is waiting for your answer."),
    ("counter", "Nobody is waiting for your answer."),
    ("sing", "I don't know that command."),
  )
  var session = started(sample_morning)
  expect session.respond(typed).starts_with(reply)
  expect game_of(session) == Game.new(sample_morning)
}

test "only yes accepts an offer" {
  var session = awaiting_answer()
  _ = session.respond(each("no", "counter", "quit", "pass", "offer", "", "yes please", "line"))
  expect game_of(session).market.order == by_name
}

test "yes strikes the bargain, and counter makes it your draft" {
  var accepting = awaiting_answer(), countering = awaiting_answer()
  expect accepting.respond("yes").contains("The bargain is struck.\n")
  expect countering.respond("counter").contains("No deal.\n")
  expect countering.draft.deal == game_of(accepting).hearings[0].proposal.deal
  expect game_of(accepting).market.order == countering.draft.deal.order
}

table Phrase  | text: Str {
  swap        | "swap a"
  swap_others | "swap b d"
  front       | "move 1"
  back        | "move me 5"
  pay         | "pay a 90"
  overpay     | "pay b 2500"
  ask         | "ask d 40"
  offer       | "offer"
  tip         | "tip 90"
  pass        | "pass"
  yes         | "yes"
  no          | "no"
  counter     | "counter"
  ideas       | "ideas"
}

test "whatever is typed, only offer, yes or a tip can delay you or cost you dates" (
  seed: Int,
  lines: List<(Phrase, Phrase?)>,
) {
  var session = started(Morning.from_seed(seed))
  for (first, second) in lines {
    if session.is_over() { break }
    before = game_of(session).market
    expect not session.respond("{first.text} {second?.text else ""}").is_empty()

    after = game_of(session).market
    if first is :tip and second is none {
      expect after.finish(:you) <= before.finish(:you)
      expect after.purse(:you) == before.purse(:you) - if after == before { 0 } else { 90 }
    } else if (second else first) is not :offer | :yes {
      expect after.finish(:you) <= before.finish(:you) and after.purse(:you) >= before.purse(:you)
    }
  }

  _ = session.leave()
  expect results.report(session.season).contains("You leave")
}

// The only way on from a draft that leaves the line alone is to start a new one.
test "whatever is typed, a draft only has payments if it changes the line" (
  seed: Int,
  lines: List<(Phrase, Phrase?)>,
) {
  var session = started(Morning.from_seed(seed))
  for (first, second) in lines {
    if session.is_over() { break }
    _ = session.respond("{first.text} {second?.text else ""}")
    deal = session.draft.deal
    expect deal.order != game_of(session).market.order or deal.dates == [0; 5]
  }
}

test "next drops a waiting offer and your draft, and the camp learns nothing" {
  var session = after_typing(25, ["swap b ask b 200", "pass"], days: 2)
  before = game_of(session)
  expect before.stage is :awaiting_answer(_)
  expect session.respond("next").starts_with("\nDay 1 is over. Your gain is 0 today, and 0 so far.")

  yesterday = session.season.earlier[0]
  expect yesterday.hearings.is_empty() and yesterday.market == before.market
  expect game_of(session).guesses == before.guesses
  expect session.draft == Draft.unpaid(game_of(session).morning.order)
  expect session.respond("yes")
    .starts_with("Nobody is waiting for your answer.\nDay 2 of 2. Round 1")
}

test "on the last day, next goes straight to the results" {
  var session = after_typing(25, [each("", "pass")])
  expect session.respond("next") == "" and session.is_over()
}

test "an offer is noted once it's decided, and never if it's dropped" {
  (typed, is_decided) = each(("yes", true), ("no", true), ("counter", true), ("next", false))
  var session = after_typing(25, ["pass"], days: 2)
  expect session.respond("notes a") == "There are no notes on Amina yet.\n"
  expect session.respond("notes b") == "There are no notes on Bashir yet.\n"

  _ = session.respond(typed)
  expect session.respond("notes a").ends_with("102 min earlier   -100   1.0  offered\n")
    == is_decided
  expect session.respond("notes b").ends_with("10 min later    +35   3.5  agreed\n") == is_decided
  expect session.respond("notes c") == "There are no notes on Chadia yet.\n"
}

test "a herder who would pay and gain no time has a note without a rate" {
  expect after_typing(4, ["swap a ask d 9 offer"]).respond("notes d") == """
    Daoud claims 3/min.
      Day  Round  Change  Dates  Rate  Said
        1      1    same     -9        refused

    """
}

test "a day ends with your gain and the new line, and nothing of the old line or draft" (
  seed: Int,
  plans: [DayPlan; 3],
) {
  var session = after_typing(seed, [], days: 3), finished = List<Game>(), so_far = 0
  for typed in whole_season(session, plans) {
    before = game_of(session)
    reply = session.respond(typed)
    if session.season.earlier.size > finished.size {
      ended = session.season.earlier[finished.size]
      finished.push(ended)
      gain = modeled_gain(ended, :you)
      so_far += gain

      well = game_of(session).morning.camp.well
      guess = ended.guesses[0].urgency().to_fixed(1)
      expect squeezed(reply)
        == (if typed == "next" { "" } else { expected_report(before, ended) })
          + "Day {finished.size} is over. "
          + "Your gain is {with_sign(gain)} today, and {with_sign(so_far)} so far.\n"
          + "DAY {finished.size + 1}\n"
          + "The trough holds {well.capacity} litres and refills at {well.flow} a minute.\n"
          + squeezed(view.line_table(Game.new(game_of(session).morning)))
          + "Day {finished.size + 1} of 3. Round 1 of 6. "
          + "They guess that your minute is worth {guess}. Your move?\n"
      expect session.draft == Draft.unpaid(game_of(session).morning.order)
      check_line(edit session)
    }

    expect session.season.earlier == finished
  }

  expect finished.size == 2
}

// Takes notes on one herder as a player could, from nothing but the screen.
type Listener {
  name: Text,
  day_and_round: Text = "1 1",
  terms: Text = "",  // the herder's row in the latest offer
  said: Text = "",
  rows: Text = "",
}

fn Listener.read(edit self, screen: Str) {
  for row in screen.lines() {
    match row.words().list() {
      ["Day", day, "of", _, "Round", round, ..] => @day_and_round = "{day} {round}"
      [name, "offer:" | "offers:"] => @said = if name == @name { "offered" } else { "" }
      [_, name, _, "same"] if name == @name => @terms = "same 0"
      [_, name, _, "same", dates] if name == @name => @terms = "same {dates}"
      [_, name, _, _, "min", ..] if name == @name => @terms = terms_with_rate(row)
      [name, "agrees."] if name == @name => @said = "agreed"
      [name, "hesitates,", ..] if name == @name => @said = "close"
      [name, "refuses", ..] if name == @name => @said = "refused"
      ["No", "deal."] | ["The", "bargain", ..] if @said != "" =>
        @rows.add("{@day_and_round} {@terms} {@said}\n")
      else => {}
    }
  }
}

fn terms_with_rate(row: Str) -> Text {
  words = row.words().list()
  minutes = words[3].to_int() else panic("the minutes come before min")
  dates = words.get(6)?.to_int() else 0
  terms = "{minutes} min {words[5]} {with_sign(dates)}"
  if dates == 0 or (dates > 0) != (words[5] == "later") { return terms }

  hundredths = dates.abs() * 100 / minutes
  tenths = hundredths / 10 + if hundredths % 10 >= 5 { 1 } else { 0 }
  "{terms} {(F64(tenths) / 10.0).to_fixed(1)}"
}

test "notes have just what the screen has shown, and reading them changes nothing" (
  seed: Int,
  plans: [DayPlan; 3],
  whom: Computer,
) {
  herder = Herder.all[whom]
  var session = after_typing(seed, [], days: 3), listener = Listener { name: "{herder.title}" }
  Mind { urgency, bluff } = game_of(session).morning.minds[whom]
  heading = "{herder.title} claims {urgency + bluff}/min.\nDay Round Change Dates Rate Said\n"
  for typed in whole_season(session, plans) {
    listener.read(session.respond(typed))
    before = session
    expect squeezed(session.respond("notes {herder.name}"))
      == if listener.rows.is_empty() {
        "There are no notes on {herder.title} yet.\n"
      } else {
        heading + listener.rows
      }

    expect session == before
  }
}
