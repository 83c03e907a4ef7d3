import ./mind { Mind }
import ./model { squeezed, with_sign }
import ./player { Computer, DayPlan, after_typing, game_of, whole_season }

fn rate(minutes_saved: Int, dates: Int) -> Int? { rate_in_tenths(Terms { minutes_saved, dates }) }

test rate {
  -43, 122  => 28
  104, -442 => 43  // 4.25
  -20, 3    => 2   // 0.15, which a float would round down
  -20, 199  => 100
  -21, 1    => 0
  -10, 0    => none
  -10, -5   => none
  10, 0     => none
  10, 5     => none
  0, -5     => none
  0, 5      => none
}

test "an offer is noted once it's decided, and never if it's dropped" {
  (typed, is_decided) = each(("yes", true), ("no", true), ("counter", true), ("next", false))
  var session = after_typing(25, ["pass"], days: 2)
  expect session.respond("notes a") == "There are no notes on Amina yet.\n"
  expect session.respond("notes b") == "There are no notes on Bashir yet.\n"

  _ = session.respond(typed)
  expect session.respond("notes a").ends_with("102 min earlier   -100   1.0  offered\n")
    == is_decided
  expect session.respond("notes b").ends_with("10 min later    +35   3.5  agreed\n") == is_decided
  expect session.respond("notes c") == "There are no notes on Chadia yet.\n"
}

test "a herder who would pay and gain no time has a note without a rate" {
  expect after_typing(4, ["swap a ask d 9 offer"]).respond("notes d") == """
    Daoud claims 3/min.
      Day  Round  Change  Dates  Rate  Said
        1      1    same     -9        refused

    """
}

// Takes notes on one herder as a player could, from nothing but the screen.
type Listener {
  name: Text,
  day_and_round: Text = "1 1",
  terms: Text = "",  // the herder's row in the latest offer
  said: Text = "",
  rows: Text = "",
}

fn Listener.read(edit self, screen: Str) {
  for row in screen.lines() {
    match row.words().list() {
      ["Day", day, "of", _, "Round", round, ..] => @day_and_round = "{day} {round}"
      [name, "offer:" | "offers:"] => @said = if name == @name { "offered" } else { "" }
      [_, name, _, "same"] if name == @name => @terms = "same 0"
      [_, name, _, "same", dates] if name == @name => @terms = "same {dates}"
      [_, name, _, _, "min", ..] if name == @name => @terms = terms_with_rate(row)
      [name, "agrees."] if name == @name => @said = "agreed"
      [name, "hesitates,", ..] if name == @name => @said = "close"
      [name, "refuses", ..] if name == @name => @said = "refused"
      ["No", "deal."] | ["The", "bargain", ..] if @said != "" =>
        @rows.add("{@day_and_round} {@terms} {@said}\n")
      else => {}
    }
  }
}

fn terms_with_rate(row: Str) -> Text {
  words = row.words().list()
  minutes = words[3].to_int() else panic("the minutes come before min")
  dates = words.get(6)?.to_int() else 0
  terms = "{minutes} min {words[5]} {with_sign(dates)}"
  if dates == 0 or (dates > 0) != (words[5] == "later") { return terms }

  hundredths = dates.abs() * 100 / minutes
  tenths = hundredths / 10 + if hundredths % 10 >= 5 { 1 } else { 0 }
  "{terms} {(F64(tenths) / 10.0).to_fixed(1)}"
}

test "notes have just what the screen has shown, and reading them changes nothing" (
  seed: Int,
  plans: [DayPlan; 3],
  whom: Computer,
) {
  herder = Herder.all[whom]
  var session = after_typing(seed, [], days: 3), listener = Listener { name: "{herder.title}" }
  Mind { urgency, bluff } = game_of(session).morning.minds[whom]
  heading = "{herder.title} claims {urgency + bluff}/min.\nDay Round Change Dates Rate Said\n"
  for typed in whole_season(session, plans) {
    listener.read(session.respond(typed))
    before = session
    expect squeezed(session.respond("notes {herder.name}"))
      == if listener.rows.is_empty() {
        "There are no notes on {herder.title} yet.\n"
      } else {
        heading + listener.rows
      }

    expect session == before
  }
}
