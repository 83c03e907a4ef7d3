// True urgencies stay secret. Each test plays twin games that differ only in one herder's mind.
import ./line { Herder, computers }
import ./mind { Mind, Urgency, max_bluff, rounds }
import ./morning { Morning }
import ./player { Computer, DayPlan, Turn, game_of, started, whole_game, whole_season }
import ./season { Season }
import ./session { Session }
import ./view

// The mornings in which this herder has another urgency, and a bluff that makes the same claim.
fn twins_of(morning: Morning, herder: Herder) -> List<Morning> {
  var twins = List<Morning>()
  for bluff in 1..=max_bluff {
    urgency = Urgency.of(morning.mind(herder).claimed_urgency() - bluff) else continue
    if bluff == morning.mind(herder).bluff { continue }
    var twin = copy morning
    twin.minds[Int(herder)] = Mind { urgency, bluff }
    twins.push(twin)
  }

  twins
}

// Which seeds are skipped goes by the true urgencies, so twins may come to different wells.
fn have_same_talk_and_wells(one: Season, other: Season) -> Bool {
  one.days().map(game => (game.hearings, game.stage, game.morning.camp, game.morning.order))
    == other.days().map(game => (game.hearings, game.stage, game.morning.camp, game.morning.order))
}

// Types the lines in both sessions, and compares the screens, the guesses and the herder's notes.
fn compare_until_the_talk_differs(
  take one: Session,
  take other: Session,
  herder: Herder,
  lines: [Text],
) {
  expect view.opening(one.season, 1) == view.opening(other.season, 1)
  for typed in lines {
    (reply, other_reply) = (one.respond(typed), other.respond(typed))
    if not have_same_talk_and_wells(one.season, other.season) { return }
    expect reply == other_reply and game_of(one).guesses == game_of(other).guesses
    expect one.respond("notes {herder.name}") == other.respond("notes {herder.name}")
  }
}

test "until a herder acts on its urgency, neither you nor the camp can tell it from a bluff" (
  seed: Int,
  turns: [Turn; rounds],
) {
  morning = Morning.from_seed(seed)
  lines = whole_game(morning, turns)
  for herder in computers {
    for twin in twins_of(morning, herder) {
      compare_until_the_talk_differs(started(morning), started(twin), herder, lines)
    }
  }
}

test "no day of a season shows a herder's urgency or gain, and nor do the notes" (
  seed: Int,
  plans: [DayPlan; 3],
  whom: Computer,
) {
  (morning, herder) = (Morning.from_seed(seed), Herder.all[whom])
  session = started(morning, 3, seed)
  lines = whole_season(session, plans)
  for twin in twins_of(morning, herder) {
    compare_until_the_talk_differs(session, started(twin, 3, seed), herder, lines)
  }
}

test "whatever you offer and answer, the camp acts the same for any urgency of yours" (
  seed: Int,
  turns: [Turn; rounds],
  yours: Mind,
) {
  morning = Morning.from_seed(seed)
  var twin = copy morning
  twin.minds[0] = yours

  var one = started(morning), other = started(twin)
  for typed in whole_game(morning, turns) {
    _ = one.respond(typed)
    _ = other.respond(typed)
    expect game_of(one).hearings == game_of(other).hearings
      and game_of(one).guesses == game_of(other).guesses
  }
}
