import ./draft { Draft }
import ./game { Rejection }
import ./market { Market }
import ./model { modeled_gain, squeezed, with_sign }
import ./player { DayPlan, after_typing, game_of, whole_season }
import ./samples { sample_morning }
import ./screen { check_line, expected_report }
import ./view

fn from_seed(seed: Int, length: Days) -> Season {
  Season.new(Morning.from_seed(seed), seed, length)
}

// What you do when it's up to you. You never offer.
type Choice = accept | refuse | end_day

fn Season.choose(edit self, choice: Choice) {
  @play(match (choice, @today.stage) {
    (:end_day, _) => :end_day
    (_, :your_turn) => :pass
    (:accept, _) => :accept
    (:refuse, _) => :refuse
  })
}

fn Season.refuse_all_day(edit self) {
  while @today.stage is not :over { @choose(:refuse) }
}

test "a new day starts afresh, with the guesses that the last one ended with" (seed: Int) {
  var season = from_seed(seed, 2)
  season.refuse_all_day()
  yesterday = season.today
  season.begin_next_day()

  today = season.today
  expect season.day() == 2 and season.earlier == [yesterday]
  expect today.round == 1 and today.stage is :your_turn and today.hearings.is_empty()
  expect today.market == Market.open(today.morning.camp, today.morning.order)
  expect today.guesses == yesterday.guesses
}

test "each day's seed is the next one up from the last that was used" {
  // With seed 28's urgencies, seed 29 isn't worth playing.
  var season = from_seed(28, 3)
  minds = season.today.morning.minds
  for seed in [30, 31] {
    season.play(:end_day)
    season.begin_next_day()
    expect season.today.morning == Morning { ..Morning.from_seed(seed), minds }
  }
}

test "a season is over after its last day, or once it's stopped" {
  length = each(1..=7)
  var season = Season.new(sample_morning, 0, length)
  for day in 1..=length {
    expect season.day() == day and not season.is_over() and not season.is_between_days()
    var stopped = copy season
    stopped.stop()
    expect stopped.is_over() and stopped.days().size == day

    season.play(:end_day)
    expect season.play(:pass) fails Rejection.out_of_turn
    expect season.is_over() == (day == length)
    if season.is_between_days() { season.begin_next_day() }
  }
}

test "finished days stay as they ended, and their gains add up to the season's" (
  seed: Int,
  length: Days,
  choices: [Choice; 24],
) {
  var season = from_seed(seed, length), finished = List<Game>()
  for choice in choices {
    if season.is_over() { break }
    season.choose(choice)
    if season.is_between_days() {
      finished.push(season.today)
      season.begin_next_day()
    }

    expect season.days() == finished + [season.today]
    for herder in Herder.all {
      expect season.gain(herder) == season.days().sum(game => modeled_gain(game, herder))
      expect herder == :you or season.gain(herder) >= 0
    }
  }
}

test "next drops a waiting offer and your draft, and the camp learns nothing" {
  var session = after_typing(25, ["swap b ask b 200", "pass"], days: 2)
  before = game_of(session)
  expect before.stage is :awaiting_answer(_)
  expect session.respond("next").starts_with("\nDay 1 is over. Your gain is 0 today, and 0 so far.")

  yesterday = session.season.earlier[0]
  expect yesterday.hearings.is_empty() and yesterday.market == before.market
  expect game_of(session).guesses == before.guesses
  expect session.draft == Draft.unpaid(game_of(session).morning.order)
  expect session.respond("yes")
    .starts_with("Nobody is waiting for your answer.\nDay 2 of 2. Round 1")
}

test "on the last day, next goes straight to the results" {
  var session = after_typing(25, [each("", "pass")])
  expect session.respond("next") == "" and session.is_over()
}

test "a day ends with your gain and the new line, and nothing of the old line or draft" (
  seed: Int,
  plans: [DayPlan; 3],
) {
  var session = after_typing(seed, [], days: 3), finished = List<Game>(), so_far = 0
  for typed in whole_season(session, plans) {
    before = game_of(session)
    reply = session.respond(typed)
    if session.season.earlier.size > finished.size {
      ended = session.season.earlier[finished.size]
      finished.push(ended)
      gain = modeled_gain(ended, :you)
      so_far += gain

      well = game_of(session).morning.camp.well
      guess = ended.guesses[0].urgency().to_fixed(1)
      expect squeezed(reply)
        == (if typed == "next" { "" } else { expected_report(before, ended) })
          + "Day {finished.size} is over. "
          + "Your gain is {with_sign(gain)} today, and {with_sign(so_far)} so far.\n"
          + "DAY {finished.size + 1}\n"
          + "The trough holds {well.capacity} litres and refills at {well.flow} a minute.\n"
          + squeezed(view.line_table(Game.new(game_of(session).morning)))
          + "Day {finished.size + 1} of 3. Round 1 of 6. "
          + "They guess that your minute is worth {guess}. Your move?\n"
      expect session.draft == Draft.unpaid(game_of(session).morning.order)
      check_line(edit session)
    }

    expect session.season.earlier == finished
  }

  expect finished.size == 2
}
