// The days of a season. Each is a game among the same five herders.
import ./game { Game, Move }
import ./line { Herder, computers }
import ./morning { Morning }

pub type Days = Int where 1 <= it <= 7

pub type Season {
  pub readonly length: Days,
  pub readonly earlier: List<Game> = [],
  pub readonly today: Game,
  seed: Int,  // the one that today's well, herds and line came from
  is_stopped: Bool = false,
}
  claim @earlier.size < @length

  // Everyone keeps the first morning's urgency and claim.
  claim every game in @earlier { game.morning.minds == @today.morning.minds }

  // A finished day never changes.
  claim every method { @keeps_finished_days_of(old self) }

  // Neither a move nor a new day takes anything from a computer herder's season gain.
  claim every method {
    every herder in computers { @recorded_gain(herder) >= (old self).recorded_gain(herder) }
  }

spec fn Season.recorded_gain(self, herder: Herder) -> Int {
  @earlier.sum(game => game.recorded_gain(herder)) + @today.recorded_gain(herder)
}

// The game of the day that has this many before it, or today's if that day hasn't come.
pub spec fn Season.game_after(self, days_before: Int) -> Game {
  @earlier.get(days_before) else @today
}

pub spec fn Season.keeps_finished_days_of(self, before: Season) -> Bool {
  @earlier.size >= before.earlier.size
    and (every i, game in before.earlier { identical(@earlier[i], game) })
    and (before.today.stage is not :over
      or identical(@game_after(before.earlier.size), before.today))
}

// `first` is the morning of day 1, and the later ones come from the seeds above `seed`.
pub fn Season.new(first: Morning, seed: Int, length: Days) -> Season {
  claim result.earlier.is_empty() and result.today.morning == first and result.today.is_fresh()

  Season { length, today: Game.new(first), seed }
}

// Today's number, from 1.
pub fn Season.day(self) -> Int { @earlier.size + 1 }

// Every day that has begun, oldest first.
pub fn Season.days(self) -> List<Game> { @earlier + [@today] }

pub fn Season.is_over(self) -> Bool { @today.stage is :over and (@is_stopped or @day() == @length) }

pub fn Season.is_between_days(self) -> Bool { @today.stage is :over and not @is_over() }

// How much better off a herder is than in the original lines, over all the days so far.
pub fn Season.gain(self, herder: Herder) -> Int {
  claim result == @recorded_gain(herder)

  @earlier.sum(game => game.gain(herder)) + @today.gain(herder)
}

pub fn Season.play(edit self, move: Move) { @today.play(move) }

// Ends today, and leaves the other days unplayed.
pub fn Season.stop(edit self) {
  claim @is_over()

  @today.play(:end_day)
  @is_stopped = true
}

pub fn Season.begin_next_day(edit self) {
  proved require @is_between_days()
  claim identical(@earlier, old @earlier + [old @today])

  // The day starts afresh, and only the camp's guesses carry on.
  claim @today.is_fresh() and identical(@today.guesses, old @today.guesses)
  claim every herder: Herder { @recorded_gain(herder) == (old self).recorded_gain(herder) }

  (seed, morning) = Morning.after_seed(@seed, @today.morning.minds)
  @earlier.push(@today)
  @today = @today.followed_by(morning)
  @seed = seed
}
