// A generated player: what it means to do in each round, and the lines that it types to do so.
import ./game { Game }
import ./line { Herder, Place, computers, moved }
import ./mind { rounds }
import ./morning { Morning }
import ./season { Days, Season }
import ./session { Session }

// A tip may be typed up to 2500, but few of those could be paid. This range has mostly tips that a
// purse of 500 covers, and some that it doesn't.
pub type Tip = Int where 0 <= it <= 600

// The dates that are offered for a minute. No herder claims more than 10.
pub type Rate = Int where 0 <= it <= 10
pub type Reply = yes | no | counter

// A computer herder's index in the arrays that go by herder.
pub type Computer = Int where 1 <= it <= 4

// The player may tip, drafts a move, offers it or passes, and replies if an offer comes.
pub data Turn { mover: Herder, to: Place, rate: Rate, offers: Bool, reply: Reply, tip: Tip? }

// `seed` only chooses the later days' mornings.
pub fn started(morning: Morning, days: Days = 1, seed: Int = 0) -> Session {
  Session.new(Season.new(morning, seed, days))
}

pub fn after_typing(seed: Int, lines: [Str], days: Days = 1) -> Session {
  var session = started(Morning.from_seed(seed), days, seed)
  for typed in lines { _ = session.respond(typed) }
  session
}

pub fn game_of(session: Session) -> Game { session.season.today }

// Moves someone, pays for each delay at one rate, and asks a date for each minute that's saved.
fn draft_for(game: Game, turn: Turn) -> Text {
  var typed = "move {turn.mover.name} {turn.to + 1}"
  for herder in computers {
    saved = game.market.minutes_saved(moved(game.market.order, turn.mover, turn.to), herder)
    if saved < 0 { typed.add(" pay {herder.name} {-saved * turn.rate}") }
    if saved > 0 { typed.add(" ask {herder.name} {saved}") }
  }

  typed
}

// The lines of a game of one day.
pub fn whole_game(morning: Morning, turns: [Turn; rounds]) -> List<Text> {
  var session = started(morning)
  lines = whole_day(edit session, turns)
  expect session.is_over()
  lines
}

// What a player types in all six rounds, looking around before each decision.
fn whole_day(edit session: Session, turns: [Turn; rounds]) -> List<Text> {
  var lines = List<Text>()
  for turn in turns {
    if turn.tip is some(dates) {
      _ = session.respond("tip {dates}")
      lines.push("tip {dates}")
    }

    drafted = draft_for(game_of(session), turn)
    _ = session.respond(drafted)
    can_offer = game_of(session).market.flaw(session.draft.deal) is none
    decision = if turn.offers and can_offer { "offer" } else { "pass" }
    _ = session.respond(decision)
    lines += ["line", "ideas", drafted, decision]

    if game_of(session).stage is :awaiting_answer(_) {
      _ = session.respond(turn.reply.name)
      lines += ["line", "ideas", turn.reply.name]
    }
  }

  lines
}

// A round of `whole_day` has at most a tip, four lines for your turn and three for a reply.
const most_lines_in_a_day = (1 + 4 + 3) * rounds

type LineNumber = Int where 0 <= it < most_lines_in_a_day

// A day that's cut short has `next` in place of its line number `cut_at`.
pub data DayPlan { turns: [Turn; rounds], cut_at: LineNumber? }

pub fn whole_season(take session: Session, plans: [DayPlan]) -> List<Text> {
  var lines = List<Text>()
  for DayPlan { turns, cut_at } in plans {
    var rehearsal = copy session
    var day = whole_day(edit rehearsal, turns)
    if cut_at is some(at) and at < day.size {
      day.truncate(at)
      day.push("next")
    }

    for typed in day { _ = session.respond(typed) }
    lines += day
  }

  expect session.is_over()
  lines
}
