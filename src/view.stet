// What the player sees during the bargaining. None of it shows a computer herder's true urgency.
part rejections

import unicode
import ./game { Game, Move }
import ./line { Camp, Herder, Order, computers, moved, nearby_orders, place_of }
import ./market { Deal }
import ./mind { Terms, max_bluff, rounds }
import ./notes { notes_on, rate_in_tenths }
import ./record { Hearing, Proposal, has_bargain }
import ./season { Season }
import ./tales
import ./well { Turn }

const dawn = 6 * 60
const minutes_per_mark = 8

pub const help = """
  Draft an offer. A line that rearranges anyone starts a new draft.
    swap amina          trade places with Amina (or two others: swap a d)
    move 1              go to place 1 (or move another: move bashir 5)
    order c me a d b    set the whole line
    pay amina 30        Amina gets 30 dates from you
    ask daoud 20        Daoud gives you 20 dates
  A payment replaces the last one between you and that herder.
  Drafting is free and private. Then use your turn:
    offer               put the draft to the camp
    pass                make no offer this round
  You can do it all at once: swap a pay a 30 offer
  Once a day, without using your turn:
    tip 30              offer the herder just ahead 30 dates to trade places
  When you're made an offer:
    yes, no             accept or refuse it
    counter             refuse it, and keep it as your draft
  In a counter, the dates that you get or give are between you and whoever
  made the offer. What the others pay each other stays as it was.
  At any time:
    ideas               compare your simple moves
    line                show the line again
    notes amina         see what Amina has offered and answered so far
    next                end the day, and go on to the next if there is one
    quit                stop bargaining, and see the results
  In the line, Claims is what a herder says a minute is worth in dates, and
  Finds is the water in the trough when their herd steps up.

  """

pub fn clock(minute: Int) -> Text {
  "{(dawn + minute) / 60}:{((dawn + minute) % 60).zero_pad(2)}"
}

pub fn signed(number: Int) -> Text {
  if number > 0 { "+{number}" } else { "{number}" }
}

pub fn time_change(minutes_saved: Int) -> Text {
  if minutes_saved == 0 { return "same" }
  "{minutes_saved.abs()} min {if minutes_saved > 0 { "earlier" } else { "later" }}"
}

pub fn names(order: Order) -> Text { order.map(herder => "{herder.title}").join(", ") }

pub fn claim_of(game: Game, herder: Herder) -> Text {
  if herder == :you { "" } else { "{game.morning.mind(herder).claimed_urgency()}/min" }
}

// Lays out a table, indented. `alignments` has an l or an r for each column.
pub fn columns(alignments: Str, rows: [List<Text>]) -> Text {
  sides = alignments.bytes.map(side => if side == 'r' { unicode.Align.right } else { :left })
  unicode.format_table(rows, sides).lines().map(row => "  {row.trim_end()}\n").join("")
}

pub fn opening(season: Season, seed: Int) -> Text {
  game = season.today
  source = game.market.camp.well
  urgency = game.morning.mind(:you).urgency
  text = """
    TURNS AT THE TROUGH (seed {seed})

    Five herders reach the well at dawn. The trough holds {source.capacity} litres and refills
    at {source.flow} a minute, and each camel drinks {well.drink}. You have {rounds} rounds to bargain over
    the line. Anyone who would finish later, or would pay, can refuse a deal.

    Your secret: you have {tales.reason(:you, urgency)}.
    Each minute is worth {urgency.with_noun("date")} to you. Leave as far ahead as you can.

    The others all overstate what a minute is worth to them, by 1 to {max_bluff} dates:
    {stories(game)}
    {line_table(game)}
    Type ideas to see your options, or help for the commands.


    """
  if season.length == 1 { return text }
  text + "The season has {season.length} days. Everyone's hurry stays the same throughout.\n\n"
}

// Only your own gain is shown, since the others' would give their urgencies away.
pub fn end_of_day(season: Season) -> Text {
  "Day {season.day()} is over. Your gain is {signed(season.today.gain(:you))} today, "
    + "and {signed(season.gain(:you))} so far.\n"
}

pub fn start_of_day(season: Season) -> Text {
  source = season.today.market.camp.well
  """
    DAY {season.day()}

    The trough holds {source.capacity} litres and refills at {source.flow} a minute.

    {line_table(season.today)}
    """
}

fn stories(game: Game) -> Text {
  columns("ll", Herder.all.filter_map(herder => {
    story = try tales.story(herder, game.morning.mind(herder).claimed_urgency())
    row: List<Text> = ["{herder.title}", "\"{story}\""]
    row
  }))
}

// A herd's stretch of the morning, with its share of waiting for water.
fn timeline(turn: Turn) -> Text {
  first = turn.starts / minutes_per_mark
  marks = turn.finishes / minutes_per_mark - first
  dry = marks * turn.waited / (turn.finishes - turn.starts)
  " ".repeat(first) + "#".repeat(marks - dry) + ".".repeat(dry)
}

pub fn line_table(game: Game) -> Text {
  market = game.market
  turns = market.camp.turns(market.order)
  var rows: List<List<Text>> = [
    ["", "Herder", "Camels", "Claims", "Dates", "Finds", "Done", "# watering  . waiting"],
  ]
  for place, herder in market.order {
    turn = turns[Int(herder)]
    rows.push([
      "{place + 1}",
      "{herder.title}",
      "{market.camp.camels[Int(herder)]}",
      claim_of(game, herder),
      "{market.purse(herder)}",
      "{turn.found} L",
      clock(turn.finishes),
      timeline(turn),
    ])
  }

  columns("llrrrrrl", rows)
}

// Your simple moves, and what each would do to everyone's time.
pub fn ideas(game: Game) -> Text {
  market = game.market
  urgency = game.morning.mind(:you).urgency
  var rows: List<List<Text>> = [["Try", "Worth to you"]]
  for herder in Herder.all { rows[0].push("{herder.title}") }
  for order in nearby_orders(market.order, :you) {
    place = place_of(order, :you)
    is_move = order == moved(market.order, :you, place)
    var row: List<Text> = [
      if is_move { "move {place + 1}" } else { "swap {market.order[place].name}" },
      signed(urgency * market.minutes_saved(order, :you)),
    ]
    for herder in Herder.all { row.push(signed(market.minutes_saved(order, herder))) }
    rows.push(row)
  }

  """
    The minutes that each herder would gain or lose:
    {columns("lrrrrrr", rows)}Pay those who lose time, and ask a share from those who gain it.

    """
}

// What the deal does to each herder, if it's made when the line stands in the order `from`.
pub fn deal_table(game: Game, from: Order, deal: Deal) -> Text {
  camp = game.market.camp
  var rows: List<List<Text>> = [["", "Herder", "Done", "Change", "Dates", ""]]
  for place, herder in deal.order {
    saved = camp.minutes_saved(from, deal.order, herder)
    terms = Terms { minutes_saved: saved, dates: deal.dates[Int(herder)] }
    rows.push([
      "{place + 1}",
      "{herder.title}",
      clock(camp.finish(deal.order, herder)),
      time_change(saved),
      if terms.dates == 0 { "" } else { signed(terms.dates) },
      remark(game, herder, terms),
    ])
  }

  columns("llrrrl", rows)
}

fn remark(game: Game, herder: Herder, terms: Terms) -> Text {
  mind = game.morning.mind(herder)
  if terms.minutes_saved == 0 and terms.dates == 0 { return "" }
  if herder == :you {
    gain = mind.gain(terms)
    return if gain == 0 {
      "you break even"
    } else {
      "you {if gain > 0 { "gain" } else { "LOSE" }} {gain.abs()} in all"
    }
  }

  if terms.minutes_saved >= 0 { return "" }
  "claims that the delay costs {mind.claimed_urgency() * -terms.minutes_saved}"
}

pub fn draft(game: Game, deal: Deal) -> Text {
  deciders = computers.filter(herder => game.market.needs_consent(deal, herder))
  status = if game.market.flaw(deal) is some(found) {
    flaw(found)
  } else if deciders.is_empty() {
    "Nobody can refuse this. Type offer to make it so.\n"
  } else {
    "It needs a yes from {deciders.map(herder => "{herder.title}").join(", ")}. "
      + "Use pay, ask or offer.\n"
  }

  "Your draft:\n{deal_table(game, game.market.order, deal)}{status}"
}

pub fn held_back(game: Game, deal: Deal) -> Text {
  "That line drops your draft's payments, so it wasn't offered.\n{draft(game, deal)}"
}

pub fn proposal(game: Game, from: Order, made: Proposal) -> Text {
  heading = if made.proposer == :you { "You offer" } else { "{made.proposer.title} offers" }
  "{heading}:\n{deal_table(game, from, made.deal)}"
}

fn verdict(hearing: Hearing) -> Text {
  var text = ""
  for herder in computers {
    if herder == hearing.proposal.proposer { continue }
    reply = match hearing.answers[Int(herder)] else continue {
      :yes => "agrees."
      :nearly => "hesitates, and refuses. It was close."
      :no => "refuses flatly."
    }

    text.add("{herder.title} {reply}\n")
  }

  text + if hearing.is_settled { "The bargain is struck.\n" } else { "No deal.\n" }
}

// All that followed from your move. `news` is what the move added to the day's record.
pub fn outcome(season: Season, move: Move, news: [Hearing]) -> Text {
  game = season.today
  talk = match move {
    :offer(_) | :pass => offers_and_verdicts(game, news) + waiting_offer_or_silence(game, news)
    :tip(_) => offers_and_verdicts(game, news)
    :accept | :refuse => news.map(verdict).join("")  // The offer is already on the screen.
    :end_day => ""
  }

  if game.stage is :over { return talk }
  new_line = if has_bargain(news) { "\n" + line_table(game) } else { "" }
  "{talk}{new_line}\n{prompt(season)}"
}

fn offers_and_verdicts(game: Game, news: [Hearing]) -> Text {
  var text = ""
  for hearing in news {
    text.add("\n{proposal(game, hearing.order_before, hearing.proposal)}{verdict(hearing)}")
  }

  text
}

// What became of the computer herders' turn, unless `news` already shows it.
fn waiting_offer_or_silence(game: Game, news: [Hearing]) -> Text {
  if game.stage is :awaiting_answer(waiting) {
    "\n" + proposal(game, game.market.order, waiting)
  } else if news.all(hearing => hearing.proposal.proposer == :you) {
    "\nThe others have nothing to offer this round.\n"
  } else {
    ""
  }
}

pub fn notes(season: Season, herder: Herder) -> Text {
  noted = notes_on(season, herder)
  if noted.is_empty() { return "There are no notes on {herder.title} yet.\n" }

  var rows: List<List<Text>> = [["Day", "Round", "Change", "Dates", "Rate", "Said"]]
  for note in noted {
    rows.push([
      "{note.day}",
      "{note.round}",
      time_change(note.terms.minutes_saved),
      signed(note.terms.dates),
      if rate_in_tenths(note.terms) is some(tenths) { "{tenths / 10}.{tenths % 10}" } else { "" },
      "{note.said.name}",
    ])
  }

  "{herder.title} claims {claim_of(season.today, herder)}.\n{columns("rrrrrl", rows)}"
}

// Says what the game is waiting for.
pub fn prompt(season: Season) -> Text {
  game = season.today
  match game.stage {
    :your_turn => {
      guess = game.guesses[Int(Herder.you)].urgency().to_fixed(1)
      day = if season.length == 1 { "" } else { "Day {season.day()} of {season.length}. " }
      "{day}Round {game.round} of {rounds}. "
        + "They guess that your minute is worth {guess}. Your move?\n"
    }
    :awaiting_answer(_) => if game.round < rounds {
      "Yes, no or counter?\n"
    } else {
      "Yes or no?\n"
    }
    :over => ""
  }
}
