// The reckoning after the bargaining. This is the only place where true urgencies are shown.
import ./game { Game }
import ./line { Herder, Order, all_orders }
import ./morning { Morning }
import ./record { Hearing }
import ./season { Season }
import ./tales
import ./view { clock, columns, signed, time_change }

pub fn report(season: Season) -> Text {
  var text = "\nRESULTS\n"
  for index, game in season.days() {
    original = "The original line was {view.names(game.morning.order)}.\n"
    heading = if season.length == 1 {
      original
    } else {
      "Day {index + 1}. {original}{best_line(game.morning)}\n"
    }

    text.add("\n{heading}{bargains_of(game)}")
  }

  "{text}\n{standings(season)}\n{summary(season)}"
}

fn bargains_of(game: Game) -> Text {
  var text = "", received = [0; 5]
  bargains = game.hearings.filter(hearing => hearing.is_settled)
  if bargains.is_empty() { text.add("No bargain was struck, so it stands.\n") }
  for index, bargain in bargains {
    for i in 0..5 { received[i] += bargain.proposal.deal.dates[i] }
    proposer = if bargain.proposal.proposer == :you {
      "you"
    } else {
      bargain.proposal.proposer.title
    }

    text.add("\nBargain {index + 1}, offered by {proposer} in round {bargain.round}:\n")
    text.add(bargain_table(game.morning, bargain, received))
  }

  text
}

// Compares the line after a bargain with the original. `received` covers every bargain so far.
fn bargain_table(morning: Morning, bargain: Hearing, received: [Int; 5]) -> Text {
  deal = bargain.proposal.deal
  var rows: List<List<Text>> = [
    ["", "Herder", "Original", "Now", "Change", "Net dates", "Net gain", "This deal"],
  ]
  for place, herder in deal.order {
    net_dates = received[Int(herder)]
    net_gain = morning.gain(deal.order, herder, net_dates)
    gain_before = morning.gain(bargain.order_before, herder, net_dates - deal.dates[Int(herder)])
    rows.push([
      "{place + 1}",
      "{herder.title}",
      clock(morning.camp.finish(morning.order, herder)),
      clock(morning.camp.finish(deal.order, herder)),
      time_change(morning.camp.minutes_saved(morning.order, deal.order, herder)),
      signed(net_dates),
      signed(net_gain),
      signed(net_gain - gain_before),
    ])
  }

  columns("llrrrrrr", rows)
}

fn standings(season: Season) -> Text {
  var rows: List<List<Text>> = [["Herder", "Gain", "Claimed", "Truly", "The real reason"]]
  for herder in Herder.all.sorted_by(herder => -season.gain(herder)) {
    mind = season.today.morning.mind(herder)
    rows.push([
      "{herder.title}",
      signed(season.gain(herder)),
      view.claim_of(season.today, herder),
      "{mind.urgency}/min",
      "{tales.reason(herder, mind.urgency)}",
    ])
  }

  "The truth comes out:\n{columns("lrrrl", rows)}"
}

fn best_order(morning: Morning) -> Order {
  all_orders().max_by(order => morning.total_gain(order)) else panic("there are 120 orders")
}

fn best_line(morning: Morning) -> Text { "The best line was {view.names(best_order(morning))}." }

fn summary(season: Season) -> Text {
  today = season.today
  total = Herder.all.sum(herder => season.gain(herder))
  possible = season.days().sum(game => game.morning.total_gain(best_order(game.morning)))
  camp = if total == possible {
    "Together you gained {total}, and no line could have done better."
  } else if season.length == 1 {
    "Together you gained {total} of a possible {possible}.\n{best_line(today.morning)}"
  } else {
    "Together you gained {total} of a possible {possible}."
  }

  guess = today.guesses[Int(Herder.you)].urgency().to_fixed(1)
  """
    {camp}
    They guessed that your minute was worth {guess}, and it was {today.morning.mind(:you).urgency}.
    {your_result(season)}

    """
}

fn your_result(season: Season) -> Text {
  yours = season.gain(:you)
  if yours == 0 { return "You leave no better and no worse off than you came." }
  if yours < 0 {
    return "You leave {(-yours).with_noun("date")} worse off than you came."
  }

  ahead = Herder.all.count(herder => season.gain(herder) > yours)
  rank = if ahead == 0 { "Nobody bargained better!" } else { "{ahead} of the others did better." }
  "You leave {yours.with_noun("date")} better off than you came. {rank}"
}
