// What each herder has said aloud this season. Notes are read from the hearings, and aren't kept.
import ./game { Game }
import ./line { Camp, Herder }
import ./mind { Round, Terms }
import ./record { Hearing }
import ./season { Season }

pub type Said = offered | agreed | close | refused

// `terms` are the herder's own, measured from the line as it stood then.
pub data Note { day: Int, round: Round, terms: Terms, said: Said }

spec fn spoke_in(hearing: Hearing, herder: Herder) -> Bool {
  hearing.proposal.proposer == herder or hearing.answers[Int(herder)] is not none
}

spec fn Note.records(self, camp: Camp, hearing: Hearing, herder: Herder) -> Bool {
  spec deal = hearing.proposal.deal
  @round == hearing.round
    and @terms.minutes_saved
      == camp.finish(hearing.order_before, herder) - camp.finish(deal.order, herder)
    and @terms.dates == deal.dates[Int(herder)]
    and (@said is :offered) == (hearing.proposal.proposer == herder)
    and match @said {
      :offered => true
      :agreed => hearing.answers[Int(herder)] == :yes
      :close => hearing.answers[Int(herder)] == :nearly
      :refused => hearing.answers[Int(herder)] == :no
    }
}

spec fn spoken(game: Game, herder: Herder) -> [Hearing] {
  game.hearings.filter(hearing => spoke_in(hearing, herder))
}

// There's one note for each decided offer that the herder made or answered, in the same order.
spec fn are_notes_of_day(notes: [Note], day: Int, game: Game, herder: Herder) -> Bool {
  notes.size == spoken(game, herder).size and every i, note in notes {
    note.day == day and note.records(game.morning.camp, spoken(game, herder)[i], herder)
  }
}

// The last day's notes come last, after those of the days before it.
spec fn are_notes_of(notes: [Note], days: [Game], herder: Herder) -> Bool {
  last = days.last() else return notes.is_empty()
  start = notes.size - spoken(last, herder).size
  start >= 0
    and are_notes_of_day(notes[start..], days.size, last, herder)
    and are_notes_of(notes[..start], days[..days.size - 1], herder)
}

// Oldest first.
pub fn notes_on(season: Season, herder: Herder) -> List<Note> {
  // Every day that has begun is covered, once and in order.
  claim are_notes_of(result, season.earlier + [season.today], herder)

  days = season.days()
  var notes = List<Note>()
  for index, game in days {
    invariant are_notes_of(notes, days[..index], herder)

    notes += notes_of_day(index + 1, game, herder)
  }

  notes
}

fn notes_of_day(day: Int, game: Game, herder: Herder) -> List<Note> {
  claim are_notes_of_day(result, day, game, herder)

  game.hearings.filter_map(hearing => {
    deal = hearing.proposal.deal
    minutes_saved = game.morning.camp.minutes_saved(hearing.order_before, deal.order, herder)
    terms = Terms { minutes_saved, dates: deal.dates[Int(herder)] }
    Note { day, round: hearing.round, terms, said: try said_in(hearing, herder) }
  })
}

fn said_in(hearing: Hearing, herder: Herder) -> Said? {
  if hearing.proposal.proposer == herder { return :offered }
  match try hearing.answers[Int(herder)] {
    :yes => :agreed
    :nearly => :close
    :no => :refused
  }
}

// The dates a minute, in tenths, if they're paid for a delay or pay for a gain.
pub fn rate_in_tenths(terms: Terms) -> Int? {
  claim (result is not none) == (terms.minutes_saved * terms.dates < 0)

  // It's the nearest tenth, and a half is rounded up.
  claim if result is some(tenths) {
    spec minutes = terms.minutes_saved.abs()
    (2 * tenths - 1) * minutes <= 20 * terms.dates.abs() < (2 * tenths + 1) * minutes
  }

  Terms { minutes_saved, dates } = terms
  if minutes_saved.sign() * dates.sign() >= 0 { return none }
  (20 * dates.abs() + minutes_saved.abs()) / (2 * minutes_saved.abs())
}
