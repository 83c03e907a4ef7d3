// Turns each line that the player types into moves, and returns what to print.
import ./command { Command, Edit, Word }
import ./draft { Draft, names_no_payment }
import ./game { Move, spares_you }
import ./market
import ./record { Proposal, has_bargain }
import ./season { Season }
import ./view

pub type Session { pub readonly season: Season, pub readonly draft: Draft }

pub fn Session.new(season: Season) -> Session {
  Session { season, draft: Draft.unpaid(season.today.market.order) }
}

pub fn Session.is_over(self) -> Bool { @season.is_over() }

spec fn gives_consent(parsed: Command) -> Bool { parsed is :word(:yes) | :draft(_, true) | :tip(_) }

pub fn Session.respond(edit self, typed: Str) -> Text {
  // Only a line that's read as yes, an offer or a tip can make you later or poorer.
  claim spares_you(old @season.today.market, @season.game_after((old @season).earlier.size).market)
    or (command.parse(typed) returns meant and gives_consent(meant))

  // No line changes a day that's finished.
  claim @season.keeps_finished_days_of(old @season)

  // Reading notes changes nothing.
  claim if command.parse(typed) returns meant and meant is :notes(_) { identical(self, old self) }

  // A line that isn't understood changes nothing.
  claim if command.parse(typed) fails { identical(self, old self) }

  // A tip leaves you at the same point of the same day, and changes nothing if it's turned away.
  claim if command.parse(typed) returns meant
      and meant is :tip(dates)
      and old @season.today.stage is not :over {
    @season.earlier.size == (old @season).earlier.size
      and @season.today.round == old @season.today.round
      and @season.today.stage == old @season.today.stage
      and if (old @season.today).allows_tip(dates) {
        @season.today.has_tipped
      } else {
        identical(self, old self)
      }
  }

  parsed = command.parse(typed) catch mistake { return view.mistake(mistake) }
  reply = match parsed {
    :blank => view.prompt(@season)
    :notes(herder) => return view.notes(@season, herder)
    :tip(dates) => @play(:tip(dates))
    :word(word) => @obey(word)
    :draft(edits, then_offer) => @redraft(edits, then_offer)
  }

  if @season.is_between_days() { reply + @begin_next_day() } else { reply }
}

fn Session.begin_next_day(edit self) -> Text {
  proved require @season.is_between_days()
  claim @draft.deal.order == @season.today.market.order and @draft.deal.dates == [0; 5]

  evening = view.end_of_day(@season)
  @season.begin_next_day()
  @draft = Draft.unpaid(@season.today.market.order)
  "\n{evening}\n{view.start_of_day(@season)}\n{view.prompt(@season)}"
}

// Ends the whole season.
pub fn Session.quit(edit self) { @season.stop() }

// Changes the draft, and then shows it or offers it.
fn Session.redraft(edit self, edits: [Edit], then_offer: Bool) -> Text {
  // Drafting alone leaves the game as it was.
  claim then_offer or identical(@season, old @season)

  // While an offer waits for your answer, the line is turned away and changes nothing.
  claim if old @season.today.stage is :awaiting_answer(_) {
    identical(self, old self) and result.starts_with("Answer the offer first.\n")
  }

  // If a line names no payment, any offer that it makes has the dates that your draft had.
  claim if names_no_payment(edits)
      and @season.today.hearings.get((old @season.today).hearings.size) is some(heard) {
    heard.proposal.deal.dates == (old @draft).deal.dates
  }

  // A line that drops your draft's payments, and gives none of its own, leaves the game as it was.
  claim if not edits.is_empty() and names_no_payment(edits) and (old @draft).deal.dates != [0; 5] {
    identical(@season, old @season)
  }

  // An offer that wouldn't change the line is only rejected, and your draft stays as it was.
  claim if then_offer
      and old @season.today.stage is :your_turn
      and (old @draft).edited(edits, old @season.today.market.order) returns meant
      and meant.deal.order == old @season.today.market.order {
    identical(self, old self) and result == view.flaw(:same_order)
  }

  // Any other sound draft that you offer on your turn is the next to be heard.
  claim if then_offer
      and old @season.today.stage is :your_turn
      and (edits.is_empty() or not names_no_payment(edits) or (old @draft).deal.dates == [0; 5])
      and (old @draft).edited(edits, old @season.today.market.order) returns meant
      and (old @season.today).market.is_sound(meant.deal) {
    @season.today.hearings.get((old @season.today).hearings.size) is some(heard)
      and heard.proposal == Proposal { proposer: :you, deal: meant.deal }
  }

  if @season.today.stage is not :your_turn { return view.out_of_turn(@season) }
  drops_payments = @draft.is_left_unpaid_by(edits)
  edited = @draft.edited(edits, @season.today.market.order) catch snag { return view.snag(snag) }
  if then_offer and edited.deal.order == @season.today.market.order {
    return view.flaw(:same_order)
  }

  @draft = edited
  if not then_offer { return view.draft(@season.today, @draft.deal) }

  // An offer with a flaw is rejected for that alone.
  if drops_payments and @season.today.market.flaw(@draft.deal) is none {
    return view.held_back(@season.today, @draft.deal)
  }

  @play(:offer(@draft.deal))
}

fn Session.obey(edit self, word: Word) -> Text {
  claim word is :yes or spares_you(old @season.today.market, @season.today.market)

  match word {
    :help => view.help
    :ideas => view.ideas(@season.today)
    :line => view.line_table(@season.today)
    :next => @play(:end_day)
    :quit => {
      @quit()
      ""
    }
    :pass => @play(:pass)
    :yes => @play(:accept)
    :no => @play(:refuse)
    :counter => {
      :awaiting_answer(proposal) = @season.today.stage else return view.out_of_turn(@season)
      @draft = Draft.countering(proposal)
      report = @play(:refuse)
      if @season.today.stage is :over {
        report
      } else {
        report + view.draft(@season.today, @draft.deal)
      }
    }
  }
}

// Makes the move, and reports all that follows from it.
fn Session.play(edit self, move: Move) -> Text {
  claim move is :offer(_) | :tip(_) | :accept
    or spares_you(old @season.today.market, @season.today.market)

  // An offer that now awaits your answer is shown, and against the line that it would change.
  claim if old @season.today.stage is :your_turn
      and @season.today.stage is :awaiting_answer(waiting) {
    result.contains(view.proposal(@season.today, @season.today.market.order, waiting))
  }

  // Your sound offer is the next to be heard, and any other changes nothing.
  claim if move is :offer(deal) {
    if old @season.today.stage is :your_turn and (old @season.today).market.is_sound(deal) {
      @season.today.hearings.get((old @season.today).hearings.size) is some(next)
        and next.proposal == Proposal { proposer: :you, deal }
    } else {
      identical(self, old self)
    }
  }

  // A tip that's struck drops your draft, and one that's refused leaves it.
  claim if move is :tip(dates) and (old @season.today).allows_tip(dates) {
    @season.today.hearings.last() is some(tipped)
      and if tipped.is_settled {
        @draft.deal == market.Deal.unpaid(@season.today.market.order)
      } else {
        @draft == old @draft
      }
  }

  heard = @season.today.hearings.size
  @season.play(move) catch reason { return view.rejection(@season, reason) }
  news = @season.today.hearings[heard..]

  // After a bargain, the draft's payments were meant for a line that's gone.
  if has_bargain(news) { @draft = Draft.unpaid(@season.today.market.order) }
  view.outcome(@season, move, news)
}
