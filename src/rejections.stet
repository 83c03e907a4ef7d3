// What's said when a line is turned away: it isn't understood, or its draft or move can't be made.
part of view

import ./command { Mistake }
import ./draft { Snag }
import ./game { Rejection }
import ./market { Flaw }

pub fn mistake(found: Mistake) -> Text {
  match found {
    :unknown => "I don't know that command. Type help to see them all.\n"
    :not_alone => "Type that word on a line by itself.\n"
    :after_offer => "Put offer at the end of the line.\n"
    :no_herder => "Name a herder: me, amina, bashir, chadia or daoud (or a, b, c, d).\n"
    :no_place => "Give a place from 1 to 5, as in: move me 1\n"
    :no_amount => "Give a whole number of dates that the camp could pay, as in: pay amina 20\n"
    :not_everyone => "Name each of the five herders once, as in: order c me a d b\n"
    :self_payment => "Name the other herder. Your own share is whatever balances the rest.\n"
    :whose_notes => "Name one of the other herders, as in: notes amina\n"
    :no_tip_amount => "Give a whole number of dates that you could pay, as in: tip 30\n"
  }
}

pub fn snag(found: Snag) -> Text {
  match found {
    :too_many_dates => "There aren't that many dates in the whole camp.\n"
    :nothing_to_buy => "Change the line first, with swap, move or order. Then pay or ask.\n"
  }
}

pub fn rejection(season: Season, reason: Rejection) -> Text {
  match reason {
    :out_of_turn => out_of_turn(season)
    :flawed(found) => flaw(found)
    :no_tip(:already_tipped) => "You have already tipped today.\n"
    :no_tip(:nobody_ahead) => "Nobody is ahead of you.\n"
    :no_tip(:delays_others) => "That trade would delay others too. Draft an offer that pays them.\n"
  }
}

pub fn out_of_turn(season: Season) -> Text {
  reason = if season.today.stage is :your_turn {
    "Nobody is waiting for your answer."
  } else {
    "Answer the offer first."
  }

  "{reason}\n{prompt(season)}"
}

pub fn flaw(found: Flaw) -> Text {
  match found {
    :same_order => "An offer has to change the line. Use swap, move or order.\n"
    :unbalanced => "The dates paid don't equal the dates received.\n"
    :cannot_pay(:you) => "You don't have that many dates.\n"
    :cannot_pay(herder) => "{herder.title} doesn't have that many dates.\n"
  }
}
