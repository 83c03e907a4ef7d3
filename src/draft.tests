// Drafts, as they're typed: when they're kept or dropped, their payments, and held-back offers.
import ./game { Game }
import ./mind { rounds }
import ./morning { Morning }
import ./player { Computer, Turn, after_typing, game_of, started, whole_game }
import ./samples { blocking_amina, by_name, sample_morning }
import ./session { Session }
import ./view

const not_offered = "That line drops your draft's payments, so it wasn't offered.\n"

// ---- When a draft is kept or dropped

test "drafting costs no turn, and tells the camp nothing" {
  var session = started(sample_morning)
  expect session.respond("swap b ask b 200").starts_with("Your draft:\n")
  expect game_of(session) == Game.new(sample_morning)
}

test "payments adjust the draft, and a rearrangement starts a new one" {
  var session = started(sample_morning)
  _ = session.respond("swap b ask b 200")
  _ = session.respond("ask b 190 ask a 5")
  expect session.draft.deal
    == Deal { order: [:bashir, :amina, :you, :chadia, :daoud], dates: [195, -5, -190, 0, 0] }
  _ = session.respond("swap c d move 2")
  expect session.draft.deal == Deal.unpaid([:amina, :you, :bashir, :daoud, :chadia])
}

test "a payment that comes before any rearrangement isn't shown as drafted" {
  var session = started(Morning.from_seed(4))
  expect not session.respond("ask amina 200").contains("you gain 200")
  expect session.draft.deal == Deal.unpaid(game_of(session).market.order)
}

test "a refused draft is kept for haggling, and a settled one is cleared" {
  var session = started(blocking_amina)
  expect session.respond("swap a ask a 290 offer").contains("Amina refuses flatly.\nNo deal.\n")
  _ = session.respond("no")
  expect session.draft.deal.dates == [290, -290, 0, 0, 0]
  expect session.respond("ask a 20 offer").contains("Amina agrees.\nThe bargain is struck.\n")
  expect session.draft.deal == Deal.unpaid(game_of(session).market.order)
}

test "a computer herder's bargain drops your draft, and the new line is shown" {
  // Amina needs your yes only if you're in her way.
  is_asked = each(false, true)
  var session = started(if is_asked { blocking_amina } else { sample_morning })
  _ = session.respond("swap d pay d 9")
  var reply = session.respond("pass")
  if is_asked { reply = session.respond("yes") }

  expect game_of(session).market.order != by_name
  expect session.draft.deal == Deal.unpaid(game_of(session).market.order)
  expect reply.contains(view.line_table(game_of(session)))
}

test "a settled draft is dropped even if the next bargain puts the line back" {
  var session = started(Morning.from_seed(45))
  reply = session.respond("swap a c pay a 100 offer")
  expect game_of(session).hearings.map(hearing => hearing.is_settled) == [true, true]
  expect game_of(session).market.order == game_of(session).morning.order

  expect reply.contains(view.line_table(game_of(session)))
  expect session.respond("offer").starts_with("An offer has to change the line.")
}

test "an offer that wouldn't change the line leaves your draft as it was" {
  before = after_typing(4, ["swap a ask a 200"])
  var session = copy before
  typed = each("move 1 offer", "swap a swap a offer", "order me c a b d ask a 0 offer")
  expect session.respond(typed) == "An offer has to change the line. Use swap, move or order.\n"
  expect session == before
  expect session.respond("swap a offer").starts_with(not_offered)
}

test "an offer that can't be afforded, or a line without offer, still replaces your draft" {
  (typed, dates) = each(("swap b pay b 501 offer", [-501, 0, 501, 0, 0]), ("move 1", [0; 5]))
  expect after_typing(4, ["swap a ask a 200", typed]).draft.deal.dates == dates
}

test "while an offer waits for your answer, a drafting line is turned away and changes nothing" {
  // There may be a draft with payments to lose, too.
  drafted = each("", "swap b ask b 200")
  before = after_typing(25, [drafted, "pass"])
  var session = copy before
  for typed in ["swap a", "move 3 offer", "order c me a d b", "pay a 5", "ask b 0 offer", "offer"] {
    expect session.respond(typed) == "Answer the offer first.\nYes, no or counter?\n"
    expect session == before
  }
}

// ---- Payments

test "asking for more in a counter gets you more, whoever else is paid" {
  // Amina offers you 65 dates, and Bashir 35.
  var session = started(Morning.from_seed(25))
  for typed in ["pass", "counter", "ask amina 80 offer"] { _ = session.respond(typed) }

  expect game_of(session).hearings[0].proposal.deal.dates == [65, -100, 35, 0, 0]
  expect game_of(session).hearings[1].proposal.deal.dates == [80, -115, 35, 0, 0]
}

// These are small so that a draft's totals stay within the camp's 2500 dates. The ledger below
// doesn't model the rejection of larger ones.
type SmallPayment = Int where 0 <= it <= 300
data Haggle { with_whom: Computer, is_asking: Bool, dates: SmallPayment }

// Types each payment, and keeps a ledger of what the help says that it means: the dates that go
// from you to that herder. `owed` starts as those that the draft already has.
fn check_payments(take session: Session, take owed: [Int; 5], haggles: [Haggle]) {
  var expected = session.draft.deal.dates.map(dates => Int(dates))
  for Haggle { with_whom, is_asking, dates } in haggles {
    _ = session.respond(
      "{if is_asking { "ask" } else { "pay" }} {Herder.all[with_whom].name} {dates}"
    )
    paid = if is_asking { -dates } else { dates }
    expected[with_whom] += paid - owed[with_whom]
    owed[with_whom] = paid

    expect session.draft.deal.dates[0] == -owed.sum()
    for i in 1..5 { expect session.draft.deal.dates[i] == expected[i] }
  }
}

test "pay and ask only move dates between you and the herder that they name" (
  seed: Int,
  turns: [Turn; rounds],
  haggles: [Haggle; 5],
) {
  morning = Morning.from_seed(seed)
  var session = started(morning)
  for typed in whole_game(morning, turns) {
    if typed == "line"
        and game_of(session).round < rounds
        and game_of(session).stage is :awaiting_answer(Proposal { proposer, deal }) {
      var countering = copy session, owed = [0; 5]
      _ = countering.respond("counter")
      owed[Int(proposer)] = -deal.dates[0]
      check_payments(countering, owed, haggles)

      // A new draft has nothing left of the one that was countered.
      _ = countering.respond("swap a")
      check_payments(countering, [0; 5], haggles)
    }

    _ = session.respond(typed)
  }
}

// ---- Held-back offers

test "a line that drops the draft's payments shows the new draft, and doesn't offer it" {
  var session = after_typing(4, ["swap a ask a 200"])
  expect session.respond("move 3 offer") == not_offered + """
    Your draft:
         Herder  Done          Change  Dates
      1  Chadia  6:13  70 min earlier
      2  Amina   6:31  88 min earlier
      3  You     7:59    64 min later         you LOSE 64 in all
      4  Bashir  9:03            same
      5  Daoud   9:19            same
    Nobody can refuse this. Type offer to make it so.

    """
  expect game_of(session) == Game.new(Morning.from_seed(4))
}

test "a draft that was held back stands, and offer then offers it without payments" {
  var session = after_typing(4, ["swap a ask a 200"])
  expect session.respond("swap a offer").starts_with(not_offered)
  expect session.respond("offer").contains("The bargain is struck.\n")
  expect game_of(session).hearings[0].round == 1
  expect game_of(session).hearings[0].proposal.deal
    == Deal.unpaid([:amina, :chadia, :you, :bashir, :daoud])
}

test "the payments of a countered draft hold an offer back" {
  var session = after_typing(25, ["pass", "counter"])
  game = game_of(session)
  expect session.respond("move 3 offer") == not_offered + """
    Your draft:
         Herder  Done          Change  Dates
      1  Chadia  6:11            same
      2  Bashir  7:19  33 min earlier
      3  You     7:52    80 min later         you LOSE 80 in all
      4  Amina   8:02            same
      5  Daoud   8:56            same
    Nobody can refuse this. Type offer to make it so.

    """
  expect game_of(session) == game
}

test "the payments of a refused offer hold the next one back" {
  var session = after_typing(12, ["swap a pay a 1 offer"])
  game = game_of(session)
  expect session.respond("swap b offer") == not_offered + """
    Your draft:
         Herder  Done          Change  Dates
      1  Chadia  6:16            same
      2  Amina   6:40            same
      3  Daoud   7:51            same
      4  You     8:03  43 min earlier         you gain 86 in all
      5  Bashir  8:46    12 min later         claims that the delay costs 60
    It needs a yes from Bashir. Use pay, ask or offer.

    """
  expect game_of(session) == game
}

test "a payment of 0 is one of the line's own, so the line is offered" {
  var session = after_typing(4, ["swap a ask a 200"])
  expect session.respond("move 3 ask a 0 offer").starts_with("\nYou offer:\n")
  expect game_of(session).hearings[0].is_settled
  expect game_of(session).hearings[0].proposal.deal
    == Deal.unpaid([:chadia, :amina, :you, :bashir, :daoud])
}

test "a line that leaves the order alone is only rejected, and an unpaid draft holds nothing back" {
  var session = after_typing(4, ["swap a ask a 200"])
  expect session.respond("move 1 offer")
    == "An offer has to change the line. Use swap, move or order.\n"
  expect session.respond("move 2").starts_with("Your draft:\n")
  expect session.respond("move 3 offer").starts_with("\nYou offer:\n")
  expect game_of(session).hearings[0].is_settled
  expect game_of(session).hearings[0].proposal.deal
    == Deal.unpaid([:chadia, :amina, :you, :bashir, :daoud])
}

table Shuffle | text: Str {
  swap        | "swap a"
  swap_others | "swap b d"
  front       | "move 1"
  order       | "order c me a d b"
  undone      | "swap a swap a"
}

table Price | text: Str {
  pay       | "pay a 90"
  ask       | "ask d 40"
  nothing   | "ask b 0"
  overpay   | "pay b 2500"
}

// Types a line with `offer` at its end, beside a player who types it without and then looks first.
fn check_offer_in_one_line(session: Session, shuffle: Shuffle?, price: Price?) {
  edits = "{shuffle?.text else ""} {price?.text else ""}"
  var hasty = copy session, careful = copy session
  reply = hasty.respond("{edits} offer")
  shown = careful.respond(edits)

  is_drafted = edits.is_blank() or shown.starts_with("Your draft:")
  is_held = shuffle is not none
    and price is none
    and session.draft.deal.dates.any(dates => dates != 0)
    and careful.draft.deal.order != game_of(session).market.order
  if not is_drafted {
    expect reply == shown
  } else if is_held {
    expect reply == not_offered + shown
    expect game_of(hasty) == game_of(session) and hasty.draft.deal.dates == [0; 5]
  } else {
    expect reply == careful.respond("offer")
  }

  is_same_line = reply.starts_with("An offer has to change the line.")
  expect game_of(hasty) == game_of(careful)
  expect hasty.draft == if is_same_line { session.draft } else { careful.draft }
}

test "offer at the end of a line is held back exactly if that line only drops the payments" (
  seed: Int,
  turns: [Turn; rounds],
  shuffle: Shuffle,
  price: Price,
) {
  morning = Morning.from_seed(seed)
  var session = started(morning)
  for typed in whole_game(morning, turns) {
    // These come as a turn begins, and once the turn's own draft has been typed.
    if game_of(session).stage is :your_turn and typed is "line" | "offer" | "pass" {
      check_offer_in_one_line(session, shuffle, none)
      check_offer_in_one_line(session, shuffle, price)
      check_offer_in_one_line(session, none, price)
    }

    _ = session.respond(typed)
  }
}

test "anyone's dates hold an offer back, but not payments that cancel out" {
  // Amina offers you 65 dates, and Bashir 35.
  (payments, dates) = each(("ask a 0", [0, -35, 35, 0, 0]), ("pay a 35 ask b 35", [0, 0, 0, 0, 0]))
  session = after_typing(25, ["pass", "counter", payments])
  expect session.draft.deal.dates == dates
  check_offer_in_one_line(session, each(Shuffle.all), none)
}
