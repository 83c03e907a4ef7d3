import ./view

fn drafting(take change: Edit) -> Command { :draft([change], then_offer: false) }

expect parse("  ") == :blank
expect parse("PASS") == :word(:pass)
expect parse("y") == :word(:yes)
expect parse("n") == :word(:no)
expect parse("?") == :word(:help)
expect parse("Next") == :word(:next)
expect parse("notes a") == :notes(:amina)
expect parse(" Notes, Daoud") == :notes(:daoud)
expect parse("tip 0") == :tip(0)
expect parse(" Tip, 2500") == :tip(2500)
expect parse("offer") == :draft([], then_offer: true)
expect parse("swap Amina") == drafting(:swap(:amina, :you))
expect parse("swap a d") == drafting(:swap(:amina, :daoud))
expect parse("move 1") == drafting(:move(:you, 0))
expect parse("move chadia 5") == drafting(:move(:chadia, 4))
expect parse("order c, me, a, d, b") == drafting(:order([:chadia, :you, :amina, :daoud, :bashir]))

expect parse("swap b pay b 30 ask c 5 offer")
  == :draft([:swap(:bashir, :you), :payment(:bashir, 30), :payment(:chadia, -5)], then_offer: true)

expect parse("dance") fails Mistake.unknown
expect parse("swap a tip 30") fails Mistake.unknown
expect parse("yes please") fails Mistake.not_alone
expect parse("next day") fails Mistake.not_alone
expect parse("swap a next") fails Mistake.not_alone
expect parse("offer swap a") fails Mistake.after_offer
expect parse("swap") fails Mistake.no_herder
expect parse("move me 0") fails Mistake.no_place
expect parse("move me 6") fails Mistake.no_place
expect parse("order a b c d") fails Mistake.not_everyone
expect parse("order a b c d a") fails Mistake.not_everyone
expect parse("pay me 5") fails Mistake.self_payment
expect parse("pay a -5") fails Mistake.no_amount
expect parse("ask a 99999999999999999999") fails Mistake.no_amount
expect parse("pay a 1,000") fails Mistake.no_amount
expect parse("ask d 1,000") fails Mistake.no_amount
expect parse("move 1,2") fails Mistake.no_place

test "notes are on exactly one of the other herders" {
  names = each("", "me", "you", "a b", "a a", "a me", "zara", "a offer")
  expect parse("notes {names}") fails Mistake.whose_notes
}

test "a tip has exactly one amount" {
  rest = each("", "a 30", "30 offer", "30 30", "1,000", "30 tip 30")
  expect parse("tip {rest}") fails Mistake.no_tip_amount
}

test "a tip takes the amounts that pay does" {
  amount = each("0", "-0", "+30", "030", "2500", "2501", "-1", "1.5", "ten", "99999999999999999999")
  paid = parse("pay a {amount}") catch _ {
    expect parse("tip {amount}") fails Mistake.no_tip_amount
    return
  }

  :tip(dates) = parse("tip {amount}") else panic("not a tip")
  expect paid == drafting(:payment(:amina, dates))
}

// What a line is taken to mean, or what's said to be wrong with it.
fn reading(typed: Str) -> Text {
  parsed = parse(typed) catch mistake { return view.mistake(mistake) }
  "{parsed}"
}

const pieces = ["", " ", "1", "000", "-5", "b", "é", "offer"]

test "in any command, a comma between digits is read as a point would be, and any other as a space" {
  start =
    each("", "pay a", "ask d ", "tip ", "move ", "move b ", "swap ", "notes", "order c me a d")
  for first in pieces {
    for second in pieces {
      for third in pieces {
        expect reading("{start}{first},{second},{third}")
          == reading(start + first + mark(first, second) + second + mark(second, third) + third)
      }
    }
  }
}

// What a comma between two pieces stands for.
fn mark(before: Str, after: Str) -> Str {
  if before is "1" | "000" | "-5" and after is "1" | "000" { "." } else { " " }
}

test "a number with commas in it gets the message for what it was meant to be" (
  first: u16,
  second: u16,
  more: List<u16>,
) {
  number = ([first, second] + more).map(group => "{group}").join(",")
  expect parse("pay a {number}") fails Mistake.no_amount
  expect parse("swap d, ask d {number}, offer") fails Mistake.no_amount
  expect parse("tip {number}") fails Mistake.no_tip_amount
  expect parse("move {number}") fails Mistake.no_place
  expect parse("move b {number} pay b 5") fails Mistake.no_place
}

const vocabulary = [
  "", "y", "yes", "n", "no", "?", "counter", "pass", "quit", "offer", "swap", "move", "pay", "ask",
  "next", "notes", "tip", "a", "me", "1",
]

test "no line of up to three words is read as consent unless it says so" {
  for first in vocabulary {
    for second in vocabulary {
      for third in vocabulary {
        typed = "{first} {second} {third}"
        parsed = parse(typed) catch _ { continue }
        expect (parsed is :word(:yes)) == (typed.trim() is "y" | "yes")
        expect (parsed is :draft(_, true)) == typed.trim().ends_with("offer")
        expect (parsed is :tip(_)) == (typed.words().list() == ["tip", "1"])
      }
    }
  }
}
