// Reads one line of what the player types.
import ./line { Herder, Place }
import ./market { Amount, all_dates }

// A change to the offer that the player is drafting.
pub type Edit =
  | swap(Herder, Herder)
  | move(Herder, Place)
  | order(line.Order)
  | payment(Herder, Int)  // what that herder receives from the player, or pays if it's negative

// The commands that are one word.
pub type Word = pass | yes | no | counter | ideas | line | help | next | quit

pub type Command =
  | draft(edits: List<Edit>, then_offer: Bool)
  | tip(Amount)
  | word(Word)
  | notes(Herder)
  | blank

// Why a line isn't understood.
pub type Mistake =
  | unknown
  | not_alone
  | after_offer
  | no_herder
  | no_place
  | no_amount
  | not_everyone
  | self_payment
  | whose_notes
  | no_tip_amount

pub fn parse(text: Str) -> Command {
  lower = commas_to_spaces(text.lower_ascii())
  var words = Words { items: lower.words().list() }
  if words.items.is_empty() { return :blank }
  if words.items is [only] and single_word(only) is some(word) { return :word(word) }
  if words.items[0] == "notes" { return :notes(other_herder(words.items[1..])) }
  if words.items[0] == "tip" { return :tip(tip_amount(words.items[1..])) }

  var edits = List<Edit>()
  while words.next() is some(verb) {
    if verb == "offer" {
      if words.next() is not none { fail Mistake.after_offer }
      return :draft(edits, then_offer: true)
    }

    edits.push(words.edit_for(verb))
  }

  :draft(edits, then_offer: false)
}

// A comma separates words, unless it has a digit on each side, as in 1,000.
fn commas_to_spaces(text: Str) -> Text {
  var bytes = copy text.bytes
  for at, byte in text.bytes {
    is_between_digits =
      0 < at < text.size - 1 and text[at - 1].is_digit() and text[at + 1].is_digit()
    if byte == ',' and not is_between_digits { bytes[at] = ' ' }
  }

  bytes.into_text() else panic("only ASCII was changed")
}

fn single_word(text: Str) -> Word? {
  match text {
    "y" => :yes
    "n" => :no
    "?" => :help
    else => Word.from_name(text)
  }
}

table herder_named(name: Str) -> Herder? {
  "me" or "you"   => :you
  "a" or "amina"  => :amina
  "b" or "bashir" => :bashir
  "c" or "chadia" => :chadia
  "d" or "daoud"  => :daoud
  else            => none
}

fn other_herder(names: [Str]) -> Herder {
  if names is [name] and herder_named(name) is some(herder) and herder != :you { return herder }
  fail Mistake.whose_notes
}

fn tip_amount(words: [Str]) -> Amount {
  if words is [word] and word.to_int() is some(number) and Amount.of(number) is some(dates) {
    return dates
  }

  fail Mistake.no_tip_amount
}

type Words { items: List<Str>, at: Size = 0 }

fn Words.next(edit self) -> Str? {
  word = try @items.get(@at)
  @at += 1
  word
}

// Leaves the next word unread if it isn't a name.
fn Words.herder_if_named(edit self) -> Herder? {
  herder = try herder_named(try @items.get(@at))
  @at += 1
  herder
}

fn Words.herder(edit self) -> Herder { @herder_if_named() else fail Mistake.no_herder }

fn Words.number(edit self, low: Int, high: Int) -> Int? {
  number = try (try @next()).to_int()
  if low <= number <= high { number } else { none }
}

fn Words.edit_for(edit self, verb: Str) -> Edit {
  match verb {
    "swap" => {
      first = @herder()
      :swap(first, @herder_if_named() else :you)
    }
    "move" => {
      herder = @herder_if_named() else :you
      :move(herder, (@number(1, 5) else fail Mistake.no_place) - 1)
    }
    "order" => {
      var herders = [Herder.you; 5]
      for edit herder in herders { herder = @herder_if_named() else fail Mistake.not_everyone }
      :order(line.Order.of(herders) else fail Mistake.not_everyone)
    }
    "pay" | "ask" => {
      herder = @herder()
      if herder == :you { fail Mistake.self_payment }
      dates = @number(0, all_dates) else fail Mistake.no_amount
      :payment(herder, if verb == "pay" { dates } else { -dates })
    }
    else => fail if single_word(verb) is none { Mistake.unknown } else { Mistake.not_alone }
  }
}
