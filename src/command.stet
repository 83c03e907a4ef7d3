// Reads one line of what the player types.
import ./line { Herder, Place }
import ./market { Amount }

// A change to the offer that the player is drafting.
pub type Edit =
  | swap(Herder, Herder)
  | move(Herder, Place)
  | order(line.Order)
  | payment(Herder, Int)  // what that herder receives from the player, or pays if it's negative

// The commands that are one word.
pub type Word = pass | yes | no | counter | ideas | line | help | next | quit

pub type Command =
  | draft(edits: List<Edit>, then_offer: Bool)
  | tip(Amount)
  | word(Word)
  | notes(Herder)
  | blank

// Why a line isn't understood.
pub type Mistake =
  | unknown
  | not_alone
  | after_offer
  | no_herder
  | no_place
  | no_amount
  | not_everyone
  | self_payment
  | whose_notes
  | no_tip_amount

pub fn parse(text: Str) -> Command {
  lower = commas_to_spaces(text.lower_ascii())
  var words = Words { items: lower.words().list() }
  first = words.next() else return :blank
  if words.is_at_end() and single_word(first) is some(word) { return :word(word) }

  match first {
    "notes" => words.notes()
    "tip" => words.tip()
    else => words.draft(first)
  }
}

// A comma separates words, unless it has a digit on each side, as in 1,000.
fn commas_to_spaces(text: Str) -> Text {
  var bytes = copy text.bytes
  for at, byte in text.bytes {
    is_between_digits =
      0 < at < text.size - 1 and text[at - 1].is_digit() and text[at + 1].is_digit()
    if byte == ',' and not is_between_digits { bytes[at] = ' ' }
  }

  bytes.into_text() else panic("only ASCII was changed")
}

fn single_word(text: Str) -> Word? {
  match text {
    "y" => :yes
    "n" => :no
    "?" => :help
    else => Word.from_name(text)
  }
}

table herder_named(name: Str) -> Herder? {
  "me" or "you"   => :you
  "a" or "amina"  => :amina
  "b" or "bashir" => :bashir
  "c" or "chadia" => :chadia
  "d" or "daoud"  => :daoud
  else            => none
}

// The words of a line, and how far they have been read.
type Words { items: List<Str>, at: Size = 0 }

fn Words.is_at_end(self) -> Bool { @at == @items.size }

fn Words.next(edit self) -> Str? {
  word = try @items.get(@at)
  @at += 1
  word
}

// Leaves the next word unread if it isn't a name.
fn Words.herder_if_named(edit self) -> Herder? {
  herder = try herder_named(try @items.get(@at))
  @at += 1
  herder
}

fn Words.herder(edit self) -> Herder { @herder_if_named() else fail Mistake.no_herder }

fn Words.number(edit self) -> Int? { (try @next()).to_int() }

fn Words.amount(edit self) -> Amount? { Amount.of(try @number()) }

// The player counts places from 1.
fn Words.place(edit self) -> Place? {
  number = try @number()
  if 1 <= number <= 5 { number - 1 } else { none }
}

fn Words.notes(edit self) -> Command {
  if @herder_if_named() is some(herder) and herder != :you and @is_at_end() {
    return :notes(herder)
  }

  fail Mistake.whose_notes
}

fn Words.tip(edit self) -> Command {
  if @amount() is some(dates) and @is_at_end() { return :tip(dates) }
  fail Mistake.no_tip_amount
}

// Reads edits until the line ends, or until the offer that has to end it.
fn Words.draft(edit self, first_verb: Str) -> Command {
  var edits = List<Edit>(), verb = first_verb
  while verb != "offer" {
    edits.push(@edit_for(verb))
    verb = @next() else return :draft(edits, then_offer: false)
  }

  if not @is_at_end() { fail Mistake.after_offer }
  :draft(edits, then_offer: true)
}

fn Words.edit_for(edit self, verb: Str) -> Edit {
  match verb {
    "swap" => {
      first = @herder()
      :swap(first, @herder_if_named() else :you)
    }
    "move" => {
      herder = @herder_if_named() else :you
      :move(herder, @place() else fail Mistake.no_place)
    }
    "order" => {
      var herders = [Herder.you; 5]
      for edit herder in herders { herder = @herder_if_named() else fail Mistake.not_everyone }
      :order(line.Order.of(herders) else fail Mistake.not_everyone)
    }
    "pay" | "ask" => {
      herder = @herder()
      if herder == :you { fail Mistake.self_payment }
      dates = @amount() else fail Mistake.no_amount
      :payment(herder, if verb == "pay" { dates } else { -dates })
    }
    else => fail if single_word(verb) is none { Mistake.unknown } else { Mistake.not_alone }
  }
}
