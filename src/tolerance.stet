// A tolerance as a data sheet gives it: an amount, a percentage of the value, or both.
import ./number { Number, Places, Ratio }

// `text` is what the user typed. A part that it leaves out is 0.
pub data Tolerance { text: Text, percent: Number, amount: Number }
  where percent.sign() >= 0, amount.sign() >= 0, text.has('%') or percent == number.zero

pub spec fn Tolerance.margin(self, value: Number, places: Int) -> Ratio {
  value.margin(@percent, @amount, places)
}

// Reads 0.05, 1% or 1%+0.05.
pub fn Tolerance.read(text: Str) -> Tolerance? {
  // Each part is the number that's written in its place.
  claim if result is some(read) {
    read.text == text
      and if text.bytes.find('%') is some(at) {
        Number.read(text.bytes[..at]) == read.percent
          and if at + 1 == text.size {
            read.amount == number.zero
          } else {
            text[at + 1] == '+' and Number.read(text.bytes[at + 2..]) == read.amount
          }
      } else {
        read.percent == number.zero and Number.read(text) == read.amount
      }
  }

  (first, after) = text.cut('%')
  rest = after else return Tolerance { text, percent: number.zero, amount: try read_amount(text) }
  percent = try read_amount(first)
  if (try percent.units(0, :ceiling)) > 100 { return none }
  amount = if rest.is_empty() { number.zero } else { try read_amount(try rest.strip_prefix("+")) }
  Tolerance { text, percent, amount }
}

// Says what's wrong with a text that isn't a tolerance.
pub fn complaint(text: Str) -> Text {
  expected = if text.has('%') {
    "1% or 1%+0.05, with a percentage from 0 to 100 and an amount that's 0 or more"
  } else {
    "a number that's 0 or more"
  }

  "expected {expected}, but found {text}"
}

fn read_amount(text: Str) -> Number? {
  amount = try Number.read(text)
  if amount.sign() >= 0 { amount } else { none }
}

// Returns the amount, unless a percentage was typed, even one of 0.
pub fn Tolerance.plain_amount(self) -> Number? {
  if @text.has('%') { none } else { @amount }
}

// Returns how many whole units an answer may be from this value.
pub fn Tolerance.allowance(self, value: Number, places: Places) -> u32 {
  claim result == min(@margin(value, places).floor(), number.max_allowance)

  value.percent_plus(@percent, @amount, places)
}

// Whether the value's allowance is 0 in every unit.
pub fn Tolerance.holds_exactly(self, value: Number) -> Bool {
  @amount.sign() == 0 and (@percent.sign() == 0 or value.sign() == 0)
}
