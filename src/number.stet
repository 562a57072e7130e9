// Decimal numbers as they're written, and the integers that stand for them on the controller.
// Nothing here goes through a float, so a tolerance of 0.1 is exactly a tenth.
part proofs/number

pub const max_units = 1_000_000_000
const max_exponent = 999  // This is well past what any float can print.
const max_digits = 18
pub const max_places = 1100

// A number that's counted in some unit, such as hundredths. Nine digits leave a 32-bit reader room
// for the difference between any two.
pub type Units = Int where -max_units <= it <= max_units

// The unit, as a count of decimal places: 2 means hundredths, and -3 means thousands.
pub type Places = Int where -max_places <= it <= max_places

// A value in halves of a unit. It's even if the value is a whole number of units, and odd if the
// value lies anywhere between two, which is all that a comparison with whole units needs to know.
pub type Halves = i32 where -2 * max_units <= it <= 2 * max_units

type Digits = Int where -1_000_000_000_000_000_000 < it < 1_000_000_000_000_000_000
type Exponent = Int where -max_exponent <= it <= max_exponent

// The number digits × 10^exponent. The digits don't end in 0, so each number has one form.
pub type Number { digits: Digits, exponent: Exponent }

pub Number is Equal

pub const zero = Number { digits: 0, exponent: 0 }

// Counted in a unit with these places, the number is exactly numerator / denominator. The pow10 of
// a negative number is 1.
pub spec fn Number.numerator(self, places: Int) -> Int { @digits * pow10(@exponent + places) }
pub spec fn Number.denominator(self, places: Int) -> Int { pow10(-(@exponent + places)) }

// The whole numbers of units on either side. They're equal if the number is a whole one itself.
pub spec fn Number.floor(self, places: Int) -> Int {
  opaque
  @numerator(places).floor_div(@denominator(places))
}

pub spec fn Number.ceiling(self, places: Int) -> Int {
  opaque

  claim @floor(places) <= result <= @floor(places) + 1

  @numerator(places).ceil_div(@denominator(places))
}

pub spec fn Number.fits(self, places: Int) -> Bool {
  -max_units <= @floor(places) and @ceiling(places) <= max_units
}

// The nearest whole number of units, and of two that are as near, the even one.
pub spec fn Number.rounded(self, places: Int) -> Int {
  opaque

  claim @floor(places) <= result <= @ceiling(places)

  low = @floor(places)
  past_middle = 2 * @numerator(places) - (2 * low + 1) * @denominator(places)
  if past_middle < 0 or (past_middle == 0 and low % 2 == 0) { low } else { low + 1 }
}

pub spec data Ratio { numerator: Int, denominator: Int }

// A percentage of the number's size plus an amount, in these units, as an exact fraction.
pub spec fn Number.margin(self, percent: Number, amount: Number, places: Int) -> Ratio {
  opaque

  claim result.denominator > 0

  part = @numerator(places).abs() * percent.numerator(-2)
  divisor = @denominator(places) * percent.denominator(-2)
  Ratio {
    numerator: part * amount.denominator(places) + amount.numerator(places) * divisor,
    denominator: divisor * amount.denominator(places),
  }
}

pub spec fn Ratio.floor(self) -> Int {
  require @denominator > 0

  @numerator.floor_div(@denominator)
}

// Whether an answer in these units is within the margin of the number, as exact fractions.
pub spec fn Number.is_within(self, margin: Ratio, answer: Int, places: Int) -> Bool {
  opaque
  error = (answer * @denominator(places) - @numerator(places)).abs()
  error * margin.denominator <= margin.numerator * @denominator(places)
}

const powers_of_ten: List<Int> = List.filled_by(max_digits + 1, n => Int(10).pow(n))

// What a text says, however many digits it has: digits × 10^exponent.
pub spec data Written { digits: Int, exponent: Int }

pub spec fn written(text: [u8]) -> Written? {
  opaque
  start = Int(text.get(0) is some('-' | '+'))
  end = text.find_where(byte => byte is 'e' | 'E' | 'd' | 'D') else text.size
  mantissa = text[start..end]
  if not is_mantissa(mantissa) or not mantissa.any(byte => byte.is_digit()) { return none }
  power = if end == text.size { 0 } else { try parsed_int(text[end + 1..]) }
  Written {
    digits: if text[0] == '-' { -figures(mantissa) } else { figures(mantissa) },
    exponent: power - decimals(mantissa),
  }
}

spec fn is_mantissa(text: [u8]) -> Bool {
  text.all(byte => byte.is_digit() or byte == '.') and text.count_of('.') <= 1
}

spec fn figures(mantissa: [u8]) -> Int { value_of_digits(mantissa.filter(byte => byte != '.'), 10) }

spec fn decimals(mantissa: [u8]) -> Int {
  if mantissa.find_where(byte => byte == '.') is some(point) {
    mantissa.size - 1 - point
  } else {
    0
  }
}

// Whether the two lie between the same whole numbers, counted in a unit with these places.
pub spec fn Number.agrees_with(self, exact: Written, places: Int) -> Bool {
  numerator = exact.digits * pow10(exact.exponent + places)
  denominator = pow10(-(exact.exponent + places))
  @floor(places) == numerator.floor_div(denominator)
    and @ceiling(places) == numerator.ceil_div(denominator)
}

// Reads a number such as 12, -.5, 1.5e3 or Fortran's 1.5D+03.
pub fn Number.read(text: [u8]) -> Number? {
  // The result can't be told from what's written in any unit that gives it up to 16 digits, and the
  // reader's units give it nine.
  claim if result is some(number) {
    written(text) is some(exact) and every places: Places {
      if number.floor(places).abs() < 10_000_000_000_000_000 { number.agrees_with(exact, places) }
    }
  }

  // Every number is read, unless its exponent is huge.
  claim if written(text) is some(exact) and exact.exponent.abs() + text.size <= max_exponent {
    result is not none
  }

  var at = if text.get(0) is some('-' | '+') { 1 } else { 0 }
  var digits = 0, exponent = 0, has_digit = false, has_point = false
  spec start = at
  spec var dropped = 0
  while at < text.size {
    spec mantissa = text[start..at]

    invariant start <= at <= text.size and is_mantissa(mantissa)
    invariant has_point == mantissa.has('.') and has_digit == mantissa.any(byte => byte.is_digit())
    invariant 0 <= digits < pow10(max_digits)
      and 0 <= dropped <= at
      and exponent == dropped - decimals(mantissa)
    invariant is_cut_from(digits, figures(mantissa), dropped)
      and (dropped == 0 or digits >= pow10(max_digits - 1))
    invariant digits < pow10(at - dropped)

    byte = text[at]
    if byte.is_digit() {
      has_digit = true
      exponent -= Int(has_point)
      if digits < powers_of_ten[max_digits - 1] {
        digits = digits * 10 + Int(byte - '0')
      } else {
        // A digit this far down only matters in that it isn't 0, so the last one records that.
        proof dropping_a_digit(digits, figures(text[start..at]), dropped, byte - '0')
        spec dropped += 1
        exponent += 1
        if byte != '0' and digits % 10 == 0 { digits += 1 }
      }
    } else if byte == '.' and not has_point {
      has_point = true
    } else {
      break
    }

    at += 1
  }

  proof mantissa_ends(text, start, at)
  if not has_digit { return none }
  if at < text.size {
    if text[at] is not ('e' | 'E' | 'd' | 'D') { return none }
    exponent += try i32.of(try text[at + 1..].to_int())
  }

  spec exact = written(text) else never
  prove exact.digits.abs() == figures(text[start..at]) and exponent == exact.exponent + dropped
  if digits == 0 { return Number { digits: 0, exponent: 0 } }

  while digits % 10 == 0 {
    invariant 0 < digits < pow10(max_digits)
      and exponent == exact.exponent + dropped
      and dropped >= 0
    invariant is_cut_from(digits, exact.digits.abs(), dropped)
    invariant digits < pow10(at - dropped) and dropped <= at

    digits /= 10
    exponent += 1
    spec dropped += 1
  }

  number = Number {
    digits: if text[0] == '-' { -digits } else { digits },
    exponent: try Exponent.of(exponent),
  }

  prove is_cut_from(number.digits, exact.digits, dropped)
  prove every places: Places {
    if number.floor(places).abs() < 10_000_000_000_000_000 { number.agrees_with(exact, places) }
  } by {
    cut_numbers_agree(number, exact, places)
  }

  number
}

pub fn Number.sign(self) -> Int {
  claim result == Int(@digits > 0) - Int(@digits < 0)

  @digits.sign()
}

// Returns the fewest places that hold the number exactly, which is negative for 1200.
pub fn Number.places_needed(self) -> Places { -@exponent }

// Returns the most places at which the number has no more than nine digits. Zero has no such limit.
pub fn Number.places_allowed(self) -> Places? {
  claim (result is none) == (@sign() == 0)
  claim every places: Places {
    if places <= (result else places) { @fits(places) }
  }

  claim if result is some(most) { @rounded(most).abs() >= max_units / 10 }

  if @digits == 0 { return none }
  size = @digits.abs()
  9 - @exponent - powers_of_ten.partition_point(power => power <= size)
}

// Returns none if the result has more than nine digits.
pub fn Number.units(self, places: Places, rounding: Round) -> Units? {
  claim if @fits(places) { result is not none }
  claim if result is some(units) {
    match rounding {
      :floor => units == @floor(places)
      :ceiling => units == @ceiling(places)
      :half_even => units == @rounded(places)
      else => true
    }
  }

  shift = @exponent + places
  if @digits == 0 { return 0 }
  if shift > max_digits { return none }
  if shift >= 0 {
    return Units.of(try @digits.checked_mul(powers_of_ten[shift]))
  }

  // Anything under a tenth of a unit rounds as a tenth does.
  proof if shift < -max_digits { pow10_grows(max_digits + 1, -shift) }
  if shift < -max_digits { return Units.of(try @sign().mul_div(1, 10, rounding)) }
  Units.of(try @digits.mul_div(1, powers_of_ten[-shift], rounding))
}

// Does the same, but takes a number with more than nine digits to be just beyond them.
pub fn Number.units_or_beyond(self, places: Places, rounding: Round) -> Int {
  spec exact = match rounding {
    :floor => @floor(places)
    :ceiling => @ceiling(places)
    else => @rounded(places)
  }

  claim if rounding is :floor | :ceiling | :half_even {
    result == exact.clamp(-max_units - 1, max_units + 1)
  }

  @units(places, rounding) else @sign() * (max_units + 1)
}

pub fn Number.is_whole(self, places: Places) -> Bool {
  claim result == (@floor(places) == @ceiling(places))

  extra = -(@exponent + places)
  proof if extra > max_digits { pow10_grows(max_digits, extra) }
  extra <= 0 or @digits == 0 or (extra <= max_digits and @digits % powers_of_ten[extra] == 0)
}

pub fn Number.halves(self, places: Places) -> Halves? {
  claim (result is not none) == @fits(places)
  claim if result is some(halves) { halves == @floor(places) + @ceiling(places) }

  i32((try @units(places, :floor)) + (try @units(places, :ceiling)))
}

// An answer has 32 bits and a value nine digits, so no answer is this many units from a value.
pub const max_allowance = 0xffff_ffff

// Two numbers' digits, multiplied together or added to those.
type Product = i128 where 0 <= it < 10_000_000_000_000_000_000_000_000_000_000_000_000

const wide_powers_of_ten: List<i128> =
  List.filled_by(2 * max_digits + 1, n => i128(powers_of_ten[n / 2]) * powers_of_ten[n - n / 2])

// Returns a percentage of the number's size plus an amount, in units. It's rounded down, but only
// once the two are added, and it goes no higher than `max_allowance`.
pub fn Number.percent_plus(self, percent: Number, amount: Number, places: Places) -> u32 {
  require percent.sign() >= 0, amount.sign() >= 0
  claim result == min(@margin(percent, amount, places).floor(), max_allowance)

  part = i128(@digits.abs()) * percent.digits
  (part_shift, amount_shift) = (@exponent + percent.exponent - 2 + places, amount.exponent + places)

  // The digits that only the finer of the two has can't carry into the units.
  shift = min(max(part_shift, amount_shift), 0)
  sum = shifted(part, part_shift - shift) + shifted(amount.digits, amount_shift - shift)
  proof margin_in_two_steps(self, percent, amount, places)
  u32(min(shifted(sum, shift), max_allowance))
}

// Returns digits × 10^shift, rounded down. If it adds zeros, it stops at `max_allowance`.
inline fn shifted(digits: Product, shift: Int) -> Product {
  claim result
    == if shift > 0 { min(scaled(digits, shift), max_allowance) } else { scaled(digits, shift) }

  proof if shift > 10 { pow10_grows(10, shift) }
  proof if shift < -37 { pow10_grows(37, -shift) }
  if shift == 0 { return digits }
  if shift > 0 {
    return min(min(digits, max_allowance) * wide_powers_of_ten[min(shift, 10)], max_allowance)
  }

  if shift <= -wide_powers_of_ten.size { 0 } else { digits / wide_powers_of_ten[-shift] }
}

// Returns how far the number is from a whole number of units, in thousandths of one, rounded up.
pub fn Number.thousandths_off(self, places: Places) -> Int {
  extra = -(@exponent + places)
  if extra <= 0 { return 0 }
  size = @digits.abs()
  if extra > max_digits {
    return size.ceil_div(powers_of_ten[min(extra - 3, max_digits)])
  }

  unit = powers_of_ten[extra]
  off = min(size % unit, unit - size % unit)
  if unit < 1000 { off * 1000 / unit } else { off.ceil_div(unit / 1000) }
}

// Returns the nearest number of units, if rounding to the finer places gives that same point.
pub fn Number.units_once_rounded(self, places: Places, finer: Places) -> Units? {
  claim if result is some(units) { units == @rounded(places) }

  units = try @units(places, :half_even)
  scaled = try Int(units).checked_mul(try powers_of_ten.get(finer - places))
  if scaled == (try @units(finer, :half_even)) { units } else { none }
}

// These keys are in the same order as their numbers.
pub fn Number.sort_key(self) -> (Int, Int, Int) {
  var digits: Int = @digits, exponent: Int = @exponent
  for _ in 0..max_digits {
    if digits.abs() >= 100_000_000_000_000_000 { break }
    digits *= 10
    exponent -= 1
  }

  (@sign(), if digits < 0 { -exponent } else { exponent }, digits)
}

pub fn Number.text(self) -> Text { units_text(@digits, -@exponent) }

// Returns how far an answer is from a value, in halves.
pub fn distance(answer: i32, value: Halves) -> Int {
  claim result == (2 * Int(answer) - value).abs() and result < 2 * max_allowance

  (2 * Int(answer) - value).abs()
}

// Whether the number is no higher than another, as exact fractions in a unit with these places.
pub spec fn Number.is_at_most(self, other: Number, places: Int) -> Bool {
  @numerator(places) * other.denominator(places) <= other.numerator(places) * @denominator(places)
}

pub spec fn divides(factor: Int, n: Int) -> Bool {
  if factor == 0 { n == 0 } else { n % factor == 0 }
}

// Writes a count of units as a decimal, with all of its places.
pub fn units_text(units: Int, places: Places) -> Text {
  require units > Int.min_value()

  sign = if units < 0 { "-" } else { "" }
  if places <= 0 {
    return if units == 0 { "0" } else { "{units}{"0".repeat(-places)}" }
  }

  digits = units.abs().zero_pad(places + 1)
  point = digits.size - places
  "{sign}{digits[..point]}.{digits[point..]}"
}

// Returns the most places that all the numbers allow, or none if they're all zero.
pub fn most_places(numbers: [Number]) -> Places? {
  claim if result is none { numbers.all(each_one => each_one.sign() == 0) }
  claim if result is some(most) {
    numbers.any(each_one => each_one.rounded(most).abs() >= 100_000_000)
  }

  claim every places: Places {
    if places <= (result else places) {
      every each_one in numbers { each_one.fits(places) }
    }
  }

  var most: Places? = none
  for each_one in numbers { most = fewer(most, each_one.places_allowed()) }

  most
}

// Returns the lower of two limits, where none is no limit.
fn fewer(a: Places?, b: Places?) -> Places? {
  limit = b else return a
  min(a else limit, limit)
}
