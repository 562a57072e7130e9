// Why reading, rounding and comparing numbers lose nothing that the reader's units could show.
part of number

// An answer that passes in halves is within the margin, which was only ever rounded down.
pub proof fn passing_in_halves_is_enough(value: Number, margin: Ratio, answer: Int, places: Int) {
  require margin.denominator > 0

  spec halves = value.floor(places) + value.ceiling(places)
  spec error = (answer * value.denominator(places) - value.numerator(places)).abs()
  spec whole = margin.floor()
  spec passes = (2 * answer - halves).abs() <= 2 * whole
  claim if passes { value.is_within(margin, answer, places) }

  // Comparing in halves loses nothing: for whole units, it gives the verdict that fractions would.
  claim passes == (error <= whole * value.denominator(places))

  prove if passes { error <= whole * value.denominator(places) }
}

// With no percentage, the margin is just the amount.
pub proof fn margin_of_an_amount(value: Number, amount: Number, places: Int) {
  claim value.margin(zero, amount, places).floor() == amount.floor(places)

  (margin, low) = (value.margin(zero, amount, places), amount.floor(places))
  prove low * margin.denominator <= margin.numerator < (low + 1) * margin.denominator
}

pub proof fn rounding_keeps_order(low: Number, high: Number, places: Int) {
  require low.is_at_most(high, places)
  claim low.floor(places) <= high.floor(places) and low.ceiling(places) <= high.ceiling(places)
  claim low.rounded(places) <= high.rounded(places)

  order_carries_over(low, high, places, 2 * low.floor(places))
  order_carries_over(low, high, places, 2 * low.floor(places) + 1)
  order_carries_over(low, high, places, 2 * high.ceiling(places))
}

pub proof fn factors_divide(small: Int, large: Int, n: Int) {
  require divides(small, large), divides(large, n)
  claim divides(small, n)
}

// If a number rounds to a multiple of 10^fewer, then that many places fewer give the same point.
pub proof fn zeros_can_go(number: Number, places: Int, fewer: Int) {
  require fewer >= 0, number.rounded(places) % pow10(fewer) == 0
  claim number.rounded(places - fewer) * pow10(fewer) == number.rounded(places)

  if fewer > 0 {
    kept = number.rounded(places) / pow10(fewer)
    zeros_can_go(number, places, fewer - 1)
    one_zero_can_go(number, places - fewer, kept)
  }
}

proof fn one_zero_can_go(number: Number, places: Int, kept: Int) {
  require number.rounded(places + 1) == 10 * kept
  claim number.rounded(places) == kept

  fine = number.denominator(places + 1)
  coarse = number.denominator(places)
  prove 2 * (10 * kept * fine - number.numerator(places + 1)).abs() <= fine
  prove 20 * (kept * coarse - number.numerator(places)).abs() <= coarse
}

// Whether the digits are the exact ones without the last few. If those weren't all 0, the digits
// are many, and both lie strictly between the same two multiples of ten.
spec fn is_cut_from(digits: Int, exact: Int, dropped: Int) -> Bool {
  tens = digits.floor_div(10)
  digits * pow10(dropped) == exact
    or (digits.abs() >= pow10(max_digits - 1)
      and digits % 10 != 0
      and 10 * tens * pow10(dropped) < exact < 10 * (tens + 1) * pow10(dropped))
}

proof fn dropping_a_digit(digits: Int, exact: Int, dropped: Int, digit: Int) {
  require digits >= pow10(max_digits - 1),
    dropped >= 0,
    0 <= digit <= 9,
    is_cut_from(digits, exact, dropped)
  claim is_cut_from(digits + Int(digit != 0 and digits % 10 == 0), 10 * exact + digit, dropped + 1)
}

// What a text says, given the longest mantissa that it starts with.
proof fn mantissa_ends(text: [u8], start: Int, at: Int) {
  require start == Int(text.get(0) is some('-' | '+')), start <= at <= text.size

  spec mantissa = text[start..at]

  require is_mantissa(mantissa)
  require at == text.size
    or not (text[at].is_digit() or (text[at] == '.' and not mantissa.has('.')))

  claim (written(text) is not none)
    == (mantissa.any(byte => byte.is_digit())
      and (at == text.size
        or (text[at] is 'e' | 'E' | 'd' | 'D' and parsed_int(text[at + 1..]) is not none)))
  claim if written(text) is some(exact) {
    exact.digits == (if text[0] == '-' { -figures(mantissa) } else { figures(mantissa) })
      and exact.exponent + decimals(mantissa)
        == if at == text.size { 0 } else { parsed_int(text[at + 1..]) else 0 }
  }
}

proof fn cut_numbers_agree(number: Number, exact: Written, places: Int) {
  require number.exponent >= exact.exponent, number.floor(places).abs() < 10_000_000_000_000_000
  require is_cut_from(number.digits, exact.digits, number.exponent - exact.exponent)
  claim number.agrees_with(exact, places)

  dropped = number.exponent - exact.exponent
  shift = number.exponent + places
  numerator = exact.digits * pow10(shift - dropped)
  denominator = pow10(dropped - shift)
  if shift >= 0 {
    prove number.floor(places) == number.digits * pow10(shift)
      and number.ceiling(places) == number.floor(places)
    prove number.digits.abs() <= number.floor(places).abs()
    if shift >= dropped {
      pow10_of_sum(dropped, shift - dropped)
    } else {
      pow10_of_sum(shift, dropped - shift)
    }

    prove numerator == number.floor(places) * denominator
  } else {
    pow10_of_sum(dropped, -shift)
    prove number.denominator(places) == 10 * pow10(-shift - 1)
    cut_quotients_agree(number.digits, exact.digits, dropped, pow10(-shift - 1))
  }
}

proof fn cut_quotients_agree(digits: Int, exact: Int, dropped: Int, tenth: Int) {
  require tenth > 0, is_cut_from(digits, exact, dropped)

  spec divisor = 10 * tenth
  claim digits.floor_div(divisor) == exact.floor_div(divisor * pow10(dropped))
  claim digits.ceil_div(divisor) == exact.ceil_div(divisor * pow10(dropped))

  scale = pow10(dropped)
  low = digits.floor_div(divisor)
  if digits == low * divisor {
    prove exact == low * (divisor * scale)
  } else {
    tens = digits.floor_div(10)
    prove low * tenth <= tens and tens + 1 <= (low + 1) * tenth
    prove low * (divisor * scale) < exact < (low + 1) * (divisor * scale)
  }
}

// This is digits × 10^shift, rounded down.
spec fn scaled(digits: Int, shift: Int) -> Int {
  opaque

  require digits >= 0
  claim result >= 0

  if shift >= 0 { digits * pow10(shift) } else { digits / pow10(-shift) }
}

// A margin can be added up in the unit of its coarser part, and then rounded down to whole units.
proof fn margin_in_two_steps(value: Number, percent: Number, amount: Number, places: Int) {
  require percent.digits >= 0, amount.digits >= 0

  spec part = value.digits.abs() * percent.digits
  spec part_shift = value.exponent + percent.exponent - 2 + places
  spec amount_shift = amount.exponent + places
  spec shift = min(max(part_shift, amount_shift), 0)
  claim value.margin(percent, amount, places).floor()
    == scaled(scaled(part, part_shift - shift) + scaled(amount.digits, amount_shift - shift), shift)

  fine = max(-value.exponent - places, 0) + max(2 - percent.exponent, 0) + max(-amount_shift, 0)
  margin_in_fine_units(value, percent, amount, places, fine)
  sum_is_cut(part, part_shift - shift, amount.digits, amount_shift - shift, fine + shift)
  cut_twice(value.margin(percent, amount, places).numerator, fine + shift, -shift)
}

proof fn margin_in_fine_units(
  value: Number,
  percent: Number,
  amount: Number,
  places: Int,
  fine: Int,
) {
  spec (v, p, a) = (value.exponent + places, percent.exponent - 2, amount.exponent + places)

  require fine == max(-v, 0) + max(-p, 0) + max(-a, 0)

  claim value.margin(percent, amount, places).denominator == pow10(fine)
  claim value.margin(percent, amount, places).numerator
    == value.digits.abs() * percent.digits * pow10(v + p + fine) + amount.digits * pow10(a + fine)

  three_powers(-v, -p, -a, fine)
  three_powers(v, p, -a, v + p + fine)
  three_powers(-v, -p, a, a + fine)
  prove value.numerator(places).abs() == value.digits.abs() * pow10(v)
}

proof fn three_powers(a: Int, b: Int, c: Int, sum: Int) {
  require sum == max(a, 0) + max(b, 0) + max(c, 0)
  claim pow10(a) * pow10(b) * pow10(c) == pow10(sum)

  pow10_of_sum(max(a, 0), max(b, 0))
  pow10_of_sum(max(a, 0) + max(b, 0), max(c, 0))
}

// If one of two parts is a whole number, the other can be rounded down before they're added.
proof fn sum_is_cut(a: Int, a_shift: Int, b: Int, b_shift: Int, fine: Int) {
  require a >= 0,
    b >= 0,
    fine >= 0,
    a_shift + fine >= 0,
    b_shift + fine >= 0,
    max(a_shift, b_shift) >= 0
  claim (a * pow10(a_shift + fine) + b * pow10(b_shift + fine)) / pow10(fine)
    == scaled(a, a_shift) + scaled(b, b_shift)

  part_is_cut(a, a_shift, fine)
  part_is_cut(b, b_shift, fine)
}

proof fn part_is_cut(digits: Int, shift: Int, fine: Int) {
  require digits >= 0, fine >= 0, shift + fine >= 0

  spec rest = digits * pow10(shift + fine) - scaled(digits, shift) * pow10(fine)
  claim 0 <= rest < pow10(fine) and (shift < 0 or rest == 0)
}

proof fn cut_twice(digits: Int, first: Int, second: Int) {
  require digits >= 0, first >= 0, second >= 0
  claim digits.floor_div(pow10(first + second)) == scaled(digits / pow10(first), -second)

  pow10_of_sum(first, second)
}

// Whatever count of half units the lower number reaches or passes, the higher one does too.
proof fn order_carries_over(low: Number, high: Number, places: Int, halves: Int) {
  require low.is_at_most(high, places)

  spec low_past = 2 * low.numerator(places) - halves * low.denominator(places)
  spec high_past = 2 * high.numerator(places) - halves * high.denominator(places)
  claim (low_past < 0 or high_past >= 0) and (low_past <= 0 or high_past > 0)

  // Over a common denominator, the same halves are taken from both sides.
  prove low_past * high.denominator(places) <= high_past * low.denominator(places)
}
